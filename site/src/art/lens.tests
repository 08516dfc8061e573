import ../crowd { Crowd, Side, arrivals, everyone }
import ../lookahead { spots_for }
import ../plazas { Landmark, Plaza, site_of }
import ../shots { Scene, Shot }
import ./people { face_radius }

// Where the middle of someone's face is in a picture, and how large one unit is there.
pub fn face_in(lens: Lens, person: Person) -> (Point, F64) {
  for cutout in lens.cutouts() {
    if cutout.figure.subject is :person(someone, stance) and someone == person {
      (x, y) = face_of(person, stance)
      return ((cutout.foot.0 + x * cutout.scale, cutout.foot.1 - y * cutout.scale), cutout.scale)
    }
  }

  panic("{person.name()} isn't drawn")
}

test "from every scoring spot, the hand and the landmark's top are both drawn in the ring" {
  (plaza, landmark) = (each(Plaza.all), each(Landmark.all))
  for spot in spots_for(plaza, landmark) {
    shot = Shot { side: :red, landmark, pose: spot.pose }
    var scene = Scene { plaza, crowd: arrivals }
    scene.crowd.place(shot.photographer(), spot.camera)
    lens = lens_for(Framing { scene, shot, verdict: :perfect })
    for (stone, height) in [
      (spot.poser, spot.pose.hand),
      (site_of(plaza, landmark), landmark.height),
    ] {
      located = lens.locate(place_of(stone))
      (x, foot) = lens.in_frame(located)
      top = foot - (lens_height + F64(height)) * lens.zoom / located.y
      expect (x - 150.0).abs() < 0.001 and (top - lens.tip).abs() < 0.001
    }
  }
}

test "the picture isn't a mirror image" {
  scene = Scene { plaza: :noon, crowd: arrivals }
  lens = lens_for(Framing(scene, Shot { side: :red, landmark: :tower, pose: :adult_low }))
  expect lens.in_frame(lens.locate(place_of(site_of(:noon, :dome)))).0 > 150.0
}

// Whether any part of a figure could lie within `margin` of a point. It errs toward yes.
fn may_cover(cutout: Cutout, point: Point, margin: F64) -> Bool {
  height = match cutout.figure.subject {
    :person(_, :posing(_)) => 6.3
    :person(person, stance) => face_of(person, stance).1 + 1.0
    :landmark(_) => 14.0
  }

  (point.0 - cutout.foot.0).abs() < 3.0 * cutout.scale + margin
    and point.1 > cutout.foot.1 - height * cutout.scale - margin
}

fn expect_to_see(culprit: Person, lens: Lens) {
  (face, unit) = face_in(lens, culprit)
  radius = face_radius * unit

  // It's large enough for a phone, and inside the frame, above the word "Preview".
  expect radius >= frame_size / 12.0
  expect radius <= face.0 <= frame_size - radius and radius <= face.1 <= 235.0 - radius

  // Nothing is drawn over it, and its owner doesn't hide where the hand meets the landmark.
  for cutout in reverse lens.cutouts() {
    if cutout.figure.subject is :person(person, _) and person == culprit {
      expect not may_cover(cutout, (150.0, lens.tip), 24.0)
      return
    }

    expect not may_cover(cutout, face, radius)
  }
}

test "whoever is blamed can be seen, wherever they stand in any shot" (crowd: Crowd, side: Side) {
  set_time_limit(120s)
  for plaza in Plaza.all {
    for landmark in Landmark.all {
      for spot in spots_for(plaza, landmark) {
        shot = Shot { side, landmark, pose: spot.pose }
        var posed = Scene { plaza, crowd }
        posed.crowd.place(shot.photographer(), spot.camera)
        posed.crowd.place(shot.poser(), spot.poser)
        for stone in paving.filter(it => posed.sight(shot).crosses(it) and it != spot.poser) {
          for person in everyone.filter(it => it != shot.photographer() and it != shot.poser()) {
            var scene = copy posed
            scene.crowd.place(person, stone)
            framing = Framing(scene, shot)
            :spoiled(culprit) = framing.verdict else panic("someone is in the way")
            expect_to_see(culprit, lens_for(framing))

            // The caption changes at once, while the picture is still gliding.
            earlier = lens_for(Framing(posed, shot))
            expect_to_see(culprit, lens_between(earlier, lens_for(framing), 0.1))
          }
        }
      }
    }
  }
}
