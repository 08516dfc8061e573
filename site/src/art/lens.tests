import ../crowd { arrivals }
import ../lookahead { spots_for }
import ../plazas { Landmark, Plaza, site_of }
import ../shots { Scene, Shot }
import ./people { face_of }

// Where the middle of someone's face is in a picture, and how large one unit is there.
pub fn face_in(lens: Lens, person: Person) -> (Point, F64) {
  for cutout in lens.cutouts() {
    if cutout.figure.subject is :person(someone, stance) and someone == person {
      (x, y) = face_of(person, stance)
      return ((cutout.foot.0 + x * cutout.scale, cutout.foot.1 - y * cutout.scale), cutout.scale)
    }
  }

  panic("{person.name()} isn't drawn")
}

test "from every scoring spot, the hand and the landmark's top are both drawn in the ring" {
  (plaza, landmark) = (each(Plaza.all), each(Landmark.all))
  for spot in spots_for(plaza, landmark) {
    shot = Shot { side: :red, landmark, pose: spot.pose }
    var scene = Scene { plaza, crowd: arrivals }
    scene.crowd.place(shot.photographer(), spot.camera)
    lens = lens_for(Framing { scene, shot, verdict: :perfect })
    for (stone, height) in [
      (spot.poser, spot.pose.hand),
      (site_of(plaza, landmark), landmark.height),
    ] {
      located = lens.locate(place_of(stone))
      (x, foot) = lens.in_frame(located)
      top = foot - (lens_height + F64(height)) * lens.zoom / located.y
      expect (x - 150.0).abs() < 0.001 and (top - lens.tip).abs() < 0.001
    }
  }
}

test "the picture isn't a mirror image" {
  scene = Scene { plaza: :noon, crowd: arrivals }
  lens = lens_for(Framing(scene, Shot { side: :red, landmark: :tower, pose: :adult_low }))
  expect lens.in_frame(lens.locate(place_of(site_of(:noon, :dome)))).0 > 150.0
}
