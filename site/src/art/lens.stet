// What a camera sees. It's a pinhole, so how high a thing looks is its height over its distance,
// and the trick works on screen for the same reason that it does in the rules. Only whoever is
// blamed for spoiling the shot is out of place, since they pop up at the front.
import browser
import math { tau }
import ../crowd { Person }
import ../framing { Framing }
import ../shots { Scene }
import ../stones { paving }
import ./brush { Brush, Point }
import ./cast { Figure, cast_between, cast_of }
import ./landmarks { lens_height, touch_offset }
import ./overlook { Place, place_of, stone_size }
import ./people { face_of }
import ./town { Light, draw_town, light_of, town_width }

pub const frame_size = 300.0

const horizon = 215.0

// Nothing nearer than this many stones is drawn.
const nearest = 0.3

// Where the face of someone who's in the way goes, and how high one unit of them is. That's below
// the hand and beside the poser, in every shot.
const culprits_face = (112.0, 182.0)
const culprits_scale = 50.0

// `zoom` is how high one unit looks from one stone away. It puts the landmark's top at y = `tip`.
pub data Lens {
  light: Light,
  holder: Person,
  culprit: Person?,
  heading: F64,
  zoom: F64,
  tip: F64,
  scene: Scene,
  figures: List<Figure>,
}

pub fn lens_for(framing: Framing) -> Lens {
  sight = framing.scene.sight(framing.shot)
  toward = place_of(sight.target) - place_of(sight.camera)

  // A low hand is very near the camera, which zooms out to fit the poser in.
  tip = if framing.shot.pose == :child_low { 98.0 } else { 58.0 }
  Lens {
    tip,
    light: light_of(framing.scene.plaza),
    holder: framing.shot.photographer(),
    culprit: if framing.verdict is :spoiled(person) { person } else { none },
    heading: toward.y.atan2(toward.x),
    zoom: (horizon - tip) * toward.x.hypot(toward.y) / F64(framing.shot.landmark.height),
    scene: framing.scene,
    figures: cast_of(framing.scene, [framing]),
  }
}

pub fn lens_between(from: Lens, to: Lens, progress: F64) -> Lens {
  // The camera turns the short way round.
  turn = to.heading - from.heading
  Lens {
    ..to,
    heading: from.heading + (turn - tau * (turn / tau).round()) * progress,
    zoom: from.zoom + (to.zoom - from.zoom) * progress,
    tip: from.tip + (to.tip - from.tip) * progress,
    figures: cast_between(from.figures, to.figures, to.scene, progress),
  }
}

// Turns a place in the plaza into x stones to the camera's right, and y stones ahead of it.
fn Lens.locate(self, place: Place) -> Place {
  own = @figures.first_where(figure => figure.subject is :person(person, _) and person == @holder)
    else panic("a photographer is in the cast")
  gap = place - own.place
  (sin, cos) = (@heading.sin(), @heading.cos())
  Place(gap.y * cos - gap.x * sin, gap.x * cos + gap.y * sin)
}

fn Lens.in_frame(self, located: Place) -> Point {
  scale = @zoom / located.y
  (frame_size / 2.0 + located.x * stone_size * scale, horizon + lens_height * scale)
}

// Cuts off the part of a shape that's behind the camera, or too near it.
fn part_ahead(corners: [Place]) -> List<Place> {
  var kept = List<Place>()
  for index, corner in corners {
    next = corners[(index + 1) % corners.size]
    if corner.y >= nearest { kept.push(corner) }
    if (corner.y >= nearest) != (next.y >= nearest) {
      kept.push(corner + (next - corner) * ((nearest - corner.y) / (next.y - corner.y)))
    }
  }

  kept
}

// A figure as it stands in the frame, where one of its units is `scale` high.
data Cutout { figure: Figure, foot: Point, scale: F64, is_mirrored: Bool = false }

// The figures in the order that they're drawn, from the back to the front.
fn Lens.cutouts(self) -> List<Cutout> {
  @figures.sorted_by(it => (@is_culprit(it), -@locate(it.place).y)).filter_map(it => @cutout_of(it))
}

fn Lens.is_culprit(self, figure: Figure) -> Bool {
  figure.subject is :person(person, _) and person == @culprit
}

fn Lens.cutout_of(self, figure: Figure) -> Cutout? {
  // From their own stone, a culprit could be behind the poser or too near to fit in the frame.
  if @is_culprit(figure) and figure.subject is :person(person, stance) {
    foot = (culprits_face.0, culprits_face.1 + face_of(person, stance).1 * culprits_scale)
    return Cutout { figure, foot, scale: culprits_scale }
  }

  located = @locate(figure.place)
  if located.y < nearest { return none }
  scale = @zoom / located.y
  shift = if figure.subject is :landmark(landmark) { touch_offset(landmark) } else { 0.0 }
  (x, y) = @in_frame(located)
  Cutout {
    figure,
    foot: (x - shift * scale, y - figure.hop * scale),
    scale,
    // A poser who's left of the landmark reaches for it with the other hand.
    is_mirrored: figure.subject is :person(_, :posing(_)) and located.x < -0.05,
  }
}

pub fn Lens.draw(self, brush: Brush) {
  @draw_backdrop(brush)
  for stone in paving {
    corners = part_ahead(place_of(stone).square(0.505).map(corner => @locate(corner)))
    brush.polygon(@light.color_of(stone), corners.map(corner => @in_frame(corner)))
  }

  for cutout in @cutouts() {
    brush.standing_at(cutout.foot, cutout.scale, () => {
      if cutout.is_mirrored { brush.pen.scale(-1, 1) }
      cutout.figure.draw(brush)
    })
  }
}

fn Lens.draw_backdrop(self, brush: Brush) {
  town_scale = 0.7
  left = @heading / tau * town_width
  brush.wash(@light.sky, 0.0, horizon, frame_size)
  brush.standing_at((-left * town_scale, horizon), town_scale, () => {
    draw_town(brush, @light, left, left + frame_size / town_scale)
  })

  brush.box(@light.lawn.0, 0.0, horizon, frame_size, frame_size - horizon)
}

// The frame's corners, and a ring where the hand has to be.
pub fn Lens.draw_reticle(self, brush: Brush, color: Str) {
  (near, far) = (12.0, frame_size - 12.0)
  for (x, inward_x) in [(near, 22.0), (far, -22.0)] {
    for (y, inward_y) in [(near, 22.0), (far, -22.0)] {
      brush.line(color, 3.0, [(x + inward_x, y), (x, y), (x, y + inward_y)])
    }
  }

  brush.pen.begin_path()
  brush.pen.arc(frame_size / 2.0, @tip, 24, 0, tau)
  brush.stroke(color, 2.0)
}
