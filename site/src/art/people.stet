// The tourists, each standing on the origin with y pointing up.
import browser
import math { pi }
import ../crowd { Person, Pose, Role, Side }
import ./brush { Brush, Point }
import ./landmarks { lens_height }

pub type Stance = standing | posing(Pose) | waving

const ink = "#33282b"
const hand_radius = 0.22
pub const face_radius = 0.62

pub table color_of(side: Side) -> Str {
  :red  => "#d9402e"
  :blue => "#2568c9"
}

data Look { skin: Str, hair: Str, has_long_hair: Bool }

fn look_of(person: Person) -> Look {
  match (person.side, person.role) {
    (:red, :photographer) => Look { skin: "#c98a5e", hair: ink, has_long_hair: true }
    (:red, :child) => Look { skin: "#e9b083", hair: "#b9531f", has_long_hair: false }
    (:red, :adult) => Look { skin: "#f0b596", hair: "#77573a", has_long_hair: false }
    (:blue, :photographer) => Look { skin: "#e6ac88", hair: "#b9b9bd", has_long_hair: false }
    (:blue, :child) => Look { skin: "#a8704a", hair: ink, has_long_hair: true }
    (:blue, :adult) => Look { skin: "#96603f", hair: ink, has_long_hair: true }
  }
}

data Build { hips: F64, shoulders: F64, half_width: F64 }

table build_of(role: Role) -> Build {
  :photographer => Build { hips: 0.7, shoulders: 2.15, half_width: 0.62 }
  :child        => Build { hips: 1.0, shoulders: 2.05, half_width: 0.46 }
  :adult        => Build { hips: 2.0, shoulders: 3.7, half_width: 0.62 }
}

// The middle of someone's face.
pub fn face_of(person: Person, stance: Stance) -> Point {
  build = build_of(person.role)

  // A poser steps aside, so that it's the hand that is over the middle of the stone.
  (if stance is :posing(_) { build.half_width + 0.85 } else { 0.0 }, build.shoulders + 0.6)
}

pub fn draw_person(brush: Brush, person: Person, stance: Stance) {
  match person.role {
    :photographer => draw_photographer(brush, person, stance)
    :child | :adult => draw_poser(brush, person, stance)
  }
}

fn draw_poser(brush: Brush, person: Person, stance: Stance) {
  build = build_of(person.role)
  Build { hips, shoulders, half_width } = build
  x = face_of(person, stance).0
  brush.oval("rgb(60 40 20 / 0.22)", x, 0.0, half_width + 0.55, 0.26)
  for side in [-1.0, 1.0] {
    draw_leg(brush, person, (x + side * half_width * 0.5, hips), side)
  }

  draw_shirt(brush, person, x, build)
  left = (x - half_width, shoulders - 0.2)
  right = (x + half_width, shoulders - 0.2)
  reach = shoulders - hips
  match stance {
    :standing => {
      draw_arm(brush, person, left, (left.0 - 0.3, hips - 0.1), -0.1)
      draw_arm(brush, person, right, (right.0 + 0.3, hips - 0.1), 0.1)
    }
    :posing(pose) => {
      draw_arm(brush, person, left, (0.0, lens_height + F64(pose.hand)), -0.12)
      draw_arm(brush, person, right, (right.0, hips + 0.1), reach * 0.45)
    }
    :waving => {
      draw_arm(brush, person, left, (left.0 - reach, shoulders + reach * 0.7), -0.3)
      draw_arm(brush, person, right, (right.0 + reach, shoulders + reach * 0.7), 0.3)
    }
  }

  draw_head(brush, person, stance)
}

// A photographer sits on the ground, with the camera at lens height.
fn draw_photographer(brush: Brush, person: Person, stance: Stance) {
  brush.oval("rgb(60 40 20 / 0.22)", 0.0, 0.0, 1.5, 0.3)
  brush.line("#5b5148", 0.55, [(0.3, 0.2), (-1.05, 0.35), (0.0, 0.6), (1.05, 0.35), (-0.3, 0.2)])
  draw_shirt(brush, person, 0.0, build_of(person.role))
  draw_head(brush, person, stance)
  brush.box(ink, -0.7, lens_height - 0.45, 1.4, 0.9)
  brush.box("#e4e4e8", -0.7, lens_height + 0.25, 1.4, 0.28)
  brush.box(ink, -0.25, lens_height + 0.53, 0.5, 0.2)
  brush.disc("#e4e4e8", 0.0, lens_height, 0.4)
  brush.disc("#20344a", 0.0, lens_height, 0.3)
  brush.disc("white", -0.1, lens_height + 0.1, 0.08)
  draw_arm(brush, person, (-0.62, 1.95), (-0.8, lens_height), -0.55)
  free_hand = if stance == :waving { (1.7, 3.2) } else { (0.8, lens_height) }
  draw_arm(brush, person, (0.62, 1.95), free_hand, 0.55)
}

fn draw_leg(brush: Brush, person: Person, hip: Point, outward: F64) {
  ankle = (hip.0 + outward * 0.1, 0.2)
  brush.line(look_of(person).skin, 0.32, [hip, ankle])
  brush.line("#5b5148", 0.54, [hip, (hip.0 + outward * 0.04, hip.1 * 0.68)])
  brush.line("white", 0.34, [ankle, (ankle.0, hip.1 * 0.25)])
  brush.oval(ink, ankle.0 + outward * 0.1, 0.1, 0.32, 0.16)
}

fn draw_shirt(brush: Brush, person: Person, x: F64, build: Build) {
  (left, right) = (x - build.half_width + 0.1, x + build.half_width - 0.1)
  top = build.shoulders - 0.15
  brush.polygon(color_of(person.side), [
    (left, build.hips),
    (right, build.hips),
    (right, top),
    (left, top),
  ])
  brush.stroke(color_of(person.side), 0.3)

  // Spots and stripes tell the groups apart without their colors.
  for row in [0.2, 0.5, 0.8] {
    y = build.hips + (top - build.hips) * row
    match person.side {
      :red => for spot in [left + 0.16, right - 0.16] { brush.disc("#ffe3c2", spot, y, 0.09) }
      :blue => brush.line("#dcecff", 0.11, [(left, y), (right, y)])
    }
  }
}

fn draw_arm(brush: Brush, person: Person, shoulder: Point, hand: Point, bend: F64) {
  elbow = ((shoulder.0 + hand.0) / 2.0 + bend, (shoulder.1 + hand.1) / 2.0 - 0.1)
  brush.line(look_of(person).skin, 0.26, [elbow, hand])
  brush.line(color_of(person.side), 0.36, [shoulder, elbow])
  brush.disc(look_of(person).skin, hand.0, hand.1, hand_radius)
}

fn draw_head(brush: Brush, person: Person, stance: Stance) {
  (x, y) = face_of(person, stance)
  look = look_of(person)
  if look.has_long_hair { brush.oval(look.hair, x, y - 0.05, 0.85, 0.62) }
  brush.disc(look.hair, x, y + 0.12, 0.68)
  brush.disc(look.skin, x, y - 0.04, face_radius)
  for side in [-0.23, 0.23] { brush.oval(ink, x + side, y + 0.02, 0.065, 0.09) }
  brush.pen.begin_path()
  brush.pen.arc(x, y - 0.17, if stance == :waving { 0.3 } else { 0.22 }, pi * 1.1, pi * 1.9)
  match stance {
    :standing => brush.stroke(ink, 0.06)
    :posing(_) => brush.fill("white")
    :waving => brush.fill("#7d2230")
  }

  draw_hat(brush, person.side, x, y + 0.36)
}

fn draw_hat(brush: Brush, side: Side, x: F64, y: F64) {
  brush.mound(color_of(side), x, y, 0.66, 0.6)
  match side {
    :red => brush.oval("#b52d1f", x, y, 1.0, 0.14)
    :blue => brush.line("#17478f", 0.17, [(x - 0.58, y), (x + 1.0, y)])
  }
}
