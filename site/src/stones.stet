// The plaza's paving stones, and the lines of sight across them. It's all in whole numbers, so
// nothing is ever rounded.
import json { Json }

pub const columns = 9
pub const rows = 7

pub type Column = Int where 0 <= it < columns
pub type Row = Int where 0 <= it < rows

// Row 0 is at the back of the plaza.
pub data Stone { x: Column, y: Row }
pub Stone is Json

pub fn Stone.new(x: Column, y: Row) -> Stone { Stone { x, y } }

pub const paving = List.filled_by(columns * rows, index => Stone(index % columns, index / columns))

pub fn Stone.letter(self) -> Char { Char(u8('a') + u8(@x)) }
pub fn Stone.number(self) -> Int { rows - @y }

// Stones are named as in chess, from a1 at the front left to i7 at the back right.
pub fn Stone.name(self) -> Text { "{@letter()}{@number()}" }

pub fn Stone.steps_to(self, other: Stone) -> Int { max((other.x - @x).abs(), (other.y - @y).abs()) }

// The line from the middle of a camera's stone to the middle of a landmark's.
pub data Sight { camera: Stone, target: Stone }

// How far a stone is along the line, multiplied by the line's length.
pub fn Sight.along(self, stone: Stone) -> Int {
  (stone.x - @camera.x) * (@target.x - @camera.x) + (stone.y - @camera.y) * (@target.y - @camera.y)
}

// How far a stone is to the camera's right of the line, multiplied by the line's length.
pub fn Sight.across(self, stone: Stone) -> Int {
  (stone.y - @camera.y) * (@target.x - @camera.x) - (stone.x - @camera.x) * (@target.y - @camera.y)
}

// Whether a hand that's raised over a stone seems to touch the top of the landmark. By similar
// triangles, it has to be exactly hand / height of the way there.
pub fn Sight.meets_top(self, poser: Stone, hand: u8, height: u8) -> Bool {
  // The hand is on the line, and it looks just as high as the landmark does.
  claim if result and height > 0 { @across(poser) == 0 }
  claim if result { hand * @along(@target) == height * @along(poser) }

  // Every such hand counts, whichever way the camera faces.
  claim if @camera != @target and @across(poser) == 0 {
    result == (hand * @along(@target) == height * @along(poser))
  }

  proof is_fixed_by_along_and_across(
    (poser.x - @camera.x) * height - (@target.x - @camera.x) * hand,
    (poser.y - @camera.y) * height - (@target.y - @camera.y) * hand,
    @target.x - @camera.x,
    @target.y - @camera.y,
  )

  (poser.x - @camera.x) * height == (@target.x - @camera.x) * hand
    and (poser.y - @camera.y) * height == (@target.y - @camera.y) * hand
}

// Whether the line passes over a stone between its ends. Touching only a corner doesn't count.
pub fn Sight.crosses(self, stone: Stone) -> Bool {
  // From one corner of a stone to the opposite one, `across` changes by at most this much.
  breadth = (@target.x - @camera.x).abs() + (@target.y - @camera.y).abs()
  0 < @along(stone) < @along(@target) and 2 * @across(stone).abs() < breadth
}

// Along one axis, whether part / whole of `length` is less than half a stone from `offset`.
spec fn lands_on(length: Int, offset: Int, part: Int, whole: Int) -> Bool {
  0 <= part <= whole and 2 * (length * part - offset * whole).abs() < whole
}

// Whether some point of the line lies inside a stone that isn't at either end.
pub spec fn Sight.passes_over(self, stone: Stone) -> Bool {
  opaque

  stone != @camera and stone != @target and any part: Int {
    any whole: Int {
      lands_on(@target.x - @camera.x, stone.x - @camera.x, part, whole)
        and lands_on(@target.y - @camera.y, stone.y - @camera.y, part, whole)
    }
  }
}

// No stone under the line is missed, and no other counts as being in the way.
pub proof fn crosses_just_the_stones_under_it(sight: Sight, stone: Stone) {
  claim sight.crosses(stone) == sight.passes_over(stone)

  spec (dx, dy) = (sight.target.x - sight.camera.x, sight.target.y - sight.camera.y)
  spec (x, y) = (stone.x - sight.camera.x, stone.y - sight.camera.y)
  if sight.crosses(stone) { lands_on_every_stone_it_crosses(sight, stone) }
  prove every part: Int {
    every whole: Int {
      if stone != sight.camera
          and stone != sight.target
          and lands_on(dx, x, part, whole)
          and lands_on(dy, y, part, whole) {
        sight.crosses(stone)
      }
    }
  } by {
    crosses_every_stone_under_it(sight, stone, part, whole)
  }
}

// This lemma and the next are only the two halves of crosses_just_the_stones_under_it.
//
// The line cuts a diagonal of each stone that it crosses, at part / whole of its way.
proof fn lands_on_every_stone_it_crosses(sight: Sight, stone: Stone) {
  spec (dx, dy) = (sight.target.x - sight.camera.x, sight.target.y - sight.camera.y)
  spec (x, y) = (stone.x - sight.camera.x, stone.y - sight.camera.y)
  spec part = (if dx < 0 { -x } else { x }) + (if dy < 0 { -y } else { y })
  spec whole = dx.abs() + dy.abs()

  require sight.crosses(stone)

  claim lands_on(dx, x, part, whole) and lands_on(dy, y, part, whole)

  lies_ahead(x, y, dx, dy)
  lies_ahead(dx - x, dy - y, dx, dy)
}

// If the point that's part / whole of the way along the line lies inside any stone but those at its
// ends, then the line crosses that stone.
proof fn crosses_every_stone_under_it(sight: Sight, stone: Stone, part: Int, whole: Int) {
  spec (dx, dy) = (sight.target.x - sight.camera.x, sight.target.y - sight.camera.y)
  spec (x, y) = (stone.x - sight.camera.x, stone.y - sight.camera.y)

  require stone != sight.camera and stone != sight.target
  require lands_on(dx, x, part, whole) and lands_on(dy, y, part, whole)

  claim sight.crosses(stone)

  lands_between_the_ends(dx, x, part, whole)
  lands_between_the_ends(dy, y, part, whole)
  scaling_keeps_a_bound(dx * part - x * whole, whole, dy)
  scaling_keeps_a_bound(dy * part - y * whole, whole, dx)

  // The stone is as far across the line as it is across from that point, which is on the line.
  prove (y * dx - x * dy) * whole == (dx * part - x * whole) * dy - (dy * part - y * whole) * dx
  dividing_keeps_a_bound(y * dx - x * dy, dx.abs() + dy.abs(), whole)
}

proof fn lands_between_the_ends(length: Int, offset: Int, part: Int, whole: Int) {
  require lands_on(length, offset, part, whole)
  claim offset == 0 or offset * length > 0
  claim offset == length or offset * length < length * length
}

proof fn scaling_keeps_a_bound(gap: Int, bound: Int, factor: Int) {
  require 2 * gap.abs() < bound
  claim factor == 0 or 2 * (gap * factor).abs() < bound * factor.abs()
}

proof fn dividing_keeps_a_bound(gap: Int, bound: Int, factor: Int) {
  require factor > 0 and 2 * (gap * factor).abs() < bound * factor
  claim 2 * gap.abs() < bound
}

proof fn lies_ahead(x: Int, y: Int, dx: Int, dy: Int) {
  require x * dx + y * dy > 0 and 2 * (y * dx - x * dy).abs() < dx.abs() + dy.abs()
  claim (if dx < 0 { -x } else { x }) + (if dy < 0 { -y } else { y }) >= 0
}

proof fn is_fixed_by_along_and_across(x: Int, y: Int, dx: Int, dy: Int) {
  claim if (dx != 0 or dy != 0) and x * dx + y * dy == 0 and y * dx == x * dy { x == 0 and y == 0 }
}
