// The view down on the plaza. It's a true perspective, so a line of sight is straight on screen.
import ../stones { Stone, columns, rows }
import ./brush { Point }

pub const board_width = 900.0
pub const board_height = 700.0

// A paving stone is this many units of height across.
pub const stone_size = 5.0

const front_stone_width = 93.0
const front_edge = 668.0
const eye_height = 2300.0
const shrink_per_row = 0.035

// A place on the ground, measured in stones. People are between stones while they walk.
pub data Place { x: F64, y: F64 }
pub Place is vector

pub fn Place.new(x: F64, y: F64) -> Place { Place { x, y } }

pub fn place_of(stone: Stone) -> Place { Place(F64(stone.x), F64(stone.y)) }

// The stone that's nearest.
pub fn Place.stone(self) -> Stone {
  Stone(@x.round().to_int_clamped(0, columns - 1), @y.round().to_int_clamped(0, rows - 1))
}

// How large things look here, compared with at the front edge.
pub fn Place.nearness(self) -> F64 { 1.0 / (1.0 + shrink_per_row * (F64(rows) - 0.5 - @y)) }

// How tall one unit of height is drawn here.
pub fn Place.unit(self) -> F64 { @nearness() * front_stone_width / stone_size }

pub fn Place.on_board(self, height: F64 = 0.0) -> Point {
  x = board_width / 2.0 + (@x - F64(columns - 1) / 2.0) * front_stone_width * @nearness()
  (x, front_edge - eye_height * (1.0 - @nearness()) - height * @unit())
}

// The corners of a square on the ground, `reach` stones from here on each side.
pub fn Place.square(self, reach: F64) -> List<Place> {
  [(-1.0, -1.0), (1.0, -1.0), (1.0, 1.0), (-1.0, 1.0)].map(((x, y)) => self + Place(x, y) * reach)
}
