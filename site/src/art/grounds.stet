// The parts of the board that never move: the town, the lawn and the paving.
import ../stones { Stone, columns, paving, rows }
import ./brush { Brush }
import ./overlook { Place, board_height, board_width, place_of }
import ./town { Light, draw_town }

const skyline = 186.0

pub fn draw_grounds(brush: Brush, light: Light) {
  brush.wash(light.sky, 0.0, skyline, board_width)
  brush.standing_at((0.0, skyline), 1.0, () => draw_town(brush, light, 0.0, board_width))
  brush.wash(light.lawn, skyline, board_height, board_width)
  for x in [-1.2, F64(columns) + 0.2] {
    for y in [-0.5, 0.9, 2.3] { draw_tree(brush, light, Place(x, y)) }
  }

  draw_paving(brush, light)
  draw_names(brush)
}

pub fn fill_stone(brush: Brush, color: Str, stone: Stone, reach: F64 = 0.485) {
  brush.polygon(color, place_of(stone).square(reach).map(corner => corner.on_board()))
}

// A spot on a stone that someone can walk to.
pub fn draw_footing(brush: Brush, stone: Stone, color: Str) {
  place = place_of(stone)
  brush.standing_at(place.on_board(), place.unit(), () => {
    brush.oval(color, 0.0, 0.0, 1.35, 0.85)
    brush.stroke("rgb(70 45 20 / 0.75)", 0.1)
  })
}

// The way that a photobomb would go, with a dot on each stone that it steps on.
pub fn draw_route(brush: Brush, route: [Stone]) {
  points = route.map(stone => place_of(stone).on_board())
  for (color, width) in [("white", 11.0), ("#0a7a6e", 6.0)] {
    brush.line(color, width, points)
    for (x, y) in points { brush.disc(color, x, y, width / 2.0 + 5.0) }
  }
}

fn draw_paving(brush: Brush, light: Light) {
  joint = if light == :night { "#7b7492" } else { "#c4a97e" }
  for stone in paving { fill_stone(brush, joint, stone, reach: 0.56) }
  for stone in paving { fill_stone(brush, light.color_of(stone), stone) }
}

fn draw_names(brush: Brush) {
  font = "600 15px system-ui, sans-serif"
  for x in 0..columns {
    brush.write("white", font, "{Stone(x, 0).letter()}", Place(F64(x), F64(rows) - 0.28).on_board())
  }

  for y in 0..rows {
    brush.write("white", font, "{Stone(0, y).number()}", Place(-0.72, F64(y)).on_board())
  }
}

// A cypress, which is hung with lanterns at night.
fn draw_tree(brush: Brush, light: Light, place: Place) {
  brush.standing_at(place.on_board(), place.unit(), () => {
    brush.oval("rgb(0 0 0 / 0.15)", 0.3, 0.0, 1.2, 0.35)
    brush.box("#6b4a32", -0.15, 0.0, 0.3, 1.0)
    brush.oval(if light == :night { "#183436" } else { "#35683f" }, 0.0, 3.2, 0.95, 2.7)
    brush.oval("rgb(255 255 200 / 0.1)", -0.28, 3.4, 0.5, 2.1)
    if light != :night { return }
    for (x, y) in [(-0.4, 1.9), (0.45, 3.0), (-0.2, 4.4)] {
      brush.disc("rgb(255 200 90 / 0.22)", x, y, 0.65)
      brush.oval(light.window, x, y, 0.22, 0.28)
    }
  })
}
