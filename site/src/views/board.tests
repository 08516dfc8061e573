import test_tabs { BrowserTab, css }
import ../driving { board_canvas, color_in, open_game, stands, status }
import ../helpers { stone }

with test_tabs

const yellow = "#ffc93c"
const white = "#ffffff"

// The point that's so many units to the right of a stone's middle, and above it.
fn point_on(spot: Stone, right: F64, up: F64) -> (F64, F64) {
  (x, y) = place_of(spot).on_board(up)
  (x + right * place_of(spot).unit(), y)
}

fn color_on_board(tab: BrowserTab, point: (F64, F64)) -> Text {
  color_in(tab, board_canvas, board_width, point.0, point.1)
}

fn click_middle_of(tab: BrowserTab, name: Str) {
  scale = tab.bounding_box(css(".board")).width / board_width
  (x, y) = point_on(stone(name), 0.0, 0.0)
  tab.point_at(css(".board"), x * scale, y * scale)
  tab.pointer_down()
  tab.pointer_up()
}

test "Rosa's marks show in front of Otto's shirt, her own hat and Pip's" {
  tab = open_game("")
  clothes = [
    point_on(stone("c2"), -0.35, -0.65),
    point_on(stone("b2"), -0.3, -0.7),
    point_on(stone("d3"), -0.1, -0.65),
  ]

  expect clothes.map(point => color_on_board(tab, point)) == ["#d9402e", "#d9402e", "#d9402e"]
  tab.click("Rosa")
  expect clothes.map(point => color_on_board(tab, point)) == [yellow, white, white]
}

test "a click on a mark walks there, and one on the stone before it picks whoever is there" {
  tab = open_game("")
  tab.click("Rosa")
  click_middle_of(tab, "c1")
  expect status(tab).ends_with("Choose a stone for Otto.")
  tab.click("Rosa")
  click_middle_of(tab, "c2")
  expect stands(tab, "Rosa c2, Pip d2, Otto c1")
}
