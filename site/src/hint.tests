// The H key, and what Enter does after it.
import test_tabs { BrowserTab, css, wait }
import ./art/overlook { board_width, place_of }
import ./driving { board_canvas, color_in, open_game, stands, status }
import ./helpers { stone }

with test_tabs

// The Blue Caps lose unless Hugo goes to e4.
const one_way_out = "Pip c3, Mimi e1, Rosa a2, Vera g3, Pip d3, Hugo g2, Otto a3, Vera f4, Rosa c2"

// The Red Hats have to wait.
const hemmed_in = "Pip c2, Vera e1, Rosa a1, Mimi d2, Pip b2, Hugo f1, Otto b1, Vera c1, Pip a2, "
  + "Mimi b2, Otto c2, Hugo d1, Pip b1, Mimi a2, Otto b2, Hugo c2"

// Moves the mouse to so many pixels right of a stone's middle, whatever is there.
fn point_at_stone(tab: BrowserTab, name: Str, right: F64 = 0.0) {
  scale = tab.bounding_box(css(".board")).width / board_width
  (x, y) = place_of(stone(name)).on_board()
  tab.point_at(css(".board"), x * scale + right, y * scale)
}

// The browser takes a moment to notice what has come under the mouse.
fn press_h(tab: BrowserTab) {
  tab.press("h")
  wait(300ms)
}

// Whether there's red where Otto's shirt would be, if he were posing on c3.
fn has_ghost_on_c3(tab: BrowserTab) -> Bool {
  color_in(tab, board_canvas, board_width, 304.0, 394.0) == "#de6c58"
}

test "H shows the hint though the mouse rests on another of that person's stones" {
  (picked, resting_on) = each((some("Rosa"), "c2"), (none, "a3"))
  tab = open_game("")
  if picked is some(name) { tab.click(name) }
  point_at_stone(tab, resting_on)
  expect not has_ghost_on_c3(tab)
  press_h(tab)
  expect status(tab).ends_with("Otto to c3 lines up the Tower. Press that stone to go.")
  expect has_ghost_on_c3(tab) and tab.is_visible("Otto is lined up with the Tower. Hold it!")
  tab.press("enter")
  expect stands(tab, "Otto c3")
}

test "H doesn't show the losing move that's under the mouse" {
  tab = open_game(one_way_out)
  tab.click("Mimi")
  point_at_stone(tab, "f1")
  press_h(tab)
  expect status(tab).ends_with("Hugo to e4 spoils their Dome. Press that stone to go.")
}

test "after H, moving the mouse to another marked stone previews that move" {
  tab = open_game("")
  tab.click("Rosa")
  point_at_stone(tab, "c2")
  press_h(tab)
  point_at_stone(tab, "d1")
  expect status(tab).contains("Otto to d1") and not has_ghost_on_c3(tab)
  point_at_stone(tab, "c2")
  expect status(tab).ends_with("Otto to c2 lines nothing up yet.")
  tab.hover("Rules")
  expect status(tab).ends_with("Otto to c3 lines up the Tower. Press that stone to go.")
}

test "when the hint is to wait, Enter after H waits, even if Undo was the last thing clicked" {
  tab = open_game(hemmed_in)
  press_h(tab)
  tab.press("enter")
  expect status(tab).starts_with("Blue Caps to move.")
  tab.click("Undo")
  expect status(tab).starts_with("Red Hats to move.")
  press_h(tab)
  tab.press("enter")
  expect status(tab).starts_with("Blue Caps to move.") and stands(tab, "Hugo c2")
}
