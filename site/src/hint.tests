// The H key, and what Enter does after it.
import json
import test_tabs { BrowserTab, css, wait }
import ./driving { board_color, open_game, point_at_stone, save_in, stands, status }
import ./helpers { outing_of }
import ./openings { hemmed_in, last_chance, one_way_out }
import ./opponent { choose_move }
import ./plazas { Plaza }
import ./words { name_move }

with test_tabs

// The browser takes a moment to notice what has come under the mouse.
fn press_h(tab: BrowserTab) {
  tab.press("h")
  wait(300ms)
}

// Whether there's red where Otto's shirt would be, if he were posing on c3.
fn has_ghost_on_c3(tab: BrowserTab) -> Bool { board_color(tab, (304.0, 394.0)) == "#de6c58" }

test "H shows the hint though the mouse rests on another of that person's stones" {
  (picked, resting_on) = each((some("Rosa"), "c2"), (none, "a3"))
  tab = open_game("")
  if picked is some(name) { tab.click(name) }
  point_at_stone(tab, resting_on)
  expect not has_ghost_on_c3(tab)
  press_h(tab)
  expect status(tab).ends_with("Otto to c3 lines up the Tower. Press that stone to go.")
  expect has_ghost_on_c3(tab) and tab.is_visible("Otto is lined up with the Tower. Hold it!")
  tab.press("enter")
  expect stands(tab, "Otto c3")
}

test "H doesn't show the losing move that's under the mouse" {
  tab = open_game(one_way_out)
  tab.click("Mimi")
  point_at_stone(tab, "f1")
  press_h(tab)
  expect status(tab).ends_with("Hugo to e4 spoils their Dome. Press that stone to go.")
}

test "after H, moving the mouse to another marked stone previews that move" {
  tab = open_game("")
  tab.click("Rosa")
  point_at_stone(tab, "c2")
  press_h(tab)

  // A hand that rests on the mouse isn't perfectly still.
  point_at_stone(tab, "c2", right: 2.0)
  expect has_ghost_on_c3(tab)
  point_at_stone(tab, "d1")
  expect status(tab).contains("Otto to d1") and not has_ghost_on_c3(tab)
  point_at_stone(tab, "c2")
  expect status(tab).ends_with("Otto to c2 lines nothing up yet.")
  tab.hover("Rules")
  expect status(tab).ends_with("Otto to c3 lines up the Tower. Press that stone to go.")
}

test "when the hint is to wait, Enter after H waits, even if Undo was the last thing clicked" {
  tab = open_game(hemmed_in)
  press_h(tab)
  tab.press("enter")
  expect status(tab).starts_with("Blue Caps to move.")
  tab.click("Undo")
  expect status(tab).starts_with("Red Hats to move.")
  press_h(tab)
  tab.press("enter")
  expect status(tab).starts_with("Blue Caps to move.") and stands(tab, "Hugo c2")
}

// All that the guide and the viewfinders say, and each move that's marked as the one being tried.
fn preview_in(tab: BrowserTab) -> (List<Text>, Int) {
  (tab.texts(css(".guide [role=status], .viewfinder")), tab.count(css(".tried")))
}

test "wherever the mouse and the focus are, H shows the hint, and Enter plays it and no more" {
  set_time_limit(240s)

  // The hints are a walk, a photobomb and a wait.
  (plaza, opening) =
    each((Plaza.noon, one_way_out), (Plaza.night, last_chance), (Plaza.noon, hemmed_in))
  outing = outing_of(opening, :friend, plaza: plaza)
  game = outing.game()
  hint = choose_move(game, :ruthless, 0) else panic("the game isn't over")
  after_hint = json.encode(outing.with_move(hint) else panic("a hint is legal"))

  tab = open_game(opening, plaza: plaza)
  tab.set_reduced_motion(true)
  tab.click("Hint")
  expected = preview_in(tab)
  expect status(tab).contains(name_move(game.turn, hint))

  // Each turn has the mouse on another stone, and the focus on another control.
  stones = game.moves().filter_map(move => move.trip()).filter(it => it.role == hint.trip()?.role)
  controls = ["Undo", "Rules", "New game", "Mute", "Hint", css(".find:last-child"), css(".board")]
  for turn in 0..max(stones.size, controls.size + 1) {
    tab.press("escape")
    tab.press("{1 + turn % 3}")
    point_at_stone(tab, if stones.get(turn) is some(walk) { walk.to.name() } else { "e2" })
    if controls.get(turn) is some(control) { tab.focus(control) } else { tab.press("tab") }
    press_h(tab)
    expect preview_in(tab) == expected
    tab.press("enter")
    expect save_in(tab) == after_hint
    expect tab.count(css("dialog")) == 0 and tab.is_visible("Mute")
    tab.press("u")
  }
}

test "a key that scrolls the page under a resting mouse leaves the preview with the focus" {
  set_time_limit(120s)
  tab = open_game("Otto c3, Mimi d4, Rosa b3, Vera g3")
  tab.resize(800, 240)
  tab.press("2")
  tab.hover("Pip to d3")
  for _ in 0..tab.count(css(".destination")) {
    tab.press("tab")
    wait(300ms)
    expect tab.count(css(".destination.tried:focus")) == 1
  }
}
