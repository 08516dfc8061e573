// The keys, and the page as a whole.
import test_tabs { css, wait }
import ./driving { go, open_game, save_in, stands, status }
import ./openings { nearly_won }

with test_tabs

test "the keys pick, move and undo, but not someone who's holding still" {
  tab = open_game("Otto c3, Mimi d4")
  tab.press("3")
  expect status(tab).ends_with("so pick one of the others.")
  tab.press("1")
  tab.press("tab")
  expect status(tab).ends_with("Rosa to b3 lines nothing up yet.")
  tab.press("enter")
  expect stands(tab, "Rosa b3")
  tab.press("u")
  expect stands(tab, "Rosa b1")
}

test "whichever key is pressed, Enter would make no move but the one in the preview" {
  set_time_limit(120s)
  tab = open_game("Otto c3")
  for focused in [css(".destination:nth-child(2 of .destination)"), css(".find:last-child")] {
    for key in commands.map(command => Text(command.keys)) + ["tab", "shift+tab"] {
      for picked in ["1", "2", "3"] {
        tab.press(picked)
        tab.focus(focused)
        tab.press(key)
        is_previewing = tab.count(css(".tried")) > 0
        is_on_another_move = tab.count(css(":is(.destination, .find):focus:not(.tried)")) > 0
        expect not (is_previewing and is_on_another_move)
        if tab.is_disabled("Undo") { go(tab, "Otto", "c3") }
      }
    }
  }
}

test "a key that scrolls the page under a resting mouse leaves the preview with the focus" {
  set_time_limit(120s)
  tab = open_game("Otto c3, Mimi d4, Rosa b3, Vera g3")
  tab.resize(800, 240)
  tab.press("2")
  tab.hover("Pip to d3")
  for _ in 0..tab.count(css(".destination")) {
    tab.press("tab")
    wait(300ms)
    expect tab.count(css(".destination.tried:focus")) == 1
  }
}

test "holding U down takes back one move" {
  tab = open_game("Otto c3, Mimi d4, Rosa b3")
  tab.key_down("u")
  for _ in 0..3 { tab.key_repeat("u") }
  tab.key_up("u")
  expect stands(tab, "Rosa b1, Pip d2, Otto c3, Hugo h1, Mimi d4")
}

test "a key that's held down does no more than its first press did" {
  set_time_limit(120s)
  tab = open_game(nearly_won)
  shortcut_presses = commands.map(command => ("Undo", Text(command.keys)))
  for (focused, key) in shortcut_presses + [("Undo", "enter"), ("New game", "enter")] {
    tab.focus(focused)
    tab.key_down(key)
    after_one_press = (save_in(tab), tab.screen())
    for _ in 0..2 { tab.key_repeat(key) }
    tab.key_up(key)
    expect (save_in(tab), tab.screen()) == after_one_press
  }
}

test "the keys leave the game alone while the rules are open" {
  tab = open_game("Otto c3")
  tab.click("Rules")
  tab.press("u")
  tab.click("Got it")
  expect stands(tab, "Otto c3")
}

test "the page fits a phone, a tablet and a small laptop" {
  tab = open_game("Otto c3, Vera g3", rival: :computer(:dawdling))
  for width in [340, 800, 1040] {
    tab.resize(width, 800)
    expect not tab.overflows_horizontally(css("html"))
  }
}

test "random pressing breaks nothing" {
  set_time_limit(120s)
  open_game("Otto c3", rival: :computer(:keen)).run_random_steps(40)
}
