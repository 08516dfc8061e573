import test_tabs { css, wait }
import ./driving { go, open_game, open_save, reserves, stands, status }
import ./openings { blue_hemmed_in }

with test_tabs

test "the first photograph goes as README.md shows it" {
  tab = open_save(none)
  tab.click("Otto")
  tab.hover("Otto to c3")
  expect stands(tab, "Rosa b1") and stands(tab, "Tower e7")
  expect tab.texts(css(".tour.red .ratios")) == ["Height 4/12 = Distance 2/6"]
  tab.click("Otto to c3")
  wait(3s)
  expect status(tab).starts_with("Click! The Red Hats got the Tower, and move next.")
}

test "a shot that's left alone is taken" {
  tab = open_game("Otto c3")
  go(tab, "Hugo", "h2")
  expect status(tab).starts_with("Click! The Red Hats got the Tower, and move next.")
}

test "pointing at a stone says what the move would do, without making it" {
  tab = open_game("Otto c3")
  expect status(tab).ends_with("The Red Hats have the Tower lined up. Step into the shot!")
  tab.click("Vera")
  tab.hover("Vera to g3")
  expect status(tab).ends_with("Vera to g3 lines up the Tower and lets them take the Tower.")
  tab.hover("Undo")
  expect status(tab).ends_with("Step into the shot!") and stands(tab, "Vera g1")
}

test "a finger previews with one tap, and moves with a second on the same stone" {
  tab = open_game("")
  tab.tap("Otto")
  tab.tap("Otto to c2")
  tab.tap("Otto to c3")
  expect status(tab).ends_with("Otto to c3 lines up the Tower. Press that stone to go.")
  tab.tap("Otto to c3")
  expect stands(tab, "Otto c3")
}

test "a finger waits with one tap, since there's nothing to preview" {
  tab = open_game(blue_hemmed_in)
  expect status(tab).starts_with("Blue Caps to move.")
  tab.tap("Wait a turn")
  expect status(tab).starts_with("Red Hats to move.")
}

test "a photobomb is previewed and played by a finger or by the keys, as a walk is" {
  tab = open_game("Pip d3, Vera g3")
  tab.tap("Otto")
  tab.tap("Otto to g2")
  expect status(tab).ends_with("This uses up your photobomb. Press that stone to go.")
  expect stands(tab, "Otto c1") and reserves(tab)[0] == "Photobomb in hand"
  tab.tap("Otto to g2")
  expect stands(tab, "Otto g2")

  tab.press("u")
  tab.press("1")
  tab.press("tab")
  expect status(tab).ends_with("spoils their Tower. This uses up your photobomb.")
  tab.press("enter")
  expect stands(tab, "Rosa f4")
}
