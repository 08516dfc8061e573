import test_tabs { css, open_blank_tab, wait }
import ./driving { board_color, open_game, put_save, save_in, stands, status, walk }
import ./openings { nearly_won }

with test_tabs

test "the plaza is paved in two colors" {
  tab = open_game("")
  expect board_color(tab, (450.0, 630.0)) == "#f0e0bf"
  expect board_color(tab, (450.0, 550.0)) == "#e2cda4"
}

test "Otto wears a red hat, and Vera a blue cap" {
  tab = open_game("")
  expect board_color(tab, (267.0, 536.0)) == "#d9402e"
  expect board_color(tab, (632.0, 536.0)) == "#2568c9"
}

test "a walker is drawn on the new stone, and the shot's stones are tinted" {
  tab = open_game("")
  expect board_color(tab, (390.0, 375.0)) == "#e2cda4"
  walk(tab, "Otto", "c3")
  wait(1s)
  expect board_color(tab, (267.0, 536.0)) != "#d9402e"
  expect board_color(tab, (304.0, 394.0)) == "#d9402e"

  // The line to the Tower passes over d5, and misses e5.
  expect board_color(tab, (390.0, 375.0)) != "#e2cda4"
  expect board_color(tab, (460.0, 375.0)) == "#f0e0bf"
}

test "a shot that's left alone is taken" {
  tab = open_game("Otto c3")
  walk(tab, "Hugo", "h2")
  expect status(tab).starts_with("Click! The Red Hats got the Tower, and move next.")
}

test "pointing at a stone says what the move would do, without making it" {
  tab = open_game("Otto c3")
  expect status(tab).ends_with("The Red Hats have the Tower lined up. Step into the shot!")
  tab.click("Vera")
  tab.hover("Vera to g3")
  expect status(tab).ends_with("Vera to g3 lines up the Tower and lets them take the Tower.")
  tab.hover("Undo")
  expect status(tab).ends_with("Step into the shot!") and stands(tab, "Vera g1")
}

test "a stone is gold if going there puts a shot one move away" {
  tab = open_game("")
  tab.click("Pip")
  tab.hover("Pip to e2")
  expect status(tab).ends_with("Pip to e2 puts the Tower one move away.")

  // On e1, Pip leaves Otto's shot from c3 clear. On d4, he'd be in it.
  expect board_color(tab, (450.0, 628.0)) == "#ffc93c"
  expect board_color(tab, (367.0, 417.0)) == "#ffffff"
}

test "a finger previews with one tap, and moves with a second on the same stone" {
  tab = open_game("")
  tab.tap("Otto")
  tab.tap("Otto to c2")
  tab.tap("Otto to c3")
  expect status(tab).ends_with("Otto to c3 lines up the Tower. Press that stone to go.")
  tab.tap("Otto to c3")
  expect stands(tab, "Otto c3")
}

test "a double click on someone's head picks them, and doesn't walk to the stone behind" {
  tab = open_game("")
  tab.point_at("Otto", 36.0, -25.0)
  tab.double_click("Otto")
  expect status(tab).contains("Otto") and stands(tab, "Otto c1")
}

test "a damaged save gives a new game, and full storage doesn't stop play" {
  tab = open_blank_tab()
  put_save(tab, `{"plaza":"noon","rival":"friend","moves":["wait"]}`)
  tab.visit("/")
  tab.set_storage_full(true)
  walk(tab, "Otto", "c3")
  wait(2s)
  expect stands(tab, "Otto c3")
  expect status(tab).starts_with("Click! The Red Hats got the Tower, and move next.")
}

test "a new game starts only when its form is sent" {
  tab = open_game("Otto c3")
  tab.click("New game")
  tab.click("Lantern Night")
  tab.click("Cancel")
  expect stands(tab, "Otto c3")
  tab.click("New game")
  expect tab.is_checked("Noon on the Campo") and tab.is_checked("A friend")
  tab.click("Golden Hour")
  tab.click("Keen")
  tab.click("Start")
  expect stands(tab, "Tower b7") and stands(tab, "Otto c1")
  expect tab.texts(css(".tour header small")) == ["you", "keen"]
}

test "the chosen plaza and rival have a tick, and no others do" {
  tab = open_game("")
  tab.click("New game")
  for chosen in [["Golden Hour", "Keen"], ["Lantern Night", "Ruthless"]] {
    for title in chosen { tab.click(title) }
    expect tab.bounding_boxes(css(".tick svg")).size == 2
    expect chosen.all(title => tab.is_visible(css(`label:has([aria-label="` + title + `"]) .tick`)))
  }
}

test "each rival on the form starts a game against that rival" {
  tab = open_game("")
  for title in ["Dawdling", "Keen", "Ruthless", "A friend"] {
    tab.click("New game")
    tab.click(title)
    tab.click("Start")
    expect tab.texts(css(".tour.blue header small")).join("")
      == if title == "A friend" { "" } else { title.lower_ascii() }
  }
}

test "the keys pick, move and undo, but not someone who's holding still" {
  tab = open_game("Otto c3, Mimi d4")
  tab.press("3")
  expect status(tab).ends_with("so pick one of the others.")
  tab.press("1")
  tab.press("tab")
  expect status(tab).ends_with("Rosa to b3 lines nothing up yet.")
  tab.press("enter")
  expect stands(tab, "Rosa b3")
  tab.press("u")
  expect stands(tab, "Rosa b1")
}

test "whichever key is pressed, Enter would make no move but the one in the preview" {
  set_time_limit(120s)
  tab = open_game("Otto c3")
  for focused in [css(".destination:nth-child(2 of .destination)"), css(".find:last-child")] {
    for key in commands.map(command => Text(command.keys)) + ["tab", "shift+tab"] {
      for picked in ["1", "2", "3"] {
        tab.press(picked)
        tab.focus(focused)
        tab.press(key)
        is_previewing = tab.count(css(".tried")) > 0
        is_on_another_move = tab.count(css(":is(.destination, .find):focus:not(.tried)")) > 0
        expect not (is_previewing and is_on_another_move)
        if tab.is_disabled("Undo") { walk(tab, "Otto", "c3") }
      }
    }
  }
}

test "holding U down takes back one move" {
  tab = open_game("Otto c3, Mimi d4, Rosa b3")
  tab.key_down("u")
  for _ in 0..3 { tab.key_repeat("u") }
  tab.key_up("u")
  expect stands(tab, "Rosa b1, Pip d2, Otto c3, Hugo h1, Mimi d4")
}

test "a key that's held down does no more than its first press did" {
  set_time_limit(120s)
  tab = open_game(nearly_won)
  shortcut_presses = commands.map(command => ("Undo", Text(command.keys)))
  for (focused, key) in shortcut_presses + [("Undo", "enter"), ("New game", "enter")] {
    tab.focus(focused)
    tab.key_down(key)
    after_one_press = (save_in(tab), tab.screen())
    for _ in 0..2 { tab.key_repeat(key) }
    tab.key_up(key)
    expect (save_in(tab), tab.screen()) == after_one_press
  }
}

test "the keys leave the game alone while the rules are open" {
  tab = open_game("Otto c3")
  tab.click("Rules")
  tab.press("u")
  tab.click("Got it")
  expect stands(tab, "Otto c3")
}

test "muting outlasts a reload" {
  tab = open_game("")
  tab.click("Mute")
  tab.reload()
  expect tab.is_visible("Unmute")
}

test "the page fits a phone, a tablet and a small laptop" {
  tab = open_game("Otto c3, Vera g3", rival: :computer(:dawdling))
  for width in [340, 800, 1040] {
    tab.resize(width, 800)
    expect not tab.overflows_horizontally(css("html"))
  }
}

test "on the narrowest phone, the viewfinders stay level once a photobomb is used" {
  tab = open_game("Pip d3, Vera g3, Otto g2!")
  tab.resize(320, 600)
  expect tab.bounding_box(css(".red .viewfinder")).y == tab.bounding_box(css(".blue .viewfinder")).y
  expect not tab.overflows_horizontally(css(".blue .reserve"))
}

test "random pressing breaks nothing" {
  set_time_limit(120s)
  open_game("Otto c3", rival: :computer(:keen)).run_random_steps(40)
}

test "the heights are listed beside the board" {
  tab = open_game("")
  expect tab.texts(css(".heights li"))
    == ["Tower 12", "Dome 10", "Obelisk 9", "Statue 8", "Fountain 6"]
  expect tab.is_visible("A child's hand is at 2 or 3, and an adult's at 4 or 5.")
}
