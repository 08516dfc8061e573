// The hint: which move it is, how Hint and H show it, and what Enter does after it.
import json
import test_tabs { BrowserTab, css, wait }
import ./driving {
  board_color, go, is_eating, open_game, point_at_stone, put_save, save_in, save_of, stands, status,
}
import ./helpers { outing_of }
import ./openings { last_chance, one_way_out, red_hemmed_in, skills_differ }
import ./opponent { Skill, choose_move }
import ./outing { Rival }
import ./plazas { Plaza }
import ./words { name_move }

with test_tabs

test "a hint shows a move without making it, and goes when someone else is picked" {
  tab = open_game("")
  tab.click("Hint")
  expect tab.count(css(".destination.tried")) == 1 and tab.is_disabled("Undo")
  expect status(tab).ends_with("Press that stone to go.")
  tab.click("Rosa")
  expect status(tab) == "Red Hats to move. Choose a stone for Rosa."
}

test "both viewfinders preview a hint, until Escape puts it away" {
  tab = open_game("")
  tab.click("Hint")
  expect tab.texts(css(".mode")) == ["Preview", "Preview"]
  tab.press("escape")
  expect tab.texts(css(".mode")) == ["Live", "Live"] and tab.count(css(".destination")) == 0
  expect status(tab) == "Red Hats to move. Pick someone, and line up camera, hand and landmark."
}

test "the other two plazas have first hints of their own" {
  (plaza, hint) = each(
    (Plaza.sunset, "Pip to c3 lines up the Obelisk."),
    (Plaza.night, "Pip to c3 puts the Statue one move away."),
  )

  tab = open_game("", plaza: plaza)
  tab.click("Hint")
  expect status(tab) == "Red Hats to move. {hint} Press that stone to go."
}

test "a hint is the top skill's move" {
  tab = open_game(skills_differ, plaza: :sunset)
  tab.click("Hint")
  expect tab.name_of(css(".destination.tried")) == "Mimi to g3"
}

test "a hint is the top skill's move, whoever the rival is" {
  set_time_limit(120s)
  tab = open_game("")
  for rival in Skill.all.map(skill => Rival.computer(skill)) + [Rival.friend] {
    // At the start, Dawdling would play Pip to c3. After the other opening, it would play Otto to
    // a3, and Keen would play Rosa to c2.
    for opening in ["", "Pip d3, Mimi f1"] {
      put_save(tab, save_of(opening, rival))
      wait(200ms)
      tab.click("Hint")
      expect tab.name_of(css(".destination.tried")) == "Otto to c3"
    }
  }
}

const golden_chase = "Otto b2, Mimi g3, Pip f4, Vera h2, Rosa d3, Mimi g2, Pip f3, Vera e3!, "
  + "Rosa c2, Hugo f1, Otto a1, Vera g5, Pip d3, Mimi e4, Rosa b1, Hugo f3, Pip e2"

test "the hint is a sure win, when there is one" {
  set_time_limit(120s)
  (plaza, opening, hint) = each(
    (Plaza.noon, "Otto c3, Mimi h2, Pip d3, Hugo i2, Rosa c2, Mimi i1", "Otto to b3"),
    (
      Plaza.noon,
      "Otto c3, Mimi b2!, Rosa c2, Vera e3, Pip d3, Mimi a3, Otto b3, Vera g1",
      "Pip to f3 lines up the Fountain.",
    ),
    (Plaza.sunset, golden_chase, "Mimi to e3 lines up the Dome and lets them take the Fountain."),
    (
      Plaza.sunset,
      golden_chase + ", Mimi e5, Rosa f4!, Hugo h5, Pip e3, Mimi c5, Rosa g4, Hugo f7, Pip d3",
      "Vera to g7",
    ),
  )

  tab = open_game(opening, plaza: plaza)
  tab.click("Hint")
  expect tab.texts(css(".guide [role=status] span"))[0].starts_with(hint)
  expect status(tab).ends_with(". No move stops you. Press that stone to go.")
}

test "the hint is a photobomb though two walks block, if that's the only sure win" {
  tab = open_game(
    "Otto b2, Mimi h2, Pip d3, Vera g2, Rosa c2, Mimi e4!, Pip e2, Vera f1, Rosa b1, Mimi g2",
    plaza: :sunset,
  )
  expect tab.texts(css(".find"))
    == ["Otto to e4 Dome, and a photobomb", "Pip to e4 block", "Pip to f3 block"]
  tab.click("Hint")
  expect status(tab).ends_with(
    "Otto to e4 lines up the Dome and spoils their Tower. This uses up your photobomb. "
      + "No move stops you. Press that stone to go."
  )
}

test "the hint is to spoil a photograph that wins if it's left alone" {
  tab = open_game(one_way_out)
  tab.click("Hint")
  expect tab.name_of(css(".destination.tried")) == "Hugo to e4"
  go(tab, "Mimi", "f1")
  expect status(tab).starts_with("The Red Hats get the album!")
}

test "a friend has no gelato, and the hint is to step into the first shot" {
  tab = open_game("")
  expect not is_eating(tab)
  go(tab, "Otto", "c3")
  tab.click("Hint")
  expect tab.name_of(css(".destination.tried")) == "Mimi to d4"
}

// The browser takes a moment to notice what has come under the mouse.
fn press_h(tab: BrowserTab) {
  tab.press("h")
  wait(300ms)
}

// Whether there's red where Otto's shirt would be, if he were posing on c3.
fn has_ghost_on_c3(tab: BrowserTab) -> Bool { board_color(tab, (304.0, 394.0)) == "#de6c58" }

test "H shows the hint though the mouse rests on another of that person's stones" {
  (picked, resting_on) = each((some("Rosa"), "c2"), (none, "a3"))
  tab = open_game("")
  if picked is some(name) { tab.click(name) }
  point_at_stone(tab, resting_on)
  expect not has_ghost_on_c3(tab)
  press_h(tab)
  expect status(tab).ends_with("Otto to c3 lines up the Tower. Press that stone to go.")
  expect has_ghost_on_c3(tab) and tab.is_visible("Otto is lined up with the Tower. Hold it!")
  tab.press("enter")
  expect stands(tab, "Otto c3")
}

test "H doesn't show the losing move that's under the mouse" {
  tab = open_game(one_way_out)
  tab.click("Mimi")
  point_at_stone(tab, "f1")
  press_h(tab)
  expect status(tab).ends_with("Hugo to e4 spoils their Dome. Press that stone to go.")
}

test "after H, moving the mouse to another marked stone previews that move" {
  tab = open_game("")
  tab.click("Rosa")
  point_at_stone(tab, "c2")
  press_h(tab)

  // A hand that rests on the mouse isn't perfectly still.
  point_at_stone(tab, "c2", right: 2.0)
  expect has_ghost_on_c3(tab)
  point_at_stone(tab, "d1")
  expect status(tab).contains("Otto to d1") and not has_ghost_on_c3(tab)
  point_at_stone(tab, "c2")
  expect status(tab).ends_with("Otto to c2 lines nothing up yet.")
  tab.hover("Rules")
  expect status(tab).ends_with("Otto to c3 lines up the Tower. Press that stone to go.")
}

test "Enter after a hint goes to the hint's stone, and not to the one that was tried before" {
  tab = open_game(one_way_out)
  tab.press("1")
  tab.focus("Hugo to g4")
  tab.press("h")
  expect status(tab).ends_with("Hugo to e4 spoils their Dome. Press that stone to go.")
  tab.press("enter")
  expect stands(tab, "Hugo e4")
}

test "when only a photobomb saves the game, that's the hint, and Enter plays it" {
  tab = open_game(last_chance, plaza: :night)
  tab.press("h")
  expect tab.name_of(css(".destination.tried")) == "Mimi to a4"
  tab.press("enter")
  expect stands(tab, "Mimi a4")
}

test "when the hint is to wait, Enter after H waits, even if Undo was the last thing clicked" {
  tab = open_game(red_hemmed_in)
  press_h(tab)
  tab.press("enter")
  expect status(tab).starts_with("Blue Caps to move.")
  tab.click("Undo")
  expect status(tab).starts_with("Red Hats to move.")
  press_h(tab)
  tab.press("enter")
  expect status(tab).starts_with("Blue Caps to move.") and stands(tab, "Hugo c2")
}

// All that the guide and the viewfinders say, and each move that's marked as the one being tried.
fn preview_in(tab: BrowserTab) -> (List<Text>, Int) {
  (tab.texts(css(".guide [role=status], .viewfinder")), tab.count(css(".tried")))
}

test "wherever the mouse and the focus are, H shows the hint, and Enter plays it and no more" {
  set_time_limit(240s)

  // The hints are a walk, a photobomb and a wait.
  (plaza, opening) =
    each((Plaza.noon, one_way_out), (Plaza.night, last_chance), (Plaza.noon, red_hemmed_in))
  outing = outing_of(opening, :friend, plaza: plaza)
  game = outing.game()
  hint = choose_move(game, :ruthless, 0) else panic("the game isn't over")
  after_hint = json.encode(outing.with_move(hint) else panic("a hint is legal"))

  tab = open_game(opening, plaza: plaza)
  tab.set_reduced_motion(true)
  tab.click("Hint")
  expected = preview_in(tab)
  expect status(tab).contains(name_move(game.turn, hint))

  // Each turn has the mouse on another stone, and the focus on another control.
  trips = game.moves().filter_map(move => move.trip()).filter(it => it.role == hint.trip()?.role)
  controls = ["Undo", "Rules", "New game", "Mute", "Hint", css(".find:last-child"), css(".board")]
  for turn in 0..max(trips.size, controls.size + 1) {
    tab.press("escape")
    tab.press("{1 + turn % 3}")
    point_at_stone(tab, if trips.get(turn) is some(trip) { trip.to.name() } else { "e2" })
    if controls.get(turn) is some(control) { tab.focus(control) } else { tab.press("tab") }
    press_h(tab)
    expect preview_in(tab) == expected
    tab.press("enter")
    expect save_in(tab) == after_hint
    expect tab.count(css("dialog")) == 0 and tab.is_visible("Mute")
    tab.press("u")
  }
}
