import json
import test_tabs { BrowserTab, css, open_tab, role, wait }
import ./driving {
  open_game, open_save, put_save, reserves, save_in, save_key, save_of, stands, status, walk,
}
import ./helpers { move_of, played }
import ./openings {
  costly_win, last_chance, nearly_won, one_way_out, skills_differ, without_last_move,
}
import ./opponent { Skill }
import ./outing { Rival }
import ./plazas { Plaza }

with test_tabs

test "the computer plays at the skill that was chosen" {
  set_time_limit(120s)
  (skill, opening, stone, reply) = each(
    // Dawdling has finished its gelato here, and the other two would play Mimi to h2.
    (Skill.dawdling, "Otto b2, Mimi g2, Rosa c2, Vera f1", "d3", "Mimi e4"),
    (Skill.keen, without_last_move(skills_differ), "c3", "Mimi h2"),
    (Skill.ruthless, without_last_move(skills_differ), "c3", "Mimi g3"),
  )

  tab = open_game(opening, rival: :computer(skill), plaza: :sunset)
  walk(tab, "Pip", stone)
  wait(3s)
  expect stands(tab, reply)
}

test "a hint is the top skill's move" {
  tab = open_game(skills_differ, plaza: :sunset)
  tab.click("Hint")
  expect tab.name_of(css(".destination.tried")) == "Mimi to g3"
}

test "a hint is the top skill's move, whoever the rival is" {
  set_time_limit(120s)
  tab = open_game("")
  for rival in Skill.all.map(skill => Rival.computer(skill)) + [Rival.friend] {
    // At the start, Dawdling would play Pip to c3. After the other opening, it would play Otto to
    // a3, and Keen would play Rosa to c2.
    for opening in ["", "Pip d3, Mimi f1"] {
      put_save(tab, save_of(opening, rival))
      wait(200ms)
      tab.click("Hint")
      expect tab.name_of(css(".destination.tried")) == "Otto to c3"
    }
  }
}

const golden_chase = "Otto b2, Mimi g3, Pip f4, Vera h2, Rosa d3, Mimi g2, Pip f3, Vera e3!, "
  + "Rosa c2, Hugo f1, Otto a1, Vera g5, Pip d3, Mimi e4, Rosa b1, Hugo f3, Pip e2"

test "the hint is a sure win, when there is one" {
  set_time_limit(120s)
  (plaza, opening, hint) = each(
    (Plaza.noon, "Otto c3, Mimi h2, Pip d3, Hugo i2, Rosa c2, Mimi i1", "Otto to b3"),
    (
      Plaza.noon,
      "Otto c3, Mimi b2!, Rosa c2, Vera e3, Pip d3, Mimi a3, Otto b3, Vera g1",
      "Pip to f3 lines up the Fountain.",
    ),
    (Plaza.sunset, golden_chase, "Mimi to e3 lines up the Dome and lets them take the Fountain."),
    (
      Plaza.sunset,
      golden_chase + ", Mimi e5, Rosa f4!, Hugo h5, Pip e3, Mimi c5, Rosa g4, Hugo f7, Pip d3",
      "Vera to g7",
    ),
  )

  tab = open_game(opening, plaza: plaza)
  tab.click("Hint")
  expect tab.texts(css(".guide [role=status] span"))[0].starts_with(hint)
  expect status(tab).ends_with(". No move stops you. Press that stone to go.")
}

test "Keen and Ruthless answer with a sure win, and then get the album" {
  set_time_limit(120s)
  tab = open_game(costly_win, rival: :computer(each(Skill.keen, Skill.ruthless)), plaza: :night)
  wait(3s)
  expect stands(tab, "Vera h5") and tab.texts(css(".score")) == ["2 of 3", "2 of 3"]
  walk(tab, "Otto", "e2")
  expect status(tab).starts_with("The Blue Caps get the album!")
}

test "at every skill, the computer makes the one move that spoils a winning photograph" {
  set_time_limit(120s)
  tab = open_game(without_last_move(one_way_out), rival: :computer(each(Skill.all)))
  walk(tab, "Rosa", "c2")
  expect tab.is_visible("Pip is lined up with the Dome. Hold it!")
  wait(3s)
  expect stands(tab, "Hugo e4") and tab.is_visible("Hugo is in the way of the Dome!")
  expect tab.texts(css(".tour.red .score")) == ["2 of 3"]
}

test "that photograph wins if it's left alone, and the hint is to spoil it" {
  tab = open_game(one_way_out)
  tab.click("Hint")
  expect tab.name_of(css(".destination.tried")) == "Hugo to e4"
  walk(tab, "Mimi", "f1")
  expect status(tab).starts_with("The Red Hats get the album!")
}

test "Enter after a hint goes to the hint's stone, and not to the one that was tried before" {
  tab = open_game(one_way_out)
  tab.press("1")
  tab.focus("Hugo to g4")
  tab.press("h")
  expect status(tab).ends_with("Hugo to e4 spoils their Dome. Press that stone to go.")
  tab.press("enter")
  expect stands(tab, "Hugo e4")
}

test "at every skill, the computer photobombs a winning photograph that no walk spoils" {
  set_time_limit(120s)
  tab = open_game(last_chance, rival: :computer(each(Skill.all)), plaza: :night)
  expect reserves(tab) == ["Photobomb in hand", "Photobomb in hand"]
  wait(3s)
  expect stands(tab, "Mimi a4") and tab.texts(css(".score")) == ["2 of 3", "1 of 3"]
  expect reserves(tab) == ["Photobomb in hand", "Photobomb used"]
  expect status(tab).starts_with("Photobomb! Mimi dashed to a4. Red Hats to move.")
}

test "between friends that photobomb is the hint, and Enter plays it" {
  tab = open_game(last_chance, plaza: :night)
  tab.press("h")
  expect tab.name_of(css(".destination.tried")) == "Mimi to a4"
  tab.press("enter")
  expect stands(tab, "Mimi a4")
}

test "a photobomb stays used after a reload and in another tab, until Undo gives it back" {
  set_time_limit(120s)
  tab = open_game("Pip d3, Vera g3")
  other = open_tab("/")
  other.set_frame_rate(10)
  walk(tab, "Otto", "g2")
  wait(200ms)
  expect tab.texts(css(".score")) == ["0 of 3", "0 of 3"]
  expect reserves(tab) == ["Photobomb used", "Photobomb in hand"]
  expect reserves(other) == ["Photobomb used", "Photobomb in hand"]
  tab.reload()
  expect stands(tab, "Otto g2") and reserves(tab) == ["Photobomb used", "Photobomb in hand"]
  tab.click("Undo")
  wait(200ms)
  expect reserves(tab) == ["Photobomb in hand", "Photobomb in hand"]
  expect reserves(other) == reserves(tab)
}

test "the computer stops once it has won, and Undo takes back just the losing move" {
  tab = open_game(
    "Pip d3, Mimi g3, Otto b2, Hugo f3, Rosa c2, Vera e3, Pip d1, Mimi g2, Rosa d3, Vera g5",
    rival: :computer(:dawdling),
    plaza: :sunset,
  )
  walk(tab, "Pip", "c2")
  wait(3s)
  expect tab.texts(css("dialog h2, dialog p"))
    == ["The Blue Caps get the album!", "Golden Hour, in 5 moves."]
  tab.click("Close")
  tab.click("Undo")
  expect stands(tab, "Rosa d3, Pip d1, Otto b2, Hugo f3, Mimi g2, Vera g5")
  expect tab.texts(css(".tour.blue .score")) == ["2 of 3"]
}

test "the computer never moves for a friend" {
  tab = open_game("Otto c3")
  wait(3s)
  expect stands(tab, "Hugo h1, Mimi f2, Vera g1") and tab.is_enabled("Hugo")
}

test "the computer doesn't answer again, if another window has just saved its answer" {
  tab = open_game("", rival: :computer(:dawdling))
  walk(tab, "Otto", "c3")
  put_save(tab, save_of("Otto c3, Hugo h2", :computer(:dawdling)), is_heard: false)
  wait(3s)
  expect stands(tab, "Hugo h2, Mimi f2, Vera g1")
}

test "no move or undo replaces a save that this tab hasn't heard of" {
  set_time_limit(120s)
  tab = open_game("")

  // The other tab has played on, taken a move back, chosen another move, or begun another game.
  for elsewhere in [
    save_of(nearly_won, :friend),
    save_of("", :friend),
    save_of("Pip e3", :friend),
    save_of("Otto c3", :friend, plaza: :night),
  ] {
    for control in ["Undo", css(".find:first-child")] {
      put_save(tab, save_of("Otto c3", :friend))
      wait(1s)
      put_save(tab, elsewhere, is_heard: false)
      tab.click(control)
      expect save_in(tab) == elsewhere
    }
  }
}

test "a saved game goes on when storage fills up, and is saved when there's room again" {
  tab = open_game("Otto c3")
  tab.set_storage_full(true)
  walk(tab, "Mimi", "d4")
  walk(tab, "Rosa", "b3")
  tab.set_storage_full(false)
  walk(tab, "Hugo", "h2")
  expect save_in(tab) == save_of("Otto c3, Mimi d4, Rosa b3, Hugo h2", :friend)
}

test "each kind of move has its own sound" {
  (opening, move, cue) = each(
    ("Otto c3, Mimi d4", "Rosa b3", Cue.footsteps),
    ("Pip e3", "Vera g3", :lined_up),
    ("Otto c3", "Mimi d4", :spoiled),
    ("Otto c3", "Vera g3", :shutter),
    (nearly_won, "Mimi h4", Cue.fanfare),
  )

  earlier = played(Game(:noon), opening)
  expect cue_for(earlier, played(earlier, move)) == cue
}

test "a tab that only heard of a move gives the other time to answer, and then answers itself" {
  rival = Rival.computer(:keen)
  tab = open_game("", rival: rival)
  put_save(tab, save_of("Otto c3", rival))
  wait(2s)
  expect stands(tab, "Otto c3") and stands(tab, "Mimi f2")
  wait(2s)
  expect stands(tab, "Mimi d4")

  // A move that's made here is answered as soon as ever.
  walk(tab, "Rosa", "b3")
  wait(2s)
  expect status(tab).starts_with("Red Hats to move.")
}

// Where the text of a save that couldn't be read is kept.
const unread_key = "{save_key}.unread"

// Whether the page says, to the eye and to a screen reader, that it couldn't read the save.
fn owns_up(tab: BrowserTab) -> Bool {
  sentence = "Your saved game couldn't be read, so this is a new one."
  is_shown = tab.is_visible(sentence)
  expect tab.texts(role(:alert)).has(sentence) == is_shown
  is_shown
}

test "a save that can't be read is owned up to until the first move, and its text is kept" {
  tab = open_save("not a game")
  expect owns_up(tab)
  expect stands(tab, "Noon on the Campo") and stands(tab, "Rosa b1, Pip d2, Otto c1")
  expect tab.texts(css(".tour.blue header small")) == ["dawdling"]
  walk(tab, "Otto", "c3")
  expect not owns_up(tab)
  tab.reload()
  expect not owns_up(tab) and stands(tab, "Otto c3")
  expect tab.stored(:local, unread_key) == "not a game"
}

test "a save with a move that isn't legal is owned up to, and a first visit says nothing" {
  otto_to_c7 = save_of("Otto c3", :friend).replace(`"y":4`, `"y":0`)
  expect owns_up(open_save(otto_to_c7))
  expect not owns_up(open_save(none))
}

// A save whose last move is added as text, so that it needn't be legal.
fn save_ending_in(plaza: Plaza, opening: Str, last: Str) -> Text {
  comma = if opening.is_empty() { "" } else { "," }
  save_of(opening, :friend, plaza: plaza).replace("]", "{comma}{json.encode(move_of(last))}]")
}

test "a save with an illegal dash is owned up to" {
  set_time_limit(120s)
  tab = open_save(none)
  for (plaza, opening, last) in [
    // There's no shot to spoil, it's too far, it's their second, and it could be walked.
    (Plaza.noon, "", "Otto e4"),
    (:noon, "Pip d3, Vera g3", "Rosa f5"),
    (:night, "Rosa c2, Hugo h2, Pip c3, Vera c4!, Rosa d2", "Mimi b4"),
    (:noon, "Rosa c2, Vera g3", "Pip f4"),
  ] {
    put_save(tab, save_ending_in(:noon, "Pip d3, Vera g3", "Rosa f4!"))
    tab.reload()
    expect not owns_up(tab) and stands(tab, "Rosa f4")
    put_save(tab, save_ending_in(plaza, opening, "{last}!"))
    tab.reload()
    expect owns_up(tab)
  }
}

fn is_kept(tab: BrowserTab, text: Str) -> Bool {
  [save_key, unread_key].any(key => tab.stored(:local, key) == text)
}

fn start_new_game(tab: BrowserTab, plaza: Str) {
  tab.click("New game")
  tab.click(plaza)
  tab.click("Start")
}

// What a player can do that saves the game.
type Saving = move | undo | same_new_game | other_new_game

fn save_by(tab: BrowserTab, saving: Saving) {
  match saving {
    :move => tab.click(css(".find:first-child"))
    :undo => tab.press("u")
    :same_new_game => start_new_game(tab, "Noon on the Campo")
    :other_new_game => start_new_game(tab, "Golden Hour")
  }
}

test "whatever is wrong with a save, the page owns up to it, on opening or when it hears of it" {
  set_time_limit(120s)
  sound = save_of("Otto c3, Mimi d4", :computer(:keen))
  tab = open_save(none)
  for text in [
    "",
    "null",
    "[]",
    Text(sound.first_bytes(sound.size - 1)),
    sound.replace("noon", "dawn"),
    sound.replace("keen", "psychic"),
    sound.replace("child", "photographer"),
    sound.replace(`"x":2`, `"x":9`),
  ] {
    for earlier in [none, some(sound)] {
      put_save(tab, earlier)
      wait(100ms)
      expect not owns_up(tab)
      put_save(tab, text)
      wait(100ms)
      expect owns_up(tab)
    }

    tab.reload()
    expect owns_up(tab) and is_kept(tab, text)
  }
}

test "nothing replaces an unreadable save that this tab hasn't heard of without owning up" {
  set_time_limit(120s)
  tab = open_save(none)
  for earlier in [none, some(save_of("Otto c3", :friend))] {
    for saving in Saving.all {
      tab.store(:local, unread_key, none)
      put_save(tab, earlier)
      tab.reload()
      put_save(tab, "not a game", is_heard: false)
      save_by(tab, saving)
      expect owns_up(tab) and is_kept(tab, "not a game")
    }
  }
}

test "the page owns up until a move or a new game and no longer, even if storage is full" {
  set_time_limit(120s)
  tab = open_save(none)
  for is_full in [false, true] {
    for saving in Saving.all {
      tab.store(:local, unread_key, none)
      put_save(tab, "not a game")
      tab.reload()
      tab.set_storage_full(is_full)
      save_by(tab, saving)

      // There was no move to take back.
      expect owns_up(tab) == (saving == :undo)
      tab.set_storage_full(false)
      tab.reload()
      expect owns_up(tab) == (saving == :undo or is_full)
      expect is_kept(tab, "not a game")
    }
  }
}

test "looking around doesn't stop the page from owning up, where any screen shows it" {
  set_time_limit(120s)
  tab = open_save("not a game")
  for control in ["Rosa", "Hint", "Mute", "Rules", "Got it", "New game", "Cancel"] {
    tab.click(control)
  }

  wait(10s)
  expect owns_up(tab)
  for (width, height) in [(320, 480), (740, 340), (1366, 625)] {
    tab.resize(width, height)
    tab.reload()
    notice = tab.bounding_box(role(:alert))
    expect notice.x >= 0.0 and notice.x + notice.width <= F64(width)
    expect notice.y >= 0.0 and notice.y + notice.height <= F64(height)
    expect not tab.bounding_boxes(css(".stone")).any(stone => stone.overlaps(notice))
  }
}
