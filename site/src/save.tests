import json
import test_tabs { BrowserTab, css, open_blank_tab, open_tab, role, wait }
import ./driving {
  go, is_eating, open_game, open_save, put_save, reserves, save_in, save_key, save_of, stands,
  start_new_game, status,
}
import ./helpers { dawdling, move_of }
import ./openings { nearly_won }
import ./plazas { Plaza }

with test_tabs

test "a photobomb stays used after a reload and in another tab, until Undo gives it back" {
  set_time_limit(120s)
  tab = open_game("Pip d3, Vera g3")
  other = open_tab("/")
  other.set_frame_rate(10)
  go(tab, "Otto", "g2")
  wait(200ms)
  expect tab.texts(css(".score")) == ["0 of 3", "0 of 3"]
  expect reserves(tab) == ["Photobomb used", "Photobomb in hand"]
  expect reserves(other) == ["Photobomb used", "Photobomb in hand"]
  tab.reload()
  expect stands(tab, "Otto g2") and reserves(tab) == ["Photobomb used", "Photobomb in hand"]
  tab.click("Undo")
  wait(200ms)
  expect reserves(tab) == ["Photobomb in hand", "Photobomb in hand"]
  expect reserves(other) == reserves(tab)
}

// As the page wrote it before there was gelato, when Dawdling answered Otto c3 with Mimi d4.
const old_save = `{"plaza":"noon","rival":{"computer":"dawdling"},"moves":[{"walk":{"role":"adult","to":{"x":2,"y":4}}},`
  + `{"walk":{"role":"child","to":{"x":3,"y":3}}}]}`

test "a save from before there was gelato opens as it did, and a new one holds no more" {
  tab = open_save(old_save)
  expect stands(tab, "Rosa b1, Pip d2, Otto c3, Hugo h1, Mimi d4, Vera g1")
  expect tab.texts(css(".score")) == ["0 of 3", "0 of 3"] and is_eating(tab)
  expect save_of("Otto c3, Mimi d4", dawdling) == old_save
}

test "no move or undo replaces a save that this tab hasn't heard of" {
  set_time_limit(120s)
  tab = open_game("")

  // The other tab has played on, taken a move back, chosen another move, or begun another game.
  for elsewhere in [
    save_of(nearly_won, :friend),
    save_of("", :friend),
    save_of("Pip e3", :friend),
    save_of("Otto c3", :friend, plaza: :night),
  ] {
    for control in ["Undo", css(".find:first-child")] {
      put_save(tab, save_of("Otto c3", :friend))
      wait(1s)
      put_save(tab, elsewhere, is_heard: false)
      tab.click(control)
      expect save_in(tab) == elsewhere
    }
  }
}

test "a saved game goes on when storage fills up, and is saved when there's room again" {
  tab = open_game("Otto c3")
  tab.set_storage_full(true)
  go(tab, "Mimi", "d4")
  go(tab, "Rosa", "b3")
  tab.set_storage_full(false)
  go(tab, "Hugo", "h2")
  expect save_in(tab) == save_of("Otto c3, Mimi d4, Rosa b3, Hugo h2", :friend)
}

test "a damaged save gives a new game, and full storage doesn't stop play" {
  tab = open_blank_tab()
  put_save(tab, `{"plaza":"noon","rival":"friend","moves":["wait"]}`)
  tab.visit("/")
  tab.set_storage_full(true)
  go(tab, "Otto", "c3")
  wait(2s)
  expect stands(tab, "Otto c3")
  expect status(tab).starts_with("Click! The Red Hats got the Tower, and move next.")
}

// Where the text of a save that couldn't be read is kept.
const unread_key = "{save_key}.unread"

// Whether the page says, to the eye and to a screen reader, that it couldn't read the save.
fn owns_up(tab: BrowserTab) -> Bool {
  sentence = "Your saved game couldn't be read, so this is a new one."
  is_shown = tab.is_visible(sentence)
  expect tab.texts(role(:alert)).has(sentence) == is_shown
  is_shown
}

test "a save that can't be read is owned up to until the first move, and its text is kept" {
  tab = open_save("not a game")
  expect owns_up(tab)
  expect stands(tab, "Noon on the Campo") and stands(tab, "Rosa b1, Pip d2, Otto c1")
  expect tab.texts(css(".tour.blue header small")) == ["dawdling"]
  go(tab, "Otto", "c3")
  expect not owns_up(tab)
  tab.reload()
  expect not owns_up(tab) and stands(tab, "Otto c3")
  expect tab.stored(:local, unread_key) == "not a game"
}

test "a save with a move that isn't legal is owned up to, and a first visit says nothing" {
  otto_to_c7 = save_of("Otto c3", :friend).replace(`"y":4`, `"y":0`)
  expect owns_up(open_save(otto_to_c7))
  expect not owns_up(open_save(none))
}

// A save whose last move is added as text, so that it needn't be legal.
fn save_ending_in(plaza: Plaza, opening: Str, last: Str) -> Text {
  comma = if opening.is_empty() { "" } else { "," }
  save_of(opening, :friend, plaza: plaza).replace("]", "{comma}{json.encode(move_of(last))}]")
}

test "a save with an illegal dash is owned up to" {
  set_time_limit(120s)
  tab = open_save(none)
  for (plaza, opening, last) in [
    // There's no shot to spoil, it's too far, it's their second, and it could be walked.
    (Plaza.noon, "", "Otto e4"),
    (:noon, "Pip d3, Vera g3", "Rosa f5"),
    (:night, "Rosa c2, Hugo h2, Pip c3, Vera c4!, Rosa d2", "Mimi b4"),
    (:noon, "Rosa c2, Vera g3", "Pip f4"),
  ] {
    put_save(tab, save_ending_in(:noon, "Pip d3, Vera g3", "Rosa f4!"))
    tab.reload()
    expect not owns_up(tab) and stands(tab, "Rosa f4")
    put_save(tab, save_ending_in(plaza, opening, "{last}!"))
    tab.reload()
    expect owns_up(tab)
  }
}

fn is_kept(tab: BrowserTab, text: Str) -> Bool {
  [save_key, unread_key].any(key => tab.stored(:local, key) == text)
}

// What a player can do that saves the game.
type Saving = move | undo | same_new_game | other_new_game

fn save_by(tab: BrowserTab, saving: Saving) {
  match saving {
    :move => tab.click(css(".find:first-child"))
    :undo => tab.press("u")
    :same_new_game => start_new_game(tab, "Noon on the Campo")
    :other_new_game => start_new_game(tab, "Golden Hour")
  }
}

test "whatever is wrong with a save, the page owns up to it, on opening or when it hears of it" {
  set_time_limit(120s)
  sound = save_of("Otto c3, Mimi d4", :computer(:keen))
  tab = open_save(none)
  for text in [
    "",
    "null",
    "[]",
    Text(sound.first_bytes(sound.size - 1)),
    sound.replace("noon", "dawn"),
    sound.replace("keen", "psychic"),
    sound.replace("child", "photographer"),
    sound.replace(`"x":2`, `"x":9`),
  ] {
    for earlier in [none, some(sound)] {
      put_save(tab, earlier)
      wait(100ms)
      expect not owns_up(tab)
      put_save(tab, text)
      wait(100ms)
      expect owns_up(tab)
    }

    tab.reload()
    expect owns_up(tab) and is_kept(tab, text)
  }
}

test "nothing replaces an unreadable save that this tab hasn't heard of without owning up" {
  set_time_limit(120s)
  tab = open_save(none)
  for earlier in [none, some(save_of("Otto c3", :friend))] {
    for saving in Saving.all {
      tab.store(:local, unread_key, none)
      put_save(tab, earlier)
      tab.reload()
      put_save(tab, "not a game", is_heard: false)
      save_by(tab, saving)
      expect owns_up(tab) and is_kept(tab, "not a game")
    }
  }
}

test "the page owns up until a move or a new game and no longer, even if storage is full" {
  set_time_limit(120s)
  tab = open_save(none)
  for is_full in [false, true] {
    for saving in Saving.all {
      tab.store(:local, unread_key, none)
      put_save(tab, "not a game")
      tab.reload()
      tab.set_storage_full(is_full)
      save_by(tab, saving)

      // There was no move to take back.
      expect owns_up(tab) == (saving == :undo)
      tab.set_storage_full(false)
      tab.reload()
      expect owns_up(tab) == (saving == :undo or is_full)
      expect is_kept(tab, "not a game")
    }
  }
}

test "looking around doesn't stop the page from owning up, where any screen shows it" {
  set_time_limit(120s)
  tab = open_save("not a game")
  for control in ["Rosa", "Hint", "Mute", "Rules", "Got it", "New game", "Cancel"] {
    tab.click(control)
  }

  wait(10s)
  expect owns_up(tab)
  for (width, height) in [(320, 480), (740, 340), (1366, 625)] {
    tab.resize(width, height)
    tab.reload()
    notice = tab.bounding_box(role(:alert))
    expect notice.x >= 0.0 and notice.x + notice.width <= F64(width)
    expect notice.y >= 0.0 and notice.y + notice.height <= F64(height)
    expect not tab.bounding_boxes(css(".stone")).any(stone => stone.overlaps(notice))
  }
}
