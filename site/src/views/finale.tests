import test_tabs { css, wait }
import ../driving { nearly_won, open_game, status, walk }

with test_tabs

test "the third photograph ends the game, and opens the album" {
  tab = open_game(nearly_won)
  walk(tab, "Mimi", "h4")
  expect tab.texts(css(".score")) == ["3 of 3", "1 of 3"]
  expect tab.count(css(".stone")) == 0 and tab.is_disabled("Hint")
  wait(3s)
  expect tab.texts(css("dialog h2, dialog p"))
    == ["The Red Hats get the album!", "Noon on the Campo, in 5 moves."]
  expect tab.texts(css("dialog .print"))
    == ["Holding up the Tower", "Lifting the Dome's lid", "High five, Statue"]
  tab.click("Play again")
  tab.click("Start")
  expect tab.texts(css(".score")) == ["0 of 3", "0 of 3"] and tab.count(css("dialog")) == 0
}

test "undoing the last move takes back the win, and the album stays shut" {
  tab = open_game("{nearly_won}, Mimi h4")
  tab.click("Undo")
  wait(3s)
  expect tab.count(css("dialog")) == 0 and status(tab).starts_with("Blue Caps to move.")
}

test "an album that's opened and closed at once stays closed" {
  tab = open_game(nearly_won)
  walk(tab, "Mimi", "h4")
  tab.click("Open the album")
  tab.click("Close")
  wait(3s)
  expect tab.count(css("dialog")) == 0
}

test "the album opens once for each win, however it's opened and closed" {
  set_time_limit(120s)
  tab = open_game(nearly_won)
  for is_early in [true, false] {
    for way_out in ["Close", "escape", "Play again"] {
      walk(tab, "Mimi", "h4")
      if is_early { tab.click("Open the album") } else { wait(3s) }
      expect tab.is_visible("Save postcard")
      if way_out == "escape" { tab.press(way_out) } else { tab.click(way_out) }
      if way_out == "Play again" { tab.click("Cancel") }
      wait(3s)
      expect tab.count(css("dialog")) == 0
      tab.click("Undo")
    }
  }
}

test "the album can be opened again, and saved as a picture" {
  tab = open_game("{nearly_won}, Mimi h4")
  wait(3s)
  tab.click("Close")
  tab.click("Open the album")
  tab.click("Save postcard")
  wait(1s)
  expect tab.downloads().map(file => file.name) == ["holding-up-the-tower.png"]
  expect tab.downloads()[0].body[1..4] == "PNG".bytes
}
