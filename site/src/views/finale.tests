import test_tabs { BrowserTab, css, wait }
import ../driving { color_in, go, open_game, status }
import ../openings { blue_win, nearly_won }
import ../plazas { Plaza }
import ../png { Picture, read_png }

with test_tabs

test "the third photograph ends the game, and opens the album" {
  tab = open_game(nearly_won)
  go(tab, "Mimi", "h4")
  expect tab.texts(css(".score")) == ["3 of 3", "1 of 3"]
  expect tab.count(css(".stone")) == 0 and tab.is_disabled("Hint")
  wait(3s)
  expect tab.texts(css("dialog h2, dialog p"))
    == ["The Red Hats get the album!", "Noon on the Campo, in 5 moves."]
  expect tab.texts(css("dialog .print"))
    == ["Holding up the Tower", "Lifting the Dome's lid", "High five, Statue"]
  tab.click("Play again")
  tab.click("Start")
  expect tab.texts(css(".score")) == ["0 of 3", "0 of 3"] and tab.count(css("dialog")) == 0
}

test "undoing the last move takes back the win, and the album stays shut" {
  tab = open_game("{nearly_won}, Mimi h4")
  tab.click("Undo")
  wait(3s)
  expect tab.count(css("dialog")) == 0 and status(tab).starts_with("Blue Caps to move.")
}

test "an album that's opened and closed at once stays closed" {
  tab = open_game(nearly_won)
  go(tab, "Mimi", "h4")
  tab.click("Open the album")
  tab.click("Close")
  wait(3s)
  expect tab.count(css("dialog")) == 0
}

test "the album opens once for each win, however it's opened and closed" {
  set_time_limit(120s)
  tab = open_game(nearly_won)
  for is_early in [true, false] {
    for way_out in ["Close", "escape", "Play again"] {
      go(tab, "Mimi", "h4")
      if is_early { tab.click("Open the album") } else { wait(3s) }
      expect tab.is_visible("Save postcard")
      if way_out == "escape" { tab.press(way_out) } else { tab.click(way_out) }
      if way_out == "Play again" { tab.click("Cancel") }
      wait(3s)
      expect tab.count(css("dialog")) == 0
      tab.click("Undo")
    }
  }
}

test "the album can be opened again, and saved as a picture" {
  tab = open_game("{nearly_won}, Mimi h4")
  wait(3s)
  tab.click("Close")
  tab.click("Open the album")
  tab.click("Save postcard")
  wait(1s)
  expect tab.downloads().map(file => file.name) == ["holding-up-the-tower.png"]
  expect tab.downloads()[0].body[1..4] == "PNG".bytes
}

// The postcard's color at a point of one of its tilted prints, each of which is 300 units across.
fn color_in_print(card: Picture, index: Int, x: F64, y: F64) -> Text {
  tilt = if index == 1 { 0.03 } else { -0.035 }
  (right, down) = (x - 150.0, y - 150.0)
  scale = F64(card.width) / postcard_width
  card_x = (210.0 + 360.0 * F64(index) + right * tilt.cos() - down * tilt.sin()) * scale
  card_y = (315.0 + right * tilt.sin() + down * tilt.cos()) * scale
  card.color_at(card_x.to_int_clamped(0, card.width), card_y.to_int_clamped(0, card.height))
}

// Compares a print on the postcard with the album's, on a grid. The two aren't the same size, so it
// passes over the points that are near an edge.
fn expect_same_print(tab: BrowserTab, card: Picture, index: Int) {
  canvas = "dialog .print:nth-child({index + 1}) canvas"
  var compared = 0
  for spot in 0..14 * 14 {
    (x, y) = (20.0 + F64(spot % 14) * 20.0, 20.0 + F64(spot / 14) * 20.0)
    color = color_in_print(card, index, x, y)
    around = List.filled_by(49, at => {
      color_in_print(card, index, x + F64(at % 7 - 3), y + F64(at / 7 - 3))
    })

    if around.any(other => other != color) { continue }
    expect color == color_in(tab, canvas, 300.0, x, y)
    compared += 1
  }

  expect compared >= 50
}

test "the postcard is the winner's, and has their three photographs in order" {
  set_time_limit(120s)
  (plaza, game, border, prints) = each(
    (
      Plaza.noon,
      "{nearly_won}, Mimi h4",
      "#d9402e",
      ["Otto with the Tower", "Pip with the Dome", "Otto with the Statue"],
    ),
    (
      Plaza.sunset,
      "{blue_win}",
      "#2568c9",
      ["Mimi with the Obelisk", "Mimi with the Fountain", "Vera with the Dome"],
    ),
  )

  tab = open_game(game, plaza: plaza)
  wait(3s)
  tab.click("Save postcard")
  wait(1s)
  card = read_png(tab.downloads()[0].body)
  expect card.color_at(5, 5) == border
  for index, label in prints {
    expect_same_print(tab, card, index)
    expect tab.name_of(css("dialog .print:nth-child({index + 1}) canvas")) == label
  }
}
