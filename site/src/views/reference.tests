import test_tabs { css }
import ../driving { open_game }

with test_tabs

test "each badge has an icon of its own, and the legend says what it means" {
  tab = open_game("")
  var drawings = Set<Text>()
  for (merit, meaning) in [
    ("pose", "Lines up a shot. It counts if it survives their next move."),
    ("block:not(.photobomb)", "Spoils their shot."),
    ("double:not(.photobomb)", "A pose that doubles as a block."),
    ("block.photobomb", "Spoils their shot by using up your photobomb."),
  ] {
    expect tab.texts(css(".reference li:has(.{merit})")) == [meaning]
    drawings.add(tab.attribute(css(".reference .{merit} path"), "d") else panic("it has an icon"))
  }

  expect drawings.size == 4
  expect tab.texts(css(".reference li:has(.double.photobomb)"))
    == ["A photobomb that lines up a shot too."]
}

test "the heights are listed beside the board" {
  tab = open_game("")
  expect tab.texts(css(".heights li"))
    == ["Tower 12", "Dome 10", "Obelisk 9", "Statue 8", "Fountain 6"]
  expect tab.is_visible("A child's hand is at 2 or 3, and an adult's at 4 or 5.")
}
