import test_tabs { css }
import ../driving { open_game }

with test_tabs

test "each badge has an icon of its own, and the legend says what it means" {
  tab = open_game("")
  var drawings = Set<Text>()
  for (merit, meaning) in [
    ("pose", "Lines up a shot. It counts if it survives their next move."),
    ("block:not(.photobomb)", "Spoils their shot."),
    ("double:not(.photobomb)", "A pose that doubles as a block."),
    ("block.photobomb", "Spoils their shot by using up your photobomb."),
  ] {
    expect tab.texts(css(".reference li:has(.{merit})")) == [meaning]
    drawings.add(tab.attribute(css(".reference .{merit} path"), "d") else panic("it has an icon"))
  }

  expect drawings.size == 4
  expect tab.texts(css(".reference li:has(.double.photobomb)"))
    == ["A photobomb that lines up a shot too."]
}
