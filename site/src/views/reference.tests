import test_tabs { css }
import ../driving { open_game }

with test_tabs

test "each badge has an icon of its own, and the legend says what it means" {
  tab = open_game("")
  var drawings = Set<Text>()
  for (merit, meaning) in [
    ("pose", "Lines up a shot. It counts if it survives their next move."),
    ("block", "Spoils their shot."),
    ("double", "A pose that doubles as a block."),
  ] {
    expect tab.texts(css(".reference li:has(.{merit})")) == [meaning]
    drawings.add(tab.attribute(css(".reference .{merit} path"), "d") else panic("it has an icon"))
  }

  expect drawings.size == 3
}
