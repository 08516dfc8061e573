import test_tabs { BrowserTab, css, wait }
import ../driving { go, open_game, stands, status }
import ../openings { nearly_won, one_way_out }
import ../plazas { Plaza }

with test_tabs

test "the finds are listed, and pressing one makes its move" {
  tab = open_game("")
  expect tab.texts(css(".find")) == ["Otto to c3 Tower"]
  tab.click(css(".find"))
  expect stands(tab, "Otto c3")
  expect tab.texts(css(".find"))[0] == "Mimi to d4 block"
}

test "a pose that doubles as a block leads the list, and does both" {
  tab = open_game("Rosa a2, Vera g3, Pip f4, Hugo i2, Otto a3, Vera e3")
  expect tab.count(css(".find:first-child .double")) == 1
  tab.click(css(".find:first-child"))
  tab.hover("Undo")
  expect tab.count(css(".tour.red .clear")) == 1 and tab.count(css(".tour.blue .spoiled")) == 1
}

test "a pose that takes the stone a rival needs is listed as a block too" {
  tab = open_game(
    "Otto b2, Mimi g3, Pip f4, Hugo f3, Rosa d3, Mimi g4, Pip e5, Vera f1",
    plaza: :sunset,
  )
  expect tab.texts(css(".find")) == ["Rosa to e4 Obelisk, and a block"]
  tab.hover(css(".find"))
  expect status(tab).ends_with("Rosa to e4 lines up the Obelisk and heads off a shot of the Tower.")
}

test "a pose that leaves the rival a shot to line up is a plain pose, wherever it's shown" {
  tab = open_game("Otto b2, Mimi g3, Pip f4, Vera f1, Rosa d3, Mimi i1, Otto d2", plaza: :sunset)
  expect tab.texts(css(".find")) == ["Vera to f3 Tower"]
  tab.click("Vera")
  expect tab.count(css(".find .pose")) == 1 and tab.count(css("#destination-f3 .pose")) == 1
  tab.hover(css(".find"))
  expect status(tab) == "Blue Caps to move. Vera to f3 lines up the Tower."

  // Rosa spoils the ready Tower, so it doesn't matter that Mimi could line up the Fountain from h2.
  tab.click(css(".find"))
  expect tab.texts(css(".find"))[0] == "Rosa to d5 Fountain, and a block"
}

test "a pose is listed as a block too only if it leaves the rival no shot to line up" {
  set_time_limit(120s)
  for (plaza, opening, listed) in [
    // It stops Rosa's Fountain from a2, but leaves Otto's Tower from c3.
    (Plaza.noon, "Pip e3", "Vera to g3 Tower"),
    // It takes the stone for Vera's Tower, but frees e2 for her Statue.
    (:sunset, "Otto b2, Mimi h2, Pip e2, Vera f2, Rosa d3, Mimi i2", "Pip to f3 Fountain"),
    (:sunset, "Otto e1, Mimi e3", "Pip to c3 Obelisk, and a block; Pip to e2 Fountain"),
    // It stops Rosa's Fountain from both a3 and c3.
    (:night, "Rosa b2, Hugo h2, Pip e3", "Mimi to g3 Dome, and a block"),
  ] {
    tab = open_game(opening, plaza: plaza)
    expect tab.texts(css(".find")).join("; ") == listed
    tab.close()
  }
}

test "on a small laptop, the one block that saves the game stays under the pointer" {
  tab = open_game(one_way_out)
  tab.resize(1366, 625)
  tab.point_at(css(".find"), 40.0, 28.0)
  tab.pointer_down()
  tab.pointer_up()
  expect stands(tab, "Hugo e4")
}

// How far the finds are below the board, in short windows, where the board is at its narrowest,
// and in one where the guide is just wide enough to keep only two lines.
fn drops_to_finds(tab: BrowserTab) -> List<Int> {
  var drops = List<Int>()
  sizes = [320, 350, 380, 440, 485, 520, 1040].map(width => (width, 600)) + [(1366, 736)]
  for (width, height) in sizes {
    tab.resize(width, height)
    drop = tab.bounding_box(css(".finds")).y - tab.bounding_box(css(".board")).y
    drops.push(drop.round().to_int() else panic("a box has a place"))
  }

  drops
}

test "at every width, the finds stay put between a short sentence and the longest" {
  set_time_limit(120s)
  tab = open_game("Otto b2, Mimi h2", plaza: :sunset)
  at_rest = drops_to_finds(tab)
  tab.click("Rosa")
  tab.tap("Rosa to d1")
  expect status(tab).ends_with(
    "Rosa to d1 puts the Fountain one move away and lets them take the Fountain. Press that stone to go."
  )
  expect drops_to_finds(tab) == at_rest
  tab.click("Pip")
  tab.focus("Pip to d1")
  expect status(tab).ends_with("Pip to d1 lets them take the Fountain.")
  expect drops_to_finds(tab) == at_rest
}

test "at every width, the finds stay put while the wordiest photobomb is tried" {
  set_time_limit(120s)
  tab = open_game("Rosa a1, Hugo f3, Pip e2, Mimi d4, Otto a3", plaza: :night)
  at_rest = drops_to_finds(tab)
  tab.tap(css(".find:first-child"))
  expect status(tab).ends_with(
    "Vera to h3 lines up the Fountain and spoils their Fountain. This uses up your photobomb. "
      + "Only their photobomb stops you. Press that stone to go."
  )
  expect drops_to_finds(tab) == at_rest
}

test "the guide warns of a winning shot" {
  expect status(open_game(nearly_won))
    .contains("The Red Hats have the Statue lined up for the win.")
}

test "of two ready shots, the guide names the taller, and then the one that's left" {
  tab = open_game(
    "Rosa b3, Mimi e3, Pip d4, Vera g3, Rosa c3, Hugo g1, Pip g5!, Vera h4, Rosa e1, Hugo g2",
    plaza: :night,
  )
  expect status(tab)
    == "Red Hats to move. The Blue Caps have the Obelisk lined up. No move stops them."
  go(tab, "Otto", "b1")
  expect tab.texts(css(".tour.blue .print")) == ["Obelisk"]
  expect tab.texts(css(".score")) == ["1 of 3", "1 of 3"]
  go(tab, "Mimi", "e2")
  expect status(tab)
    == "Red Hats to move. The Blue Caps have the Statue lined up. Step into the shot!"
}

test "a group that's hemmed in is offered a wait" {
  tab = open_game(
    "Rosa a2, Hugo f3, Pip d1, Mimi d2, Rosa a1, Hugo d3, Otto b1, Vera e3, Pip e1, Hugo b3, "
      + "Otto c1, Vera c3, Pip d1, Hugo a2, Otto b1, Mimi b2, Pip c1, Vera c2"
  )
  expect status(tab).ends_with("Nobody has room to walk, so you have to wait.")
  tab.click("Wait a turn")
  expect tab.is_enabled("Hugo")
}

test "when only a photobomb stops a shot, the guide says so and lists each one before the poses" {
  tab = open_game("Pip d3")
  tab.hover(css(".find", text: "Vera to g3 Tower"))
  expect status(tab).ends_with("Vera to g3 lines up the Tower. Only their photobomb stops you.")
  go(tab, "Vera", "g3")
  tab.hover("Undo")
  expect status(tab)
    == "Red Hats to move. The Blue Caps have the Tower lined up. Only your photobomb stops them."
  expect tab.texts(css(".find")) == [
    "Rosa to f4 photobomb",
    "Otto to f5 photobomb",
    "Otto to f4 photobomb",
    "Otto to g4 photobomb",
    "Otto to g2 photobomb",
    "Rosa to c2 Dome",
    "Otto to c3 Tower",
  ]
}

test "when a walk blocks, the list has no photobomb but a double" {
  tab = open_game("Rosa c2, Vera g3")
  expect status(tab).ends_with("Step into the shot!")
  expect tab.texts(css(".find")) == ["Pip to f4 block", "Pip to d3 Dome"]
  tab.close()

  night = open_game("Otto a3, Mimi e3, Rosa c1", plaza: :night)
  expect night.texts(css(".find")) == ["Hugo to g2 Obelisk"]
  night.click(css(".find"))
  listed = night.texts(css(".find"))
  expect listed[0] == "Otto to c4 Dome, and a photobomb"
  expect listed.count(find => find.contains("photobomb")) == 1
}

test "a photobomb that lines up a shot leads the list, and can be answered by another" {
  tab = open_game("Pip b2, Mimi g2", plaza: :sunset)
  expect tab.texts(css(".find"))[..6] == [
    "Otto to e4 Dome, and a photobomb",
    "Rosa to d5 photobomb",
    "Rosa to e4 photobomb",
    "Rosa to f3 photobomb",
    "Otto to d5 photobomb",
    "Otto to f3 photobomb",
  ]

  tab.click(css(".find:first-child"))
  expect status(tab).starts_with("Photobomb! Otto dashed to e4. Blue Caps to move.")
  tab.click(css(".find", text: "Hugo to f5 photobomb"))
  expect status(tab).starts_with("Photobomb! Hugo dashed to f5. Red Hats to move.")
  expect stands(tab, "Otto e4, Hugo f5") and tab.is_disabled("Otto")
  expect tab.texts(css(".score")) == ["0 of 3", "0 of 3"]
}

// Whether all of a find can be seen, and isn't scrolled out of the list or the window.
fn is_in_view(tab: BrowserTab, selector: Str, window_height: F64) -> Bool {
  (list, find) = (tab.bounding_box(css(".finds")), tab.bounding_box(css(selector)))
  list.x <= find.x
    and find.x + find.width <= list.x + list.width
    and find.y + find.height <= window_height
}

fn swipe_finds(tab: BrowserTab) {
  tab.finger_down(css(".finds"), 290.0, 50.0)
  tab.finger_move(css(".finds"), 10.0, 50.0)
  tab.finger_up()
  wait(500ms)
}

test "on a phone, a long list can be swiped to its end and tapped" {
  set_time_limit(120s)
  tab = open_game("Rosa c2, Mimi e1, Pip c3, Hugo f3, Rosa a2", plaza: :night)
  tab.resize(340, 640)
  expect tab.count(css(".find")) == 17 and not tab.overflows_horizontally(css("html"))
  expect is_in_view(tab, ".find:nth-child(3)", 640.0)
    and not is_in_view(tab, ".find:last-child", 640.0)
  for _ in 0..4 { swipe_finds(tab) }
  expect is_in_view(tab, ".find:last-child", 640.0) and stands(tab, "Mimi e1, Vera g1")
  tab.tap(css(".find:last-child"))
  expect status(tab).contains("Mimi to g3 lines up the Fountain")
  expect is_in_view(tab, ".find:last-child", 640.0) and tab.bounding_box(css(".board")).y >= 0.0
  tab.tap(css(".find:last-child"))
  expect stands(tab, "Mimi g3")
}

test "on a phone, a new list starts at its best find, however far the last was swiped" {
  tab = open_game("Pip b2, Mimi g2", plaza: :sunset)
  tab.resize(340, 640)
  swipe_finds(tab)
  expect not is_in_view(tab, ".find:first-child", 640.0)
  go(tab, "Otto", "e4")
  wait(200ms)
  expect stands(tab, "Otto e4") and tab.overflows_horizontally(css(".finds"))
  expect is_in_view(tab, ".find:first-child", 640.0)
}
