import test_tabs { BoundingBox, BrowserTab, css, wait }
import ../driving { go, is_eating, open_game, open_save, put_save, save_of, status }
import ../helpers { dawdling }
import ../opponent { Skill }
import ../outing { Rival }

with test_tabs

test "the gelato goes when the game is over" {
  set_time_limit(120s)
  opening = "Pip d1, Vera g3, Otto d2, Mimi g2, Rosa b2, Vera h4, Otto e3, Hugo f1"
  tab = open_game(opening, rival: dawdling)
  expect is_eating(tab)
  go(tab, "Rosa", "a1")
  wait(3s)
  tab.click("Close")
  expect status(tab).starts_with("The Blue Caps get the album!") and not is_eating(tab)
  tab.click("Undo")
  expect is_eating(tab)
}

test "a screen reader gets the gelato's words, and not its icon" {
  tab = open_game("", rival: dawdling)
  expect tab.texts(css(".gelato")) == ["Eating gelato"]
  expect tab.attribute(css(".gelato svg"), "aria-hidden") == "true"
  expect tab.count(css("[aria-hidden] .gelato, .gelato[aria-hidden]")) == 0
}

// Hugo can get to e4 before Rosa lines up the Statue, or as a block. The position ends up the same.
fn save_by_way_of(middle: Str) -> Text {
  moves = "Rosa c2, Hugo g2, Pip c3, Mimi e2, {middle}, Vera f1, Pip b3, Mimi d2"
  save_of(moves, dawdling, plaza: :night)
}

fn layout_of(tab: BrowserTab) -> List<BoundingBox> {
  tab.bounding_boxes(css("main, main > *, .tour > *, .viewfinder"))
}

test "at every width the gelato fits its panel, and nothing shifts as it comes and goes" {
  set_time_limit(120s)
  tab = open_save(none)
  for width in [320, 390, 800, 1040, 1366] {
    tab.resize(width, 800)
    put_save(tab, save_by_way_of("Otto d1, Hugo e4, Rosa a2"))
    wait(200ms)
    expect not is_eating(tab)
    without = layout_of(tab)

    put_save(tab, save_by_way_of("Rosa a2, Hugo e4, Otto d1"))
    wait(200ms)
    expect is_eating(tab) and layout_of(tab) == without

    (gelato, panel) = (tab.bounding_box(css(".gelato")), tab.bounding_box(css(".tour.blue")))
    expect panel.x <= gelato.x and gelato.x + gelato.width <= panel.x + panel.width
    expect not gelato.overlaps(tab.bounding_box(css(".blue .reserve")))
    expect not tab.overflows_horizontally(css("html"))
  }
}

fn are_level(tab: BrowserTab) -> Bool {
  tab.bounding_box(css(".red .viewfinder")).y == tab.bounding_box(css(".blue .viewfinder")).y
}

test "on the narrowest phone, the viewfinders stay level once a photobomb is used" {
  tab = open_game("Pip d3, Vera g3, Otto g2!")
  tab.resize(320, 600)
  expect are_level(tab)
  expect not tab.overflows_horizontally(css(".blue .reserve"))
}

test "on a small phone the panels are level, and Dawdling's words can be read in full" {
  opening = "Rosa c2, Hugo g2, Pip c3, Mimi e2, Rosa a2, Hugo e4"
  tab = open_game(opening, rival: dawdling, plaza: :night)
  for width in [320, 360, 375, 390] {
    tab.resize(width, 800)
    expect are_level(tab) and tab.is_visible("dawdling") and is_eating(tab)
    expect not tab.overflows_horizontally(css("html, .tour header small, .gelato"))
  }
}

test "at any width and against any rival, the panels are level and their headers are whole" {
  set_time_limit(120s)
  tab = open_game("")

  // Both layouts are tried closely at their narrowest. A scroll bar leaves 305 pixels of 320.
  widths = List.filled_by(28, step => 305 + 5 * step) + [520, 800, 1039, 1040, 1200, 1280, 1920]
  for rival in Skill.all.map(skill => Rival.computer(skill)) + [Rival.friend] {
    put_save(tab, save_of("Otto c3, Hugo h2", rival))
    wait(200ms)
    for width in widths {
      tab.resize(width, 800)
      expect are_level(tab)
      expect not tab.overflows_horizontally(css("html, .tour > header, .tour > header > *"))
    }
  }
}
