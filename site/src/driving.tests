// Steps that the page tests share.
import json
import test_tabs { BrowserTab, TestColor, css, open_blank_tab, wait }
import ./art/brush { Point }
import ./art/overlook { board_width, place_of }
import ./helpers { outing_of, stone }
import ./outing { Rival }
import ./plazas { Plaza }

pub const board_canvas = ".board canvas"

// It's written out here, and not taken from the page, since players' saves are already under it.
pub const save_key = "outing"

pub fn save_in(tab: BrowserTab) -> Text? { tab.stored(:local, save_key) }

// Replaces the save, as another tab would.
pub fn put_save(tab: BrowserTab, text: Str?, is_heard: Bool = true) {
  tab.store(:local, save_key, text, is_heard: is_heard)
}

// What the browser keeps for a game, with moves such as "Otto c3, Vera g3".
pub fn save_of(played: Str, rival: Rival, plaza: Plaza = :noon) -> Text {
  json.encode(outing_of(played, rival, plaza: plaza))
}

// Opens the page on such a game.
pub fn open_game(played: Str, rival: Rival = :friend, plaza: Plaza = :noon) -> BrowserTab {
  open_save(save_of(played, rival, plaza: plaza))
}

// Opens the page in a browser that holds this text as its save.
pub fn open_save(text: Str?) -> BrowserTab {
  tab = open_blank_tab()
  put_save(tab, text)
  tab.visit("/")
  tab.set_frame_rate(10)
  wait(200ms)
  tab
}

// Picks someone and clicks a stone, which makes a walk or a photobomb.
pub fn go(tab: BrowserTab, name: Str, to: Str) {
  tab.click(name)
  tab.click("{name} to {to}")
}

pub fn status(tab: BrowserTab) -> Text { tab.texts(css(".guide [role=status]")).join("") }

// Whether the board says that someone is on a stone, as in "Otto c3".
pub fn stands(tab: BrowserTab, placing: Str) -> Bool {
  tab.name_of(css(board_canvas)).contains(placing)
}

// A canvas's color as "#rrggbb", at a point of a picture that's `width` units across.
pub fn color_in(tab: BrowserTab, selector: Str, width: F64, x: F64, y: F64) -> Text {
  scale = tab.bounding_box(css(selector)).width / width
  TestColor { r, g, b, .. } = tab.color_at(css(selector), x * scale, y * scale)
  "#{r.hex(2)}{g.hex(2)}{b.hex(2)}"
}

pub fn board_color(tab: BrowserTab, point: Point) -> Text {
  color_in(tab, board_canvas, board_width, point.0, point.1)
}

// Moves the mouse to so many pixels right of a stone's middle, whatever is there.
pub fn point_at_stone(tab: BrowserTab, name: Str, right: F64 = 0.0) {
  scale = tab.bounding_box(css(".board")).width / board_width
  (x, y) = place_of(stone(name)).on_board()
  tab.point_at(css(".board"), x * scale + right, y * scale)
}

// What the Red Hats' panel and then the Blue Caps' say of their photobombs.
pub fn reserves(tab: BrowserTab) -> List<Text> { tab.texts(css(".tour .reserve")) }

// Whether the Blue Caps' panel says "Eating gelato". Nothing else on the page may.
pub fn is_eating(tab: BrowserTab) -> Bool {
  is_shown = tab.is_visible("Eating gelato")
  expect tab.count(css(".gelato")) == if is_shown { 1 } else { 0 }
  expect tab.has_text(css(".tour.blue"), "Eating gelato") == is_shown
  is_shown
}

pub fn red_album(tab: BrowserTab) -> List<Text> { tab.texts(css(".tour.red .print figcaption")) }

pub fn start_new_game(tab: BrowserTab, plaza: Str) {
  tab.click("New game")
  tab.click(plaza)
  tab.click("Start")
}
