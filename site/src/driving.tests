// Steps that the page tests share.
import json
import test_tabs { BrowserTab, TestColor, css, open_blank_tab, wait }
import ./helpers { outing_of }
import ./outing { Rival }
import ./plazas { Plaza }

pub const board_canvas = ".board canvas"

// What the browser keeps for a game, with moves such as "Otto c3, Vera g3".
pub fn save_of(played: Str, rival: Rival, plaza: Plaza = :noon) -> Text {
  json.encode(outing_of(played, rival, plaza: plaza))
}

// Opens the page on such a game.
pub fn open_game(played: Str, rival: Rival = :friend, plaza: Plaza = :noon) -> BrowserTab {
  open_save(save_of(played, rival, plaza: plaza))
}

// Opens the page in a browser that holds this text as its save.
pub fn open_save(text: Str?) -> BrowserTab {
  tab = open_blank_tab()
  tab.store(:local, "outing", text)
  tab.visit("/")
  tab.set_frame_rate(10)
  wait(200ms)
  tab
}

pub fn walk(tab: BrowserTab, name: Str, to: Str) {
  tab.click(name)
  tab.click("{name} to {to}")
}

pub fn status(tab: BrowserTab) -> Text { tab.texts(css(".guide [role=status]")).join("") }

// Whether the board says that someone is on a stone, as in "Otto c3".
pub fn stands(tab: BrowserTab, placing: Str) -> Bool {
  tab.name_of(css(board_canvas)).contains(placing)
}

// A canvas's color as "#rrggbb", at a point of a picture that's `width` units across.
pub fn color_in(tab: BrowserTab, selector: Str, width: F64, x: F64, y: F64) -> Text {
  scale = tab.bounding_box(css(selector)).width / width
  TestColor { r, g, b, .. } = tab.color_at(css(selector), x * scale, y * scale)
  "#{r.hex(2)}{g.hex(2)}{b.hex(2)}"
}

// What the Red Hats' panel and then the Blue Caps' say of their photobombs.
pub fn reserves(tab: BrowserTab) -> List<Text> { tab.texts(css(".tour .reserve")) }
