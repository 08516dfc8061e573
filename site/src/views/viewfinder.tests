import test_tabs { BrowserTab, css, wait }
import ../art/lens { face_in }
import ../driving { color_in, open_game, put_save, save_of }
import ../game { Game }
import ../helpers { played }
import ../openings { one_way_out }
import ../plazas { Plaza }

with test_tabs

const ottos_skin = "#f0b596"

fn caption(tab: BrowserTab, side: Side) -> Text {
  tab.texts(css(".tour.{side.name} .viewfinder figcaption")).join("")
}

fn red_view(tab: BrowserTab, x: F64, y: F64) -> Text {
  color_in(tab, ".tour.red .screen canvas", 300.0, x, y)
}

test "trying a move puts the hand in the ring, until the pointer leaves" {
  tab = open_game("")
  tab.click("Otto")
  tab.hover("Otto to c3")
  wait(1s)
  expect caption(tab, :red)
    == "Otto is lined up with the Tower. Hold it! Height 4/12 = Distance 2/6"
  expect red_view(tab, 150.0, 58.0) == ottos_skin
  tab.hover("Rosa")
  wait(1s)
  expect red_view(tab, 150.0, 58.0) != ottos_skin
}

test "each viewfinder shows its own group's shot" {
  tab = open_game("Otto c3")
  tab.click("Mimi")
  tab.hover("Mimi to d4")
  expect caption(tab, :red) == "Mimi is in the way of the Tower! Height 4/12 = Distance 2/6"
  tab.click("Vera")
  tab.hover("Vera to g3")
  expect caption(tab, :red).starts_with("They would get this photo of the Tower.")
  expect caption(tab, :blue).starts_with("Vera is lined up with the Tower.")
  expect tab.texts(css(".score")) == ["0 of 3", "0 of 3"]
}

test "a viewfinder gives unequal ratios for a miss, and no distance for a poser out of line" {
  expect caption(open_game("Otto b2, Mimi h2, Pip e2, Vera g3", plaza: :sunset), :blue)
    == "Mimi is too near, and reaches over the Dome. Height 2/10 ≠ Distance 1/6"
  expect caption(open_game(""), :red)
    == "Pip isn't in line with the Fountain. Height 2/6 ≠ Distance –"
}

test "a print keeps its picture after the poser has walked away" {
  tab = open_game("Otto c3, Hugo h2, Pip e2, Mimi f1, Otto a3")
  expect tab.texts(css(".score")) == ["1 of 3", "0 of 3"]
  expect tab.texts(css(".tour.red .print")) == ["Tower"]
  expect color_in(tab, ".print canvas", 300.0, 150.0, 58.0) == ottos_skin
}

test "the Tower's belfry is just beside the hand that holds it up" {
  tab = open_game("Otto c3")
  sky = red_view(tab, 60.0, 66.0)
  expect red_view(tab, 100.0, 66.0) == sky and red_view(tab, 136.0, 66.0) != sky
}

// The colors of the cheeks, the eyes and the mouth of whoever a side's viewfinder blames.
fn culprits_face(tab: BrowserTab, game: Game, side: Side) -> List<Text> {
  aim = framing_for(game, side)
  :spoiled(culprit) = aim.verdict else panic("nobody is in the way")
  ((x, y), unit) = face_in(lens_for(aim), culprit)
  [(-0.45, 0.15), (0.45, 0.15), (-0.23, -0.02), (0.23, -0.02), (0.0, 0.36)].map(((right, down)) => {
    color_in(tab, ".tour.{side.name} .screen canvas", 300.0, x + right * unit, y + down * unit)
  })
}

fn laughing_face(skin: Str) -> List<Text> { [skin, skin, "#33282b", "#33282b", "#7d2230"] }

test "Mimi's face shows though she's behind Otto, whose hand is still at the Tower's top" {
  opening = "Otto c3, Mimi d4"
  tab = open_game(opening)
  for width in [1280, 390] {
    tab.resize(width, 800)
    wait(200ms)
    expect caption(tab, :red) == "Mimi is in the way of the Tower! Height 4/12 = Distance 2/6"
    expect culprits_face(tab, played(Game(:noon), opening), :red) == laughing_face("#a8704a")
    expect red_view(tab, 150.0, 58.0) == ottos_skin
  }
}

test "a child, an adult or a photographer who's blamed shows their face, from near or far" {
  set_time_limit(120s)
  tab = open_game("")
  tab.resize(390, 800)
  for (plaza, opening, side, name, skin) in [
    (Plaza.noon, "Otto c3, Mimi d4, Pip c2", Side.red, "Pip", "#e9b083"),
    (:noon, "Otto c3, Mimi f4, Rosa b3, Vera g3", :blue, "Mimi", "#a8704a"),
    (Plaza.noon, "{one_way_out}, Hugo e4", Side.red, "Hugo", "#e6ac88"),
    (Plaza.sunset, "Pip e2", Side.red, "Otto", ottos_skin),
    (Plaza.sunset, "Pip e2, Mimi e3, Otto c3, Hugo f3", Side.blue, "Otto", ottos_skin),
    (:sunset, "Pip e2, Mimi e1, Otto c3, Vera g3", :red, "Vera", "#96603f"),
  ] {
    put_save(tab, save_of(opening, :friend, plaza: plaza))
    wait(1s)
    expect caption(tab, side).starts_with("{name} is in the way")
    expect culprits_face(tab, played(Game(plaza), opening), side) == laughing_face(skin)
  }
}
