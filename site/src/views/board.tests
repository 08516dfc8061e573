import json
import test_tabs { BoundingBox, BrowserTab, becomes_true, css, wait }
import ../art/overlook { stone_size }
import ../art/people { face_of, face_radius }
import ../crowd { everyone }
import ../driving {
  board_canvas, board_color, go, open_game, point_at_stone, put_save, reserves, stands, status,
}
import ../game { Game }
import ../helpers { drawn_outing, played, stone }
import ../ideas { ideas_in }
import ../outing { Outing }
import ../plazas { Plaza }
import ../stones { paving }

with test_tabs

const yellow = "#ffc93c"
const white = "#ffffff"

// The point that's so many units to the right of a stone's middle, and above it.
fn point_on(spot: Stone, right: F64, up: F64) -> (F64, F64) {
  (x, y) = place_of(spot).on_board(up)
  (x + right * place_of(spot).unit(), y)
}

fn click_middle_of(tab: BrowserTab, name: Str) {
  point_at_stone(tab, name)
  tab.pointer_down()
  tab.pointer_up()
}

test "the plaza is paved in two colors" {
  tab = open_game("")
  expect board_color(tab, (450.0, 630.0)) == "#f0e0bf"
  expect board_color(tab, (450.0, 550.0)) == "#e2cda4"
}

test "Otto wears a red hat, and Vera a blue cap" {
  tab = open_game("")
  expect board_color(tab, (267.0, 536.0)) == "#d9402e"
  expect board_color(tab, (632.0, 536.0)) == "#2568c9"
}

test "a walker is drawn on the new stone, and the shot's stones are tinted" {
  tab = open_game("")
  expect board_color(tab, (390.0, 375.0)) == "#e2cda4"
  go(tab, "Otto", "c3")
  wait(1s)
  expect board_color(tab, (267.0, 536.0)) != "#d9402e"
  expect board_color(tab, (304.0, 394.0)) == "#d9402e"

  // The line to the Tower passes over d5, and misses e5.
  expect board_color(tab, (390.0, 375.0)) != "#e2cda4"
  expect board_color(tab, (460.0, 375.0)) == "#f0e0bf"
}

test "a stone is gold if going there puts a shot one move away" {
  tab = open_game("")
  tab.click("Pip")
  tab.hover("Pip to e2")
  expect status(tab).ends_with("Pip to e2 puts the Tower one move away.")

  // On e1, Pip leaves Otto's shot from c3 clear. On d4, he'd be in it.
  expect board_color(tab, (450.0, 628.0)) == "#ffc93c"
  expect board_color(tab, (367.0, 417.0)) == "#ffffff"
}

test "Rosa's marks show in front of Otto's shirt, her own hat and Pip's" {
  tab = open_game("")
  clothes = [
    point_on(stone("c2"), -0.35, -0.65),
    point_on(stone("b2"), -0.3, -0.7),
    point_on(stone("d3"), -0.1, -0.65),
  ]

  expect clothes.map(point => board_color(tab, point)) == ["#d9402e", "#d9402e", "#d9402e"]
  tab.click("Rosa")
  expect clothes.map(point => board_color(tab, point)) == [yellow, white, white]
}

test "a click on a mark walks there, and one on the stone before it picks whoever is there" {
  tab = open_game("")
  tab.click("Rosa")
  click_middle_of(tab, "c1")
  expect status(tab).ends_with("Choose a stone for Otto.")
  tab.click("Rosa")
  click_middle_of(tab, "c2")
  expect stands(tab, "Rosa c2, Pip d2, Otto c1")
}

test "a double click on someone's head picks them, and doesn't walk to the stone behind" {
  tab = open_game("")
  tab.point_at("Otto", 36.0, -25.0)
  tab.double_click("Otto")
  expect status(tab).contains("Otto") and stands(tab, "Otto c1")
}

// Where a face is on the board, and how large one unit is there.
data Face { x: F64, y: F64, unit: F64 }

fn faces_in(game: Game) -> List<Face> {
  board_cast(game).filter_map(figure => {
    :person(person, stance) = figure.subject else return none
    (right, up) = face_of(person, stance)
    (x, y) = figure.place.on_board(up)
    Face { x: x + right * figure.place.unit(), y, unit: figure.place.unit() }
  })
}

// How far a point is outside a face, in the board's units.
fn Face.gap_to(self, point: (F64, F64)) -> F64 {
  (point.0 - @x).hypot(point.1 - @y) - face_radius * @unit
}

fn brightness_at(tab: BrowserTab, x: F64, y: F64) -> Int {
  color = board_color(tab, (x, y))
  [1, 3, 5].sum(at => color[at..at + 2].parse_digits(16) else panic("a color is in hex"))
}

// How much darker each eye is than the skin between them.
fn Face.contrasts(self, tab: BrowserTab) -> List<Int> {
  y = @y - 0.02 * @unit
  skin = brightness_at(tab, @x, y)
  [-0.23, 0.23].map(right => skin - brightness_at(tab, @x + right * @unit, y))
}

// Someone who can go to a stone that's just behind a face.
fn role_behind_a_face(game: Game, needs_badge: Bool) -> Role? {
  faces = faces_in(game)
  for idea in ideas_in(game) {
    trip = idea.move.trip() else continue
    is_behind = faces.any(face => face.gap_to(point_on(trip.to, 0.0, 0.0)) < 15.0)
    if is_behind and (idea.merit() != :stroll) == needs_badge { return trip.role }
  }

  none
}

// A drawn game that has such a person. The higher the seed, the longer it has gone on.
fn crowded_outing(plaza: Plaza, seed: Int, needs_badge: Bool) -> (Outing, Role) {
  outing = drawn_outing(plaza, seed, it => {
    it.moves.size >= 4 * seed and role_behind_a_face(it.game(), needs_badge) is not none
  })

  (outing, role_behind_a_face(outing.game(), needs_badge) else panic("the game was drawn for one"))
}

fn show(tab: BrowserTab, outing: Outing) {
  put_save(tab, json.encode(outing))
  wait(1s)
}

test "every mark is whole, whatever stands before it, and every face shows through" {
  set_time_limit(120s)
  tab = open_game("")
  tab.set_reduced_motion(true)
  tab.resize(700, 700, pixel_ratio: 2.0)
  for seed in 0..9 {
    (outing, role) = crowded_outing(Plaza.all[seed % 3], seed, false)
    show(tab, outing)
    faces = faces_in(outing.game())
    unmarked = faces.flat_map(face => face.contrasts(tab))
    tab.click(css("#member-{role.name}"))
    for index, contrast in faces.flat_map(face => face.contrasts(tab)) {
      expect 2 * contrast >= unmarked[index] > 0
    }

    for idea in ideas_in(outing.game()) {
      :walk(walk) = idea.move else continue
      if walk.role != role or idea.merit() != :stroll { continue }
      for (right, up) in [(0.0, 0.0), (-1.0, 0.0), (1.0, 0.0), (0.0, -0.65), (0.0, 0.65)] {
        point = point_on(walk.to, right, up)
        if faces.any(face => face.gap_to(point) < 2.0) { continue }
        expect board_color(tab, point) == if idea.prepares is none { white } else { yellow }
      }
    }
  }
}

test "every badge is on its own stone and covers no face, on a laptop or a phone" {
  set_time_limit(120s)
  tab = open_game("")
  tab.set_reduced_motion(true)
  for seed in 0..9 {
    (outing, role) = crowded_outing(Plaza.all[seed % 3], seed, true)
    show(tab, outing)
    tab.click(css("#member-{role.name}"))
    for width in [340, 1280] {
      tab.resize(width, 800)
      board = tab.bounding_box(css(board_canvas))
      scale = board_width / board.width
      stones = tab.bounding_boxes(css(".destination:not(:has(.stroll))"))
      expect not stones.is_empty()
      for index, badge in tab.bounding_boxes(css(".destination .mark:not(.stroll)")) {
        radius = badge.width / 2.0
        expect 0.0 < badge.x + radius - stones[index].x < stones[index].width
        expect 0.0 < badge.y + radius - stones[index].y < stones[index].height
        middle = ((badge.x + radius - board.x) * scale, (badge.y + radius - board.y) * scale)
        expect faces_in(outing.game()).all(face => face.gap_to(middle) > radius * scale)
      }
    }
  }
}

fn stones_marked(tab: BrowserTab, mark: Str) -> Text {
  names = paving.map(it => it.name()).sorted()
  names.filter(name => tab.count(css("#destination-{name} {mark}")) == 1).join(" ")
}

test "the picked person's photobombs have their own mark, even those that the list leaves out" {
  tab = open_game("Rosa c2, Vera g3")
  tab.click("Pip")
  expect stones_marked(tab, ".photobomb") == "e6 f5 f6 g2 g4 h2"
  expect stones_marked(tab, ".block:not(.photobomb)") == "f4"
  expect tab.attribute("Pip to g2", "aria-description") == "photobomb"
  expect tab.attribute("Pip to f4", "aria-description") is none

  tab.click("Pip to f4")
  expect stands(tab, "Pip f4") and reserves(tab)[0] == "Photobomb in hand"
  tab.click("Undo")
  tab.click("Otto")
  tab.click("Otto to f4")
  expect stands(tab, "Otto f4") and reserves(tab)[0] == "Photobomb used"
}

// The stones whose middles have the route's color.
fn stones_on_route(tab: BrowserTab) -> Text {
  wait(200ms)
  dotted = paving.filter(it => board_color(tab, point_on(it, 0.0, 0.0)) == "#0a7a6e")
  dotted.map(it => it.name()).sorted().join(" ")
}

test "the preview of a photobomb shows a route, and that of a walk doesn't" {
  set_time_limit(120s)
  tab = open_game("Rosa c2, Vera g3")
  tab.click("Otto")
  tab.hover("Otto to f4")

  // It goes around Pip on d2, and Otto's ghost stands on its last dot.
  expect stones_on_route(tab) == "c1 d1 e2 f3"
  tab.hover("Otto to e1")
  expect stones_on_route(tab) == ""
}

test "the dasher runs along that route" {
  set_time_limit(120s)
  tab = open_game("Rosa c2, Vera g3")
  tab.set_frame_rate(30)
  tab.click("Otto")
  tab.click("Otto to f4")

  // Otto's shirt passes over e2 and then f3, where a straight line wouldn't take him.
  for name in ["e2", "f3"] {
    shirt = point_on(stone(name), 0.0, 3.0)
    expect becomes_true(1s, () => board_color(tab, shirt) == "#d9402e")
  }
}

// How far a face is from the nearest point of a box, in the board's units.
fn Face.gap_to_box(self, box: BoundingBox) -> F64 {
  @gap_to((@x.clamp(box.x, box.x + box.width), @y.clamp(box.y, box.y + box.height)))
}

// The photographer's name tag, the child's and the adult's, in the board's units.
fn tags_on(tab: BrowserTab) -> List<BoundingBox> {
  board = tab.bounding_box(css(board_canvas))
  scale = board_width / board.width
  tab.bounding_boxes(css(".name-tag")).map(box => BoundingBox {
    x: (box.x - board.x) * scale,
    y: (box.y - board.y) * scale,
    width: box.width * scale,
    height: box.height * scale,
  })
}

test "Otto's tag leaves Rosa's face in view, whoever is picked, and both names can be read" {
  set_time_limit(120s)
  opening = "Otto b2, Mimi h2, Pip e2, Vera g3"
  rosa = faces_in(played(Game(:sunset), opening))[0]
  tab = open_game(opening, plaza: :sunset)
  for width in [360, 1280] {
    tab.resize(width, 800)
    for key in ["escape", "1", "3"] {
      tab.press(key)
      wait(300ms)
      tags = tags_on(tab)
      expect tags.all(tag => rosa.gap_to_box(tag) > 0.0) and not tags[0].overlaps(tags[2])
      expect tab.texts(css(".name-tag")) == ["Rosa", "Pip", "Otto"]
      expect not tab.overflows_horizontally(css(".name-tag"))
    }
  }
}

test "with Otto just in front, Pip's tag is beside him, and the others' are at their feet" {
  opening = "Pip c2, Hugo g2"
  pip = faces_in(played(Game(:noon), opening))[1]
  tab = open_game(opening)
  for (width, height, side) in [(1280, 800, "left"), (360, 700, "right")] {
    tab.resize(width, height)
    wait(300ms)
    expect tab.texts(css(".name-tag.{side}")) == ["Pip"]
    expect tab.texts(css(".name-tag.feet")) == ["Rosa", "Otto"]

    tag = tags_on(tab)[1]
    expect if side == "left" { tag.x + tag.width < pip.x } else { pip.x < tag.x }
  }
}

test "a tag grows when its person is picked" {
  tab = open_game("")
  at_rest = tags_on(tab)[0].width
  tab.press("1")
  wait(300ms)
  expect (tags_on(tab)[0].width / at_rest - 1.15).abs() < 0.001
}

// Whether at least so many people stand next to someone who has a tag, and one of them is just in
// front.
fn is_huddled(game: Game, neighbors: Int) -> Bool {
  stones = everyone.map(person => game.scene.crowd.stone_of(person))
  Role.all.any(role => {
    own = game.scene.crowd.stone_of(Person(game.turn, role))
    stones.any(it => it.x == own.x and it.y == own.y + 1)
      and stones.count(it => max((it.x - own.x).abs(), (it.y - own.y).abs()) == 1) >= neighbors
  })
}

// How far a point is from someone's body, which runs from their face down to their feet.
fn gap_to_body(game: Game, index: Int, point: (F64, F64)) -> F64 {
  face = faces_in(game)[index]
  feet = point_on(game.scene.crowd.stone_of(everyone[index]), 0.0, 0.0).1
  (point.0 - face.x).hypot(point.1 - point.1.clamp(face.y, feet))
}

test "no tag covers a face or another tag, and each is by its own person, on a laptop or a phone" {
  set_time_limit(240s)
  tab = open_game("")
  tab.set_reduced_motion(true)
  for seed in 0..18 {
    outing = drawn_outing(Plaza.all[seed % 3], seed, it => is_huddled(it.game(), 1 + seed / 6))
    game = outing.game()
    show(tab, outing)
    for width in [320, 390, 1280] {
      tab.resize(width, 800)
      for key in ["1", "2", "3"] {
        tab.press(key)
        wait(200ms)
        tags = tags_on(tab)
        for at, tag in tags {
          expect faces_in(game).all(face => face.gap_to_box(tag) > 0.0)
          expect not tags[..at].any(other => other.overlaps(tag))

          // Its edge is within half a stone of its own person, and nobody is nearer to its middle.
          middle = (tag.x + tag.width / 2.0, tag.y + tag.height / 2.0)
          gaps = List.filled_by(everyone.size, index => gap_to_body(game, index, middle))
          owner = 3 * Int(game.turn) + at
          expect gaps[owner] - tag.width / 2.0 < stone_size / 2.0 * faces_in(game)[owner].unit
          expect gaps.all(gap => gap >= gaps[owner])
        }
      }
    }
  }
}
