import ./helpers { move_of, played, scene_of }

fn reach_of(game: Game, role: Role) -> Text {
  var names = List<Text>()
  for move in game.moves() {
    if move is :walk(walk) and walk.role == role { names.push(walk.to.name()) }
  }

  names.sorted().join(" ")
}

test "a walk is one or two stones in a line, and goes through nothing" {
  expect reach_of(Game(:noon), :adult) == "a3 b2 c2 c3 d1 e1"

  // The Statue is on a4.
  expect reach_of(Game.from_scene(scene_of("a3 b2 c3")), :photographer) == "a1 a2 b3 b4 c5"
}

test "whoever moved holds still for one turn" {
  game = played(Game(:noon), "Otto c3, Vera g2")
  expect game.try_move(move_of("Otto d4")) is none
  expect played(game, "Pip c2, Mimi f1").try_move(move_of("Otto d4")) is not none
}

test "a shot scores only once it has survived the rival's move" {
  game = played(Game.from_scene(scene_of("e1 a1 d2", blue: "g2 h1 i1")), "Otto e3")
  expect game.ready_shot(:red) is not none and game.tour(:red).album.photos.is_empty()
  expect played(game, "Hugo g3").new_photo()?.shot.landmark == :tower
  expect played(game, "Hugo g3, Pip a2").new_photo() is none
  expect played(game, "Hugo e2").tour(:red).album.photos.is_empty()
}

test "stepping out of a shot gives it away" {
  game = played(Game.from_scene(scene_of("e1 a1 d2", blue: "e2 h1 i1")), "Otto e3")
  expect played(game, "Mimi h2").new_photo() is none
  expect played(game, "Hugo f2").new_photo()?.shot.landmark == :tower
}

test "a group waits only when it's hemmed in" {
  expect Game(:noon).try_move(:wait) is none
  game = played(Game.from_scene(scene_of("a1 b1 d1", blue: "a2 b2 c3")), "Otto c1, Vera c2")
  expect game.moves() == [:wait]
  later = played(game.try_move(:wait) else panic("waiting is legal"), "Hugo a3")
  expect reach_of(later, :adult) == "d1 d2 e1 e3"
}
