import ./helpers { move_of, played, scene_of }

fn reach_of(game: Game, role: Role) -> Text {
  var names = List<Text>()
  for move in game.moves() {
    if move is :walk(walk) and walk.role == role { names.push(walk.to.name()) }
  }

  names.sorted().join(" ")
}

test "a walk is one or two stones in a line, and goes through nothing" {
  expect reach_of(Game(:noon), :adult) == "a3 b2 c2 c3 d1 e1"

  // The Statue is on a4.
  expect reach_of(Game.from_scene(scene_of("a3 b2 c3")), :photographer) == "a1 a2 b3 b4 c5"
}

test "whoever moved holds still for one turn" {
  game = played(Game(:noon), "Otto c3, Vera g2")
  expect game.try_move(move_of("Otto d4")) is none
  expect played(game, "Pip c2, Mimi f1").try_move(move_of("Otto d4")) is not none
}

test "a shot scores only once it has survived the rival's move" {
  game = played(Game.from_scene(scene_of("e1 a1 d2", blue: "g2 h1 i1")), "Otto e3")
  expect game.ready_shot(:red) is not none and game.tour(:red).album.photos.is_empty()
  expect played(game, "Hugo g3").new_photo()?.shot.landmark == :tower
  expect played(game, "Hugo g3, Pip a2").new_photo() is none
  expect played(game, "Hugo e2").tour(:red).album.photos.is_empty()
}

test "stepping out of a shot gives it away" {
  game = played(Game.from_scene(scene_of("e1 a1 d2", blue: "e2 h1 i1")), "Otto e3")
  expect played(game, "Mimi h2").new_photo() is none
  expect played(game, "Hugo f2").new_photo()?.shot.landmark == :tower
}

test "a group waits only when it's hemmed in" {
  expect Game(:noon).try_move(:wait) is none
  game = played(Game.from_scene(scene_of("a1 b1 d1", blue: "a2 b2 c3")), "Otto c1, Vera c2")
  expect game.moves() == [:wait]
  later = played(game.try_move(:wait) else panic("waiting is legal"), "Hugo a3")
  expect reach_of(later, :adult) == "d1 d2 e1 e3"
}

fn photobombs_in(plaza: Plaza, opening: Str) -> Text {
  game = played(Game(plaza), opening)
  var names = List<Text>()
  for move in game.moves() {
    :photobomb(dash) = move else continue
    names.push("{Person(game.turn, dash.role).name()} {dash.to.name()}")
  }

  names.sorted().join(", ")
}

test "a photobomb is a dash of up to four steps into the rival's shot" {
  // Rosa is five steps from f5, around Pip, who holds still.
  expect photobombs_in(:noon, "Pip d3, Vera g3") == "Otto f4, Otto f5, Otto g2, Otto g4, Rosa f4"
  expect photobombs_in(:sunset, "Pip b2, Mimi g2, Otto e4!") == "Hugo f5, Vera c2, Vera d3, Vera f5"
  expect photobombs_in(:noon, "Pip d3, Vera g2") == ""
}

test "a photobomb has to leave the rival with no shot at all" {
  // Vera is two steps from c2, but they aren't in a line. From there she's in both shots.
  expect photobombs_in(:sunset, "Otto b2, Vera e1, Pip c3, Mimi g2, Otto e4!") == "Vera c2"

  // Hugo could reach d4, but leaving g2 would clear their Fountain.
  expect photobombs_in(:night, "Otto c3, Hugo g2, Pip e2, Mimi e3, Rosa a1") == "Vera d4, Vera e5"
}

test "a move that could be walked is a walk, and keeps the photobomb" {
  game = played(Game(:noon), "Rosa c2, Vera g3")
  expect game.try_move(move_of("Pip f4!")) is none and game.try_move(move_of("Otto f4")) is none
  expect played(game, "Pip f4").tour(:red).has_photobomb
  expect not played(game, "Otto f4!").tour(:red).has_photobomb
}

test "each side has one photobomb, which gives the rival nothing, and the dasher holds still" {
  game = played(Game(:sunset), "Pip b2, Mimi g2, Otto e4!, Hugo f5!")
  expect Side.all.all(side => not game.tour(side).has_photobomb)
  expect Side.all.all(side => game.tour(side).album.photos.is_empty())
  expect game.tour(:red).resting == :adult and reach_of(game, :adult) == ""
  expect photobombs_in(:night, "Rosa c2, Hugo h2, Pip c3, Vera c4!, Rosa d2") == ""
}
