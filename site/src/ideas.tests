import ./helpers { move_of, moves_of, played, scene_of }
import ./plazas { Landmark, Plaza }

fn moves_with(merit: Merit, game: Game) -> List<Move> {
  finds_among(ideas_in(game)).filter(idea => idea.merit() == merit).map(idea => idea.move)
}

test "a pose that doubles as a block is found, and comes first" {
  // The Blue Caps have the Tower lined up along the e file. From e4, Otto is in their way, and is
  // also half of the way from Rosa on b1 to the Dome on h7.
  game = Game.from_scene(scene_of("b1 a1 c4", blue: "e1 i1 e3"))
  best = ideas_in(game)[0]
  expect best.lines_up?.landmark == :dome and best.spoils?.landmark == :tower

  // Rosa could dash there, and would have Otto in line with the Statue.
  expect moves_with(:double, game) == [move_of("Otto e4"), move_of("Rosa e4!")]
  expect moves_with(:block, game) == [move_of("Otto e6"), move_of("Otto e2")]
}

test "nothing blocks two shots at once" {
  game = Game.from_scene(scene_of("a1 b1 d6", blue: "e4 g4 e5"))
  expect ideas_in(game).all(idea => idea.spoils is none)
}

expect moves_with(:pose, Game(:noon)) == [move_of("Otto c3")]

test "a pose also doubles as a block of a shot that's one move away" {
  // Vera has yet to walk from g1 to e3. From h1, she couldn't get there.
  near = ideas_in(Game.from_scene(scene_of("b1 a1 c4", blue: "e1 i1 g1")))[0]
  expect near.move == move_of("Otto e4") and near.merit() == :double
  expect near.spoils is none and near.heads_off?.landmark == :tower
  expect moves_with(:double, Game.from_scene(scene_of("b1 a1 c4", blue: "e1 i1 h1"))).is_empty()

  // With Vera on g3, Hugo could still go to c1 for the Fountain.
  expect moves_with(:double, Game.from_scene(scene_of("b1 a1 c4", blue: "e1 i1 g3"))).is_empty()
}

test "a move prepares only a shot that someone else could finish" {
  found = ideas_in(Game.from_scene(scene_of("d1 i7 f2")))
  expect found.first_where(idea => idea.move == move_of("Rosa e1"))?.prepares?.landmark == :tower

  // Otto is then one stone from c3, but has to hold still.
  expect ideas_in(Game(:noon))
      .first_where(idea => idea.move == move_of("Otto c2"))?.prepares?.landmark
    != :tower
}

// What a move is listed as after an opening, and the landmark whose shot it heads off.
fn listing(plaza: Plaza, opening: Str, move: Str) -> (Merit, Landmark?) {
  idea = ideas_in(played(Game(plaza), opening)).first_where(it => it.move == move_of(move))
    else panic("{move} isn't legal")
  (idea.merit(), idea.heads_off?.landmark)
}

test "a pose doubles as a block by taking the stone that a rival needs" {
  opening = "Otto b2, Mimi g3, Pip f4, Hugo f3, Rosa d3, Mimi g4, Pip e5, Vera f1"
  expect listing(:sunset, opening, "Rosa e4") == (:double, some(:tower))
}

test "a pose doubles as a block by barring a rival's way" {
  // Mimi would walk from e1 over f2 to g3.
  expect listing(:noon, "Pip d4, Mimi e1, Otto c3, Hugo g2", "Pip f2") == (:double, some(:obelisk))
}

test "a pose that ruins one walk is no double if the rival has another" {
  // Vera is in the way of Rosa's Fountain from a2, but not of Otto's Tower from c3.
  expect listing(:noon, "Pip e3", "Vera g3") == (:pose, none)
  expect played(Game(:noon), "Pip e3, Vera g3, Otto c3").ready_shot(:red)?.landmark == :tower
}

test "a pose doesn't block a shot that the rival couldn't have had anyway" {
  // Hugo has to hold still, so he couldn't go to d1 for the Fountain.
  expect listing(:sunset, "Otto c2, Hugo f3", "Rosa d1") == (:pose, none)

  // Pip could go to f3 for the Fountain, but the Red Hats have it already.
  expect listing(:sunset, "Otto a3, Vera g2, Pip e2, Mimi h4, Rosa d3", "Vera f3") == (:pose, none)

  // Pip couldn't get from e4 to e2 for the Fountain while Mimi was on e3.
  opening = "Pip d3, Vera g3, Otto c2, Mimi e3, Pip e4, Vera i5, Otto c4"
  expect listing(:sunset, opening, "Mimi g3") == (:pose, none)
}

test "a pose doesn't block a walk that lines up two shots, by stepping into one" {
  // From d1, Hugo would have both the Dome and the Fountain.
  opening = "Pip b4, Vera g3, Otto b2, Hugo f3, Pip c3, Vera f4"
  expect listing(:sunset, opening, "Otto d2") == (:pose, none)
}

fn finds_after(plaza: Plaza, opening: Str) -> List<Move> {
  finds_among(ideas_in(played(Game(plaza), opening))).map(idea => idea.move)
}

test "a photobomb is listed if no walk is a block, or if it's a double" {
  expect finds_after(:noon, "Pip d3, Vera g3")[..5]
    == moves_of("Rosa f4!, Otto f5!, Otto f4!, Otto g4!, Otto g2!")
  expect finds_after(:noon, "Rosa c2, Vera g3") == moves_of("Pip f4, Pip d3")

  finds = finds_after(:night, "Otto a3, Mimi e3, Rosa c1, Hugo g2")
  expect finds.filter(move => move is :photobomb(_)) == [finds[0]]
  expect finds[0] == move_of("Otto c4!")
}

test "a pose heads nothing off if the rival could answer with a photobomb that lines up a shot" {
  expect listing(:night, "Otto a3, Mimi e3, Rosa c1", "Hugo g2") == (:pose, none)
  expect listing(:night, "Otto a3, Mimi e3, Rosa c1, Hugo g2", "Otto c4!").0 == :double
}
