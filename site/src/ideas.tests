import ./helpers { move_of, scene_of }

fn moves_with(merit: Merit, game: Game) -> List<Move> {
  ideas_in(game).filter(idea => idea.merit() == merit).map(idea => idea.move)
}

test "a pose that doubles as a block is found, and comes first" {
  // The Blue Caps have the Tower lined up along the e file. From e4, Otto is in their way, and is
  // also half of the way from Rosa on b1 to the Dome on h7.
  game = Game.from_scene(scene_of("b1 a1 c4", blue: "e1 i1 e3"))
  best = ideas_in(game)[0]
  expect best.lines_up?.landmark == :dome and best.spoils?.landmark == :tower
  expect moves_with(:double, game) == [move_of("Otto e4")]
  expect moves_with(:block, game) == [move_of("Otto e6"), move_of("Otto e2")]
}

test "nothing blocks two shots at once" {
  game = Game.from_scene(scene_of("a1 b1 d6", blue: "e4 g4 e5"))
  expect ideas_in(game).all(idea => idea.spoils is none)
}

expect moves_with(:pose, Game(:noon)) == [move_of("Otto c3")]

test "a pose also doubles as a block of a shot that's one move away" {
  // Vera has yet to walk from g3 to e3. From h3, she couldn't get there.
  near = ideas_in(Game.from_scene(scene_of("b1 a1 c4", blue: "e1 i1 g3")))[0]
  expect near.move == move_of("Otto e4") and near.merit() == :double
  expect near.spoils is none and near.heads_off?.landmark == :tower
  expect moves_with(:double, Game.from_scene(scene_of("b1 a1 c4", blue: "e1 i1 h3"))).is_empty()
}

test "a move prepares only a shot that someone else could finish" {
  found = ideas_in(Game.from_scene(scene_of("d1 i7 f2")))
  expect found.first_where(idea => idea.move == move_of("Rosa e1"))?.prepares?.landmark == :tower

  // Otto is then one stone from c3, but has to hold still.
  expect ideas_in(Game(:noon))
      .first_where(idea => idea.move == move_of("Otto c2"))?.prepares?.landmark
    != :tower
}
