import ./helpers { move_of, played, scene_of }
import ./ideas { ideas_in }
import ./shots { Shot }

fn forecast_of(game: Game, move: Str) -> Text {
  idea = ideas_in(game).first_where(it => it.move == move_of(move)) else panic("{move} isn't legal")
  forecast(idea, played(game, move))
}

fn advice_in(game: Game, picked: Person? = none) -> Text { advice(game, ideas_in(game), picked) }

test "a caption says which way a shot is wrong" {
  tower = Shot { side: :red, landmark: :tower, pose: :adult_low }
  dome = Shot { side: :red, landmark: :dome, pose: :adult_high }
  (red, shot, caption) = each(
    ("e1 a1 e2", tower, "Otto is too near, and reaches over the Tower."),
    ("e1 a1 e4", tower, "Otto is too far, and falls short of the Tower."),
    ("e1 a1 d3", tower, "Otto isn't in line with the Tower."),
    ("f1 a1 g4", dome, "The Obelisk is in the way of the Dome."),
  )

  expect describe_framing(Framing(scene_of(red), shot), false) == caption
}

test "a forecast tells the mover's landmark from the rival's" {
  game = Game.from_scene(scene_of("b1 a1 c4", blue: "e1 i1 e3"))
  expect forecast_of(game, "Otto e4") == "Otto to e4 lines up the Dome and spoils their Tower."
}

test "a forecast warns of a move that loses the game" {
  game = played(
    Game(:noon),
    "Pip c3, Mimi e1, Rosa a2, Vera g3, Pip d3, Hugo g2, Otto a3, Vera f4, Rosa c2",
  )
  expect forecast_of(game, "Mimi f1") == "Mimi to f1 lets them win with the Dome."
}

test "the advice doesn't ask for what no move can do" {
  expect advice_in(Game.from_scene(scene_of("a1 b1 d6", blue: "e4 g4 e5")))
    == "The Blue Caps have the Tower lined up. No move stops them."

  cornered = Game.from_scene(scene_of("a1 a2 b1", blue: "b2 h1 i1"))
  expect advice_in(cornered, picked: Person(:red, :photographer)) == "Rosa has no room to walk."
}
