import random
import ./helpers { move_of, played, scene_of }
import ./ideas { ideas_in }
import ./openings { one_way_out }
import ./plazas { Plaza }
import ./shots { Shot }

fn forecast_of(game: Game, move: Str) -> Text {
  idea = ideas_in(game).first_where(it => it.move == move_of(move)) else panic("{move} isn't legal")
  forecast(idea, played(game, move))
}

fn advice_in(game: Game, picked: Person? = none) -> Text { advice(game, ideas_in(game), picked) }

test "a caption says which way a shot is wrong" {
  tower = Shot { side: :red, landmark: :tower, pose: :adult_low }
  dome = Shot { side: :red, landmark: :dome, pose: :adult_high }
  (red, shot, caption) = each(
    ("e1 a1 e2", tower, "Otto is too near, and reaches over the Tower."),
    ("e1 a1 e4", tower, "Otto is too far, and falls short of the Tower."),
    ("e1 a1 d3", tower, "Otto isn't in line with the Tower."),
    ("f1 a1 g4", dome, "The Obelisk is in the way of the Dome."),
  )

  expect describe_framing(Framing(scene_of(red), shot), false) == caption
}

test "a forecast tells the mover's landmark from the rival's" {
  game = Game.from_scene(scene_of("b1 a1 c4", blue: "e1 i1 e3"))
  expect forecast_of(game, "Otto e4") == "Otto to e4 lines up the Dome and spoils their Tower."
}

test "a forecast warns of a move that loses the game" {
  game = played(Game(:noon), one_way_out)
  expect forecast_of(game, "Mimi f1") == "Mimi to f1 lets them win with the Dome."
}

test "the advice doesn't ask for what no move can do" {
  expect advice_in(Game.from_scene(scene_of("a1 b1 d6", blue: "e4 g4 e5")))
    == "The Blue Caps have the Tower lined up. No move stops them."

  cornered = Game.from_scene(scene_of("a1 a2 b1", blue: "b2 h1 i1"))
  expect advice_in(cornered, picked: Person(:red, :photographer)) == "Rosa has no room to walk."
}

test "a pose's forecast says what it would take to stop it" {
  expect forecast_of(played(Game(:noon), "Pip d3"), "Vera g3")
    == "Vera to g3 lines up the Tower. Only their photobomb stops you."
  expect forecast_of(Game(:noon), "Otto c3") == "Otto to c3 lines up the Tower."

  // The Blue Caps have their photobomb, but it doesn't help.
  expect forecast_of(Game(:sunset), "Otto b2").ends_with(". No move stops you.")

  // Here they've used it.
  game = played(Game(:night), "Rosa c2, Hugo h2, Pip c3, Vera c4!")
  expect forecast_of(game, "Rosa d2").ends_with(". No move stops you.")
  expect advice_in(played(game, "Rosa d2"))
    == "The Red Hats have the Obelisk lined up. No move stops them."
}

test "a photobomb's forecast says what it costs" {
  expect forecast_of(played(Game(:noon), "Rosa c2, Vera g3"), "Otto f4!")
    .ends_with("spoils their Tower. This uses up your photobomb.")
  expect forecast_of(played(Game(:sunset), "Pip b2, Mimi g2"), "Otto e4!")
    == "Otto to e4 lines up the Dome and spoils their Tower. This uses up your photobomb. "
      + "Only their photobomb stops you."
}

test "a group that has to wait is told that no move stops the rival's shot" {
  start = Game.from_scene(scene_of("a1 a2 c3", blue: "b1 a3 e5", plaza: :sunset))
  expect advice_in(played(start, "Otto b2, Vera e4"))
    == "The Blue Caps have the Dome lined up. No move stops them. "
      + "Nobody has room to walk, so you have to wait."
  expect advice_in(played(start, "Otto b2, Vera e6"))
    == "Nobody has room to walk, so you have to wait."
}

// The legal moves after which the rival's album is no fuller than it was.
fn stops_in(game: Game) -> List<Move> {
  rival = game.turn.rival()
  game.moves().filter(move => game.after(move).tour(rival).album == game.tour(rival).album)
}

test "the page says that no move stops a shot exactly when none does" (plaza: Plaza, seed: u16) {
  var game = Game(plaza), dice = random.new(seed)
  for _ in 0..12 {
    ideas = ideas_in(game)
    if ideas.is_empty() { break }

    stops = stops_in(game)
    is_threatened = game.ready_shot(game.turn.rival()) is not none
    needs_photobomb = not stops.is_empty() and stops.all(move => move is :photobomb(_))
    expect advice_in(game).contains("No move stops them.") == (is_threatened and stops.is_empty())
    expect advice_in(game).contains("Only your photobomb stops them.") == needs_photobomb

    for idea in ideas {
      next = game.try_move(idea.move) else panic("an idea is legal")
      said = forecast(idea, next)
      if idea.merit() is :block | :stroll {
        expect not said.contains("stops you")
        continue
      }

      replies = stops_in(next)
      expect said.ends_with("No move stops you.") == replies.is_empty()
      expect said.ends_with("Only their photobomb stops you.")
        == (not replies.is_empty() and replies.all(move => move is :photobomb(_)))
    }

    // The best ideas come first, and picking among those makes for a game with many shots.
    game = game.try_move(ideas[dice.below(min(ideas.size, 6))].move) else panic("an idea is legal")
  }
}
