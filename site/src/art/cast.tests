import ../game { Game }
import ../helpers { played }
import ../openings { last_chance }
import ../plazas { Plaza }

fn standing_in(scene: Scene) -> List<Figure> { cast_of(scene, []) }

// How near any two figures come to each other on the way from one scene to another, in stones.
fn closest_pass(from: Scene, to: Scene) -> F64 {
  var closest = 9.0
  for frame in 0..=48 {
    cast = cast_between(standing_in(from), standing_in(to), to, F64(frame) / 48.0)
    for index, figure in cast {
      for other in cast[..index] {
        gap = figure.place - other.place
        closest = min(closest, gap.x.hypot(gap.y))
      }
    }
  }

  closest
}

test "no move runs through anyone or anything, and nor does taking it back" {
  (plaza, opening) = each(
    (Plaza.noon, "Pip d3, Vera g3"),
    (:noon, "Rosa c2, Vera g3"),
    (:sunset, "Pip b2, Mimi g2"),
    (:night, "Rosa c2, Mimi e1, Pip c3, Hugo f3, Rosa a2"),
    (Plaza.night, last_chance),
  )

  game = played(Game(plaza), opening)
  for move in game.moves() {
    later = game.after(move).scene

    // A diagonal step passes a neighbor's corner, which is 0.707 of a stone from its middle.
    expect closest_pass(game.scene, later) > 0.7 and closest_pass(later, game.scene) > 0.7
    expect cast_between(standing_in(game.scene), standing_in(later), later, 1.0).map(it => it.place)
      == standing_in(later).map(it => it.place)
  }
}

test "a walker keeps to a straight line, at a steady pace" {
  (from, to) = (Game(:noon).scene, played(Game(:noon), "Otto a3").scene)
  otto = cast_between(standing_in(from), standing_in(to), to, 0.75)[2]
  expect otto.place == Place(0.5, 4.5)
}
