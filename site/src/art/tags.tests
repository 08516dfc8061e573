import random
import ../crowd { Crowd, Group }
import ../helpers { scene_of }
import ../plazas { Plaza }
import ../shots { Scene }
import ../stones { columns, paving, rows }
import ./board_picture { board_cast }

// A game in which everyone stands within a square of stones, and then a few moves are made.
fn huddle(edit dice: random.Rng, size: Int) -> Game {
  loop {
    plaza = Plaza.all[dice.below(3)]
    (left, top) = (dice.below(columns - size + 1), dice.below(rows - size + 1))
    var free = paving.filter(it => {
      left <= it.x < left + size and top <= it.y < top + size and not plaza.has_landmark_on(it)
    })

    dice.shuffle(edit free)
    crowd = Crowd {
      red: Group { photographer: free[0], child: free[1], adult: free[2] },
      blue: Group { photographer: free[3], child: free[4], adult: free[5] },
    }

    var game = Game.from_scene(Scene { plaza, crowd })
    for _ in 0..dice.below(4) {
      moves = game.moves()
      game = game.after(moves[dice.below(moves.size)])
    }

    return game
  }
}

fn covers_face_of(patch: Patch, figure: Figure) -> Bool {
  (x, y) = figure.face_on_board() else return false
  across = max((x - patch.x).abs() - patch.width / 2.0, 0.0)
  down = max((y - patch.y).abs() - patch.height / 2.0, 0.0)
  across.hypot(down) < face_radius * figure.place.unit()
}

test "however tightly everyone huddles, no tag covers a face, on any size of board" {
  set_time_limit(120s)
  pixels_across = each(308.0, 378.0, 520.0, 1200.0)
  var dice = random.new(1)
  for turn in 0..2000 {
    game = huddle(edit dice, 3 + turn % 2)
    cast = board_cast(game)
    for tag in place_tags(game, cast, pixels_across) {
      expect not cast.any(figure => covers_face_of(tag.extent(), figure))
    }
  }
}

test "a tag is at its person's feet, unless someone stands before them" {
  pixels_across = each(308.0, 730.0)
  for (red, perches) in [
    ("b1 d2 c1", [Perch.feet, :feet, :feet]),
    ("c1 e2 c2", [Perch.feet, :feet, :chest]),
  ] {
    game = Game.from_scene(scene_of(red))
    expect place_tags(game, board_cast(game), pixels_across).map(tag => tag.perch) == perches
  }
}
