import random
import ./crowd { Side }
import ./helpers { dawdling, move_of, moves_of, outing_of, played }
import ./openings { last_chance }
import ./plazas { Landmark }

test "undo goes back to a person's turn" {
  (two, three) = ("Otto c3, Vera g3", "Otto c3, Vera g3, Pip d3")
  four = "{three}, Mimi f3"
  keen = Rival.computer(:keen)
  expect outing_of(four, :friend).undone() == outing_of(three, :friend)
  expect outing_of(each(three, four), keen).undone() == outing_of(two, keen)
  expect outing_of("", keen).undone().moves.is_empty()
}

test "an illegal move is refused, whether it's played or read from a save" {
  outing = outing_of("Otto c3, Vera g3", :friend)
  expect outing.with_move(move_of("Otto c4")) is none
  expect json.try_decode<Outing>(json.encode(outing)) == outing
  expect json.try_decode<Outing>(json.encode(outing).replace("adult", "photographer")) is none
}

fn outing_from(text: Str) -> Outing { json.try_decode<Outing>(text) else panic("it can't be read") }

test "a save keeps its photobomb, and only undo gives it back" {
  outing = outing_from(json.encode(outing_of("Pip d3, Vera g3, Otto g2!", :friend)))
  expect not outing.game().tour(:red).has_photobomb and outing.game().tour(:blue).has_photobomb
  expect outing.undone().game().tour(:red).has_photobomb
}

test "a save's text for each kind of move is as it always was" {
  expect json.encode(moves_of("Otto c3, Pip g2!") + [Move.wait])
    == `[{"walk":{"role":"adult","to":{"x":2,"y":4}}},`
      + `{"photobomb":{"role":"child","to":{"x":6,"y":5}}},"wait"]`
}

// As the page wrote it before there were photobombs.
const old_save =
  `{"plaza":"night","rival":"friend","moves":[{"walk":{"role":"photographer","to":{"x":2,"y":5}}},`
    + `{"walk":{"role":"photographer","to":{"x":6,"y":5}}},{"walk":{"role":"child","to":{"x":2,"y":4}}},`
    + `{"walk":{"role":"child","to":{"x":4,"y":4}}},{"walk":{"role":"photographer","to":{"x":0,"y":5}}},`
    + `{"walk":{"role":"photographer","to":{"x":6,"y":4}}},{"walk":{"role":"child","to":{"x":0,"y":4}}}]}`

fn landmarks_of(game: Game, side: Side) -> List<Landmark> {
  game.tour(side).album.photos.map(photo => photo.shot.landmark)
}

test "a save from before there were photobombs opens as it was, with both in hand" {
  game = outing_from(old_save).game()
  expect game == played(Game(:night), last_chance)
  expect landmarks_of(game, :red) == [:dome, :statue] and landmarks_of(game, :blue) == [:obelisk]
  expect game.tour(:red).has_photobomb and game.tour(:blue).has_photobomb
  expect game.ready_shot(:red)?.landmark == :obelisk
}

test "only Dawdling ever has a gelato" {
  expect Outing(each(Plaza.all), dawdling).has_gelato()
  rival = each(Rival.friend, :computer(:keen), :computer(:ruthless))
  expect not Outing(:noon, rival).has_gelato()
  expect not outing_of("Otto c3, Mimi d4", rival).has_gelato()
}

test "a photograph finishes the gelato, and a block brings another" {
  for (plaza, opening, has_gelato) in [
    // A shot that's only ready changes nothing, and neither does a move with no shot about.
    (Plaza.noon, "Otto c3", true),
    (Plaza.noon, "Pip d3, Vera g3", true),
    (Plaza.night, "Rosa c2, Hugo g2, Pip c3, Mimi e2, Rosa a2", false),
    (Plaza.noon, "Otto c3, Hugo h2, Rosa a1, Mimi f1", false),
    // Any photograph finishes it, even if Mimi uncovers the shot, or steps into one of two.
    (Plaza.noon, "Otto c3, Hugo h2", false),
    (Plaza.noon, "Pip d3, Mimi d4, Otto c3, Vera g3, Pip f5, Mimi b6", false),
    (Plaza.night, "Pip e2, Mimi e3, Otto c3, Vera e1, Rosa a1, Mimi e5", false),
    // A walk or a photobomb brings another, but never a second.
    (Plaza.night, "Rosa c2, Hugo g2, Pip c3, Mimi e2, Rosa a2, Hugo e4", true),
    (Plaza.night, "Otto c3, Hugo g2, Rosa a1, Mimi f1, Otto b4, Hugo c6!", true),
    (Plaza.noon, "Otto c3, Mimi d4", true),
    (Plaza.noon, "Otto c3, Mimi d4, Pip d3, Vera g3, Rosa c2, Hugo h2", false),
    // The Blue Caps' own photograph doesn't finish it, and the player's block doesn't bring one.
    (Plaza.noon, "Pip d3, Vera g3, Otto c2", true),
    (Plaza.noon, "Otto c3, Vera g3, Pip f4", false),
  ] {
    expect outing_of(opening, dawdling, plaza: plaza).has_gelato() == has_gelato
  }
}

fn answered(outing: Outing, seed: Int) -> Outing {
  move = outing.computers_move(seed) else panic("it's the computer's turn")
  outing.with_move(move) else panic("its move is legal")
}

test "with a gelato, Dawdling lets a shot be taken that a walk or its photobomb could spoil" {
  for (plaza, opening, album) in [
    (Plaza.noon, "Otto c3", "Tower"),
    (Plaza.night, "Rosa c2, Hugo g2, Pip c3", "Dome"),
    (
      Plaza.night,
      "Otto c3, Hugo g2, Rosa a1, Mimi f1, Otto b4, Hugo c6!, Pip e2",
      "Tower, Fountain",
    ),
  ] {
    for seed in 0..20 {
      next = answered(outing_of(opening, dawdling, plaza: plaza), seed)
      expect landmarks_of(next.game(), :red).map(landmark => landmark.title).join(", ") == album
      expect next.moves.last() is some(:walk(_)) and not next.has_gelato()
    }
  }
}

test "while it lets a shot be taken, Dawdling may line up its own" {
  next = answered(outing_of("Otto c3", dawdling), 0)
  expect next.moves.last() == move_of("Vera g3") and next.game().ready_shot(:blue) is not none
}

test "a gelato doesn't keep Dawdling from spoiling a winning photograph" {
  // A walk spoils the first, and only a photobomb the second.
  for (plaza, opening) in [
    (
      Plaza.noon,
      "Otto c3, Vera i3, Rosa a2, Mimi g3, Otto a3, Hugo i2, Pip c3, Mimi f4, Otto b3, Hugo i1, Pip e3",
    ),
    (
      Plaza.night,
      "Rosa c2, Vera g3, Pip c3, Mimi f4, Rosa d2, Hugo g2, Pip c4, Vera h4, Otto g3!, Mimi f2, "
        + "Rosa c3, Vera h3, Pip d4",
    ),
  ] {
    outing = outing_of(opening, dawdling, plaza: plaza)
    expect outing.has_gelato() and landmarks_of(outing.game(), :red).size == 2
    expect outing.game().ready_shot(:red) is not none
    for seed in 0..20 {
      next = answered(outing, seed)
      expect not next.game().is_over() and next.has_gelato()
    }
  }
}

test "with no shot ready, Dawdling answers as it did before there was gelato" {
  answers = ["Vera g3", "Mimi g3", "Mimi g2", "Vera g3", "Vera g3"]
  for seed, answer in answers {
    expect outing_of("Pip d3", dawdling).computers_move(seed) == move_of(answer)
  }

  // It doesn't go out of its way to uncover a shot, as Mimi to b6 would.
  covered = outing_of("Pip d3, Mimi d4, Otto c3, Vera g3, Pip f5", dawdling)
  for seed in 0..20 {
    expect covered.computers_move(seed) == choose_move(covered.game(), :dawdling, seed)
  }
}

test "in drawn games, Dawdling looks away just when it has a gelato" (plaza: Plaza, seed: u16) {
  var outing = Outing(plaza, dawdling), dice = random.new(seed), has_gelato = true
  for _ in 0..8 {
    // The player is as keen on shots as Dawdling is without a gelato.
    move = choose_move(outing.game(), :dawdling, dice.below(1000)) else break
    outing = outing.with_move(move) else panic("the player's move is legal")
    expect outing.has_gelato() == has_gelato
    game = outing.game()
    if game.is_over() { break }

    photos = landmarks_of(game, :red).size
    is_ready = game.ready_shot(:red) is not none
    can_allow = game.moves().any(reply => landmarks_of(game.after(reply), :red).size > photos)
    roll = dice.below(1000)
    outing = answered(outing, roll)
    is_taken = landmarks_of(outing.game(), :red).size > photos
    if has_gelato and is_ready and can_allow and photos < 2 {
      expect is_taken
    } else {
      expect outing.moves.last() == choose_move(game, :dawdling, roll)
    }

    if is_taken { has_gelato = false } else if is_ready { has_gelato = true }
    expect outing.has_gelato() == has_gelato
  }
}
