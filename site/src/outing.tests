import ./crowd { Side }
import ./helpers { last_chance, move_of, played }
import ./plazas { Landmark }

fn outing_of(rival: Rival, count: Int) -> Outing {
  moves = ["Otto c3", "Vera g3", "Pip d3", "Mimi f3"].map(text => move_of(text))
  Outing { plaza: :noon, rival, moves: moves[..count] }
}

test "undo goes back to a person's turn" {
  expect outing_of(:friend, 4).undone() == outing_of(:friend, 3)
  expect outing_of(:computer(:keen), each(3, 4)).undone() == outing_of(:computer(:keen), 2)
  expect outing_of(:computer(:keen), 0).undone().moves.is_empty()
}

test "an illegal move is refused, whether it's played or read from a save" {
  outing = outing_of(:friend, 2)
  expect outing.with_move(move_of("Otto c4")) is none
  expect json.try_decode<Outing>(json.encode(outing)) == outing
  expect json.try_decode<Outing>(json.encode(outing).replace("adult", "photographer")) is none
}

fn outing_from(text: Str) -> Outing { json.try_decode<Outing>(text) else panic("it can't be read") }

test "a save keeps its photobomb, and only undo gives it back" {
  moves = ["Pip d3", "Vera g3", "Otto g2!"].map(text => move_of(text))
  outing = outing_from(json.encode(Outing { plaza: :noon, rival: :friend, moves }))
  expect not outing.game().tour(:red).has_photobomb and outing.game().tour(:blue).has_photobomb
  expect outing.undone().game().tour(:red).has_photobomb
}

// As the page wrote it before there were photobombs.
const old_save =
  `{"plaza":"night","rival":"friend","moves":[{"walk":{"role":"photographer","to":{"x":2,"y":5}}},`
    + `{"walk":{"role":"photographer","to":{"x":6,"y":5}}},{"walk":{"role":"child","to":{"x":2,"y":4}}},`
    + `{"walk":{"role":"child","to":{"x":4,"y":4}}},{"walk":{"role":"photographer","to":{"x":0,"y":5}}},`
    + `{"walk":{"role":"photographer","to":{"x":6,"y":4}}},{"walk":{"role":"child","to":{"x":0,"y":4}}}]}`

fn landmarks_of(game: Game, side: Side) -> List<Landmark> {
  game.tour(side).album.photos.map(photo => photo.shot.landmark)
}

test "a save from before there were photobombs opens as it was, with both in hand" {
  game = outing_from(old_save).game()
  expect game == played(Game(:night), last_chance)
  expect landmarks_of(game, :red) == [:dome, :statue] and landmarks_of(game, :blue) == [:obelisk]
  expect game.tour(:red).has_photobomb and game.tour(:blue).has_photobomb
  expect game.ready_shot(:red)?.landmark == :obelisk
}

fn outing_after(opening: Str, plaza: Plaza, rival: Rival = :computer(:dawdling)) -> Outing {
  Outing { plaza, rival, moves: opening.split(',').list().map(text => move_of(text)) }
}

test "only Dawdling ever has a gelato" {
  expect Outing(each(Plaza.all), :computer(:dawdling)).has_gelato()
  rival = each(Rival.friend, :computer(:keen), :computer(:ruthless))
  expect not Outing(:noon, rival).has_gelato()
  expect not outing_after("Otto c3, Mimi d4", :noon, rival: rival).has_gelato()
}

test "a photograph finishes the gelato, and a block brings another" {
  for (plaza, opening, has_gelato) in [
    // A shot that's only ready changes nothing, and neither does a move with no shot about.
    (Plaza.noon, "Otto c3", true),
    (Plaza.noon, "Pip d3, Vera g3", true),
    (Plaza.night, "Rosa c2, Hugo g2, Pip c3, Mimi e2, Rosa a2", false),
    (Plaza.noon, "Otto c3, Hugo h2, Rosa a1, Mimi f1", false),
    // Any photograph finishes it, even if Mimi uncovers the shot, or steps into one of two.
    (Plaza.noon, "Otto c3, Hugo h2", false),
    (Plaza.noon, "Pip d3, Mimi d4, Otto c3, Vera g3, Pip f5, Mimi b6", false),
    (Plaza.night, "Pip e2, Mimi e3, Otto c3, Vera e1, Rosa a1, Mimi e5", false),
    // A walk or a photobomb brings another, but never a second.
    (Plaza.night, "Rosa c2, Hugo g2, Pip c3, Mimi e2, Rosa a2, Hugo e4", true),
    (Plaza.night, "Otto c3, Hugo g2, Rosa a1, Mimi f1, Otto b4, Hugo c6!", true),
    (Plaza.noon, "Otto c3, Mimi d4", true),
    (Plaza.noon, "Otto c3, Mimi d4, Pip d3, Vera g3, Rosa c2, Hugo h2", false),
    // The Blue Caps' own photograph doesn't finish it, and the player's block doesn't bring one.
    (Plaza.noon, "Pip d3, Vera g3, Otto c2", true),
    (Plaza.noon, "Otto c3, Vera g3, Pip f4", false),
  ] {
    expect outing_after(opening, plaza).has_gelato() == has_gelato
  }
}
