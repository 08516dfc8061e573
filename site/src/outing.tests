import ./crowd { Side }
import ./helpers { last_chance, move_of, played }
import ./plazas { Landmark }

fn outing_of(rival: Rival, count: Int) -> Outing {
  moves = ["Otto c3", "Vera g3", "Pip d3", "Mimi f3"].map(text => move_of(text))
  Outing { plaza: :noon, rival, moves: moves[..count] }
}

test "undo goes back to a person's turn" {
  expect outing_of(:friend, 4).undone() == outing_of(:friend, 3)
  expect outing_of(:computer(:keen), each(3, 4)).undone() == outing_of(:computer(:keen), 2)
  expect outing_of(:computer(:keen), 0).undone().moves.is_empty()
}

test "an illegal move is refused, whether it's played or read from a save" {
  outing = outing_of(:friend, 2)
  expect outing.with_move(move_of("Otto c4")) is none
  expect json.try_decode<Outing>(json.encode(outing)) == outing
  expect json.try_decode<Outing>(json.encode(outing).replace("adult", "photographer")) is none
}

fn outing_from(text: Str) -> Outing { json.try_decode<Outing>(text) else panic("it can't be read") }

test "a save keeps its photobomb, and only undo gives it back" {
  moves = ["Pip d3", "Vera g3", "Otto g2!"].map(text => move_of(text))
  outing = outing_from(json.encode(Outing { plaza: :noon, rival: :friend, moves }))
  expect not outing.game().tour(:red).has_photobomb and outing.game().tour(:blue).has_photobomb
  expect outing.undone().game().tour(:red).has_photobomb
}

// As the page wrote it before there were photobombs.
const old_save =
  `{"plaza":"night","rival":"friend","moves":[{"walk":{"role":"photographer","to":{"x":2,"y":5}}},`
    + `{"walk":{"role":"photographer","to":{"x":6,"y":5}}},{"walk":{"role":"child","to":{"x":2,"y":4}}},`
    + `{"walk":{"role":"child","to":{"x":4,"y":4}}},{"walk":{"role":"photographer","to":{"x":0,"y":5}}},`
    + `{"walk":{"role":"photographer","to":{"x":6,"y":4}}},{"walk":{"role":"child","to":{"x":0,"y":4}}}]}`

fn landmarks_of(game: Game, side: Side) -> List<Landmark> {
  game.tour(side).album.photos.map(photo => photo.shot.landmark)
}

test "a save from before there were photobombs opens as it was, with both in hand" {
  game = outing_from(old_save).game()
  expect game == played(Game(:night), last_chance)
  expect landmarks_of(game, :red) == [:dome, :statue] and landmarks_of(game, :blue) == [:obelisk]
  expect game.tour(:red).has_photobomb and game.tour(:blue).has_photobomb
  expect game.ready_shot(:red)?.landmark == :obelisk
}
