import ./helpers { move_of }

fn outing_of(rival: Rival, count: Int) -> Outing {
  moves = ["Otto c3", "Vera g3", "Pip d3", "Mimi f3"].map(text => move_of(text))
  Outing { plaza: :noon, rival, moves: moves[..count] }
}

test "undo goes back to a person's turn" {
  expect outing_of(:friend, 4).undone() == outing_of(:friend, 3)
  expect outing_of(:computer(:keen), each(3, 4)).undone() == outing_of(:computer(:keen), 2)
  expect outing_of(:computer(:keen), 0).undone().moves.is_empty()
}

test "an illegal move is refused, whether it's played or read from a save" {
  outing = outing_of(:friend, 2)
  expect outing.with_move(move_of("Otto c4")) is none
  expect json.try_decode<Outing>(json.encode(outing)) == outing
  expect json.try_decode<Outing>(json.encode(outing).replace("adult", "photographer")) is none
}
