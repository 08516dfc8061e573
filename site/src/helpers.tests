// Short ways for tests to write stones, scenes and games.
import random
import ./crowd { Crowd, Group, everyone }
import ./game { Game, Move, Trip }
import ./outing { Outing, Rival }
import ./plazas { Plaza }
import ./shots { Scene }
import ./stones { Stone }

pub fn stone(name: Str) -> Stone { Stone(Int(name[0] - 'a'), Int('7' - name[1])) }

// Reads the photographer's stone, the child's and then the adult's, as in "c1 b1 d1".
fn group(names: Str) -> Group {
  [photographer, child, adult] = names.words().list() else panic("a group has three stones")
  Group { photographer: stone(photographer), child: stone(child), adult: stone(adult) }
}

pub fn scene_of(red: Str, blue: Str = "g1 h1 i1", plaza: Plaza = :noon) -> Scene {
  Scene { plaza, crowd: Crowd { red: group(red), blue: group(blue) } }
}

// Reads a walk such as "Otto e3", or a photobomb such as "Otto e4!".
pub fn move_of(text: Str) -> Move {
  [name, to] = text.words().list() else panic("a move is a name and a stone")
  person = everyone.first_where(someone => someone.name() == name) else panic("no such person")
  trip = Trip { role: person.role, to: stone(to) }
  if to.ends_with("!") { :photobomb(trip) } else { :walk(trip) }
}

// Reads moves such as "Otto d3, Vera f2", of which there may be none.
pub fn moves_of(text: Str) -> List<Move> {
  if text.is_empty() { [] } else { text.split(',').list().map(move => move_of(move)) }
}

pub fn played(start: Game, moves: Str) -> Game {
  var game = start
  for index, move in moves_of(moves) {
    game = game.try_move(move) else panic("move {index + 1} of {moves} isn't legal")
  }

  game
}

pub const dawdling = Rival.computer(:dawdling)

pub fn outing_of(moves: Str, rival: Rival, plaza: Plaza = :noon) -> Outing {
  Outing { plaza, rival, moves: moves_of(moves) }
}

// Plays random moves between friends, until the game is one that's wanted. It starts over if the
// game ends or drags on.
pub fn drawn_outing(plaza: Plaza, seed: Int, is_wanted: fn(Outing) -> Bool) -> Outing {
  most_moves = 40
  var dice = random.new(seed), outing = Outing(plaza, :friend)
  loop {
    moves = outing.game().moves()
    if not moves.is_empty() and is_wanted(outing) { return outing }
    outing = if moves.is_empty() or outing.moves.size == most_moves {
      Outing(plaza, :friend)
    } else {
      outing.with_move(moves[dice.below(moves.size)]) else panic("a move is legal")
    }
  }
}
