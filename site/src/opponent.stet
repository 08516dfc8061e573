// The computer's choice of move.
import json { Json }
import ./game { Game, Move }
import ./ideas { is_wasteful }
import ./lookahead
import ./rulebook

pub table Skill | replies: Int | whim: Int {
  dawdling      | 0            | 45
  keen          | 1            | 20
  ruthless      | 3            | 4
}

pub Skill is Json

// Returns none if the game is over.
pub fn choose_move(game: Game, skill: Skill, seed: Int) -> Move? {
  // It always answers, given stack enough for a search that's `skill.replies` calls deep.
  claim terminates
  claim never panics except ["deep recursion"]

  claim if result is some(move) { game.is_legal(move) } else { game.is_over() }

  // It never chooses a photobomb that the list leaves out.
  claim if result is some(move) { not rulebook.is_wasteful(game, move) }

  // At every skill, it spoils a winning photograph whenever a walk or its photobomb can.
  claim every rescue: Move {
    if game.is_legal(rescue) and game.after(rescue).winner() != game.turn.rival() {
      result is some(move) and game.after(move).winner() != game.turn.rival()
    }
  }

  moves = game.moves().filter(move => not is_wasteful(game, move))
  safe_moves = moves.filter(move => game.after(move).winner() != game.turn.rival())

  // No safe move is overlooked.
  prove every move: Move {
    safe_moves.has(move) == (moves.has(move) and game.after(move).winner() != game.turn.rival())
  }

  choices = if safe_moves.is_empty() { moves } else { safe_moves }
  lookahead.best_of(game, choices, skill.replies, skill.whim, seed)
}
