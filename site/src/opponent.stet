// The computer's choice of move.
import json { Json }
import ./game { Game, Move, Walk }
import ./ideas { is_wasteful }
import ./lookahead
import ./rulebook

pub table Skill | replies: Int | whim: Int {
  dawdling      | 0            | 45
  keen          | 1            | 20
  ruthless      | 3            | 4
}

pub Skill is Json

spec fn is_safe(game: Game, move: Move) -> Bool { game.after(move).winner() != game.turn.rival() }

// Returns none if the game is over.
pub fn choose_move(game: Game, skill: Skill, seed: Int, has_gelato: Bool = false) -> Move? {
  // It always answers, given stack enough for a search that's `skill.replies` calls deep.
  claim terminates
  claim never panics except ["deep recursion"]

  claim if result is some(move) { game.is_legal(move) } else { game.is_over() }

  // It never chooses a photobomb that the list leaves out.
  claim if result is some(move) { not rulebook.is_wasteful(game, move) }

  // At every skill, it spoils a winning photograph whenever a walk or its photobomb can.
  claim every rescue: Move {
    if game.is_legal(rescue) and game.after(rescue).winner() != game.turn.rival() {
      result is some(move) and game.after(move).winner() != game.turn.rival()
    }
  }

  legal = game.moves()
  var moves = List<Move>(), safe_moves = List<Move>()
  for tried, move in legal {
    invariant every kept in moves { game.is_legal(kept) and not rulebook.is_wasteful(game, kept) }
    invariant every kept in safe_moves { moves.has(kept) and is_safe(game, kept) }

    // No move is overlooked, unless a walk does as well.
    invariant every seen in legal[..tried] {
      if rulebook.is_wasteful(game, seen) {
        any walk: Walk { game.is_legal(:walk(walk)) and is_safe(game, :walk(walk)) }
      } else {
        moves.has(seen) and (safe_moves.has(seen) or not is_safe(game, seen))
      }
    }

    if is_wasteful(game, move) { continue }
    moves.push(move)
    if game.after(move).winner() != game.turn.rival() { safe_moves.push(move) }
  }

  prove every walk: Walk {
    if game.is_legal(:walk(walk)) and is_safe(game, :walk(walk)) { safe_moves.has(:walk(walk)) }
  } by {
    prove legal.has(:walk(walk)) and not rulebook.is_wasteful(game, :walk(walk))
  }

  prove every move in legal {
    if is_safe(game, move) { not safe_moves.is_empty() }
  }

  choices = if safe_moves.is_empty() { moves } else { safe_moves }

  // A gelato only narrows those choices, so it never gives away the album.
  is_distracted = has_gelato and game.ready_shot(game.turn.rival()) is not none
  lapses = choices.filter(move => is_distracted and game.after(move).new_photo() is not none)
  shortlist = if lapses.is_empty() { choices } else { lapses }
  lookahead.best_of(game, shortlist, skill.replies, skill.whim, seed)
}
