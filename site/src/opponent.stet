// The computer's choice of move.
import json { Json }
import ./album { photos_to_win }
import ./game { Game, Move, Trip }
import ./ideas { gives_a_photo, is_wasteful, remedy_in }
import ./lookahead
import ./rulebook

// `replies` and `whim` are for lookahead.best_of, and the rest say what a skill prefers.
pub table Skill | replies: Int | whim: Int | eats_gelato: Bool | sees_sure_wins: Bool {
  dawdling      | 0            | 45        | true              | false
  keen          | 1            | 20        | false             | true
  ruthless      | 3            | 4         | false             | true
}

pub Skill is Json

spec fn is_safe(game: Game, move: Move) -> Bool { game.after(move).winner() != game.turn.rival() }

// Whether the other side has a shot ready, and some move lets them take a photograph but not win.
spec fn can_look_away(game: Game) -> Bool {
  rival = game.turn.rival()
  rulebook.has_a_shot(game.tour(rival).album, game.scene, rival) and any move: Move {
    game.is_legal(move) and gives_a_photo(game, move) and is_safe(game, move)
  }
}

// A pose or a double that no move stops, for a side that has two photographs.
spec fn is_sure_win(game: Game, move: Move) -> Bool {
  opaque

  claim if result {
    game.is_legal(move) and is_safe(game, move) and wins_next_turn(game, move)
  }

  claim if result { not rulebook.is_wasteful(game, move) }

  game.is_legal(move)
    and game.tour(game.turn).album.photos.size == 2
    and rulebook.merit(game, game.after(move)) is :pose | :double
    and every reply: Move {
      if game.after(move).is_legal(reply) { gives_a_photo(game.after(move), reply) }
    }
}

// Whether the other side gets to reply, and has lost the game whichever reply it makes.
spec fn wins_next_turn(game: Game, move: Move) -> Bool {
  opaque

  next = game.after(move)
  not next.is_over() and every reply: Move {
    if next.is_legal(reply) { next.after(reply).winner() == game.turn }
  }
}

// Returns none if the game is over.
pub fn choose_move(game: Game, skill: Skill, seed: Int, has_gelato: Bool = false) -> Move? {
  proved require skill == :dawdling or not has_gelato

  // It always answers, given stack enough for a search that's `skill.replies` calls deep.
  claim terminates
  claim never panics except ["deep recursion"]

  claim if result is some(move) { game.is_legal(move) } else { game.is_over() }

  // It never chooses a photobomb that the list leaves out.
  claim if result is some(move) { not rulebook.is_wasteful(game, move) }

  // At every skill, gelato or not, it spoils a winning photograph whenever a walk or its photobomb
  // can.
  claim every rescue: Move {
    if game.is_legal(rescue) and game.after(rescue).winner() != game.turn.rival() {
      result is some(move) and game.after(move).winner() != game.turn.rival()
    }
  }

  // With a gelato, it lets any other photograph be taken if it can, and keeps its photobomb.
  spec looks_away = has_gelato and can_look_away(game)
  claim if looks_away {
    result is some(move) and gives_a_photo(game, move) and move is not :photobomb(_)
  }

  // Keen and Ruthless play a sure win whenever there is one, so they never put off a game that
  // they've won.
  spec must_win = skill != :dawdling and any win: Move { is_sure_win(game, win) }
  claim if must_win {
    result is some(move) and is_sure_win(game, move) and wins_next_turn(game, move)
  }

  // Otherwise it picks among all its usual moves, gelato or not.
  claim if not looks_away and not must_win {
    result == lookahead.best_of(game, choices_in(game), skill.replies, skill.whim, seed)
  }

  // First, every skill keeps to the moves that don't lose the game or waste its photobomb.
  choices = choices_in(game)

  // Of those, it prefers to look away if it has a gelato, or to win if it sees sure wins. A sure
  // win isn't left to the lookahead, whose whim can outweigh how soon a win comes.
  preferred = if has_gelato {
    ways_to_look_away(game, choices)
  } else if skill.sees_sure_wins {
    sure_wins_among(game, choices)
  } else {
    []
  }

  // Last, it looks ahead to pick one.
  shortlist = if preferred.is_empty() { choices } else { preferred }
  lookahead.best_of(game, shortlist, skill.replies, skill.whim, seed)
}

// If the other side has a shot ready, the choices that let them take a photograph.
fn ways_to_look_away(game: Game, choices: [Move]) -> List<Move> {
  proved require every move in choices { game.is_legal(move) }
  spec rival = game.turn.rival()
  spec is_threatened = rulebook.has_a_shot(game.tour(rival).album, game.scene, rival)
  claim every move in result {
    is_threatened and choices.has(move) and gives_a_photo(game, move)
  }

  claim if is_threatened {
    every move in choices { result.has(move) or not gives_a_photo(game, move) }
  }

  claim if is_threatened and every move in choices { gives_a_photo(game, move) } {
    result == choices
  }

  if game.ready_shot(game.turn.rival()) is none { return [] }
  choices.filter(move => game.after(move).new_photo() is not none)
}

fn sure_wins_among(game: Game, choices: [Move]) -> List<Move> {
  proved require every move in choices { game.is_legal(move) }
  claim every move in result { choices.has(move) and is_sure_win(game, move) }
  claim every move in choices { result.has(move) or not is_sure_win(game, move) }

  choices.filter(move => sees_sure_win(game, move))
}

fn sees_sure_win(game: Game, move: Move) -> Bool {
  proved require game.is_legal(move)
  claim result == is_sure_win(game, move)

  if game.tour(game.turn).album.photos.size != photos_to_win - 1 { return false }
  next = game.after(move)
  not next.is_over() and next.ready_shot(game.turn) is not none and remedy_in(next) == :nothing
}

// The moves that any skill may choose from.
fn choices_in(game: Game) -> List<Move> {
  claim result.is_empty() == game.is_over()
  claim every move in result { game.is_legal(move) and not rulebook.is_wasteful(game, move) }
  claim every rescue: Move {
    if game.is_legal(rescue) and is_safe(game, rescue) {
      (result.has(rescue) or rulebook.is_wasteful(game, rescue))
        and every move in result { is_safe(game, move) }
    }
  }

  legal = game.moves()
  var moves = List<Move>(), safe_moves = List<Move>()
  for tried, move in legal {
    // Whatever is kept may be chosen, and the safe moves are among those.
    invariant every kept in moves { game.is_legal(kept) and not rulebook.is_wasteful(game, kept) }
    invariant every kept in safe_moves { moves.has(kept) and is_safe(game, kept) }

    // No move is overlooked, unless a walk does as well.
    invariant every seen in legal[..tried] {
      if rulebook.is_wasteful(game, seen) {
        any walk: Trip { game.is_legal(:walk(walk)) and is_safe(game, :walk(walk)) }
      } else {
        moves.has(seen) and (safe_moves.has(seen) or not is_safe(game, seen))
      }
    }

    if is_wasteful(game, move) { continue }
    moves.push(move)
    if game.after(move).winner() != game.turn.rival() { safe_moves.push(move) }
  }

  prove every walk: Trip {
    if game.is_legal(:walk(walk)) and is_safe(game, :walk(walk)) { safe_moves.has(:walk(walk)) }
  } by {
    prove legal.has(:walk(walk)) and not rulebook.is_wasteful(game, :walk(walk))
  }

  prove every move in legal {
    if is_safe(game, move) { not safe_moves.is_empty() }
  }

  if safe_moves.is_empty() { moves } else { safe_moves }
}
