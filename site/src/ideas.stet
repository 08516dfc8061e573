// The search for poses, blocks, and poses that double as blocks.
import ./game { Game, Move }
import ./shots { Shot }

// A legal move, the mover's shot that it leaves ready, and the rival's that it stops.
pub data Idea { move: Move, lines_up: Shot?, spoils: Shot? }

// The best comes first.
pub type Merit = double | block | pose | stroll

pub fn Idea.merit(self) -> Merit {
  match (@lines_up, @spoils) {
    (some(_), some(_)) => :double
    (none, some(_)) => :block
    (some(_), none) => :pose
    (none, none) => :stroll
  }
}

fn idea_of(game: Game, move: Move) -> Idea {
  proved require game.is_legal(move)
  spec rival = game.turn.rival()

  // A move that's offered as a block never lets the rival score.
  claim if result.spoils is not none {
    game.after(move).tour(rival).album == game.tour(rival).album
  }

  next = game.after(move)
  Idea {
    move,
    lines_up: if next.is_over() { none } else { next.ready_shot(game.turn) },
    // Stepping into one of two ready shots stops nothing, since the rival takes the other.
    spoils: if next.new_photo() is none { game.ready_shot(game.turn.rival()) } else { none },
  }
}

// What each legal move would do, with the doubles first.
pub fn ideas_in(game: Game) -> List<Idea> {
  game.moves().map(move => idea_of(game, move)).sorted_by(idea => Int(idea.merit()))
}
