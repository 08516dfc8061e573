// The search for poses, blocks, and poses that double as blocks.
import ./game { Game, Move }
import ./shots { Shot }

// A legal move, the mover's shot that it leaves ready, and the rival's that it stops.
pub data Idea { move: Move, lines_up: Shot?, spoils: Shot? }

// The best comes first.
pub type Merit = double | block | pose | stroll

pub fn Idea.merit(self) -> Merit {
  match (@lines_up, @spoils) {
    (some(_), some(_)) => :double
    (none, some(_)) => :block
    (some(_), none) => :pose
    (none, none) => :stroll
  }
}

// What each legal move would do, with the doubles first.
pub fn ideas_in(game: Game) -> List<Idea> {
  threat = game.ready_shot(game.turn.rival())
  var found = List<Idea>()
  for move in game.moves() {
    next = game.after(move)
    found.push(Idea {
      move,
      lines_up: if next.is_over() { none } else { next.ready_shot(game.turn) },
      // Stepping into one of two ready shots stops nothing, since the rival takes the other.
      spoils: if next.new_photo() is none { threat } else { none },
    })
  }

  found.sorted_by(idea => Int(idea.merit()))
}
