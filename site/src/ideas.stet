// The search for poses, blocks, and poses that double as blocks.
import ./crowd { Person, Role, Side }
import ./game { Game, Move, Walk, can_reach }
import ./shots { Shot }
import ./stones { paving }

// A legal move, and the mover's shot that it leaves ready. It `spoils` a shot that the rival has
// ready now, and a pose `heads_off` one that they could have lined up next. It `prepares` a shot
// that the mover's next walk could line up.
pub data Idea { move: Move, lines_up: Shot?, spoils: Shot?, heads_off: Shot?, prepares: Shot? }

// The best comes first.
pub type Merit = double | block | pose | stroll

pub fn Idea.merit(self) -> Merit {
  match (@lines_up, @spoils, @heads_off) {
    (none, none, _) => :stroll
    (none, some(_), _) => :block
    (some(_), none, none) => :pose
    else => :double
  }
}

// The shot that a side would have ready after a walk, if it's a walk that they could make.
fn shot_after(game: Game, side: Side, walk: Walk) -> Shot? {
  walker = Person(side, walk.role)
  if game.tour(side).resting == walk.role or not can_reach(game.scene, walker, walk.to) {
    return none
  }

  var later = copy game.scene
  later.crowd.place(walker, walk.to)
  game.tour(side).album.next_shot(later, side)
}

// A shot that the rival could have lined up with a walk in `game`, where that walk gets them
// nothing in `next`.
fn shot_headed_off(game: Game, next: Game, rival: Side) -> Shot? {
  for role in Role.all {
    for to in paving {
      shot = shot_after(game, rival, Walk { role, to }) else continue
      if shot_after(next, rival, Walk { role, to }) is none { return shot }
    }
  }

  none
}

// A shot that a side could line up with one more walk, if its rivals stayed where they are.
fn shot_in_reach(game: Game, side: Side) -> Shot? {
  for role in Role.all {
    for to in paving {
      if shot_after(game, side, Walk { role, to }) is some(shot) { return shot }
    }
  }

  none
}

fn idea_of(game: Game, move: Move) -> Idea {
  proved require game.is_legal(move)
  spec rival = game.turn.rival()

  // A move that's offered as a block never lets the rival score.
  claim if result.spoils is not none {
    game.after(move).tour(rival).album == game.tour(rival).album
  }

  next = game.after(move)
  lines_up = if next.is_over() { none } else { next.ready_shot(game.turn) }
  is_safe = next.new_photo() is none
  Idea {
    move,
    lines_up,
    prepares: if next.is_over() { none } else { shot_in_reach(next, game.turn) },
    // Stepping into one of two ready shots stops nothing, since the rival takes the other.
    spoils: if is_safe { game.ready_shot(game.turn.rival()) } else { none },
    heads_off: if is_safe and lines_up is not none {
      shot_headed_off(game, next, next.turn)
    } else {
      none
    },
  }
}

// What each legal move would do, with the doubles first.
pub fn ideas_in(game: Game) -> List<Idea> {
  game.moves().map(move => idea_of(game, move)).sorted_by(idea => Int(idea.merit()))
}
