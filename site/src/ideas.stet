// The search for poses, blocks, and poses that double as blocks.
import ./crowd { Person, Side }
import ./game {
  Game, Move, Trip, all_trips, begins_with_a_walk, can_reach, is_among_all_trips, scene_after,
}
import ./rulebook
import ./shots { Shot }

// A legal move, and the mover's shot that it leaves ready. It `spoils` a shot that the rival has
// ready now. A pose `heads_off` one that they could have lined up next, if it leaves them no other.
// It `prepares` a shot that the mover's next walk could line up.
pub data Idea {
  move: Move,
  lines_up: Shot?,
  spoils: Shot?,
  heads_off: Shot?,
  prepares: Shot?,
  is_wasteful: Bool,
}

// The best comes first.
pub type Merit = double | block | pose | stroll

pub fn Idea.merit(self) -> Merit {
  match (@lines_up, @spoils, @heads_off) {
    (none, none, _) => :stroll
    (none, some(_), _) => :block
    (some(_), none, none) => :pose
    else => :double
  }
}

// The shot that a side would have ready after a walk, if it's a walk that they could make.
fn shot_after(game: Game, side: Side, walk: Trip) -> Shot? {
  claim (result is not none) == rulebook.walk_works(game, side, walk)
  claim if result is some(shot) { rulebook.lines_up(game, side, walk, shot) }

  walker = Person(side, walk.role)
  if game.tour(side).resting == walk.role or not can_reach(game.scene, walker, walk.to) {
    return none
  }

  game.tour(side).album.next_shot(scene_after(game.scene, side, walk), side)
}

// A shot that a side could line up with one more walk, if its rivals stayed where they are.
fn shot_in_reach(game: Game, side: Side) -> Shot? {
  claim match result {
    some(shot) => any walk: Trip { rulebook.lines_up(game, side, walk, shot) }
    none => every walk: Trip { not rulebook.walk_works(game, side, walk) }
  }

  for trip in all_trips {
    if shot_after(game, side, trip) is some(shot) { return shot }
  }

  // Every walk has been tried.
  prove every walk: Trip { not rulebook.walk_works(game, side, walk) } by {
    is_among_all_trips(walk)
  }

  none
}

// The rulebook judges a move without playing it, and comes to the same answer.
proof fn plays_by_the_book(game: Game, move: Move, trip: Trip) {
  require game.is_legal(move) and move.trip() == trip

  spec (mover, rival) = (game.turn, game.turn.rival())
  spec scene = rulebook.scene_after(game.scene, mover, trip)
  claim (game.after(move).ready_shot(mover) is not none)
    == rulebook.has_a_shot(game.tour(mover).album, scene, mover)
  claim gives_a_photo(game, move) == rulebook.has_a_shot(game.tour(rival).album, scene, rival)
}

proof fn photobombs_work_when_played(game: Game) {
  require not game.is_over()
  claim every dash: Trip {
    rulebook.photobomb_works(game, dash)
      == (game.is_legal(:photobomb(dash))
        and game.after(:photobomb(dash)).ready_shot(game.turn) is not none)
  }
}

// Whether the side that's to move has a photobomb that lines up a shot.
fn can_dash_into_a_pose(game: Game) -> Bool {
  proved require not game.is_over()
  claim result == any dash: Trip { rulebook.photobomb_works(game, dash) }

  proof photobombs_work_when_played(game)
  game.moves()
    .any(move => move is :photobomb(_) and game.after(move).ready_shot(game.turn) is not none)
}

// A shot that the rival could have lined up with a walk in `game`, if they can line up none in
// `next`.
fn shot_headed_off(game: Game, next: Game) -> Shot? {
  proved require not next.is_over()
  claim match result {
    some(shot) => rulebook.heads_off(game, next, shot)
    none => every shot: Shot { not rulebook.heads_off(game, next, shot) }
  }

  if shot_in_reach(next, next.turn) is not none or can_dash_into_a_pose(next) { return none }
  shot_in_reach(game, next.turn)
}

// What it takes for the side that's to move to keep the rival from a photograph.
pub type Remedy = ordinary_move | photobomb | nothing

pub spec fn gives_a_photo(game: Game, move: Move) -> Bool {
  rival = game.turn.rival()
  game.after(move).tour(rival).album.photos.size > game.tour(rival).album.photos.size
}

pub fn remedy_in(game: Game) -> Remedy {
  claim (result == :nothing) == every move: Move {
    if game.is_legal(move) { gives_a_photo(game, move) }
  }

  claim (result == :ordinary_move) == any move: Move {
    game.is_legal(move) and move is not :photobomb(_) and not gives_a_photo(game, move)
  }

  moves = game.moves()
  var remedy = Remedy.nothing
  for tried, move in moves {
    invariant (remedy == :nothing) == every other in moves[..tried] { gives_a_photo(game, other) }
    invariant every other in moves[..tried] { other is :photobomb(_) or gives_a_photo(game, other) }

    if game.after(move).new_photo() is not none { continue }
    if move is not :photobomb(_) { return :ordinary_move }
    remedy = :photobomb
  }

  remedy
}

// Whether a move spends a photobomb on no more than a walk could do.
pub fn is_wasteful(game: Game, move: Move) -> Bool {
  proved require game.is_legal(move)
  claim result == rulebook.is_wasteful(game, move)

  // Leaving such a move out never costs a photograph.
  claim if result {
    any walk: Trip {
      game.is_legal(:walk(walk)) and not gives_a_photo(game, :walk(walk))
    }
  }

  :photobomb(dash) = move else return false
  proof plays_by_the_book(game, move, dash)
  proof begins_with_a_walk(game, dash)
  prove every walk: Trip {
    if game.is_legal(:walk(walk)) {
      gives_a_photo(game, :walk(walk)) == rulebook.has_a_shot(
        game.tour(game.turn.rival()).album,
        rulebook.scene_after(game.scene, game.turn, walk),
        game.turn.rival(),
      )
    }
  }

  game.after(move).ready_shot(game.turn) is none and remedy_in(game) == :ordinary_move
}

fn idea_of(game: Game, move: Move) -> Idea {
  proved require game.is_legal(move)
  spec rival = game.turn.rival()
  spec later = game.after(move)

  claim result.move == move and result.merit() == rulebook.merit(game, later)
  claim result.is_wasteful == rulebook.is_wasteful(game, move)
  claim if move is :photobomb(_) { result.merit() is :double | :block }

  // Each shot that it names is one that the move does line up, spoil, head off or prepare.
  claim if result.lines_up is some(shot) {
    rulebook.is_ready(game.tour(game.turn).album, later.scene, game.turn, shot)
  }

  claim if result.spoils is some(shot) {
    rulebook.is_ready(game.tour(rival).album, game.scene, rival, shot)
  }

  claim if result.heads_off is some(shot) { rulebook.heads_off(game, later, shot) }
  claim match result.prepares {
    some(shot) => not later.is_over()
      and any walk: Trip { rulebook.lines_up(later, game.turn, walk, shot) }
    none => later.is_over() or every walk: Trip { not rulebook.walk_works(later, game.turn, walk) }
  }

  // A move that's offered as a block or a double never lets the rival score.
  claim if result.spoils is not none or result.merit() is :double | :block {
    later.tour(rival).album == game.tour(rival).album
  }

  next = game.after(move)
  lines_up = if next.is_over() { none } else { next.ready_shot(game.turn) }
  is_safe = next.new_photo() is none
  Idea {
    move,
    lines_up,
    prepares: if next.is_over() { none } else { shot_in_reach(next, game.turn) },
    // Stepping into one of two ready shots stops nothing, since the rival takes the other.
    spoils: if is_safe { game.ready_shot(game.turn.rival()) } else { none },
    heads_off: if is_safe and lines_up is not none { shot_headed_off(game, next) } else { none },
    is_wasteful: is_wasteful(game, move),
  }
}

fn rank_of(idea: Idea) -> Int {
  2 * Int(idea.merit()) + if idea.move is :photobomb(_) { 1 } else { 0 }
}

// What each legal move would do, with the doubles first.
pub fn ideas_in(game: Game) -> List<Idea> {
  claim never panics

  // Every legal move is there, and no other, and each is listed as what the rulebook says it is.
  claim every move: Move {
    if game.is_legal(move) {
      any idea in result { idea.move == move }
    }
  }

  claim every idea in result {
    game.is_legal(idea.move) and idea.merit() == rulebook.merit(game, game.after(idea.move))
  }

  claim every idea in result { idea.is_wasteful == rulebook.is_wasteful(game, idea.move) }

  claim every later in 0..result.size {
    every earlier in 0..later {
      if result[later].merit() == :double { result[earlier].merit() == :double }
    }
  }

  // Among doubles, walks come first.
  claim every later in 0..result.size {
    every earlier in 0..later {
      if result[later].merit() == :double and result[later].move is :walk(_) {
        result[earlier].move is not :photobomb(_)
      }
    }
  }

  game.moves().map(move => idea_of(game, move)).sorted_by(rank_of)
}

// What a double is worth, judged by playing each reply and not by the rulebook's definition.
pub proof fn doubles_leave_no_chance(game: Game, idea: Idea) {
  require ideas_in(game).has(idea)

  spec rival = game.turn.rival()
  spec next = game.after(idea.move)

  // After a double that spoils no ready shot, no reply leaves the rival with a shot ready.
  claim if idea.merit() == :double and game.ready_shot(rival) is none { not has_a_chance(next) }

  // Every pose that takes away all of their chances is listed as a double.
  claim if next.ready_shot(game.turn) is not none
      and next.new_photo() is none
      and (any walk: Trip { rulebook.walk_works(game, rival, walk) })
      and not has_a_chance(next) {
    idea.merit() == :double
  }

  if next.new_photo() is none { has_a_chance_if_a_move_works(next) }
}

// Whether the side that's to move has a move that leaves them with a shot ready.
spec fn has_a_chance(game: Game) -> Bool {
  any move: Move {
    game.is_legal(move) and game.after(move).ready_shot(game.turn) is not none
  }
}

proof fn has_a_chance_if_a_move_works(game: Game) {
  require not game.is_over() and game.ready_shot(game.turn) is none
  claim has_a_chance(game) == any trip: Trip {
    rulebook.walk_works(game, game.turn, trip) or rulebook.photobomb_works(game, trip)
  }

  photobombs_work_when_played(game)
  prove every walk: Trip {
    rulebook.walk_works(game, game.turn, walk)
      == (game.is_legal(:walk(walk)) and game.after(:walk(walk)).ready_shot(game.turn) is not none)
  }
}

// The ideas that the page lists, in the same order.
pub fn finds_among(ideas: [Idea]) -> List<Idea> {
  claim result == ideas.filter(idea => {
    (idea.merit() is :double | :block | :pose and not idea.is_wasteful) or idea.move == :wait
  })

  ideas.filter(idea => (idea.merit() != :stroll and not idea.is_wasteful) or idea.move == :wait)
}
