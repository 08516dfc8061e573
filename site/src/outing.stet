// A game as it's saved: where it's played, against whom, and the moves so far.
import json { Json }
import ./game { Game, Move }
import ./opponent { Skill, choose_move }
import ./plazas { Plaza }
import ./rulebook

// Who moves the Blue Caps.
pub type Rival = friend | computer(Skill)
pub Rival is Json

// A save whose moves break the rules can't be read.
pub data Outing { plaza: Plaza, rival: Rival, moves: List<Move> }
  where replay(plaza, moves) is not none

pub Outing is Json

pub fn Outing.new(plaza: Plaza, rival: Rival) -> Outing { Outing { plaza, rival, moves: [] } }

spec fn game_after(plaza: Plaza, moves: [Move]) -> Game? {
  last = moves.last() else return Game(plaza)
  (try game_after(plaza, moves[..moves.size - 1])).try_move(last)
}

proof fn replays_up_to(plaza: Plaza, moves: [Move], count: Int) {
  require game_after(plaza, moves) is not none and 0 <= count <= moves.size
  claim game_after(plaza, moves[..count]) is not none

  if count < moves.size { replays_up_to(plaza, moves[..moves.size - 1], count) }
}

// The sides take turns, so one has the even moves and the other the odd.
spec fn has_one_photobomb_each(moves: [Move]) -> Bool {
  every later in 0..moves.size {
    every earlier in 0..later {
      if moves[earlier] is :photobomb(_) and moves[later] is :photobomb(_) {
        earlier % 2 != later % 2
      }
    }
  }
}

fn replay(plaza: Plaza, moves: [Move]) -> Game? {
  claim result == game_after(plaza, moves)
  claim if result is some(game) {
    game.scene.plaza == plaza and (game.turn == :blue) == (moves.size % 2 == 1)
  }

  claim if result is not none { has_one_photobomb_each(moves) }

  var game = Game(plaza)
  spec var done = 0
  for move in moves {
    invariant game_after(plaza, moves[..done]) == game
    invariant (game.turn == :blue) == (done % 2 == 1)
    invariant every at in 0..done {
      if moves[at] is :photobomb(_) {
        not game.tour(if at % 2 == 0 { :red } else { :blue }).has_photobomb
      }
    }

    game = try game.try_move(move)
    spec done += 1
  }

  game
}

// Judged by its moves alone, no game that can be saved or read has two photobombs by one side.
pub proof fn nobody_photobombs_twice(outing: Outing) { claim has_one_photobomb_each(outing.moves) }

pub fn Outing.game(self) -> Game {
  replay(@plaza, @moves) else panic("an outing's moves are legal")
}

// The latest photograph of the player's, or block of Dawdling's, decides whether it has a gelato.
spec fn leaves_a_gelato(plaza: Plaza, moves: [Move]) -> Bool {
  if moves.is_empty() { return true }
  earlier = moves[..moves.size - 1]
  game = game_after(plaza, earlier) else return false
  next = game_after(plaza, moves) else return false
  album = game.tour(:red).album
  if next.tour(:red).album.photos.size > album.photos.size { return false }

  is_block = game.turn == :blue
    and rulebook.has_a_shot(album, game.scene, :red)
    and not rulebook.has_a_shot(album, next.scene, :red)
  is_block or leaves_a_gelato(plaza, earlier)
}

// Whether Dawdling has a gelato. That follows from the moves, so it isn't saved.
pub fn Outing.has_gelato(self) -> Bool {
  claim result == (@rival == :computer(:dawdling) and leaves_a_gelato(@plaza, @moves))

  if not (@rival is :computer(skill) and skill.eats_gelato) { return false }

  var game = Game(@plaza), has_one = true
  for done, move in @moves {
    invariant game_after(@plaza, @moves[..done]) == game
    invariant has_one == leaves_a_gelato(@plaza, @moves[..done])

    proof replays_up_to(@plaza, @moves, done + 1)
    next = game.after(move)
    if game.turn == :blue {
      was_ready = game.ready_shot(:red) is not none
      has_one = next.new_photo() is none and (has_one or was_ready)
    }

    game = next
  }

  has_one
}

pub fn Outing.is_computers_turn(self) -> Bool {
  claim result == (@rival is :computer(_) and @game().turn == :blue)

  @rival != :friend and @moves.size % 2 == 1
}

// Returns none if it's a person's turn, or the game is over.
pub fn Outing.computers_move(self, seed: Int) -> Move? {
  // The computer moves only the Blue Caps, and plays them at the skill that was chosen.
  claim match @rival {
    :computer(skill) if @game().turn == :blue =>
      result == choose_move(@game(), skill, seed, has_gelato: @has_gelato())
    else => result is none
  }

  :computer(skill) = @rival else return none
  if not @is_computers_turn() { return none }
  choose_move(@game(), skill, seed, has_gelato: @has_gelato())
}

// Returns none if the move isn't legal.
pub fn Outing.with_move(self, move: Move) -> Outing? {
  claim (result is not none) == @game().is_legal(move)
  claim if result is some(next) {
    next.plaza == @plaza and next.rival == @rival and next.moves == @moves + [move]
  }

  // Playing a save again from the start gives the game that was on the board.
  claim if result is some(next) { @game().try_move(move) == next.game() }

  moves = @moves + [move]
  _ = try replay(@plaza, moves)
  Outing { ..self, moves }
}

// Takes back a person's last move, along with the computer's answer to it.
pub fn Outing.undone(self) -> Outing {
  claim result.plaza == @plaza and result.rival == @rival

  // It goes back to the latest earlier turn that was a person's.
  claim result.moves.size <= @moves.size and result.moves == @moves[..result.moves.size]
  claim @moves.is_empty() or result.moves.size < @moves.size
  claim not result.is_computers_turn()
  claim every skipped in result.moves.size + 1..@moves.size {
    @rival is :computer(_) and skipped % 2 == 1
  }

  count = if @rival == :friend or @is_computers_turn() { 1 } else { 2 }
  Outing { ..self, moves: @moves[..max(0, @moves.size - count)] }
}
