// Who is picked, and which move is being tried out in the preview. None of it is saved.
import ./crowd { Role }
import ./game { Move }

pub var picked: Role? = none

// The move whose button last got the pointer or the focus, until either leaves it.
var pointed: Move? = none

// A hint, or a move that a finger has tapped once.
pub var held: Move? = none

// A move that's pointed at is tried in place of one that's held, which comes back afterward.
pub live tried = @pointed else @held

pub fn put_down() {
  @picked = none
  @pointed = none
  @held = none
}

pub fn pick(role: Role) {
  put_down()
  @picked = role
}

pub fn point_at(move: Move) { @pointed = move }

pub fn leave(move: Move) {
  if @pointed == move { @pointed = none }
}

// The move is tried at once, whatever was being pointed at.
pub fn hold(move: Move) {
  if move.trip() is some(trip) { @picked = trip.role }
  @pointed = none
  @held = move
}
