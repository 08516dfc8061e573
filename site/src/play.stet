// The game in progress, and what a player can do to it.
import ./crowd { Role }
import ./game { Move }
import ./ideas { Idea, ideas_in }
import ./opponent { choose_move }
import ./outing { Outing }
import ./save
import ./selection
import ./sounds

pub live outing = save.outing
pub live game = @outing.game()
pub live is_eating_gelato = not @game.is_over() and @outing.has_gelato()
pub live can_move = not @game.is_over() and not @outing.is_computers_turn()
pub live ideas: List<Idea> = if @can_move { ideas_in(@game) } else { [] }
pub live tried_idea = @ideas.first_where(idea => idea.move == selection.tried)

// The game as it would be after the move that's being tried.
pub live preview = if @tried_idea is some(idea) {
  @game.try_move(idea.move) else @game
} else {
  @game
}

pub fn pick(role: Role) {
  if @can_move and @game.tour(@game.turn).resting != role { selection.pick(role) }
}

// A finger can't hover, so its first tap previews a move, and its second makes it.
pub fn press(move: Move, is_touch: Bool) {
  if not @can_move { return }
  sounds.wake()
  if is_touch and selection.held != move and move != :wait {
    selection.hold(move)
  } else {
    make(move)
  }
}

// The seed is fixed, so that asking twice gets the same answer.
pub fn show_hint() {
  // A hint is the top skill's move, whoever the rival is.
  claim before choose_move(_, skill, _, has_gelato) { skill == :ruthless and not has_gelato }

  if @can_move { selection.hold(choose_move(@game, :ruthless, 0) else return) }
}

pub fn make(move: Move) {
  next = @outing.with_move(move) else return
  cue = sounds.cue_for(@game, next.game())
  selection.put_down()
  if save.go_on_to(next) { sounds.play(cue) }
}

pub fn undo() {
  selection.put_down()
  _ = save.go_on_to(@outing.undone())
}

pub fn start(fresh: Outing) {
  selection.put_down()
  save.start(fresh)
}
