// The page's state: the game in progress, and the move that a player is thinking about.
import storage
import ./crowd { Role }
import ./game { Move }
import ./ideas { Idea, ideas_in }
import ./opponent { choose_move }
import ./outing { Outing }
import ./selection
import ./sounds

live saved =
  storage.slot("outing", Outing(:noon, :computer(:dawdling)), on.outside_change: look_on())

// Whether the game on the board only stands in for a save that couldn't be read. A move or a new
// game ends that, even if there's no room to save it.
pub live has_lost_save = @saved.is_unreadable and not @saved.has_failed

// Whether the game was last changed in another tab.
var is_onlooker = false

pub live outing = @saved.value
pub live game = @outing.game()
pub live is_eating_gelato = not @game.is_over() and @outing.has_gelato()
pub live can_move = not @game.is_over() and not @outing.is_computers_turn()
pub live ideas: List<Idea> = if @can_move { ideas_in(@game) } else { [] }
pub live tried_idea = @ideas.first_where(idea => idea.move == selection.tried)

// The game as it would be after the move that's being tried.
pub live preview = if @tried_idea is some(idea) {
  @game.try_move(idea.move) else @game
} else {
  @game
}

fn look_on() {
  selection.put_down()
  @is_onlooker = true
}

pub fn pick(role: Role) {
  if @can_move and @game.tour(@game.turn).resting != role { selection.pick(role) }
}

// A finger can't hover, so its first tap previews a move, and its second makes it.
pub fn press(move: Move, is_touch: Bool) {
  if not @can_move { return }
  sounds.wake()
  if is_touch and selection.held != move and move != :wait {
    selection.hold(move)
  } else {
    make(move)
  }
}

// The seed is fixed, so that asking twice gets the same answer.
pub fn show_hint() {
  // A hint is the top skill's move, whoever the rival is.
  claim before choose_move(_, skill, _, has_gelato) { skill == :ruthless and not has_gelato }

  if @can_move { selection.hold(choose_move(@game, :ruthless, 0) else return) }
}

fn make(move: Move) {
  next = @outing.with_move(move) else return
  cue = sounds.cue_for(@game, next.game())
  if go_on_to(next) { sounds.play(cue) }
}

pub fn undo() { _ = go_on_to(@outing.undone()) }

// Returns false if another tab has changed the game, and this one hadn't yet heard. That tab's game
// is then kept, and shown.
fn go_on_to(next: Outing) -> Bool {
  shown = copy @outing
  selection.put_down()
  @is_onlooker = false
  if discovers_lost_save() { return false }
  @saved.change(newest => {
    if newest != shown { return false }
    newest = next
    true
  })
}

pub fn start(fresh: Outing) {
  selection.put_down()
  if discovers_lost_save() { return }

  // The slot doesn't save the game that it already shows, which would leave the unreadable text.
  if @saved.is_unreadable { @saved.set(Outing(:noon, :friend)) }
  @saved.set(fresh)
}

// Returns true if the save has become unreadable, and this tab hadn't yet heard. The page has to
// say so before anything replaces it.
fn discovers_lost_save() -> Bool {
  was_known = @has_lost_save
  @saved.read_again()
  @has_lost_save and not was_known
}

task answer {
  run while @outing.is_computers_turn()
  restart on @outing

  // It lingers over a new photograph, so that there's time to see it.
  await sleep(if @game.new_photo() is none { 1100ms } else { 2200ms })

  // Storage has no lock, so the tab where the move was made gets time to answer first.
  if @is_onlooker { await sleep(2s) }
  make(@outing.computers_move(Random.below(1_000_000)) else return)
}
