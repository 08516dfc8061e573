// The game as the browser keeps it, guarded against other tabs and against text that can't be read.
import storage
import ./outing { Outing }
import ./selection

// The game that's shown on a first visit, or if the save can't be read.
fn stand_in() -> Outing { Outing(:noon, :computer(:dawdling)) }

live slot = storage.slot("outing", stand_in(), on.outside_change: look_on())

pub live outing = @slot.value

// Whether the game on the board only stands in for a save that couldn't be read. A move or a new
// game ends that, even if there's no room to save it.
pub live is_lost = @slot.is_unreadable and not @slot.has_failed

// Whether the game was last changed in another tab.
pub var is_onlooker = false

fn look_on() {
  selection.put_down()
  @is_onlooker = true
}

// Saves a move or an undo. Returns false if another tab has changed the game, and this one hadn't
// yet heard. That tab's game is then kept, and shown.
pub fn go_on_to(next: Outing) -> Bool {
  shown = copy @outing
  @is_onlooker = false
  if discovers_loss() { return false }
  @slot.change(newest => {
    if newest != shown { return false }
    newest = next
    true
  })
}

// Saves a new game, in place of whatever game is there.
pub fn start(fresh: Outing) {
  if discovers_loss() { return }
  if @slot.is_unreadable { replace_unreadable_text() }
  @slot.set(fresh)
}

// The slot doesn't save the game that it already shows, so a new game that's just like the stand-in
// would leave the unreadable text there. Saving any other game first gets rid of it.
fn replace_unreadable_text() {
  any_other_game = Outing { ..stand_in(), rival: :friend }
  @slot.set(any_other_game)
}

// Returns true if the save has become unreadable, and this tab hadn't yet heard. The page has to
// say so before anything replaces it.
fn discovers_loss() -> Bool {
  was_known = @is_lost
  @slot.read_again()
  @is_lost and not was_known
}
