// When the computer moves. Which move it makes is up to opponent.stet.
import ./play
import ./save

// It draws nothing, and answers for as long as it's on the page.
pub view Computer() {
  task answer {
    run while play.outing.is_computers_turn()
    restart on play.outing

    // It lingers over a new photograph, so that there's time to see it.
    await sleep(if play.game.new_photo() is none { 1100ms } else { 2200ms })

    // Storage has no lock, so the tab where the move was made gets time to answer first.
    if save.is_onlooker { await sleep(2s) }
    play.make(play.outing.computers_move(Random.below(1_000_000)) else return)
  }
}
