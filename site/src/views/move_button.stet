// A button for a move, on the board or in the list under it.
import ../game { Move }
import ../play
import ../selection

// The id of the button that gets the focus for a move. That's its stone on the board, or for a
// wait, which has no stone, its place in the list.
pub fn button_id_of(move: Move) -> HtmlName {
  if move.trip() is some(trip) { "destination-{trip.to.name()}" } else { "wait" }
}

// Pointing at it or giving it the focus tries the move, and pressing it makes the move.
pub view MoveButton(move: Move, children: view(), ...button) {
  // The browser also says that the pointer has entered a button that appears or scrolls under it,
  // and that mustn't take the preview from a hint or from the focus. So entering counts only if
  // nothing is being tried, or if a pointermove to the same point follows, as it does at once when
  // it was the pointer that came to the button.
  var entered_at: (F64, F64)? = none

  <button
    class.tried={selection.tried == move}
    on.pointerenter={
      @entered_at = (event.client_x, event.client_y)
      if selection.tried is none { selection.point_at(move) }
    }
    on.pointermove={
      if @entered_at == (event.client_x, event.client_y) { selection.point_at(move) }
      @entered_at = none
    }
    on.pointerleave={selection.leave(move)}
    on.focus={selection.point_at(move)}
    on.blur={selection.leave(move)}
    on.click={play.press(move, event.touch)}
    ...
  >
    children()
  </button>
}
