// What's happening, and the poses and blocks that the page has found.
import icons { Icon }
import ../crowd { Person }
import ../ideas { Idea, finds_among }
import ../play
import ../selection
import ../words
import ./finale { open_album }
import ./mark { Mark }
import ./move_button { MoveButton, button_id_of }

live finds = finds_among(play.ideas)

live headline = words.headline(play.game, last_move: play.outing.moves.last())

live detail = if play.tried_idea is some(idea) {
  prompt = if selection.held == idea.move and idea.move != :wait {
    " Press that stone to go."
  } else {
    ""
  }

  words.forecast(idea, play.preview) + prompt
} else if play.can_move {
  words.advice(play.game, play.ideas, selection.picked.map(role => Person(play.game.turn, role)))
} else if play.game.is_over() {
  "Three landmarks, and nobody in the way."
} else {
  "They're looking for an angle…"
}

pub view Guide() {
  // On a phone the list scrolls sideways, and each new one has to start at its best find.
  task rewind {
    restart on play.outing

    Window.scroll("finds", 0, 0)
  }

  <section class="guide {play.game.turn.name}" aria-label="Guide">
    <p role="status"><strong>{@headline}</strong>" "<span>{@detail}</span></p>
    <button disabled={not play.can_move} on.click={play.show_hint()}>
      <Icon name={icons.lightbulb}/>"Hint"
    </button>
    <div id="finds" class="finds" tabindex="-1">
      for idea in @finds key (play.game.turn, idea.move) { <Find idea={idea}/> }
      if play.can_move and @finds.is_empty() { <em>"No pose or block is one move away."</em> }
      if play.game.is_over() {
        <button class="primary" on.click={open_album()}>"Open the album"</button>
      }
    </div>
  </section>
}

view Find(idea: Idea) {
  <MoveButton
    move={idea.move}
    id={if idea.move == :wait { button_id_of(:wait) } else { none }}
    class="plain find"
  >
    <Mark merit={idea.merit()} is_photobomb={idea.move is :photobomb(_)}/>
    <b>{words.name_move(play.game.turn, idea.move)}</b>
    " {words.summarize(idea)}"
  </MoveButton>
}
