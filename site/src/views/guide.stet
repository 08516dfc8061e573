// What's happening, and the poses and blocks that the page has found.
import ../crowd { Person }
import ../play
import ../words

live detail = if play.tried_idea is some(idea) {
  words.forecast(idea, play.preview)
    + if play.tapped == idea.move { " Tap again to go." } else { "" }
} else if play.can_move {
  words.advice(play.game, play.ideas, play.picked.map(role => Person(play.game.turn, role)))
} else if play.game.is_over() {
  "Three landmarks, and nobody in the way."
} else {
  "They're looking for an angle…"
}

pub view Guide() {
  <section class="guide {play.game.turn.name}" aria-label="Guide">
    <p role="status"><strong>{words.headline(play.game)}</strong>" "<span>{@detail}</span></p>
  </section>
}
