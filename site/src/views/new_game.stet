// Choosing a plaza and a rival. The game in progress is kept until the form is sent.
import icons { Icon }
import widgets/dialog
import ../art/board_picture { board_cast, draw_cast, draw_ground }
import ../art/brush { Brush }
import ../art/overlook { board_height, board_width }
import ../game { Game }
import ../outing { Outing, Rival }
import ../play
import ../plazas { Plaza }
import ./easel { Easel }

table Choice | rival: Rival         | title: Str | blurb: Str {
  dawdling   | :computer(:dawdling) | "Dawdling" | "Mostly here for the gelato"
  keen       | :computer(:keen)     | "Keen"     | "Sees your reply coming"
  ruthless   | :computer(:ruthless) | "Ruthless" | "Plans two turns ahead"
  friend     | :friend              | "A friend" | "Take turns on this screen"
}

fn paint_plaza(brush: Brush, plaza: Plaza) {
  draw_ground(brush, Game(plaza))
  draw_cast(brush, board_cast(Game(plaza)))
}

pub view NewGame(on.close) {
  var plaza = play.outing.plaza
  var rival = play.outing.rival

  fn start() {
    play.start(Outing(@plaza, @rival))
    on.close()
  }

  <dialog.Dialog class="roomy" aria-label="A new game" on.close={on.close()}>
    <h2>"Where to next?"</h2>
    <form on.submit={start()}>
      <fieldset class="choices">
        <legend>"Plaza"</legend>
        for option in Plaza.all {
          <label>
            <input
              type="radio"
              name="plaza"
              aria-label={option.title}
              checked={@plaza == option}
              on.change={@plaza = option}
            />
            <Easel
              subject={option}
              width={board_width}
              height={board_height}
              label="Its layout"
              on.paint={paint_plaza(value, option)}
            />
            <b>{option.title}</b>
            <span class="tick"><Icon name={icons.check}/></span>
          </label>
        }
      </fieldset>
      <fieldset class="choices">
        <legend>"Rival"</legend>
        for option in Choice.all {
          <label>
            <input
              type="radio"
              name="rival"
              aria-label={option.title}
              checked={@rival == option.rival}
              on.change={@rival = option.rival}
            />
            <b>{option.title}</b>
            <span class="tick"><Icon name={icons.check}/></span>
            <small>{option.blurb}</small>
          </label>
        }
      </fieldset>
      <footer>
        <button type="button" on.click={on.close()}>"Cancel"</button>
        <button class="primary">"Start"</button>
      </footer>
    </form>
  </dialog.Dialog>
}
