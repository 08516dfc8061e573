import icons { Icon }
import widgets/shortcuts { Command }
import ./computer { Computer }
import ./crowd { Role }
import ./opponent
import ./outing { Outing }
import ./play
import ./selection
import ./sounds
import ./views/board { Board, member_id_of }
import ./views/finale { Finale }
import ./views/guide { Guide }
import ./views/help { Help }
import ./views/move_button { button_id_of }
import ./views/new_game { NewGame }
import ./views/reference { Heights, Legend }
import ./views/tour_panel { TourPanel }

// The computer's moves all come from the one function that looks up the chosen skill.
claim never uses opponent.choose_move except [Outing.computers_move, play.show_hint]

type Action = pick(Role) | put_down | hint | undo

const commands: List<Command<Action>> = [
  Command { id: :pick(:photographer), label: "Pick the photographer", keys: "1" },
  Command { id: :pick(:child), label: "Pick the child", keys: "2" },
  Command { id: :pick(:adult), label: "Pick the adult", keys: "3" },
  Command { id: :put_down, label: "Pick nobody", keys: "escape" },
  Command { id: :hint, label: "Show a hint", keys: "h" },
  Command { id: :undo, label: "Take back a move", keys: "u" },
]

var listener = shortcuts.Listener()
var is_choosing_game = false
var is_reading_rules = false

fn hear_key(event: KeyEvent) {
  chosen = @listener.press(event, commands) else return

  // A key that's held down acts once, since a move that's taken back can't be had again.
  if not event.repeat { run(chosen) }
}

fn run(chosen: Action) {
  match chosen {
    :pick(role) => {
      play.pick(role)
      Window.focus(member_id_of(role))
    }
    :put_down => selection.put_down()
    :hint => {
      play.show_hint()
      if selection.held is some(hint) { Window.focus(button_id_of(hint)) }
    }
    :undo => play.undo()
  }
}

view Page() {
  <main class="light" on.keydown={hear_key(event)}>
    <Computer/>
    <Masthead/>
    <Board key={play.outing.plaza}/>
    <Guide/>
    <TourPanel side={:red}><Legend/></TourPanel>
    <TourPanel side={:blue}><Heights/></TourPanel>
    if @is_choosing_game {
      <NewGame on.close={@is_choosing_game = false}/>
    } else {
      <Finale on.again={@is_choosing_game = true}/>
    }
    if @is_reading_rules {
      <Help on.close={@is_reading_rules = false}>
        <details>
          <summary>"Keys"</summary>
          <p>"Once someone is picked, Tab tries each of their stones, and Enter goes there."</p>
          <shortcuts.Sheet commands={commands}/>
        </details>
      </Help>
    }
  </main>
}

view Masthead() {
  <header>
    <hgroup>
      <h1>"Holding Up the " <span>"Tower"</span></h1>
      <p>"Line up your trick photo, and step into theirs."</p>
    </hgroup>
    <nav aria-label="Game">
      <button class="ghost" on.click={@is_reading_rules = true}>
        <Icon name={icons.book_open}/>"Rules"
      </button>
      <button class="ghost" disabled={play.outing.moves.is_empty()} on.click={play.undo()}>
        <Icon name={icons.undo_2}/>"Undo"
      </button>
      <button class="ghost" on.click={@is_choosing_game = true}>
        <Icon name={icons.bus}/>"New game"
      </button>
      <button
        class="ghost icon"
        aria-label={if sounds.is_on { "Mute" } else { "Unmute" }}
        on.click={sounds.toggle()}
      >
        <Icon name={if sounds.is_on { icons.volume_2 } else { icons.volume_x }}/>
      </button>
    </nav>
  </header>
}
