import icons { Icon }
import ./play
import ./views/board { Board }
import ./views/guide { Guide }
import ./views/reference { Heights, Legend }
import ./views/tour_panel { TourPanel }

view Page() {
  <main class="light">
    <header>
      <hgroup>
        <h1>"Holding Up the " <span>"Tower"</span></h1>
        <p>"Line up the trick photo, and step into theirs. Three landmarks win."</p>
      </hgroup>
      <nav aria-label="Game">
        <button class="ghost" disabled={play.outing.moves.is_empty()} on.click={play.undo()}>
          <Icon name={icons.undo_2}/>"Undo"
        </button>
      </nav>
    </header>
    <Board key={play.outing.plaza}/>
    <Guide/>
    <TourPanel side={:red}><Legend/></TourPanel>
    <TourPanel side={:blue}><Heights/></TourPanel>
  </main>
}
