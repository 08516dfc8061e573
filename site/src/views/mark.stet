// The badge for each kind of move.
import icons { Icon }
import ../ideas { Merit }

pub view Mark(merit: Merit) {
  <span class="mark {merit.name}">
    match merit {
      :double => <Icon name={icons.sparkles}/>
      :block => <Icon name={icons.hand}/>
      :pose => <Icon name={icons.camera}/>
      :stroll => {}
    }
  </span>
}
