// The badge for each kind of move.
import icons { Icon }
import ../ideas { Merit }

pub view Mark(merit: Merit, is_photobomb: Bool = false) {
  <span class="mark {merit.name}" class.photobomb={is_photobomb}>
    match merit {
      _ if is_photobomb => <Icon name={icons.zap}/>
      :double => <Icon name={icons.sparkles}/>
      :block => <Icon name={icons.hand}/>
      :pose => <Icon name={icons.camera}/>
      :stroll => {}
    }
  </span>
}
