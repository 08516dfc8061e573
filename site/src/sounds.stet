// Footsteps, the shutter and a few notes.
import browser
import storage
import ./game { Game }

pub type Cue = footsteps | lined_up | spoiled | shutter | fanfare

// The sound of the move that leads from one game to the other.
pub fn cue_for(earlier: Game, later: Game) -> Cue {
  if later.is_over() { return :fanfare }
  if later.new_photo() is not none { return :shutter }
  if earlier.ready_shot(later.turn) is not none { return :spoiled }
  if later.ready_shot(earlier.turn) is not none { :lined_up } else { :footsteps }
}

// Each note is a pitch in hertz, a start and a length in seconds.
table notes_of(cue: Cue) -> List<(F64, F64, F64)> {
  :footsteps => [(170.0, 0.0, 0.06), (150.0, 0.14, 0.06), (170.0, 0.28, 0.06)]
  :lined_up  => [(659.0, 0.1, 0.25), (880.0, 0.25, 0.4)]
  :spoiled   => [(311.0, 0.1, 0.25), (233.0, 0.3, 0.5)]
  :shutter   => [(2600.0, 0.3, 0.03), (1500.0, 0.38, 0.05), (1319.0, 0.55, 0.6)]
  :fanfare   => [(523.0, 0.3, 0.3), (659.0, 0.45, 0.3), (784.0, 0.6, 0.3), (1047.0, 0.75, 1.0)]
}

live setting = storage.slot("sound", true)
pub live is_on = @setting.value

var audio: AudioContext? = none

pub fn toggle() { @setting.set(not @is_on) }

// A browser allows sound only after a press, so call this from one.
pub fn wake() {
  if @is_on and @audio is none and window.supports("AudioContext") { @audio = AudioContext() }
}

pub fn play(cue: Cue) {
  context = @audio else return
  if not @is_on { return }
  for (pitch, delay, length) in notes_of(cue) {
    start = context.current_time + delay
    tone = OscillatorNode(context, frequency: pitch, type: :triangle)
    volume = GainNode(context)
    volume.gain.set_value_at_time(0.15, start)
    volume.gain.exponential_ramp_to_value_at_time(0.001, start + length)
    tone.connect(volume)
    volume.connect(context.destination)
    tone.start(start)
    tone.stop(start + length)
  }
}
