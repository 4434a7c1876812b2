// Plays each move's notes, unless the player has turned the sound off.
import browser
import storage
import ./art/tune { Note }
import ./rules/game { Move }

live setting = storage.slot("sound", true)
pub live is_on = @setting.value

// A browser allows sound only after a click or a key press, so this is made for the first move.
var audio: AudioContext? = none

pub fn toggle() { @setting.set(not @is_on) }

pub fn play(move: Move) {
  if not @is_on or not window.supports("AudioContext") { return }
  if @audio is none { @audio = AudioContext() }
  context = @audio else return
  for note in tune.notes_of(move) { plink(context, note) }
}

// A note that bends quickly up to its pitch sounds like a drip.
fn plink(context: AudioContext, note: Note) {
  start = context.current_time + note.seconds
  tone = OscillatorNode(context, type: :sine)
  tone.frequency.set_value_at_time(note.frequency * 0.7, start)
  tone.frequency.exponential_ramp_to_value_at_time(note.frequency, start + 0.04)

  volume = GainNode(context, gain: 0.0)
  volume.gain.set_value_at_time(0.0, start)
  volume.gain.linear_ramp_to_value_at_time(0.09, start + 0.01)
  volume.gain.exponential_ramp_to_value_at_time(0.0005, start + 0.9)

  tone.connect(volume)
  volume.connect(context.destination)
  tone.start(start)
  tone.stop(start + 0.9)
}
