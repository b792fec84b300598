// Plays notes, unless the sound has been turned off.
import browser
import storage
import ./play/noises { Note }

live setting = storage.slot("sound", true)
pub live is_on = @setting.value

var audio: AudioContext? = none

pub fn toggle() { @setting.set(not @is_on) }

// A browser only allows sound to begin in a click or a key press, so call this from one.
pub fn wake() {
  if @audio is none and window.supports("AudioContext") { @audio = AudioContext() }
}

pub fn play(notes: [Note]) {
  context = @audio else return
  if not @is_on { return }
  for note in notes { sound(context, note) }
}

fn sound(context: AudioContext, note: Note) {
  start = context.current_time + note.delay
  end = start + note.seconds
  tone = OscillatorNode(context, type: if note.is_raspy { :sawtooth } else { :triangle })
  tone.frequency.set_value_at_time(note.from, start)
  tone.frequency.exponential_ramp_to_value_at_time(note.to, end)

  envelope = GainNode(context, gain: 0.0)
  envelope.gain.set_value_at_time(note.volume, start)
  envelope.gain.exponential_ramp_to_value_at_time(0.003, end)

  tone.connect(envelope)
  envelope.connect(context.destination)
  tone.start(start)
  tone.stop(end)
}
