// The lead's splash, the whistle, the bell and the crunch of a bar.
import browser
import storage

live setting = storage.slot("is_muted", false)
pub live is_muted = @setting.value

// A browser allows sound only after a click or a key press, so this is made for the first note.
var speaker: AudioContext? = none

pub fn toggle_mute() { @setting.set(not @is_muted) }

// A note slides from its pitch to `bend` times that. Its times are in seconds.
data Note {
  pitch: F64,
  length: F64,
  bend: F64 = 1.0,
  delay: F64 = 0.0,
  swell: F64 = 0.01,
  volume: F64 = 0.08,
}

fn play(note: Note, wave: OscillatorType) {
  if @is_muted { return }
  if @speaker is none and window.supports("AudioContext") { @speaker = AudioContext() }
  context = @speaker else return
  start = context.current_time + note.delay
  end = start + note.length

  tone = OscillatorNode(context, type: wave)
  tone.frequency.set_value_at_time(note.pitch, start)
  tone.frequency.exponential_ramp_to_value_at_time(note.pitch * note.bend, end)
  loudness = GainNode(context)
  loudness.gain.set_value_at_time(0.0, start)
  loudness.gain.linear_ramp_to_value_at_time(note.volume, start + note.swell)
  loudness.gain.exponential_ramp_to_value_at_time(0.001, end)
  tone.connect(loudness)
  loudness.connect(context.destination)
  tone.start(start)
  tone.stop(end)
}

pub fn launch() {
  play(Note { pitch: 180.0, bend: 0.6, length: 0.15 }, :triangle)
}

// Deeper water gives a lower note.
pub fn splash(depth: Int) {
  play(Note { pitch: 720.0 - 3.2 * F64(depth), bend: 1.3, length: 0.14 }, :sine)
}

pub fn whistle() {
  for pitch in [294.0, 370.0, 440.0] {
    play(Note { pitch, bend: 1.03, length: 1.6, swell: 0.45, volume: 0.05 }, :triangle)
  }
}

pub fn bell() {
  for delay in [0.0, 0.28] {
    play(Note { pitch: 988.0, length: 1.4, delay }, :sine)
    play(Note { pitch: 2370.0, length: 0.6, delay, volume: 0.025 }, :sine)
  }
}

pub fn crunch() {
  for pitch in [83.0, 110.0, 131.0] { play(Note { pitch, bend: 0.35, length: 1.1 }, :sawtooth) }
}
