// The game's sounds, which are all made from plain tones.
import browser
import storage
import ./rules/bout { Outcome }
import ./rules/shapes { Shape }

live muted = storage.slot("muted", false)
pub live is_muted = @muted.value

// A browser allows sound only after a click or a key press, so this is made for the first tone.
var audio: AudioContext? = none

pub fn toggle() { @muted.set(not @is_muted) }

// Plays a tone that slides between two frequencies as it fades. Times are in seconds.
fn tone(from: F64, to: F64, length: F64, loudness: F64, delay: F64 = 0.0) {
  if @is_muted { return }
  if @audio is none and window.supports("AudioContext") { @audio = AudioContext() }
  context = @audio else return
  start = context.current_time + delay
  wave = OscillatorNode(context, type: :triangle)
  wave.frequency.set_value_at_time(from, start)
  wave.frequency.exponential_ramp_to_value_at_time(to, start + length)
  volume = GainNode(context)
  volume.gain.set_value_at_time(loudness, start)
  volume.gain.exponential_ramp_to_value_at_time(0.001, start + length)
  wave.connect(volume)
  volume.connect(context.destination)
  wave.start(start)
  wave.stop(start + length)
}

fn tune(notes: [F64]) {
  for index, note in notes { tone(note, note, 0.4, 0.13, delay: 0.35 + 0.11 * F64(index)) }
}

// Each shape has its own note, so a word plays a little tune as it's typed.
pub fn stone(shape: Shape) {
  note = match shape {
    :round => 392.0
    :straight => 523.3
    :slanted => 659.3
  }

  tone(note, note * 0.97, 0.14, 0.08)
}

// A thud, and a crack that's higher the better the clash went for the hero.
pub fn clash(outcome: Outcome) {
  crack = match outcome {
    :won => 880.0
    :tied => 520.0
    :lost => 300.0
  }

  tone(150.0, 40.0, 0.28, 0.45)
  tone(crack, crack * 0.7, 0.1, 0.16)
}

pub fn ending(outcome: Outcome) {
  match outcome {
    :won => tune([392.0, 523.3, 659.3, 784.0])
    :tied => tune([329.6, 329.6])
    :lost => tune([293.7, 246.9, 196.0])
  }
}
