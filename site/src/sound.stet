// Cartoon noises, each made of a few sliding notes. They're off until the player asks for them.
import browser
import storage
import ./turn { Stunt }

pub type Noise = stunt(Stunt) | splat | meow | bell | birdsong

// The pitches are in hertz, and the times in seconds.
data Note { from: F64, to: F64, length: F64, delay: F64 }

live setting = storage.slot("blanket-sound", false)
pub live is_on = @setting.value

// A browser only allows sound after a click or a key press, so this is made for the first note.
var audio: AudioContext? = none

pub fn toggle() {
  @setting.set(not @is_on)
  make(:birdsong)
}

pub fn make(noise: Noise) {
  if not @is_on { return }
  if @audio is none and window.supports("AudioContext") { @audio = AudioContext() }
  context = @audio else return
  for next in notes_of(noise) { schedule(context, next) }
}

fn notes_of(noise: Noise) -> List<Note> {
  match noise {
    :stunt(:rolls) => [note(170, 130, 0.15)]
    :stunt(:winds) => [note(190, 380, 0.25)]
    :stunt(:pays_out) => [note(380, 190, 0.25)]
    :stunt(:is_shoved) => [note(240, 70, 0.2)]
    :stunt(:is_spun) => List.filled_by(4, lap => note(300, 900, 0.15, delay: 0.11 * F64(lap)))
    :stunt(:bounces) => [note(110, 700, 0.4)]
    :stunt(:recoils) => [note(700, 1600, 0.3)]
    :splat => [note(220, 35, 0.6, delay: 0.25), note(147, 30, 0.5, delay: 0.27)]
    :meow => [note(520, 800, 0.2), note(800, 430, 0.45, delay: 0.12)]
    :bell => [note(1180, 1175, 0.6), note(1180, 1175, 0.9, delay: 0.22)]
    :birdsong => List.filled_by(3, chirp => note(2000, 2900, 0.1, delay: 0.14 * F64(chirp)))
  }
}

fn note(from: F64, to: F64, length: F64, delay: F64 = 0.0) -> Note {
  Note { from, to, length, delay }
}

fn schedule(context: AudioContext, next: Note) {
  start = context.current_time + next.delay
  end = start + next.length
  tone = OscillatorNode(context, type: :triangle)
  tone.frequency.set_value_at_time(next.from, start)
  tone.frequency.exponential_ramp_to_value_at_time(next.to, end)
  volume = GainNode(context)
  volume.gain.set_value_at_time(0.2, start)
  volume.gain.exponential_ramp_to_value_at_time(0.002, end)
  tone.connect(volume)
  volume.connect(context.destination)
  tone.start(start)
  tone.stop(end)
}
