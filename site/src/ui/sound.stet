// Little tunes, which are made as they're played.
import browser
import ../play/newsreel { Happening }
import ../play/round { Stars }
import ./settings

const note_gap = 0.1
const ring_seconds = 0.45

// A browser allows sound only after a click or a key press, so this is made for the first note.
var audio: AudioContext? = none

pub fn announce(what: Happening) {
  match what {
    :opened(_) => play([3, 10])
    :reunited(_, _) => play([3, 7, 10, 15, 19])
    :trapped(_, _) => play([-5, -6, -9, -14])
    :out_of_tokens => play([-19, -19])
    :out_of_reach => play([-14])
  }
}

pub fn fanfare(stars: Stars) {
  if stars >= 2 { play([-2, 3, 7, 10, 7, 10, 15]) } else { play([3, -2, -9]) }
}

// A note is a number of semitones above concert A.
fn play(notes: [Int]) {
  if not settings.has_sound { return }
  if @audio is none and window.supports("AudioContext") { @audio = AudioContext() }
  context = @audio else return
  for i, note in notes {
    pluck(context, 440.0 * 2.0.pow(F64(note) / 12.0), context.current_time + F64(i) * note_gap)
  }
}

fn pluck(context: AudioContext, frequency: F64, start: F64) {
  tone = OscillatorNode(context, frequency: frequency, type: :triangle)
  volume = GainNode(context)
  volume.gain.set_value_at_time(0.0, start)
  volume.gain.linear_ramp_to_value_at_time(0.16, start + 0.01)
  volume.gain.exponential_ramp_to_value_at_time(0.001, start + ring_seconds)
  tone.connect(volume)
  volume.connect(context.destination)
  tone.start(start)
  tone.stop(start + ring_seconds)
}
