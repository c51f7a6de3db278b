import browser
import ./saved

const middle_c = 261.63

// This is a port so that a test can hear it. A note is a number of semitones above middle C.
pub port Speaker {
  play(notes: [Int])
}

// Two notes, which rise if the swap put more letters right and fall if it left fewer.
pub fn swapped(right_before: Int, right_now: Int) { tune([right_before * 2, right_now * 2]) }

pub fn fanfare() { tune([12, 16, 19, 24]) }

fn tune(notes: [Int]) {
  // A muted page plays nothing.
  claim before Speaker.play(_) { saved.preferences.has_sound }

  if not saved.preferences.has_sound { return }
  Speaker.play(notes)
}

// A browser allows sound only after a click or a key press, so this is made for the first note.
var audio: AudioContext? = none

pub data BrowserSpeaker {}

pub BrowserSpeaker is Speaker {
  fn play(self, notes: [Int]) { play_aloud(notes) }
}

fn play_aloud(notes: [Int]) {
  if @audio is none and window.supports("AudioContext") { @audio = AudioContext() }
  context = @audio else return
  for i, note in notes {
    pluck(context, middle_c * F64(2).pow(F64(note) / 12.0), context.current_time + 0.1 * F64(i))
  }
}

fn pluck(context: AudioContext, frequency: F64, start: F64) {
  tone = OscillatorNode(context, frequency: frequency, type: :triangle)
  volume = GainNode(context)
  volume.gain.set_value_at_time(0.15, start)
  volume.gain.exponential_ramp_to_value_at_time(0.001, start + 0.5)
  tone.connect(volume)
  volume.connect(context.destination)
  tone.start(start)
  tone.stop(start + 0.5)
}
