// A few soft sounds, which are made on the spot.
import browser
import ./game { Outcome }
import ./motion
import ./play
import ./saved

// A browser allows sound only after a click or a key press, so this is made for the first note.
var audio: AudioContext? = none

pub fn drip() {
  note(420.0, 760.0, delay: 0.2, length: 0.1)
  note(330.0, 620.0, delay: 0.34, length: 0.12)
}

task announce_ending {
  restart on motion.ending

  // A film that's opened popped doesn't pop again.
  if not play.is_untouched { announce(motion.ending) }
}

fn announce(outcome: Outcome) {
  if outcome == :burst { note(1100.0, 140.0, length: 0.09) }
  if outcome == :matched {
    for index, pitch in [523.25, 659.25, 783.99, 1046.5] {
      note(pitch, pitch, delay: F64(index) * 0.09)
    }
  }
}

// A tone that slides between two pitches as it fades. Times are in seconds.
fn note(from: F64, to: F64, delay: F64 = 0.0, length: F64 = 0.9) {
  if saved.is_muted { return }
  if @audio is none and window.supports("AudioContext") { @audio = AudioContext() }
  context = @audio else return
  start = context.current_time + delay
  (tone, volume) = (OscillatorNode(context), GainNode(context))
  tone.frequency.set_value_at_time(from, start)
  tone.frequency.exponential_ramp_to_value_at_time(to, start + length)
  volume.gain.set_value_at_time(0.1, start)
  volume.gain.exponential_ramp_to_value_at_time(0.001, start + length)
  tone.connect(volume)
  volume.connect(context.destination)
  tone.start(start)
  tone.stop(start + length)
}
