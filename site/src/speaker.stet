// The browser's sound, which is behind a port so that tests can listen to it.
import browser

pub port Speaker {
  // Plays the notes in quick succession, and lets each fade for `seconds`.
  ring(frequencies: [F64], seconds: F64)
}

pub data WebAudio {}

pub WebAudio is Speaker {
  fn ring(self, frequencies: [F64], seconds: F64) { play_notes(frequencies, seconds) }
}

// A browser allows sound only after a press, so this is made for the first note.
var audio: AudioContext? = none

fn play_notes(frequencies: [F64], seconds: F64) {
  if @audio is none and window.supports("AudioContext") { @audio = AudioContext() }
  context = @audio else return
  for i, frequency in frequencies {
    start = context.current_time + F64(i) * 0.08
    tone = OscillatorNode(context, frequency: frequency, type: :triangle)
    volume = GainNode(context)
    volume.gain.set_value_at_time(0.12, start)
    volume.gain.exponential_ramp_to_value_at_time(0.001, start + seconds)
    tone.connect(volume)
    volume.connect(context.destination)
    tone.start(start)
    tone.stop(start + seconds)
  }
}
