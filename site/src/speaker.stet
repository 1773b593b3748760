// The browser's sound, which is behind a port so that tests can listen to it.
import browser

pub port Speaker {
  // A browser allows sound only after a press, and a touch doesn't count until the finger lifts.
  // It keeps the notes that are rung before then, and plays them all at once later.
  is_allowed() -> Bool

  // Plays the notes in quick succession, and lets each fade for `seconds`.
  ring(frequencies: [F64], seconds: F64)
}

pub data WebAudio {}

pub WebAudio is Speaker {
  fn is_allowed(self) -> Bool {
    not window.supports("UserActivation") or window.navigator.user_activation.has_been_active
  }

  fn ring(self, frequencies: [F64], seconds: F64) { play_notes(frequencies, seconds) }
}

// This is made for the first note, since it would start out suspended if it came before a press.
var audio: AudioContext? = none

fn play_notes(frequencies: [F64], seconds: F64) {
  if @audio is none and window.supports("AudioContext") { @audio = AudioContext() }
  context = @audio else return
  for i, frequency in frequencies {
    start = context.current_time + F64(i) * 0.08
    tone = OscillatorNode(context, frequency: frequency, type: :triangle)
    volume = GainNode(context)
    volume.gain.set_value_at_time(0.12, start)
    volume.gain.exponential_ramp_to_value_at_time(0.001, start + seconds)
    tone.connect(volume)
    volume.connect(context.destination)
    tone.start(start)
    tone.stop(start + seconds)
  }
}
