// A chime when a winding comes undone, a low note when one is added, and a thud for a bump.
import browser
import storage
import ./game { Game }

// The parts of a game that make a sound when they change.
pub data Tally { windings: Int, bumps: Int, served: Int, is_won: Bool }

pub fn Tally.of(game: Game) -> Tally {
  Tally {
    windings: game.line.windings.list.size,
    bumps: game.bumps,
    served: game.queue.served,
    is_won: game.phase.is_won(),
  }
}

const pentatonic = [523.25, 587.33, 659.25, 783.99, 880.0]

live muted = storage.slot("muted", false)
pub live is_on = not @muted.value

// A browser allows sound only after a press, so this is made for the first note.
var audio: AudioContext? = none

pub fn toggle() { @muted.set(@is_on) }

pub fn announce(before: Tally, now: Tally) {
  claim if not old @is_on { ring never called }

  if not @is_on { return }
  if now.windings < before.windings { ring([783.99, 1046.5], 0.5) }
  if now.windings > before.windings { ring([261.63, 220.0], 0.3) }
  if now.bumps > before.bumps { ring([92.5], 0.2) }
  if now.is_won and not before.is_won { ring(pentatonic, 1.0) }
  if now.served > before.served { ring([pentatonic[now.served * 2 % 5]], 0.08) }
}

// Plays the notes in quick succession, and lets each fade for `seconds`.
fn ring(frequencies: [F64], seconds: F64) {
  if @audio is none and window.supports("AudioContext") { @audio = AudioContext() }
  context = @audio else return
  for i, frequency in frequencies {
    start = context.current_time + F64(i) * 0.08
    tone = OscillatorNode(context, frequency: frequency, type: :triangle)
    volume = GainNode(context)
    volume.gain.set_value_at_time(0.12, start)
    volume.gain.exponential_ramp_to_value_at_time(0.001, start + seconds)
    tone.connect(volume)
    volume.connect(context.destination)
    tone.start(start)
    tone.stop(start + seconds)
  }
}
