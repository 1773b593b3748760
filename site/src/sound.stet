// A chime when a winding comes undone, a low note when one is added, and a thud for a bump.
import storage
import ./game { Game }
import ./speaker { Speaker }

// The parts of a game that make a sound when they change.
pub data Tally { windings: Int, bumps: Int, served: Int, is_won: Bool }

pub fn Tally.of(game: Game) -> Tally {
  Tally {
    windings: game.line.windings.list.size,
    bumps: game.bumps,
    served: game.queue.served,
    is_won: game.phase.is_won(),
  }
}

const pentatonic = [523.25, 587.33, 659.25, 783.99, 880.0]

live muted = storage.slot("muted", false)
pub live is_on = not @muted.value

pub fn toggle() { @muted.set(@is_on) }

pub fn announce(before: Tally, now: Tally) {
  claim if not old @is_on { Speaker.ring never called }

  // A note is heard at once or not at all.
  claim before Speaker.ring { last Speaker.is_allowed returned true }

  if not @is_on { return }
  if now.windings < before.windings { ring([783.99, 1046.5], 0.5) }
  if now.windings > before.windings { ring([261.63, 220.0], 0.3) }
  if now.bumps > before.bumps { ring([92.5], 0.2) }
  if now.is_won and not before.is_won { ring(pentatonic, 1.0) }
  if now.served > before.served { ring([pentatonic[now.served * 2 % 5]], 0.08) }
}

fn ring(frequencies: [F64], seconds: F64) {
  if Speaker.is_allowed() { Speaker.ring(frequencies, seconds) }
}
