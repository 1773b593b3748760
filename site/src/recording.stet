// A lunch is recorded as its pushes, and replayed by the same rules that played it.
import ./floor { Vector }
import ./game { Game }

// The whole game is kept this often, so that seeking never has far to play.
const snapshot_ticks = 60

pub type Recording { snapshots: List<Game>, pushes: List<Vector> }

pub fn Recording.new() -> Recording { Recording { snapshots: [], pushes: [] } }

pub fn Recording.length(self) -> Int { @pushes.size }

// Plays one tick of the game, and records it if it's on the player's clock.
pub fn Recording.record_tick(edit self, edit game: Game, push: Vector) {
  if game.is_timing(push) {
    if @pushes.size % snapshot_ticks == 0 { @snapshots.push(game) }
    @pushes.push(push)
  }

  game.tick(push)
}

pub fn Recording.replay_tick(self, edit game: Game) {
  if @pushes.get(game.clock) is some(push) { game.tick(push) }
}

pub fn Recording.game_at(self, clock: Int) -> Game {
  require 0 <= clock <= @pushes.size and not @snapshots.is_empty()

  var game = @snapshots[min(clock / snapshot_ticks, @snapshots.size - 1)]
  for _ in game.clock..clock { @replay_tick(edit game) }
  game
}
