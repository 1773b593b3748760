// A lunch is recorded as its pushes, and replayed by the same rules that played it.
import ./floor { Vector }
import ./game { Game }

// The whole game is kept this often, so that seeking never has far to play.
const snapshot_ticks = 60

pub type Recording { snapshots: List<Game>, pushes: List<Vector> }
  claim @snapshots.size == (@pushes.size + snapshot_ticks - 1) / snapshot_ticks

pub fn Recording.new() -> Recording {
  claim every game: Game {
    if game.phase == :waiting { keeps_up_with(result, game) }
  }

  Recording { snapshots: [], pushes: [] }
}

pub fn Recording.length(self) -> Int { @pushes.size }

// Plays one tick of the game, and records it if it's on the player's clock.
pub fn Recording.record_tick(edit self, edit game: Game, push: Vector) {
  claim identical(game, ticked(old game, push))
  claim if keeps_up_with(old self, old game) { keeps_up_with(self, game) }

  // The new frame is the game as it now is, and the earlier frames stay as they were.
  claim if keeps_up_with(old self, old game) and game.clock != old game.clock {
    identical(frame(self, game.clock), game)
  }

  claim if old @length() > 0 {
    every clock in 0..=old @length() { identical(frame(self, clock), frame(old self, clock)) }
  }

  if game.is_timing(push) {
    if @pushes.size % snapshot_ticks == 0 { @snapshots.push(game) }
    @pushes.push(push)
    prove if keeps_up_with(old self, game) { identical(frame(self, game.clock), game) }
  }

  game.tick(push)
}

pub fn Recording.replay_tick(self, edit game: Game) {
  spec clock = old game.clock
  claim if clock >= @length() {
    identical(game, old game)
  } else if identical(old game, frame(self, clock)) {
    identical(game, frame(self, clock + 1))
  }

  if @pushes.get(game.clock) is some(push) { game.tick(push) }
}

pub fn Recording.game_at(self, clock: Int) -> Game {
  require 0 <= clock <= @pushes.size and not @snapshots.is_empty()
  claim if is_faithful(self) {
    identical(result, frame(self, clock)) and result.clock == clock
  }

  var game = @snapshots[min(clock / snapshot_ticks, @snapshots.size - 1)]
  for at in game.clock..clock {
    invariant if is_faithful(self) { identical(game, frame(self, at)) }

    @replay_tick(edit game)
  }

  game
}

fn ticked(take game: Game, push: Vector) -> Game {
  game.tick(push)
  game
}

spec fn played(start: Game, pushes: [Vector], count: Int) -> Game {
  if count <= 0 or count > pushes.size { return start }
  ticked(played(start, pushes, count - 1), pushes[count - 1])
}

// The game at this time on its clock, played afresh from the first push.
spec fn frame(recording: Recording, clock: Int) -> Game {
  require not recording.snapshots.is_empty()

  played(recording.snapshots[0], recording.pushes, clock)
}

// Whether each push is one tick of the clock, and each snapshot is the frame that it stands for.
spec fn is_faithful(recording: Recording) -> Bool {
  if recording.snapshots.is_empty() { return true }
  (every clock in 0..=recording.length() { frame(recording, clock).clock == clock })
    and every i, snapshot in recording.snapshots {
      identical(snapshot, frame(recording, i * snapshot_ticks))
    }
}

// Whether this is the recording of all that has been played of this game.
spec fn keeps_up_with(recording: Recording, game: Game) -> Bool {
  is_faithful(recording)
    and game.clock == recording.length()
    and if game.phase == :unwinding { identical(game, frame(recording, game.clock)) }
}
