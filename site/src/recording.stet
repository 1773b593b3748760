// A lunch is recorded as the player's moves, and replayed by the same rules that played it.
import ./floor { Vector }
import ./game { Game }

// The whole game is kept this often, so that seeking never has far to play.
const snapshot_ticks = 60

// One tick's push, and what the player did between that tick and the next. Serving now wins the
// lunch, so it comes after any folds.
data Move { push: Vector, fold_count: Size = 0, serves_now: Bool = false }

pub type Recording { snapshots: List<Game>, moves: List<Move> }
  claim @snapshots.size == (@moves.size + snapshot_ticks - 1) / snapshot_ticks

pub fn Recording.new() -> Recording {
  claim every game: Game {
    if game.phase == :waiting { keeps_up_with(result, game) }
  }

  Recording { snapshots: [], moves: [] }
}

pub fn Recording.length(self) -> Int { @moves.size }

// Plays one tick of the game, and records it if it's on the player's clock.
pub fn Recording.record_tick(edit self, edit game: Game, push: Vector) {
  claim identical(game, ticked(old game, push))
  claim if keeps_up_with(old self, old game) { keeps_up_with(self, game) }

  // The new frame is the game as it now is, and the earlier frames stay as they were.
  claim if keeps_up_with(old self, old game) and game.clock != old game.clock {
    identical(frame(self, game.clock), game)
  }

  claim if old @length() > 0 {
    every clock in 0..=old @length() { identical(frame(self, clock), frame(old self, clock)) }
  }

  if game.is_timing(push) {
    if @moves.size % snapshot_ticks == 0 { @snapshots.push(game) }
    @moves.push(Move { push })
    prove if keeps_up_with(old self, game) { identical(frame(self, game.clock), game) }
  }

  game.tick(push)
}

// Folds the table that's in reach, and records that as part of the latest frame.
pub fn Recording.record_fold(edit self, edit game: Game) {
  claim identical(game, folded(old game))
  claim if keeps_up_with(old self, old game) { keeps_up_with(self, game) }

  // The earlier frames stay as they were, so the table stands in each of them.
  claim @length() == old @length()
  claim every clock in 0..@length() { identical(frame(self, clock), frame(old self, clock)) }

  if game.table_to_fold() is none { return }
  @moves[@moves.size - 1].fold_count += 1
  game.fold()
}

// Skips the shuffle, and records that as part of the latest frame, which is then the last.
pub fn Recording.record_serve_now(edit self, edit game: Game) {
  claim identical(game, served_now(old game))
  claim if keeps_up_with(old self, old game) { keeps_up_with(self, game) }

  // The replay ends on the game that the press left, and the slack lies in every earlier frame.
  claim if keeps_up_with(old self, old game) and game.phase != old game.phase {
    identical(frame(self, @length()), game)
  }

  claim @length() == old @length()
  claim every clock in 0..@length() { identical(frame(self, clock), frame(old self, clock)) }

  if not game.can_serve_now() { return }
  @moves[@moves.size - 1].serves_now = true
  game.serve_now()
}

pub fn Recording.replay_tick(self, edit game: Game) {
  spec clock = old game.clock
  claim if clock >= @length() {
    identical(game, old game)
  } else if identical(old game, frame(self, clock)) {
    identical(game, frame(self, clock + 1))
  }

  move = @moves.get(game.clock) else return
  game.tick(move.push)
  for done in 0..move.fold_count {
    invariant identical(game, after_folds(ticked(old game, move.push), done))

    game.fold()
  }

  if move.serves_now { game.serve_now() }
}

pub fn Recording.game_at(self, clock: Int) -> Game {
  require 0 <= clock <= @moves.size and not @snapshots.is_empty()
  claim if is_faithful(self) {
    identical(result, frame(self, clock)) and result.clock == clock
  }

  var game = @snapshots[min(clock / snapshot_ticks, @snapshots.size - 1)]
  for at in game.clock..clock {
    invariant if is_faithful(self) { identical(game, frame(self, at)) }

    @replay_tick(edit game)
  }

  game
}

fn ticked(take game: Game, push: Vector) -> Game {
  game.tick(push)
  game
}

fn folded(take game: Game) -> Game {
  game.fold()
  game
}

fn served_now(take game: Game) -> Game {
  game.serve_now()
  game
}

spec fn after_folds(game: Game, count: Int) -> Game {
  if count <= 0 { game } else { folded(after_folds(game, count - 1)) }
}

spec fn played(start: Game, moves: [Move], count: Int) -> Game {
  if count <= 0 or count > moves.size { return start }
  move = moves[count - 1]
  game = after_folds(ticked(played(start, moves, count - 1), move.push), move.fold_count)
  if move.serves_now { served_now(game) } else { game }
}

// The game at this time on its clock, played afresh from the first push.
spec fn frame(recording: Recording, clock: Int) -> Game {
  require not recording.snapshots.is_empty()

  played(recording.snapshots[0], recording.moves, clock)
}

// Whether each move is one tick of the clock, and each snapshot is the frame that it stands for.
spec fn is_faithful(recording: Recording) -> Bool {
  if recording.snapshots.is_empty() { return true }
  (every clock in 0..=recording.length() { frame(recording, clock).clock == clock })
    and every i, snapshot in recording.snapshots {
      identical(snapshot, frame(recording, i * snapshot_ticks))
    }
}

// Whether this is the recording of all that has been played of this game. No refused press is kept
// in it, or a later fold could make that one work in the replay.
spec fn keeps_up_with(recording: Recording, game: Game) -> Bool {
  is_faithful(recording)
    and game.clock == recording.length()
    and if game.phase == :unwinding {
      identical(game, frame(recording, game.clock))
        and not recording.moves[game.clock - 1].serves_now
    }
}
