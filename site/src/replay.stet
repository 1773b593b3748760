// The replay of a finished lunch.
import ./frames { Ticker }
import ./game { Game }
import ./play

// The replay hurries along, and slows down for this many ticks on each side of an undoing or a
// fold.
const slow_ticks = 36
const slow_speed = 0.6
const fast_speed = 2.5

// This is none while the replay is closed.
pub var frame: Game? = none
pub var is_playing = false

pub live is_open = @frame is not none
pub live clock = @frame?.clock else 0

// The game that the page should draw.
pub live shown = @frame else play.current

pub fn play_from(clock: Int) {
  seek(clock)
  @is_playing = true
}

pub fn play_from_just_before(clock: Int) { play_from(max(clock - slow_ticks, 0)) }

pub fn seek(clock: Int) {
  @frame = play.recording.game_at(clock)
  @is_playing = false
}

pub fn pause() { @is_playing = false }

pub fn toggle() {
  if @clock == play.recording.length() { play_from(0) } else { @is_playing = not @is_playing }
}

pub fn close() {
  @frame = none
  @is_playing = false
}

fn speed() -> F64 {
  now = @clock
  is_near = play.current.undoings.any(undoing => (undoing.clock - now).abs() <= slow_ticks)
    or play.current.folds.any(fold => (fold.clock - now).abs() <= slow_ticks)
  if is_near { slow_speed } else { fast_speed }
}

task run_replay {
  run while @is_playing

  var ticker = Ticker(await Window.next_frame())
  loop {
    now = await Window.next_frame()
    for _ in 0..ticker.ticks_due(now, speed: speed()) {
      if edit @frame is some(frame) { play.recording.replay_tick(edit frame) }
    }

    if @clock == play.recording.length() { @is_playing = false }
  }
}
