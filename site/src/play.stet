// The lunch that's being played.
import storage
import ./controls
import ./frames { Ticker }
import ./game { Game }
import ./lunches { Lunch, regulars }
import ./recording { Recording }
import ./replay
import ./scores { Score, Scores }
import ./sound { Tally }

pub var lunch: Lunch = regulars[0]
pub var current = Game(regulars[0])
pub var recording = Recording()
pub var is_paused = false

pub live saved = storage.slot("scores", Scores {})
pub live can_steer = @current.phase is :waiting | :unwinding

// A replay needs a win, and the help pauses, so neither of these is offered during either.
pub live table_to_fold = if @is_paused { none } else { @current.table_to_fold() }
pub live can_serve_now = not @is_paused and @current.can_serve_now()

// The recording's proofs hold as long as every change to this game, and to no other, goes through
// it.
tested claim @recording.length() == @current.clock

pub fn start(take chosen: Lunch) {
  @current = Game(chosen)
  @lunch = chosen
  @recording = Recording()
  @is_paused = false
  controls.release_all()
  replay.close()

  // On a phone, the menu is far below the room.
  Window.scroll("html", 0, 0)
}

pub fn start_over() { start(@lunch) }

pub fn start_surprise() { start(lunches.surprise(Random.below(1_000_000_000))) }

pub fn start_banquet_surprise() { start(lunches.banquet_surprise(Random.below(1_000_000_000))) }

pub fn start_next() {
  if lunches.lunch_after(@lunch.title) is some(next) {
    start(next)
  } else if @lunch.kind.is_banquet {
    start_banquet_surprise()
  } else {
    start_surprise()
  }
}

pub fn pause() {
  @is_paused = @current.phase == :unwinding
  controls.release_all()
}

pub fn resume() { @is_paused = false }

pub fn toggle_pause() {
  if @is_paused { resume() } else { pause() }
}

pub fn fold() {
  if @table_to_fold is none { return }
  make_move(() => @recording.record_fold(edit @current))
}

pub fn serve_now() {
  if not @can_serve_now { return }
  make_move(() => @recording.record_serve_now(edit @current))
}

task run_game {
  run while not @is_paused and not replay.is_open

  var ticker = Ticker(await Window.next_frame())
  loop {
    now = await Window.next_frame()
    for _ in 0..ticker.ticks_due(now) { tick() }
  }
}

fn tick() {
  push = controls.push_on(@current.cart.position)
  make_move(() => @recording.record_tick(edit @current, push))
}

// Changes the game by `move`, and then saves a win and sounds what has changed.
fn make_move(move: fn()) {
  before = Tally.of(@current)
  move()
  now = Tally.of(@current)
  if now.is_won and not before.is_won { save_score() }
  sound.announce(before, now)
}

fn save_score() {
  if not @lunch.kind.saves_score { return }
  (title, score) = (@lunch.title, Score.of(@current))
  @saved.change(it => it.record(title, score))
}

// A key that's let go in another window is never reported, so leaving lets go of everything. A page
// that's hidden, or kept for Back, may get no blur.
task pause_when_left {
  loop {
    await Window.wait_for(["blur", "pagehide", "visibilitychange"])
    pause()
    replay.pause()
  }
}
