import vectors { vec2 }
import ./helpers { at, no_push, push_toward, retracing_push }
import ./lunches { banquets, regulars }

test "a replay is the game as it was played, at every tick, without the waiting or the serving" {
  var game = Game(regulars[0]), recording = Recording()
  for _ in 0..77 { recording.record_tick(edit game, no_push) }
  var history: List<Game> = [game]
  while not game.phase.is_won() {
    push = retracing_push(game)
    recording.record_tick(edit game, push)
    history.push(game)
  }

  recording.record_tick(edit game, vec2(1.0, 0.0))
  expect recording.length() == history.size - 1
  for clock, played in history { expect recording.game_at(clock) == played }
}

test "a replay folds each table when the game did, even beside a snapshot" {
  set_time_limit(120s)
  var game = Game(banquets[2]), recording = Recording()
  var history: List<Game> = [game]

  // A fold that's refused isn't recorded.
  recording.record_fold(edit game)
  first_fold = each(179, 180, 181)
  while not game.phase.is_won() {
    place = if game.folds.is_empty() { at(-4200, 3500) } else { at(-1100, 3100) }
    recording.record_tick(edit game, push_toward(game, place))
    if game.clock >= first_fold { recording.record_fold(edit game) }
    history.push(game)
  }

  expect game.folds.map(fold => fold.table.cloth) == [:chili, :indigo]
  expect game.folds[0].clock == first_fold and recording.length() == history.size - 1
  var replayed = recording.game_at(0)
  for played in history {
    expect replayed == played
    recording.replay_tick(edit replayed)
  }

  for fold in game.folds {
    for clock in fold.clock - 2..=fold.clock + 2 {
      sought = recording.game_at(clock)
      expect sought == history[clock] and sought.line.tables.has(fold.table) == (clock < fold.clock)
    }
  }
}

test "a replay ends where the game was served now, even on the fold's tick or beside a snapshot" {
  set_time_limit(120s)
  (fold_at, serve_at) = each((150, 150), (180, 180), (150, 179), (150, 180), (150, 181))
  var game = Game(banquets[0]), recording = Recording(), history = List<Game>()
  loop {
    // Until the fold, each press is refused, and mustn't be recorded.
    if game.clock <= fold_at { recording.record_serve_now(edit game) }
    if game.clock == fold_at { recording.record_fold(edit game) }
    if game.clock == serve_at { recording.record_serve_now(edit game) }
    history.push(game)
    if game.phase.is_won() { break }
    recording.record_tick(edit game, push_toward(game, at(-1100, 5200)))
  }

  recording.record_tick(edit game, vec2(1.0, 0.0))
  recording.record_serve_now(edit game)
  expect game.clock == serve_at and recording.length() == serve_at
  var replayed = recording.game_at(0)
  for clock, played in history {
    expect replayed == played and recording.game_at(clock) == played
    recording.replay_tick(edit replayed)
  }

  expect replayed.line.is_straight() and recording.game_at(serve_at - 1).line.length() > 30_000
}
