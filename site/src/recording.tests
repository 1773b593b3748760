import vectors { vec2 }
import ./helpers { retracing_push }
import ./lunches { menu }

test "a replay is the game as it was played, at every tick, without the waiting or the serving" {
  var game = Game(menu[0]), recording = Recording()
  for _ in 0..77 { recording.record_tick(edit game, vec2(0.0, 0.0)) }
  var history: List<Game> = [game]
  while not game.phase.is_won() {
    push = retracing_push(game)
    recording.record_tick(edit game, push)
    history.push(game)
  }

  recording.record_tick(edit game, vec2(1.0, 0.0))
  expect recording.length() == history.size - 1
  for clock, played in history { expect recording.game_at(clock) == played }
}
