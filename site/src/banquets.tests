// Whole banquets, played by the rules alone.
import vectors { vec2 }
import ./floor { Point, distance, door }
import ./game { Game, closing_time, ticks_per_second }
import ./helpers {
  at, driven, folded, no_push, pushed, retracing_push, served_now, spelled, unwound,
}
import ./lunches { Lunch, banquet_surprise, banquets, regulars }
import ./rooms { Room }
import ./scores { Score }
import ./trail { Trail }

fn listed(game: Game) -> Text { spelled(game.line.windings.list) }

fn standing(game: Game) -> Text {
  game.line.tables.map(table => "{table.cloth.title}").join(" ")
}

// Drives to these places, and fails the test if the list has changed.
fn crossing_nothing(game: Game, places: [Point]) -> Game {
  arrived = driven(game, places)
  expect listed(arrived) == listed(game) and arrived.undoings == game.undoings
  arrived
}

test "each banquet starts with its tables, its folds and its windings" {
  games = banquets.map(lunch => Game(lunch))
  expect games.map(game => (game.line.tables.size, game.folds_left)) == [(3, 1), (4, 1), (5, 2)]
  expect games.map(listed) == [
    "+Jade +Chili +Ginger -Chili -Jade",
    "+Jade -Plum +Ginger +Chili +Jade +Plum -Jade -Chili",
    "+Plum +Jade -Indigo -Ginger -Chili -Indigo +Ginger +Indigo -Jade -Plum",
  ]
}

test "folding Ginger empties Nested Baskets, and serving waits until the line is straight" {
  beside = crossing_nothing(Game(banquets[0]), [at(-1100, 5200)])
  after = folded(beside)
  expect standing(after) == "Jade Chili" and listed(after) == "" and after.folds_left == 0
  expect after.line.points == beside.line.points and after.queue == beside.queue
  expect not after.line.is_straight() and after.phase == :unwinding and after.diners.is_empty()

  won = pushed(after, no_push, 10 * ticks_per_second)
  expect won.line.is_straight() and won.phase.is_won()
  seated = pushed(won, no_push, 15 * ticks_per_second)
  expect seated.diners.map(diner => diner.ticket) == beside.queue.waiting.map(it => it.ticket)
  for diner in seated.diners {
    expect seated.line.tables.any(
      table => (diner.position - table.center.vector()).length() < 2000.0
    )
  }

  expect seated.tea == beside.tea
}

test "once Chili is folded, the cart crosses its place and its stripe, and has no fold for Ginger" {
  after = folded(crossing_nothing(Game(banquets[0]), [at(-3300, 4300)]))
  expect listed(after) == "+Jade +Ginger -Jade" and standing(after) == "Jade Ginger"
  over = crossing_nothing(after, [at(-3700, 3000), at(-5500, 2500), at(-5500, 6000)])
  expect over.bumps == after.bumps
  beside = driven(over, [at(-1100, 5200)])
  expect folded(beside) == beside
}

test "folding Plum leaves two of Lotus Wrap's windings, or one if Ginger's stripe was crossed" {
  start = Game(banquets[1])
  in_front = crossing_nothing(start, [at(-3000, 4000), at(1100, 4700)])
  expect listed(folded(in_front)) == "+Jade +Ginger"
  behind = driven(start, [at(-2000, 7000), at(900, 6100)])
  expect listed(behind) == listed(start) + " -Ginger"
  expect listed(folded(behind)) == "+Jade"
}

test "folding Chili and then Indigo wins Wedding Feast" {
  one = folded(crossing_nothing(Game(banquets[2]), [at(-4200, 3500)]))
  expect listed(one) == "+Plum +Jade -Indigo -Ginger -Indigo +Ginger +Indigo -Jade -Plum"
  two = folded(crossing_nothing(one, [at(-1100, 3100)]))
  expect listed(two) == "" and standing(two) == "Jade Plum Ginger"
  expect pushed(two, no_push, 10 * ticks_per_second).phase.is_won()
}

test "folding Ginger and then Chili leaves five of Wedding Feast's windings" {
  one = folded(crossing_nothing(Game(banquets[2]), [at(-4200, 5500)]))
  expect listed(one) == "+Plum +Jade -Indigo -Chili -Jade -Plum"
  two = folded(crossing_nothing(one, [at(-4200, 3500)]))
  expect listed(two) == "+Plum +Jade -Indigo -Jade -Plum" and two.folds_left == 0
}

// Nested Baskets with the cart at this place, before any push.
fn starting_at(start: Point) -> Game {
  Game(Lunch { ..banquets[0], room: Room { ..rooms.three_tables, start } })
}

// This is too weak to move the cart, but it starts the clock.
fn nudged(take game: Game) -> Game {
  game.tick(vec2(0.01, 0.0))
  game
}

test "a table's reach is 1.5 meters" {
  (start, is_in_reach) = each(
    (at(-1510, 5200), false),
    (at(-1490, 5200), true),
    (at(-1500, 5200), true),
    (at(-900, 4000), true),
    (at(-900, 3999), false),
  )
  game = nudged(starting_at(start))
  expect game.line.end() == start
  expect if is_in_reach { standing(folded(game)) == "Jade Chili" } else { folded(game) == game }
}

test "nothing folds before the first push, after a win or after closing" {
  waiting = starting_at(at(-1000, 5200))
  expect folded(waiting) == waiting and folded(nudged(waiting)) != nudged(waiting)

  var closed = nudged(waiting)
  while closed.phase == :unwinding {
    closed.tick((waiting.cart.position - closed.cart.position) / 400.0)
  }

  won = nudged(Game(Lunch {
    ..banquets[0],
    room: Room { ..rooms.three_tables, start: at(-1000, 5200) },
    tangle: [],
  }))

  expect (closed.phase, won.phase) == (:closed, :serving)
  for game in [closed, won] {
    expect distance(game.line.end(), at(0, 5200)) < 1500.0 and game.folds_left == 1
    expect folded(game) == game
  }
}

test "the six lunches and Chef's Surprise have no folds" (seed: u32) {
  expect (regulars + [lunches.surprise(seed)]).all(lunch => lunch.folds_allowed == 0)
}

test "no two tables are ever in reach at once" {
  for lunch in banquets {
    for i, table in lunch.room.tables {
      expect lunch.room.tables[..i].all(other => distance(table.center, other.center) > 3000.0)
    }
  }
}

fn after_best_folds(lunch: Lunch) -> Game {
  game = Game(lunch)
  folded(match lunch.title {
    "Nested Baskets" => driven(game, [at(-1100, 5200)])
    "Lotus Wrap" => driven(game, [at(-3000, 4000), at(1100, 4700)])
    else => driven(folded(driven(game, [at(-4200, 3500)])), [at(-1100, 3100)])
  })
}

test "the best folds beat each banquet's par, with time to spare" {
  lunch = each(banquets)
  won = unwound(after_best_folds(lunch))
  expect won.phase == :serving and won.clock < (lunch.par_seconds - 5) * ticks_per_second
}

// These times were taken before the shuffle could be skipped.
test "the same pushes and folds give the same times as they always have" {
  expect pushed(after_best_folds(banquets[0]), no_push, 600).clock == 355
  expect unwound(after_best_folds(banquets[1])).clock == 738
  expect pushed(after_best_folds(banquets[2]), no_push, 600).clock == 537
}

test "serving now wins at the clock's time, and everyone is served in turn and seated" {
  set_time_limit(120s)
  shuffling = pushed(after_best_folds(banquets[each(0, 2)]), no_push, each(0, 30, 200))
  won = served_now(shuffling)
  expect not shuffling.line.is_straight() and won.line.points == [door, shuffling.line.end()]
  expect won.phase == :serving and Score.of(won) == Score.of(shuffling)

  seated = pushed(won, no_push, 15 * ticks_per_second)
  expect seated.phase == :served and seated.clock == shuffling.clock
  expect seated.diners.map(diner => diner.ticket) == shuffling.queue.waiting.map(it => it.ticket)
  for diner in seated.diners {
    expect seated.line.tables.any(
      table => (diner.position - table.center.vector()).length() < 2000.0
    )
  }
}

fn refuses_to_serve(game: Game) -> Bool { not game.can_serve_now() and served_now(game) == game }

test "serving now waits for the last winding, even if that's undone by driving" {
  var game = after_best_folds(banquets[1])
  while not game.line.is_free() {
    expect refuses_to_serve(game)
    game.tick(retracing_push(game))
  }

  expect game.undoings.size == 2 and served_now(game).phase == :serving
}

test "serving now waits while a table hides the cart from the door, though no winding is left" {
  hidden = crossing_nothing(after_best_folds(banquets[0]), [at(-4300, 4100)])
  expect listed(hidden) == "" and refuses_to_serve(hidden)
  expect served_now(driven(hidden, [at(-3500, 4800)])).phase == :serving
}

test "nothing is served now without a fold, even once the line is free" {
  var game = Game(each(regulars[0], banquets[0])), was_free = false
  while not game.phase.is_won() {
    expect refuses_to_serve(game)
    was_free = was_free or game.line.is_free()
    game.tick(retracing_push(game))
  }

  expect was_free
}

test "a fold that's still left needn't be used before serving now, and can't be afterwards" {
  game = folded(driven(Game(Lunch { ..banquets[0], folds_allowed: 2 }), [at(-1100, 5200)]))
  won = served_now(driven(game, [at(-2600, 3600)]))
  expect won.phase == :serving and distance(won.line.end(), at(-3700, 3000)) < 1500.0
  expect won.folds_left == 1 and folded(won) == won
}

test "nothing is served now after a win, or once the restaurant has closed on a shuffling line" {
  beside = driven(Game(banquets[0]), [at(-1100, 5200)])
  expect refuses_to_serve(served_now(folded(beside)))

  var late = copy beside
  while late.clock < closing_time - 1 {
    late.tick((beside.cart.position - late.cart.position) / 400.0)
  }

  closed = pushed(folded(late), no_push, 1)
  expect served_now(folded(late)).phase == :serving
  expect closed.phase == :closed and closed.line.is_free() and refuses_to_serve(closed)
}

// A quicker player than `unwound`, who aims this far along the glow and allows for the cart's
// weight.
fn following_the_glow(take game: Game, ahead: F64) -> Game {
  while game.phase is :waiting | :unwinding {
    aim = Trail(game.line.points.reversed().map(point => point.vector())).pose_at(ahead).position
    game.tick((aim - game.cart.position - game.cart.velocity * 0.15).normalize_or_zero())
  }

  game
}

test "following the glow wins a banquet without a fold, but misses its par" {
  set_time_limit(120s)
  lunch = each(banquets + [banquet_surprise(0), banquet_surprise(1), banquet_surprise(2)])
  start = pushed(Game(lunch), no_push, each(0, 4) * ticks_per_second)
  for won in [
    unwound(start),
    following_the_glow(start, 1100.0),
    following_the_glow(start, 2200.0),
  ] {
    expect won.phase == :serving and not Score.of(won).meets(:quick, lunch)
  }
}
