import random
import ./cart { direction }
import ./helpers { at, distances_along, no_push, pushed, retracing_push, unwound, way_outside }
import ./lunches { banquets, regulars }
import ./rooms { Room }

test "the clock waits for the first push" {
  idle = pushed(Game(regulars[0]), no_push, 30)
  expect idle.phase == :waiting and idle.clock == 0
  expect pushed(pushed(idle, vec2(1.0, 0.0), 1), no_push, 9).clock == 10
}

test "every lunch can be unwound by driving, and then everyone is served" {
  start = Game(regulars[each(0..6)])
  won = unwound(start)
  expect won.phase == :serving and won.queue.served == 0
  done = pushed(won, no_push, 15 * ticks_per_second)
  expect done.phase == :served and done.clock == won.clock
  expect done.queue.served == start.queue.waiting.size
}

// Saved times and stars mean something only for as long as this holds.
test "the same pushes give the same times and bumps as they always have" {
  (index, clock, bumps) =
    each((0, 466, 0), (1, 759, 0), (2, 1109, 1), (3, 1604, 2), (4, 2023, 7), (5, 3315, 6))
  won = unwound(Game(regulars[index]))
  expect (won.clock, won.bumps) == (clock, bumps)
}

test "hitting a wall is one bump, however long the cart leans on it" {
  expect pushed(Game(regulars[0]), vec2(-1.0, 0.0), 300).bumps == 1
}

test "a second hit is another bump, unless the cart is still shaking from the first" {
  (up, corner) = (vec2(0.0, -1.0), vec2(-1.0, -1.0))
  once = pushed(Game(regulars[0]), up, 60)
  expect once.bumps == 1 and pushed(pushed(once, -up, 40), up, 90).bumps == 2

  // This hits the two walls of a corner, one just after the other.
  room = Room { ..rooms.two_tables, start: at(-4500, 1600) }
  cornered = pushed(Game(Lunch { ..regulars[0], room }), corner, 120)
  expect cornered.bumps == 1 and (cornered.cart.position - vec2(-6080.0, 420.0)).length() < 1.0
}

test "being run into by the tea cart is a bump only if the dumpling cart was moving" {
  // The tea cart, with nobody behind it, is coming up the right side of the room.
  room = Room { ..rooms.two_tables, start: at(5200, 2600) }
  start = pushed(Game(Lunch { ..regulars[0], room, drinkers: 0 }), no_push, 200)
  expect pushed(start, vec2(0.0, 1.0), 55).bumps == 1
  nudged = pushed(pushed(start, vec2(0.0, 0.01), 1), no_push, 180)
  expect nudged.bumps == 0 and nudged.cart.position != start.cart.position
}

test "the tea line closes an aisle, and opens it again once it has gone by" {
  // The drinkers are walking down the middle aisle, and the last is two seconds from the cart.
  room = Room { ..rooms.two_tables, start: at(-1000, 4000) }
  blocked = pushed(Game(Lunch { ..regulars[0], room, drinkers: 17 }), vec2(1.0, -0.3), 60)
  expect blocked.cart.position.x < -500.0 and blocked.bumps == 1
  expect pushed(pushed(blocked, no_push, 240), vec2(1.0, -0.3), 60).cart.position.x > 500.0
}

test "driving the wrong way winds the line up until it holds the cart back" {
  var game = Game(regulars[0])
  (chili, start) = (game.line.tables[1].center.vector(), game.line.length())
  for _ in 0..30 * ticks_per_second {
    inward = (chili - game.cart.position).normalize_or_zero()
    game.tick(inward + inward.perpendicular())
    expect game.line.length() < start + 21_000
    expect game.is_stretched() == (game.line.length() >= start + 20_000)
  }

  expect game.is_stretched() and game.line.windings.list.size > 3
  expect unwound(game).phase == :serving
}

test "wild driving never parts the cart from its line, or puts it on a table" {
  seed = each(0..6)
  var game = Game(regulars[seed]), rng = random.new(seed)
  for _ in 0..40 {
    push = direction(rng.float() * 6.3)
    for _ in 0..40 {
      game.tick(push)
      expect Point.nearest(game.cart.position) == game.line.end()
      expect game.line.tables.all(table => floor.distance(table.center, game.line.end()) > 978.0)
    }
  }
}

test "wild driving and folding leave a banquet that can still be won" {
  set_time_limit(120s)
  seed = each(0..12)
  lunch = if seed < 9 { banquets[seed % 3] } else { lunches.banquet_surprise(seed) }
  var game = Game(lunch), rng = random.new(seed)
  for leg in 0..400 {
    // It can take a while to wander within reach of a table.
    if leg >= 40 and not game.folds.is_empty() { break }
    push = direction(rng.float() * 6.3)
    for _ in 0..40 {
      game.tick(push)
      if rng.chance(0.02) { game.fold() }
      expect game.line.tables.all(table => floor.distance(table.center, game.line.end()) > 978.0)
      expect game.line.tables.size + game.folds.size == lunch.room.tables.size
    }
  }

  expect 1 <= game.folds.size <= lunch.folds_allowed and unwound(game).phase.is_won()
}

test "the restaurant closes after ten minutes" {
  late = pushed(pushed(Game(regulars[0]), vec2(0.0, -1.0), 1), no_push, 35_998)
  expect late.phase == :unwinding and pushed(late, no_push, 1).phase == :closed
}

test "a tangle comes undone from the cart's end to the door's" {
  undone = unwound(Game(regulars[1])).undoings.map(undoing => undoing.winding)
  expect undone == regulars[1].tangle.reversed()
}

test "the tea cart nudges a serving cart out of its way" {
  room = Room { ..rooms.two_tables, start: at(-100, 3000) }
  var game = unwound(Game(Lunch { ..regulars[0], room, tangle: [] }))
  for _ in 0..20 * ticks_per_second {
    game.tick(no_push)
    expect (game.tea.cart_at(in_seconds(game.ticks)).position - game.cart.position).length() > 750.0
  }
}

test "a line that's free pulls straight within a second" {
  var game = Game(regulars[each(0..6)]), free_ticks = 0
  while not game.phase.is_won() {
    game.tick(retracing_push(game))
    if game.line.is_free() { free_ticks += 1 }
  }

  expect free_ticks <= ticks_per_second
}

test "a line that's straight from the start is served on the tick of the first push" {
  idle = pushed(Game(Lunch { ..regulars[0], tangle: [] }), no_push, 30)
  expect idle.line.is_straight() and idle.phase == :waiting
  won = pushed(idle, vec2(1.0, 0.0), 1)
  expect won.phase == :serving and won.clock == 1
}

test "all through each lunch, customers stand in turn along the line and out into the street" {
  var game = Game(regulars[each(0..6)]), most_outside = 0
  while game.phase != :served {
    game = pushed(game, retracing_push(game), 5)
    trail = game.queue_trail()
    places = game.queue.waiting.map(customer => trail.pose_at(F64(customer.behind_cart)).position)
    route = game.line.points.reversed().map(point => point.vector()) + way_outside
    for i, distance in distances_along(route, places) {
      expect distance.is_near(F64(game.queue.waiting[i].behind_cart), 1.0)
    }

    most_outside = max(most_outside, places.count(place => place.y < 0.0))
  }

  expect most_outside > 10
}

test "there's a customer for each 60 cm of line, up to the 99 that a ticket has room for" {
  games = regulars.map(lunch => Game(lunch))
  expect games.all(game => game.queue.waiting.size == min(game.line.length() / 600, 99))
  expect games.any(game => game.line.length() / 600 > 99)
}

test "a winning cart brakes, and each customer is served beside it and goes to a table" {
  var game = unwound(Game(regulars[each(0..6)]))
  won_at = game.cart.position
  expect (pushed(game, no_push, 30).cart.position - won_at).length() < 600.0
  while game.phase == :serving {
    (served, front) = (game.diners.size, game.queue.waiting.first()?.behind_cart)
    game.tick(vec2(1.0, 0.0))
    if game.diners.size > served {
      expect front is some(behind_cart) and behind_cart < 1000
      expect (game.diners[served].position - game.cart.position).length() < 701.0
    }
  }

  seated = pushed(game, no_push, 10 * ticks_per_second)
  for table in seated.line.tables {
    near = seated.diners.count(diner => (diner.position - table.center.vector()).length() < 2000.0)
    expect near >= seated.diners.size / seated.line.tables.size
  }
}

test "a winning cart stops short of a place where a table would bend the line" {
  // The door can only just see past Jade, and the cart is rolling toward the table's shadow.
  room = Room { ..rooms.two_tables, start: at(2450, 5200) }
  var game = unwound(Game(Lunch { ..regulars[0], room, tangle: [] }))
  game.cart.velocity = vec2(3000.0, 0.0)
  stopped = pushed(game, no_push, 10)
  expect stopped.cart.velocity == no_push and stopped.cart.position.x < 2520.0
}

test "no diner is left under a cart that wins while it's hugging a table" {
  done = pushed(unwound(Game(regulars[1])), no_push, 15 * ticks_per_second)
  expect done.diners.all(diner => (diner.position - done.cart.position).length() > cart.radius)
}

// Wins with the cart at a place that the door can see, near a table or a little way off.
fn won_beside_a_table(room: Room, seed: Int) -> Game {
  var rng = random.new(seed)
  loop {
    center = room.tables[rng.below(room.tables.size)].center.vector()
    start = Point.nearest(center + direction(rng.float() * 6.3) * (980.0 + rng.float() * 800.0))
    if floor.is_open(room.tables, floor.door, start) {
      return unwound(Game(Lunch { ..regulars[0], room: Room { ..room, start }, tangle: [] }))
    }
  }
}

test "wherever the cart wins, a full house ends up at the tables, each with room to stand" {
  set_time_limit(120s)
  room = each(rooms.two_tables, rooms.three_tables, rooms.four_tables, rooms.five_tables)
  expect_full_house_seated(won_beside_a_table(room, each(0..8)), room.tables)
}

test "whichever tables have been folded, a full house ends up at those that are left" {
  set_time_limit(120s)
  lunch = each(banquets)
  (tables, first) = (lunch.room.tables, each(0..5))
  gone = List.filled_by(lunch.folds_allowed, i => tables[(first + 2 * i) % tables.size])
  var game = won_beside_a_table(lunch.room, first)
  for table in gone { _ = game.line.fold_away(table.cloth) }
  expect_full_house_seated(game, tables.filter(table => not gone.has(table)))
}

fn expect_full_house_seated(take game: Game, standing: [Table]) {
  game.queue = Queue(most_customers, 0)
  done = pushed(game, no_push, 25 * ticks_per_second)
  expect done.diners.size == most_customers

  // A body reaches 205 mm from its center.
  places = done.diners.map(diner => diner.position)
  for i, place in places {
    expect (place - done.cart.position).length() > cart.radius + 205.0
    expect place.x.abs() < 6500.0 - 205.0 and 205.0 < place.y < 8000.0 - 205.0
    expect places[..i].all(other => (place - other).length() > 300.0)
    to_table = standing.map(table => (place - table.center.vector()).length()).min()
    expect to_table is some(gap) and 560.0 + 205.0 < gap < 2300.0
  }
}
