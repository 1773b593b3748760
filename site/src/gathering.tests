// How the line takes up the slack that a fold lets go of.
import random
import ./cart { direction }
import ./floor { Point, Vector, door, is_open }
import ./game { Game, ticks_per_second }
import ./helpers { at, distances_along, driven, folded, no_push, way_outside }
import ./line { Line }
import ./lunches { banquets }
import ./tightening { tighten_after_fold }
import ./windings { Windings, ccw, cw }

fn distance_to(path: [Point], point: Point) -> F64 {
  var nearest = F64.infinity()
  for i in 1..path.size {
    (stretch, offset) =
      (path[i].vector() - path[i - 1].vector(), point.vector() - path[i - 1].vector())
    way = stretch.normalize_or_zero()
    nearest = min(nearest, (way * offset.dot(way).clamp(0.0, stretch.length()) - offset).length())
  }

  nearest
}

fn customers_of(game: Game) -> List<Vector> {
  trail = game.queue_trail()
  game.queue.waiting.map(customer => trail.pose_at(F64(customer.behind_cart)).position)
}

test "after a fold, neither the line nor a customer jumps, and everyone stays in turn" {
  set_time_limit(120s)
  (banquet, stops) = each(
    (0, [at(-1100, 5200)][..]),
    (0, [at(-3300, 4300)][..]),
    (2, [at(-4200, 3500), at(-1100, 3100)][..]),
  )
  var game = Game(banquets[banquet])
  for stop in stops { game = folded(driven(game, [stop])) }
  length = game.line.length()
  for _ in 0..5 * ticks_per_second {
    if game.phase.is_won() { break }
    before = copy game
    game.tick(no_push)
    expect before.line.points.all(corner => distance_to(game.line.points, corner) < 400.0)
    expect game.line.points.all(corner => distance_to(before.line.points, corner) < 400.0)

    (stood, standing) = (customers_of(before), customers_of(game))
    for i, place in standing { expect (place - stood[i]).length() < 550.0 }
    _ = distances_along(game.line.points.reversed().map(it => it.vector()) + way_outside, standing)
  }

  expect game.folds.size == stops.size and game.line.length() < length - 10_000
}

fn is_straight_in_ten_seconds(take line: Line) -> Bool {
  for _ in 0..10 * ticks_per_second { tighten_after_fold(edit line) }
  line.is_straight()
}

// The line goes out round `depth` tables, once round another, and back the way that it came. That
// one is then folded, with the cart beside it. The slack can only be gathered from its far end.
fn doubled_back(seed: Int, depth: Int) -> Line {
  var rng = random.new(seed), room = banquets[seed % 3].room, way_out = Windings()
  table = room.tables[rng.below(room.tables.size)]
  others = room.tables.filter(other => other != table)
  while way_out.list.size < depth {
    cloth = others[rng.below(others.size)].cloth
    way_out.add(if rng.chance(0.5) { cw(cloth) } else { ccw(cloth) })
  }

  way_back = way_out.list.reversed()
    .map(it => if it.turn == :clockwise { ccw(it.cloth) } else { cw(it.cloth) })
  loop {
    away = direction(rng.float() * 6.3) * (980.0 + rng.float() * 520.0)
    room.start = Point.nearest(table.center.vector() + away)
    if is_open(room.tables, door, room.start) { break }
  }

  var line = room.tangle(way_out.list + [cw(table.cloth)] + way_back)
  _ = line.fold_away(table.cloth)
  line
}

test "a line that a fold has freed is straight within ten seconds" {
  set_time_limit(120s)
  line = doubled_back(each(0..9), each(0, 1, 2, 4))
  expect line.is_free() and is_straight_in_ten_seconds(line)
}

test "a freed line that's longer than any banquet's can grow is straight within ten seconds" {
  set_time_limit(120s)
  line = doubled_back(each(0, 2, 11), 7)
  expect line.length() > 170_000 and is_straight_in_ten_seconds(line)
}

test "a freed line that will only just clear a table is straight within ten seconds" {
  // The door can see the cart past Jade when it's this far across, and no further.
  var line = banquets[0].room.tangle([cw(:jade), cw(:ginger), ccw(:jade)])
  _ = line.fold_away(:ginger)
  var cart = at(0, 4000 + 125 * each(0..24))
  while is_open(line.tables, door, at(cart.x + 1, cart.y)) { cart.x += 1 }
  expect line.lead_to(cart) and line.is_free() and is_straight_in_ten_seconds(line)
}
