// Carts that come to rest on the edge of what a table hides from the door.
import random
import vectors { vec2 }
import ./cart { angle_of, direction }
import ./floor { Point, Table, Vector, clearance, door, is_open }
import ./game { Game, ticks_per_second }
import ./helpers { at, folded, no_push, retracing_push }
import ./lunches { Lunch, regulars }
import ./rooms { Room }
import ./windings { Turn, Winding, cw }

// Undoes the last winding, which leaves the cart behind its table with the line bent round that.
// With a fold, the cart first folds away another table that the line was wound round.
fn behind(room: Room, index: Int, turn: Turn, has_fold: Bool) -> Game {
  other = room.tables[(index + 1) % room.tables.size]
  last = Winding { cloth: room.tables[index].cloth, turn }
  var game = Game(Lunch {
    ..regulars[0],
    room: Room {
      ..room,
      start: Point.nearest(other.center.vector() * 0.7),
      // The tea cart keeps to a corner, so that it never nudges the cart.
      tea_route: [at(-6400, 100), at(-6300, 100)],
    },
    drinkers: 0,
    tangle: if has_fold { [last, cw(other.cloth)] } else { [last] },
    folds_allowed: if has_fold { 1 } else { 0 },
  })

  while not game.line.windings.list.is_empty() {
    game.tick(retracing_push(game))
    if game.table_to_fold() == other { game.fold() }
  }

  expect game.folds.size == if has_fold { 1 } else { 0 }
  game
}

// Eases the cart to the very millimeter, unless the lunch is won on the way.
fn eased_to(take game: Game, place: Vector) -> Game {
  while game.phase == :unwinding and (place - game.cart.position).length() > 0.2 {
    way = place - game.cart.position

    // A full push adds 120 mm a second in a tick, and friction takes off 8.4.
    game.tick((way * 6.0 + way.normalize_or_zero() * 8.4 - game.cart.velocity) / 120.0)
  }

  game
}

// The place that's `beyond` the table along the edge of its shadow, and `out` of that shadow.
fn by_the_edge(table: Table, turn: Turn, beyond: F64, out: F64) -> Vector {
  center = table.center.vector()
  side = if turn == :clockwise { -1.0 } else { 1.0 }
  edge = direction(angle_of(center) + side * (F64(clearance) / center.length()).asin())
  edge * (center.dot(edge) + beyond) + edge.perpendicular() * (side * out)
}

test "on the edge of a table's shadow, serving starts within ten seconds just if the door can see" {
  set_time_limit(300s)
  room = each(rooms.two_tables, rooms.three_tables, rooms.four_tables, rooms.five_tables)
  (index, turn, has_fold) = (each(0..room.tables.size), each(Turn.all), each(false, true))
  (table, start) = (room.tables[index], behind(room, index, turn, has_fold))
  var rng = random.new(index), served = 0, hidden = 0
  for _ in 0..3 {
    beyond = 750.0 + rng.float() * 750.0
    in_shadow = eased_to(start, by_the_edge(table, turn, beyond, -10.0))
    for out in [-3.0, -0.5, 0.0, 0.2, 0.4, 0.7, 1.0, 3.0] {
      var game = eased_to(in_shadow, by_the_edge(table, turn, beyond + rng.float() * 20.0, out))
      place = game.line.end()
      for _ in 0..10 * ticks_per_second {
        if game.phase.is_won() { break }
        game.tick(no_push)
        expect game.line.end() == place
        (tables, points) = (game.line.tables, game.line.points)
        for i in 1..points.size { expect is_open(tables, points[i - 1], points[i]) }
      }

      expect game.phase.is_won() == is_open(game.line.tables, door, place)
      if game.phase.is_won() { served += 1 } else { hidden += 1 }
    }
  }

  expect served >= 6 and hidden >= 3
}

// These times were taken before a line that had stuck was pulled straight. In each drive the line
// stalls for up to a quarter of a second, until the cart creeps on by another millimeter.
test "a cart that creeps into sight wins on the same tick as it always has" {
  (beyond, clock) = each((720.0, 385), (1380.0, 385), (1500.0, 389))
  (jade, turn) = (rooms.two_tables.tables[0], Turn.counterclockwise)
  var game = behind(rooms.two_tables, 0, turn, false)
  for out in [-10.0, 1.0] { game = eased_to(game, by_the_edge(jade, turn, beyond, out)) }
  expect game.phase == :serving and game.clock == clock
}
