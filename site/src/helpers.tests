import vectors { vec2 }
import ./floor { Across, Down, Point, Table, Vector }
import ./game { Game }
import ./line { Line }
import ./trail { Trail }
import ./windings { Winding }

pub fn at(x: Across, y: Down) -> Point { Point { x, y } }

// These aren't where any room has them, but at places that are easy to work with by hand.
pub const jade_and_chili: List<Table> = [
  Table { cloth: :jade, center: at(2000, 4000) },
  Table { cloth: :chili, center: at(-2000, 4000) },
]

pub fn line_along(path: [Point]) -> Line {
  var line = Line(jade_and_chili)
  for point in path { expect line.lead_to(point) }
  line
}

pub const no_push = vec2(0.0, 0.0)

pub fn pushed(take game: Game, push: Vector, ticks: Int) -> Game {
  for _ in 0..ticks { game.tick(push) }
  game
}

// A simple player, who pushes the cart back along its own line.
pub fn retracing_push(game: Game) -> Vector {
  way_back = Trail(game.line.points.reversed().map(point => point.vector()))
  (way_back.pose_at(700.0).position - game.cart.position).normalize_or_zero()
}

pub fn unwound(take game: Game) -> Game {
  while game.phase is :waiting | :unwinding { game.tick(retracing_push(game)) }
  game
}

// The same player at a creep, who's too slow to bump anything.
pub fn crept(take game: Game) -> Game {
  while game.phase is :waiting | :unwinding {
    game.tick((retracing_push(game) * 800.0 - game.cart.velocity) / 300.0)
  }

  game
}

// This brakes in time to stop at the place.
pub fn push_toward(game: Game, place: Point) -> Vector {
  (place.vector() - game.cart.position - game.cart.velocity * 0.25) / 400.0
}

// Drives to each place in turn, and stops at the last.
pub fn driven(take game: Game, places: [Point]) -> Game {
  for place in places {
    while game.phase is :waiting | :unwinding {
      way = place.vector() - game.cart.position
      if way.length() < 60.0 and game.cart.velocity.length() < 100.0 { break }
      game.tick(push_toward(game, place))
    }
  }

  game
}

pub fn folded(take game: Game) -> Game {
  game.fold()
  game
}

pub fn served_now(take game: Game) -> Game {
  game.serve_now()
  game
}

// The list as the ticket writes it, such as "+Jade -Plum", where + is clockwise.
pub fn spelled(list: [Winding]) -> Text {
  list.map(it => "{if it.turn == :clockwise { "+" } else { "-" }}{it.cloth.title}").join(" ")
}

// From the door, people queue out past the doormat and then along the pavement, clear of the wall.
pub const way_outside: List<Vector> = [
  vec2(0.0, -400.0), vec2(280.0, -680.0), vec2(99_000.0, -680.0),
]

// Walks the route once, and says how far it had gone when it met each place. It fails the test if
// a place is off the route or out of turn. This owes nothing to Trail, which puts people in place.
pub fn distances_along(route: [Vector], places: [Vector]) -> List<F64> {
  var found = List<F64>(), walked = 0.0
  for i in 1..route.size {
    stretch = route[i] - route[i - 1]
    way = stretch.normalize_or_zero()
    while places.get(found.size) is some(place) {
      along = (place - route[i - 1]).dot(way).clamp(0.0, stretch.length())

      // The picture is drawn to the nearest millimeter.
      is_here = (route[i - 1] + way * along - place).length() < 1.0
      if not is_here or walked + along < (found.last() else 0.0) - 1.0 { break }
      found.push(walked + along)
    }

    walked += stretch.length()
  }

  expect found.size == places.size
  found
}
