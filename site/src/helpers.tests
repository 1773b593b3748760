import ./floor { Across, Down, Point, Table, Vector }
import ./game { Game }
import ./line { Line }
import ./trail { Trail }

pub fn at(x: Across, y: Down) -> Point { Point { x, y } }

pub const two_tables: List<Table> = [
  Table { cloth: :jade, center: at(2000, 4000) },
  Table { cloth: :chili, center: at(-2000, 4000) },
]

pub fn line_along(path: [Point]) -> Line {
  var line = Line(two_tables)
  for point in path { expect line.lead_to(point) }
  line
}

// A simple player, who pushes the cart back along its own line.
pub fn retracing_push(game: Game) -> Vector {
  way_back = Trail(game.line.points.reversed().map(point => point.vector()))
  (way_back.pose_at(700.0).position - game.cart.position).normalize_or_zero()
}

pub fn unwound(take game: Game) -> Game {
  while game.phase is :waiting | :unwinding { game.tick(retracing_push(game)) }
  game
}
