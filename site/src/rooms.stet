// The ways that the dining room can be laid out, and how a line gets tangled in one.
import ./floor { Point, Table, door }
import ./line { Line }
import ./tightening { tighten_with_no_fold }
import ./windings { Cloth, Winding }

// Both sides of every table have to be in sight of the door, and so does the cart's start.
pub data Room { tables: List<Table>, start: Point, tea_route: List<Point> }

fn at(x: Int, y: Int) -> Point { Point { x, y } }
fn laid(cloth: Cloth, x: Int, y: Int) -> Table { Table { cloth, center: at(x, y) } }

pub const two_tables = Room {
  tables: [laid(:jade, 2700, 4000), laid(:chili, -2700, 4000)],
  start: at(-1300, 1300),
  tea_route: [at(0, 6600), at(5300, 6600), at(5300, 1400), at(0, 1400)],
}

pub const three_tables = Room {
  tables: [laid(:jade, 3700, 3000), laid(:ginger, 0, 5200), laid(:chili, -3700, 3000)],
  start: at(-3300, 6500),
  tea_route: [at(1800, 7000), at(1800, 2000), at(-1800, 2000), at(-1800, 7000)],
}

pub const four_tables = Room {
  tables: [
    laid(:jade, 3900, 2200), laid(:plum, 2000, 5500), laid(:ginger, -2000, 5500),
    laid(:chili, -3900, 2200),
  ],
  start: at(-5400, 6300),
  tea_route: [
    at(0, 7300), at(0, 1000), at(2200, 1000), at(2200, 3700), at(4500, 4200), at(4500, 7300),
  ],
}

pub const five_tables = Room {
  tables: [
    laid(:jade, 4400, 2200), laid(:plum, 2900, 5700), laid(:indigo, 0, 3100),
    laid(:ginger, -2900, 5700), laid(:chili, -4400, 2200),
  ],
  start: at(-5600, 5600),
  tea_route: [at(2300, 1100), at(2300, 3500), at(0, 6000), at(-2300, 3500), at(-2300, 1100)],
}

const berth = 760.0
const settling_steps = 300

// Makes a tight line that has the given windings. For each one it's led out from the door, round
// the back of the table and home again.
pub fn Room.tangle(self, windings: [Winding]) -> Line {
  claim result.tables == @tables and result.end() == @start

  var line = Line(@tables)
  for point in windings.flat_map(winding => @trip_round(winding)) + [@start] {
    if not line.lead_to(point) { panic("a table is out of sight of the door") }
  }

  for corner in reverse 1..line.points.size - 1 { line.cut_corner(corner) }
  for _ in 0..settling_steps { tighten_with_no_fold(edit line) }
  line
}

fn Room.trip_round(self, winding: Winding) -> List<Point> {
  center = @table_with(winding.cloth).center.vector()
  back = center.normalize_or_zero() * berth
  side = if winding.turn == :clockwise { back.perpendicular() } else { -back.perpendicular() }
  corners = [center - side, center - side + back, center + side + back, center + side]
  corners.map(corner => Point.nearest(corner)) + [door]
}

fn Room.table_with(self, cloth: Cloth) -> Table {
  @tables.first_where(table => table.cloth == cloth) else panic("this room has no such table")
}
