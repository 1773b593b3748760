import ./floor { Across, Down, Point, Table }
import ./line { Line }

pub fn at(x: Across, y: Down) -> Point { Point { x, y } }

pub const two_tables: List<Table> = [
  Table { cloth: :jade, center: at(2000, 4000) },
  Table { cloth: :chili, center: at(-2000, 4000) },
]

pub fn line_along(path: [Point]) -> Line {
  var line = Line(two_tables)
  for point in path { expect line.lead_to(point) }
  line
}
