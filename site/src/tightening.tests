import random
import vectors { vec2 }
import ./helpers { at, line_along }
import ./windings { cw }

fn tightened(take line: Line) -> Line {
  for _ in 0..300 { tighten_with_no_fold(edit line) }
  line
}

fn laps_round(table: Table, a: Point, b: Point) -> F64 {
  (from, to) = (a.vector() - table.center.vector(), b.vector() - table.center.vector())
  from.cross(to).atan2(from.dot(to)) / tau
}

// This adds up angles, so it owes nothing to the stripes.
fn total_laps(line: Line, table: Table) -> F64 {
  var laps = 0.0
  for i in 1..line.points.size {
    laps += laps_round(table, line.points[i - 1], line.points[i])
  }

  laps
}

test "a slack line with no windings comes straight" {
  expect tightened(line_along([at(5000, 1000), at(-5000, 2000), at(0, 2500)])).is_straight()
}

test "a wound line comes to rest against its table" {
  line = tightened(line_along([at(6000, 4000), at(0, 8000)]))
  expect line.windings.list == [cw(:jade)]

  // Two tangents of 4,381 mm and an arc of 1,199 mm go round a circle of 900 mm.
  expect F64(line.length()).is_near(9961.0, 150.0)
}

test "a line that only brushes a table has no windings, but isn't straight" {
  line = tightened(line_along([at(1000, 5000), at(2600, 6000)]))
  expect line.windings.list.is_empty() and not line.is_straight()
}

test "tightening a random tangle keeps its laps round each table" (seed: u32) {
  var rng = random.new(seed)
  var line = line_along([at(0, 2000)])
  for _ in 0..8 {
    _ = line.lead_to(Point.nearest(vec2(rng.float() - 0.5, rng.float()) * 8000.0))
  }

  before = copy line
  for _ in 0..20 { tighten_with_no_fold(edit line) }
  for table in line.tables {
    expect total_laps(line, table).is_near(total_laps(before, table), 0.001)
  }
}

test "the line follows the cart across a stripe, but not through a table" {
  var line = line_along([at(5000, 3000), at(5000, 6000)])
  expect follow(edit line, at(1000, 6000)) and line.windings.list == [cw(:jade)]
  before = copy line
  expect not follow(edit line, at(3000, 2000)) and line == before
}
