// How windings are read off the floor. A stripe runs from each table to the wall, straight away
// from the door, and a path gains a winding whenever it crosses one. Stripes laid like this never
// meet, and a straight line from the door crosses none of them.
import ./floor { Point, Table, cross, door }
import ./windings { Cloth, Turn, Winding, Windings, has_nothing_to_cancel, with_winding, without }

part lemmas/stripes

// Whether `point` is clockwise of the table, as seen from the door.
pub fn is_past(table: Table, point: Point) -> Bool { cross(door, table.center, point) > 0 }

// Tables are listed clockwise from the door, which is the order in which a step meets their
// stripes.
pub fn are_in_order(tables: [Table]) -> Bool {
  claim result == in_order(tables)

  for later, table in tables {
    if table.center.y == 0 { return false }
    if not tables[..later].all(earlier => is_past(earlier, table.center)) { return false }
  }

  true
}

pub spec fn in_order(tables: [Table]) -> Bool {
  every later in 0..tables.size {
    tables[later].center.y > 0
      and every earlier in 0..later { is_past(tables[earlier], tables[later].center) }
  }
}

// Which way a straight step from `a` to `b` crosses the table's stripe, if it does.
pub fn crossing(table: Table, a: Point, b: Point) -> Turn? {
  // A step that's parallel to the stripe never crosses it. The lemma below covers every other step.
  claim if table.center.x * (b.y - a.y) == table.center.y * (b.x - a.x) { result is none }

  match (is_past(table, a), is_past(table, b)) {
    (false, true) if cross(table.center, a, b) > 0 => :clockwise
    (true, false) if cross(table.center, a, b) < 0 => :counterclockwise
    else => none
  }
}

// Take the spot that's `part / whole` of the way from `a` to `b`, and the ray from the door through
// the table. This is how far the spot is to the side of that ray, and how far along it beyond the
// table, both scaled up to keep them in integers. The stripe is where they're zero and positive.
pub spec fn beside_and_beyond(
  center: Point,
  a: Point,
  b: Point,
  part: Int,
  whole: Int,
) -> (Int, Int) {
  x = (a.x - center.x) * whole + (b.x - a.x) * part
  y = (a.y - center.y) * whole + (b.y - a.y) * part
  (center.x * y - center.y * x, center.x * x + center.y * y)
}

// `crossing` means what it says. A step from one side of the ray to the other is a winding just if
// it meets the ray behind the table, and no other step is.
pub proof fn crossing_is_behind_the_table(table: Table, a: Point, b: Point, part: Int, whole: Int) {
  require table.center.y > 0 and whole > 0
  require beside_and_beyond(table.center, a, b, part, whole).0 == 0

  spec is_behind = beside_and_beyond(table.center, a, b, part, whole).1 > 0
  spec from = beside_and_beyond(table.center, a, b, 0, 1).0
  spec to = beside_and_beyond(table.center, a, b, 1, 1).0
  claim (crossing(table, a, b) == :clockwise) == (is_behind and from <= 0 < to)
  claim (crossing(table, a, b) == :counterclockwise) == (is_behind and to <= 0 < from)

  center = table.center
  beyond = beside_and_beyond(center, a, b, part, whole).1
  scale = whole * (center.x * center.x + center.y * center.y)

  // So the step goes clockwise round the table if it goes clockwise across the ray, behind it.
  prove cross(center, a, b) * scale == beyond * (to - from)
  sign_of_product(cross(center, a, b), scale)
}

// Adds the windings of a straight step, in the order that it makes them.
pub fn wind(edit windings: Windings, tables: [Table], a: Point, b: Point) {
  claim windings.list == after_step((old windings).list, tables, a, b)

  last = tables.last() else return
  turn = crossing(last, a, b)
  if turn == :counterclockwise {
    windings.add(Winding { cloth: last.cloth, turn: :counterclockwise })
  }

  wind(edit windings, tables[..tables.size - 1], a, b)
  if turn == :clockwise {
    windings.add(Winding { cloth: last.cloth, turn: :clockwise })
  }
}

// Whether the table's center is surely outside the triangle that a path sweeps when it cuts the
// corner between `a` and `b`.
pub fn is_outside(table: Table, a: Point, corner: Point, b: Point) -> Bool {
  side = is_past(table, corner)
  if is_past(table, a) == side and is_past(table, b) == side { return true }
  center = table.center
  (first, second, third) = (cross(center, a, corner), cross(center, corner, b), cross(center, b, a))
  min(first, min(second, third)) < 0 < max(first, max(second, third))
}

pub spec fn after_step(list: [Winding], tables: [Table], a: Point, b: Point) -> [Winding] {
  claim if has_nothing_to_cancel(list) { has_nothing_to_cancel(result) }
  claim if every table in tables { crossing(table, a, b) is none } { result == list }

  last = tables.last() else return list
  others = tables[..tables.size - 1]
  turn = crossing(last, a, b) else return after_step(list, others, a, b)
  winding = Winding { cloth: last.cloth, turn }
  match turn {
    :clockwise => with_winding(after_step(list, others, a, b), winding)
    :counterclockwise => after_step(with_winding(list, winding), others, a, b)
  }
}

// The windings of a whole path, read afresh from its start.
pub spec fn windings_of(path: [Point], tables: [Table]) -> [Winding] {
  claim has_nothing_to_cancel(result)

  if path.size < 2 { return [] }
  before = windings_of(path[..path.size - 1], tables)
  after_step(before, tables, path[path.size - 2], path[path.size - 1])
}

// This is why tightening is safe. Cutting a corner that has no table in it leaves a path's windings
// just as they were, even if the corner lay across some stripes.
pub proof fn cutting_keeps_windings(path: [Point], tables: [Table], at: Int) {
  require in_order(tables) and 0 < at < path.size - 1
  require every table in tables { is_outside(table, path[at - 1], path[at], path[at + 1]) }
  claim windings_of(path[..at] + path[at + 1..], tables) == windings_of(path, tables)

  shorter = path[..path.size - 1]
  if at + 2 == path.size {
    two_steps_as_one(windings_of(path[..at], tables), tables, path[at - 1], path[at], path[at + 1])
  } else {
    cutting_keeps_windings(shorter, tables, at)
  }
}

// This is why folding is safe. Taking a table's windings off the list gives just what you'd get by
// walking the path afresh, in a room that never had that table.
pub proof fn folding_keeps_windings(path: [Point], tables: [Table], cloth: Cloth) {
  claim without(windings_of(path, tables), cloth)
    == windings_of(path, tables.filter(table => table.cloth != cloth))

  if path.size < 2 { return }
  shorter = path[..path.size - 1]
  folding_keeps_windings(shorter, tables, cloth)
  step_without(
    windings_of(shorter, tables),
    tables,
    cloth,
    path[path.size - 2],
    path[path.size - 1],
  )
}

pub proof fn straight_has_no_windings(tables: [Table], end: Point) {
  claim after_step([], tables, door, end) == []

  if tables.last() is some(last) { straight_has_no_windings(tables[..tables.size - 1], end) }
}

// Whether a step crosses the stripe of this winding's table, against the winding.
pub spec fn goes_against(winding: Winding, tables: [Table], a: Point, b: Point) -> Bool {
  any table in tables {
    table.cloth == winding.cloth and crossing(table, a, b) == winding.turn.opposite()
  }
}

// No winding is reported undone unless the cart has just crossed its stripe the other way.
pub proof fn undone_by_crossing(
  later: Windings,
  earlier: Windings,
  tables: [Table],
  a: Point,
  b: Point,
) {
  require later.list == after_step(earlier.list, tables, a, b)
  claim every winding in later.undone_since(earlier) { goes_against(winding, tables, a, b) }

  prove every at, winding in earlier.list {
    goes_against(winding, tables, a, b) or begin_alike(later.list, earlier.list, at + 1)
  } by {
    keeps_the_rest(earlier.list, tables, a, b, at)
  }
}
