// The path that the line takes from the door to the cart. Only this file can change it, and it
// refuses any change that would pull the line through a table.
import ./floor {
  Point, Table, distance, door, have_own_cloths, is_open, spot_distance, table_radius,
}
import ./stripes { after_step, in_order, is_outside, windings_of }
import ./windings { Cloth, Removal, Windings, accounts_for, without }

pub type Line {
  pub readonly tables: List<Table>,
  pub readonly points: List<Point>,
  pub readonly windings: Windings,
}
  claim in_order(@tables) and have_own_cloths(@tables)
  claim @points.size >= 1 and @points[0] == door
  claim every i in 1..@points.size { is_open(@tables, @points[i - 1], @points[i]) }
  // The list that's kept is always the one that the line on the floor spells out.
  claim @windings.list == windings_of(@points, @tables)

pub fn Line.new(take tables: List<Table>) -> Line {
  require stripes.are_in_order(tables) and have_own_cloths(tables)
  claim result.tables == tables

  Line { tables, points: [door], windings: Windings() }
}

pub fn Line.end(self) -> Point { @points[@points.size - 1] }

pub fn Line.length(self) -> Int {
  var length = 0.0
  for i in 1..@points.size { length += distance(@points[i - 1], @points[i]) }
  length.to_int_clamped()
}

pub fn Line.is_straight(self) -> Bool {
  claim result == (@points == [door, @end()])
  claim if result { @windings.list.is_empty() }

  // Every stripe points away from the door, so one stretch from the door crosses none.
  proof stripes.straight_has_no_windings(@tables, @end())
  @points.size == 2
}

// Whether nothing but slack keeps the line from running straight.
pub fn Line.is_free(self) -> Bool { @windings.list.is_empty() and is_open(@tables, door, @end()) }

// Draws the cart's end on to `point`, unless a table is in the way. Nothing else changes the
// windings, apart from a fold.
pub fn Line.lead_to(edit self, point: Point) -> Bool {
  claim result == is_open(old @tables, old @end(), point)
  claim if result { @points == old @points + [point] } else { identical(self, old self) }
  claim @tables == old @tables

  from = @end()
  if not is_open(@tables, from, point) { return false }
  stripes.wind(edit @windings, @tables, from, point)
  @points.push(point)
  true
}

// Takes a table out of the room. The line stays just where it lay.
pub fn Line.fold_away(edit self, cloth: Cloth) -> Removal {
  claim @points == old @points
  claim @tables == old @tables.filter(table => table.cloth != cloth)
  claim @windings.list == without(old @windings.list, cloth)
  claim result.before == old @windings.list and accounts_for(result, cloth, @windings.list)

  proof stripes.folding_keeps_windings(@points, @tables, cloth)
  @tables = @tables.filter(table => table.cloth != cloth)
  @windings.fold_away(cloth)
}

// Whether two lines are the same tangle, however tight each one is.
pub spec fn are_wound_alike(a: Line, b: Line) -> Bool {
  a.tables == b.tables and a.end() == b.end() and a.windings.list == b.windings.list
}

// Whether the windings have changed by just the stripes that lie between the cart's two places.
pub spec fn is_one_step_on(later: Line, earlier: Line) -> Bool {
  later.tables == earlier.tables
    and later.windings.list
      == after_step(earlier.windings.list, earlier.tables, earlier.end(), later.end())
}

pub fn Line.cut_corner(edit self, at: Int) {
  require 0 < at < @points.size - 1
  claim are_wound_alike(self, old self)

  (before, after) = (@points[at - 1], @points[at + 1])
  if not is_open(@tables, before, after) { return }
  if not holds_no_table(@tables, before, @points[at], after) { return }
  proof stripes.cutting_keeps_windings(@points, @tables, at)
  _ = @points.remove(at)
}

// Puts a new corner just before the point that's now at `at`.
pub fn Line.add_corner(edit self, at: Int, corner: Point) {
  require 0 < at < @points.size
  claim are_wound_alike(self, old self)

  if not can_bend(@tables, @points[at - 1], corner, @points[at]) { return }
  @points.insert(at, corner)
  proof stripes.cutting_keeps_windings(@points, @tables, at)
}

pub fn Line.move_corner(edit self, at: Int, corner: Point) {
  require 0 < at < @points.size - 1
  claim are_wound_alike(self, old self)

  (before, after) = (@points[at - 1], @points[at + 1])
  if not holds_no_table(@tables, before, @points[at], after) { return }
  if not can_bend(@tables, before, corner, after) { return }
  proof stripes.cutting_keeps_windings(@points, @tables, at)
  @points[at] = corner
  proof stripes.cutting_keeps_windings(@points, @tables, at)
}

// Takes in all the slack at once, unless a winding or a table is in the way.
pub fn Line.pull_straight(edit self) {
  claim are_wound_alike(self, old self)
  claim if old @is_free() { @is_straight() } else { identical(self, old self) }

  if not @is_free() { return }
  proof stripes.straight_has_no_windings(@tables, @end())
  @points = [door, @end()]
}

fn can_bend(tables: [Table], a: Point, corner: Point, b: Point) -> Bool {
  is_open(tables, a, corner) and is_open(tables, corner, b) and holds_no_table(tables, a, corner, b)
}

fn holds_no_table(tables: [Table], a: Point, corner: Point, b: Point) -> Bool {
  tables.all(table => is_outside(table, a, corner, b))
}

// No spot on the line is ever on a table. This owes nothing to `is_open`, which the code and the
// Line's claim share.
pub proof fn touches_no_table(line: Line, table: Table, at: Int, part: Int, whole: Int) {
  require line.tables.has(table) and 0 < at < line.points.size and 0 <= part <= whole and whole > 0
  claim spot_distance(table.center, line.points[at - 1], line.points[at], part, whole)
    > table_radius * table_radius * whole * whole

  floor.clear_all_along(table, line.points[at - 1], line.points[at], part, whole)
}
