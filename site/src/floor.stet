// The restaurant's floor, in whole millimeters, so that every question about it has an exact
// answer. The door is at the origin, in the middle of the top wall, and y runs down into the room.
import vectors { Vec2, vec2 }
import ./windings { Cloth }

part lemmas/floor

pub const half_width = 6500
pub const depth = 8000
pub const table_radius = 560

// The line keeps this far from a table's center, which leaves room for a customer's shoulder.
pub const clearance = 700

pub type Across = Int where -half_width <= it <= half_width
pub type Down = Int where 0 <= it <= depth
pub data Point { x: Across, y: Down }

pub const door = Point { x: 0, y: 0 }

pub data Table { key cloth: Cloth, center: Point }

// A winding names its table by the cloth, so if two shared one, their windings would cancel.
pub fn have_own_cloths(tables: [Table]) -> Bool {
  claim result == every later in 0..tables.size {
    every earlier in 0..later { tables[earlier].cloth != tables[later].cloth }
  }

  for later, table in tables {
    if tables[..later].any(earlier => earlier.cloth == table.cloth) { return false }
  }

  true
}

// Motion is worked out in floats, and then rounded to a Point.
pub type Vector = Vec2<F64>

pub fn Point.vector(self) -> Vector {
  claim Point.nearest(result) == self

  vec2(F64(@x), F64(@y))
}

pub fn Point.nearest(place: Vector) -> Point {
  Point {
    x: place.x.round().to_int_clamped(-half_width, half_width),
    y: place.y.round().to_int_clamped(0, depth),
  }
}

pub fn distance_squared(a: Point, b: Point) -> Int { dot(a, b, b) }

pub fn distance(a: Point, b: Point) -> F64 { (a.vector() - b.vector()).length() }

// This is positive if going from `a` to `b` is clockwise as seen from `center`.
pub fn cross(center: Point, a: Point, b: Point) -> Int {
  (a.x - center.x) * (b.y - center.y) - (a.y - center.y) * (b.x - center.x)
}

fn dot(corner: Point, a: Point, b: Point) -> Int {
  (a.x - corner.x) * (b.x - corner.x) + (a.y - corner.y) * (b.y - corner.y)
}

// Whether the whole stretch from `a` to `b` keeps its distance from the table.
pub fn Table.is_clear_of(self, a: Point, b: Point) -> Bool {
  limit = clearance * clearance
  if dot(a, b, @center) <= 0 { return distance_squared(a, @center) >= limit }
  if dot(b, a, @center) <= 0 { return distance_squared(b, @center) >= limit }
  area = cross(@center, a, b)
  area * area >= limit * distance_squared(a, b)
}

pub fn is_open(tables: [Table], a: Point, b: Point) -> Bool {
  tables.all(table => table.is_clear_of(a, b))
}

// Take the spot that's `part / whole` of the way from `a` to `b`. This is the square of its
// distance from `center`, once that's been multiplied by `whole` to keep it in integers.
pub spec fn spot_distance(center: Point, a: Point, b: Point, part: Int, whole: Int) -> Int {
  x = (a.x - center.x) * whole + (b.x - a.x) * part
  y = (a.y - center.y) * whole + (b.y - a.y) * part
  x * x + y * y
}

// `is_clear_of` means what it says: no spot on a clear stretch is within the clearance.
pub proof fn clear_all_along(table: Table, a: Point, b: Point, part: Int, whole: Int) {
  require table.is_clear_of(a, b) and 0 <= part <= whole
  claim spot_distance(table.center, a, b, part, whole) >= clearance * clearance * whole * whole

  // The nearest spot is at one end or the other, or else somewhere between them.
  if dot(a, b, table.center) <= 0 {
    clear_going_away(table.center, a, b, part, whole)
  } else if dot(b, a, table.center) <= 0 {
    clear_going_away(table.center, b, a, whole - part, whole)
  } else {
    clear_going_past(table.center, a, b, part, whole)
  }
}
