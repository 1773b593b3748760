part of floor

// The squared distance is a parabola in `part`.
spec fn parabola(start: Int, slope: Int, length: Int, part: Int, whole: Int) -> Int {
  start * whole * whole - 2 * slope * whole * part + length * part * part
}

proof fn rising_parabola(start: Int, slope: Int, length: Int, part: Int, whole: Int) {
  require start >= clearance * clearance and slope <= 0 <= length and 0 <= part <= whole
  claim parabola(start, slope, length, part, whole) >= clearance * clearance * whole * whole
}

proof fn dipping_parabola(start: Int, slope: Int, length: Int, part: Int, whole: Int) {
  require length > 0 and start * length - slope * slope >= clearance * clearance * length
  claim parabola(start, slope, length, part, whole) >= clearance * clearance * whole * whole

  // This completes the square.
  offset = length * part - slope * whole
  lowest = start * length - slope * slope
  height = parabola(start, slope, length, part, whole)
  prove height * length == offset * offset + lowest * (whole * whole)
  prove offset * offset >= 0
}

proof fn clear_going_away(center: Point, a: Point, b: Point, part: Int, whole: Int) {
  require dot(a, b, center) <= 0 and distance_squared(a, center) >= clearance * clearance
  require 0 <= part <= whole
  claim spot_distance(center, a, b, part, whole) >= clearance * clearance * whole * whole

  rising_parabola(
    distance_squared(a, center),
    dot(a, b, center),
    distance_squared(a, b),
    part,
    whole,
  )
}

proof fn clear_going_past(center: Point, a: Point, b: Point, part: Int, whole: Int) {
  require dot(a, b, center) > 0 and dot(b, a, center) > 0
  require cross(center, a, b) * cross(center, a, b)
    >= clearance * clearance * distance_squared(a, b)
  claim spot_distance(center, a, b, part, whole) >= clearance * clearance * whole * whole

  (start, slope, length) = (distance_squared(a, center), dot(a, b, center), distance_squared(a, b))
  dipping_parabola(start, slope, length, part, whole)
}
