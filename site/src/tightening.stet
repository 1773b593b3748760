// How the line shuffles tight. This file only proposes small changes, and the Line refuses any that
// would pass through a table.
//
// A line is free once it has no windings and the door can see the cart. It then has three ways to
// come straight:
// - With no fold, `straighten_with_no_fold` moves each corner all the way to the middle of its
//   neighbors. That's quick, but it has a flaw. Corners stand on whole millimeters, so if the chord
//   between the neighbors only just clears a table, the nearest millimeter may not, and the corner
//   sticks.
// - After a fold there's far more slack, which is gathered first. `straighten_after_fold` then
//   moves each corner only part of the way, so it doesn't have that flaw.
// - `Line.pull_straight` takes in all the slack at once. That's what Serve now does, and it's how
//   `pull_straight_if_stuck` rescues a line that the first way has left stuck, or that either way
//   has kept waiting for ten seconds.
//
// The first way is kept, flaw and all, because the same pushes have to give the same times as they
// always have, or saved times and stars would mean nothing. For that reason too, none of the three
// may change its pace.
import math { tau }
import ./floor { Point, Table, Vector, cross, distance, door, is_open }
import ./game { ticks_per_second }
import ./line { Line, are_wound_alike, is_one_step_on }

// A wound line has a corner at least this often, so that it can bend smoothly.
const longest_stretch = 600.0
const shortest_bend = 520.0

// People stand this far from a table's center, and each further lap stands outside the last.
const first_lap = 820.0
const lap_width = 420.0
const widest_lap = 1500.0

// Toward the cart, a lap narrows by this much at each corner, so that it meets a cart that's
// hugging the table.
const taper = 110.0

// A free line loses each corner that has less than this left to move.
const settled = 90.0

// A corner that leans on a table takes no step shorter than this, or it would creep round forever.
const creep = 12.0

// While slack is being gathered, this is the most that a corner moves in one step, and the most
// that the line shortens. With much less, the longest line wouldn't be straight in ten seconds.
const gathering_stride = 180.0
const most_gathered = 500

// A free line that a table still pushes aside is less than this much longer than a straight one.
const slight_bow = 100.0

// With the cart at rest, a free line gets this many ticks to shuffle straight. If it has stopped
// moving it gets far fewer, but enough for a cart that's only creeping to free it.
const longest_shuffle: Int = 10 * ticks_per_second
const longest_stall: Int = ticks_per_second / 2

// Lets each corner shuffle one step toward its neighbors.
pub fn tighten_with_no_fold(edit line: Line) {
  claim are_wound_alike(line, old line)

  if line.is_free() {
    straighten_with_no_fold(edit line)
  } else {
    take_in(edit line, F64.infinity())
  }
}

// A fold can let go of a hundred meters at once, which `tighten_with_no_fold` would whip across the
// room, or snag on a table. This gathers it in short steps, and keeps the line's corners until it's
// nearly straight.
pub fn tighten_after_fold(edit line: Line) {
  claim are_wound_alike(line, old line)

  if line.is_free() and F64(line.length()) < distance(door, line.end()) + slight_bow {
    straighten_after_fold(edit line)
    return
  }

  before = copy line
  var stride = gathering_stride
  take_in(edit line, stride)
  while before.length() - line.length() > most_gathered {
    line = before
    stride *= 0.6
    take_in(edit line, stride)
  }
}

// Ends a tick that began with the line as it was `before`. `resting_ticks` counts how long the line
// has been free with the cart at rest.
pub fn pull_straight_if_stuck(edit line: Line, before: Line, edit resting_ticks: Int) {
  claim are_wound_alike(line, old line)

  is_resting = line.end() == before.end() and line.is_free()
  resting_ticks = if is_resting { resting_ticks + 1 } else { 0 }
  patience = if line.points == before.points { longest_stall } else { longest_shuffle }
  if resting_ticks >= patience { line.pull_straight() }
}

// Draws the line after the cart, without leaving a corner at each place where the cart has been.
pub fn follow(edit line: Line, cart: Point) -> Bool {
  claim result == is_open(old line.tables, old line.end(), cart)
  claim if result {
    line.end() == cart and is_one_step_on(line, old line)
  } else {
    identical(line, old line)
  }

  if not line.lead_to(cart) { return false }
  if line.points.size > 2 { line.cut_corner(line.points.size - 2) }
  true
}

// A corner can stick here, as the top of this file explains.
fn straighten_with_no_fold(edit line: Line) {
  claim are_wound_alike(line, old line)

  var at = 1
  while at < line.points.size - 1 {
    middle = Point.nearest(between(line, at - 1, at + 1))
    if distance(middle, line.points[at]) < settled {
      line.cut_corner(at)
    } else {
      line.move_corner(at, middle)
    }

    at += 1
  }
}

// No corner is moved right onto the chord between its neighbors.
fn straighten_after_fold(edit line: Line) {
  claim are_wound_alike(line, old line)

  var at = 1
  while at < line.points.size - 1 {
    (before, corner, after) = (line.points[at - 1], line.points[at], line.points[at + 1])
    if F64(cross(corner, before, after).abs()) <= settled * distance(before, after) {
      line.cut_corner(at)
    } else {
      line.move_corner(at, toward(corner, between(line, at - 1, at + 1), settled / 2.0))
    }

    at += 1
  }
}

// No corner moves further than `stride`.
fn take_in(edit line: Line, stride: F64) {
  claim are_wound_alike(line, old line)

  space_corners(edit line, stride)
  hug_tables(edit line, stride)
}

fn space_corners(edit line: Line, stride: F64) {
  claim are_wound_alike(line, old line)

  var at = 1
  while at < line.points.size {
    before = line.points[at - 1]
    if distance(before, line.points[at]) > longest_stretch {
      line.add_corner(at, Point.nearest(between(line, at - 1, at)))
    } else if at + 1 < line.points.size and distance(before, line.points[at + 1]) < shortest_bend {
      jut = between(line, at - 1, at + 1) - line.points[at].vector()
      if jut.length() <= stride { line.cut_corner(at) }
    }

    at += 1
  }
}

fn hug_tables(edit line: Line, stride: F64) {
  claim are_wound_alike(line, old line)

  var radii = List.filled(line.tables.size, first_lap)
  last = line.points.size - 1
  for at in 1..last {
    middle = between(line, at - 1, at + 1)
    var place = middle
    for i, table in line.tables {
      lap = part_of_lap(table, radii[i], line.points[at - 1], line.points[at])
      radii[i] = min(radii[i] + lap * lap_width, widest_lap)
      narrowed = distance(table.center, line.end()) + taper * F64(last - at)
      place = standing_back(place, table.center.vector(), min(radii[i], narrowed))
    }

    corner = Point.nearest(place)
    is_resting = place != middle and distance(corner, line.points[at]) < creep
    if not is_resting { line.move_corner(at, toward(line.points[at], place, stride)) }
  }
}

fn toward(from: Point, place: Vector, stride: F64) -> Point {
  way = place - from.vector()
  Point.nearest(
    if way.length() <= stride { place } else { from.vector() + way * (stride / way.length()) }
  )
}

fn between(line: Line, first: Int, second: Int) -> Vector {
  line.points[first].vector().mix(line.points[second].vector(), 0.5)
}

// The part of a lap that a step takes up, if it's beside the table. This fades with distance, since
// a sharp limit would make the line tremble.
fn part_of_lap(table: Table, radius: F64, a: Point, b: Point) -> F64 {
  gap = (distance(table.center, a) + distance(table.center, b)) / 2.0 - radius
  closeness = (1.0 - gap / lap_width).clamp(0.0, 1.0)
  closeness * distance(a, b) / (tau * radius)
}

pub fn standing_back(place: Vector, center: Vector, radius: F64) -> Vector {
  away = place - center
  if away.length() >= radius { place } else { center + away.normalize_or_zero() * radius }
}
