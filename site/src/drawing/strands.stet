// An SVG path merges with itself where it crosses, so the line is drawn as a number of strands.
import ../floor { Point, Vector }

// Cuts the line at some of its corners, so that each strand starts where the one before it ends. A
// strand never turns back on the way that it set out, so it can't cross itself.
pub fn strands_of(points: [Point]) -> List<List<Point>> {
  var strands = List<List<Point>>(), start = 0
  for at in 1..points.size {
    if at == points.size - 1 or not go_same_way(points, start, at) {
      strands.push(points[start..at + 1])
      start = at
    }
  }

  strands
}

// Whether the stretches that start at these two corners are less than a right angle apart.
fn go_same_way(points: [Point], first: Int, second: Int) -> Bool {
  stretch_at(points, first).dot(stretch_at(points, second)) > 0.0
}

fn stretch_at(points: [Point], at: Int) -> Vector { points[at + 1].vector() - points[at].vector() }
