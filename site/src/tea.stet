// The tea cart, which leads a line of its own round and round the aisles, and stops for nobody.
import ./floor { Point, Vector }
import ./trail { Pose, Trail }

pub const cart_radius = 340.0
pub const drinker_radius = 180.0

const speed = 1250.0
const first_gap = 620.0

// This is too narrow for the dumpling cart to slip through.
const gap = 440.0

pub type TeaRound { pub readonly route: Trail, drinkers: Size }

pub fn TeaRound.new(corners: [Point], drinkers: Size) -> TeaRound {
  var points = corners.map(corner => corner.vector())
  for _ in 0..4 { points = rounded(points) }
  TeaRound { route: Trail(points + [points[0]]), drinkers }
}

// Trims each corner of a closed path.
fn rounded(points: [Vector]) -> List<Vector> {
  var trimmed = List<Vector>()
  for i, from in points {
    to = points[(i + 1) % points.size]
    share = min(0.25, 700.0 / (to - from).length())
    trimmed.extend([from.mix(to, share), to.mix(from, share)])
  }

  trimmed
}

pub fn TeaRound.cart_at(self, seconds: F64) -> Pose { @pose_behind(seconds, 0.0) }

pub fn TeaRound.drinkers_at(self, seconds: F64) -> List<Pose> {
  List.filled_by(@drinkers, i => @pose_behind(seconds, first_gap + gap * F64(i)))
}

fn TeaRound.pose_behind(self, seconds: F64, distance: F64) -> Pose {
  @route.pose_at((seconds * speed - distance).floor_mod(@route.length()))
}
