// A path that's been measured, so that things can be placed at a distance along it.
import ./cart { angle_of }
import ./floor { Vector }

pub data Pose { position: Vector, heading: F64 }

pub type Trail { pub readonly points: List<Vector>, distances: List<F64> }
  claim @points.size >= 2 and @distances.size == @points.size

pub fn Trail.new(take points: List<Vector>) -> Trail {
  require points.size >= 2

  var distances: List<F64> = [0.0]
  for i in 1..points.size {
    distances.push(distances[i - 1] + (points[i] - points[i - 1]).length())
  }

  Trail { points, distances }
}

pub fn Trail.length(self) -> F64 { @distances[@distances.size - 1] }

// Beyond either end, the trail carries straight on.
pub fn Trail.pose_at(self, distance: F64) -> Pose {
  next = @distances.partition_point(reached => reached <= distance).clamp(1, @points.size - 1)
  way = (@points[next] - @points[next - 1]).normalize_or_zero()
  Pose {
    position: @points[next - 1] + way * (distance - @distances[next - 1]),
    heading: angle_of(way),
  }
}
