import math { pi }
import vectors { vec2 }

test "places are measured round corners, and on past the end" {
  trail = Trail([vec2(0.0, 0.0), vec2(32.0, 0.0), vec2(32.0, 0.0), vec2(32.0, 64.0)])
  expect trail.length() == 96.0
  expect trail.pose_at(10.0) == Pose { position: vec2(10.0, 0.0), heading: 0.0 }
  expect trail.pose_at(42.0) == Pose { position: vec2(32.0, 10.0), heading: pi / 2.0 }
  expect trail.pose_at(132.0).position == vec2(32.0, 100.0)
}
