// The dumpling cart. It's heavy, and it rides on four casters, which have to swivel round before
// they'll roll in a new direction. Speeds are in millimeters a second, and angles in radians.
import math { pi, tau }
import vectors { vec2 }
import ./floor { Table, Vector, depth, half_width, table_radius }

pub const radius = 420.0

const push_strength = 7200.0
const rolling_drag = 1.9

// Casters that point across the cart's way scrub against the floor.
const scrubbing_drag = 4.5

// This is what brings a coasting cart to a full stop.
const friction = 500.0
const bounciness = 0.3

// Where each caster is mounted, if the cart faces right.
pub const mounts: List<Vector> = [
  vec2(270.0, -290.0),
  vec2(270.0, 290.0),
  vec2(-270.0, -290.0),
  vec2(-270.0, 290.0),
]

pub data Cart {
  position: Vector,
  velocity: Vector = vec2(0.0, 0.0),
  heading: F64,
  spin: F64 = 0.0,
  // The way that each caster rolls, measured in the room and not on the cart.
  casters: [F64; 4],
}

pub fn Cart.new(position: Vector, heading: F64) -> Cart {
  Cart { position, heading, casters: [heading; 4] }
}

pub fn direction(angle: F64) -> Vector { vec2(angle.cos(), angle.sin()) }
pub fn angle_of(vector: Vector) -> F64 { vector.y.atan2(vector.x) }

// The shortest turn from one angle to another.
fn turn_between(from: F64, to: F64) -> F64 { (to - from + pi).floor_mod(tau) - pi }

// A push has its full strength at a length of 1.
pub fn Cart.roll(edit self, push: Vector, seconds: F64) {
  @velocity += push * (push_strength * seconds / max(push.length(), 1.0))
  speed = @velocity.length()
  slowing = friction + speed * (rolling_drag + scrubbing_drag * @scrub())
  @velocity = @velocity.normalize_or_zero() * max(speed - slowing * seconds, 0.0)
  @position += @velocity * seconds
  @swing(seconds)
  @swivel_casters(seconds)
}

// How far the casters point across the cart's way, from 0 to 1.
fn Cart.scrub(self) -> F64 {
  way = angle_of(@velocity)
  math.sum_of(@casters, caster => min(turn_between(caster, way).abs(), 1.0)) / 4.0
}

// The body swings round after the wheels, and overshoots a little.
fn Cart.swing(edit self, seconds: F64) {
  pull = turn_between(@heading, angle_of(@velocity)) * @velocity.length() / 160.0
  @spin += (pull - @spin * 5.0) * seconds
  @heading += @spin * seconds
}

// A caster turns toward the way that its own corner of the cart is moving.
fn Cart.swivel_casters(edit self, seconds: F64) {
  for i, mount in mounts {
    motion = @velocity + mount.rotate(direction(@heading)).perpendicular() * @spin
    share = min(motion.length() * seconds / 130.0, 1.0)
    @casters[i] += turn_between(@casters[i], angle_of(motion)) * share
  }
}

// Keeps the cart outside a circle, and returns the speed at which it hit that.
pub fn Cart.bounce_off(edit self, center: Vector, other_radius: F64) -> F64 {
  away = @position - center
  @rebound(away.normalize() else vec2(0.0, -1.0), radius + other_radius - away.length())
}

// Returns the speed of the hardest hit.
pub fn Cart.bounce_off_room(edit self, tables: [Table]) -> F64 {
  var hit = 0.0
  for table in tables {
    hit = max(hit, @bounce_off(table.center.vector(), F64(table_radius)))
  }

  hit = max(
    hit,
    @rebound(vec2(-@position.x.sign(), 0.0), @position.x.abs() + radius - F64(half_width)),
  )
  hit = max(hit, @rebound(vec2(0.0, 1.0), radius - @position.y))
  max(hit, @rebound(vec2(0.0, -1.0), @position.y + radius - F64(depth)))
}

// Stops the cart from getting any further along `way` than it was at `from`.
pub fn Cart.hold_back(edit self, from: Vector, way: Vector) {
  _ = @rebound(-way, (@position - from).dot(way))
}

fn Cart.rebound(edit self, outward: Vector, overlap: F64) -> F64 {
  if overlap <= 0.0 { return 0.0 }
  hit = max(-@velocity.dot(outward), 0.0)
  @position += outward * overlap
  @velocity += outward * (hit * (1.0 + bounciness))
  hit
}
