// Where a car is, and how it moves.

import math { pi, tau }
import vectors { vec2 }
import ./units { Vector }

// The place and movement of a car's center of mass, on the map.
pub data Motion {
  // In meters. A game may give from -1e9 to 1e9 for each part of this, and for the heading.
  position: Vector,
  // In radians, anticlockwise from the map's x axis. Moving keeps it between -pi and pi.
  heading: F64,
  // In m/s. A game may give from -1,000 to 1,000 for each part.
  velocity: Vector,
  // In radians a second, anticlockwise. A game may give from -100 to 100.
  yaw_rate: F64,
}

// A body's movement in its own frame, or a change in that.
pub data Twist { velocity: Vector, yaw_rate: F64 }

pub Twist is vector

pub fn Twist.velocity_at(self, offset: Vector) -> Vector {
  @velocity + offset.perpendicular() * @yaw_rate
}

// The larger of its speed, in m/s, and its yaw rate, in rad/s.
pub fn Twist.size(self) -> F64 { max(@velocity.length(), @yaw_rate.abs()) }

// Returns a vector as it's seen by something that faces along the unit vector `facing`.
pub fn seen_from(facing: Vector, vector: Vector) -> Vector {
  vec2(facing.dot(vector), facing.cross(vector))
}

pub inline fn Motion.facing(self) -> Vector { vec2(@heading.cos(), @heading.sin()) }

pub fn Motion.twist(self) -> Twist {
  Twist { velocity: seen_from(@facing(), @velocity), yaw_rate: @yaw_rate }
}

pub fn Motion.is_still(self) -> Bool {
  @velocity.x == 0.0 and @velocity.y == 0.0 and @yaw_rate == 0.0
}

// Takes on a new movement, and follows it for a short time.
pub fn Motion.advance(edit self, twist: Twist, seconds: F64) {
  @velocity = twist.velocity.rotate(@facing())
  @yaw_rate = twist.yaw_rate
  if @is_still() { return }

  @position += @velocity * seconds
  @heading += @yaw_rate * seconds
  if @heading.abs() > pi { @heading -= (@heading / tau).round() * tau }
}

// Whether a game may put a car in this state.
pub fn Motion.is_valid(self) -> Bool {
  @position.x.abs() <= 1e9
    and @position.y.abs() <= 1e9
    and @heading.abs() <= 1e9
    and @velocity.x.abs() <= 1000.0
    and @velocity.y.abs() <= 1000.0
    and @yaw_rate.abs() <= 100.0
}

// Whether a save may have this. A hill can take a car far past what a game may set, though a fall
// with no drag takes three years to reach this speed. Nothing takes a heading past its range.
pub fn Motion.is_loadable(self) -> Bool {
  @position.is_finite()
    and @heading.abs() <= 1e9
    and @velocity.x.abs() <= 1e9
    and @velocity.y.abs() <= 1e9
    and @yaw_rate.abs() <= 1e9
}
