// The car's body: where its wheels are, how its weight falls on them, and how their forces move it.

import vectors { vec2 }
import ./motion { Twist }
import ./units { Share, Vector }
import ./wheels { Wheel, total }

// Any mass that a body may have, in kg. `BodySetup.mass` spells out the same range, since that's
// how saved/ records it, and stet takes a change to `Mass` there for one that could break old
// saves.
pub type Mass = F64 where 50.0 <= it <= 100_000.0

pub data BodySetup {
  // In kg.
  mass: F64 where 50.0 <= it <= 100_000.0,
  // In meters. The body is as hard to turn as its mass would be at this distance from its center.
  gyration_radius: F64 where 0.2 <= it <= 10.0,
  // From the front axle to the rear one, in meters.
  wheelbase: F64 where 0.5 <= it <= 20.0,
  // From the left wheels to the right ones, in meters.
  track: F64 where 0.5 <= it <= 5.0,
  // The height of the center of mass, in meters.
  center_height: F64 where 0.0 <= it <= 5.0,
  // The front axle's share of the weight at rest.
  front_weight: Share,
  // The front axle's share of the weight that shifts in a corner. More gives more understeer.
  front_roll: Share,
  // The drag coefficient times the frontal area, in square meters.
  drag_area: F64 where 0.0 <= it <= 20.0,
}

// Returns where a wheel is from the center of mass.
pub fn BodySetup.offset(self, wheel: Wheel) -> Vector {
  ahead = if wheel.is_front { 1.0 - @front_weight } else { -@front_weight }
  vec2(ahead * @wheelbase, wheel.side * @track / 2.0)
}

// Returns the load on each wheel, when the tires together push the car by `push`. A wheel can lift,
// but the car never tips over.
pub fn BodySetup.loads(self, weight: F64, push: Vector) -> [F64; 4] {
  require 0.0 <= weight <= 1e6, push.x.abs() <= 1e9, push.y.abs() <= 1e9

  // **Nothing from nowhere.**
  claim result[0] >= 0.0 and result[1] >= 0.0 and result[2] >= 0.0 and result[3] >= 0.0
  claim (result[0] + result[1] + result[2] + result[3] - weight).abs() <= 1e-6

  pitch = push.x * @center_height / @wheelbase
  roll = push.y * @center_height / @track
  front = (weight * @front_weight - pitch).clamp(0.0, weight)
  (front_left, front_right) = lean(front, roll * @front_roll)
  (rear_left, rear_right) = lean(weight - front, roll * (1.0 - @front_roll))
  [front_left, front_right, rear_left, rear_right]
}

// Divides an axle's load, with as much of `shift` moved from left to right as there is to move.
fn lean(load: F64, shift: F64) -> (F64, F64) {
  half = load / 2.0
  moved = shift.clamp(-half, half)
  (half - moved, half + moved)
}

// What the four tires do to the body together, in its own frame.
pub data Push {
  force: Vector,
  // About the center of mass, in N m.
  moment: F64,
}

pub inline fn Push.of(forces: [Vector; 4], offset_of: fn(Wheel) -> Vector) -> Push {
  Push {
    force: vec2(total(wheel => forces[Int(wheel)].x), total(wheel => forces[Int(wheel)].y)),
    moment: total(wheel => offset_of(wheel).cross(forces[Int(wheel)])),
  }
}

// What the body gains in one step: the speed from a newton, and the yaw rate from a newton meter.
pub data Give { speed: F64, yaw_rate: F64 }

pub inline fn BodySetup.give(self, seconds: F64) -> Give {
  speed = seconds / @mass
  Give { speed, yaw_rate: speed / (@gyration_radius * @gyration_radius) }
}

// Returns the change that a push makes to the body's movement.
pub inline fn Give.under(self, push: Push) -> Twist {
  Twist { velocity: push.force * @speed, yaw_rate: push.moment * @yaw_rate }
}
