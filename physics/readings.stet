// What all the driving aids go by: how each wheel is turning, and how far they let it slip.

import ./wheels { Wheel }

// What the aids know of one wheel. Spins are in rad/s.
pub data Reading {
  spin: F64,
  // The spin at which it would roll with no slip.
  rolling_spin: F64,
  // How far from that it grips best.
  best_slip: F64,
  // How fast it slides to the left, as a multiple of the speed at which it grips best.
  side_slip: F64,
  // What the ground held it back by in the last step, in N m.
  road_torque: F64,
  // About the most that the ground could, with a quarter of the car's weight on it.
  grip_torque: F64,
  // Its rolling resistance, in N m.
  rolling_torque: F64,
}

// Returns the torque that would bring a wheel to a slip in one step. The slip is a multiple of the
// best one, and `stiffness` is the torque that changes the wheel's spin by 1 rad/s in that time.
fn Reading.torque_for(self, slip: F64, stiffness: F64) -> F64 {
  @road_torque + (@rolling_spin + slip * @best_slip - @spin) * stiffness
}

// Returns the torque against its travel that would bring a wheel to a slip in one step.
pub fn Reading.braking_for(self, slip: F64, stiffness: F64) -> F64 {
  direction = @rolling_spin.sign()
  -direction * @torque_for(-direction * slip, stiffness)
}

// The slip that the aids allow. The rear tires keep more in hand, since they hold the car straight.
pub fn allowed_slip(wheel: Wheel) -> F64 {
  if wheel.is_front { 0.9 } else { 0.6 }
}
