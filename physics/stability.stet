// Stability control. When the tail steps out, it brakes the outer front wheel, and eases the
// throttle and the other three brakes.

import ./differential { DifferentialSetup }
import ./readings { Reading }
import ./wheels { Wheel, total }

// Stability control begins and peaks at these side slips of the rear tires.
const first_oversteer = 0.5
const full_oversteer = 1.0

// Returns how hard stability control should act, from -1 to 1. It's positive if the tail is sliding
// to the left, which braking the left front wheel pulls straight.
pub fn measure_oversteer(readings: [Reading; 4]) -> F64 {
  (left, right) = (readings[Int(Wheel.rear_left)], readings[Int(Wheel.rear_right)])
  if left.rolling_spin + right.rolling_spin <= 0.0 { return 0.0 }

  slip = (left.side_slip + right.side_slip) / 2.0
  ((slip.abs() - first_oversteer) / (full_oversteer - first_oversteer)).clamp(0.0, 1.0)
    * slip.sign()
}

// Returns the differentials, with the center's lock let go while the pedal torques beat the
// engine's pull. A front wheel that's braked, or steered far off its course, turns slowly. Through
// that lock it would drag the rear ones into a slide, which easing their own brakes can't stop.
pub fn steadied_locks(
  locks: DifferentialSetup,
  readings: [Reading; 4],
  pedals: [F64; 4],
  torque: F64,
) -> DifferentialSetup {
  // It's left alone going backward, and while the rear wheels are too slow to slide. The lock may
  // then be what holds an axle that has no brakes.
  (left, right) = (readings[Int(Wheel.rear_left)], readings[Int(Wheel.rear_right)])
  if left.rolling_spin + right.rolling_spin <= left.best_slip + right.best_slip { return locks }

  is_braking = total(wheel => pedals[Int(wheel)]) > max(torque, 0.0)
  if is_braking { DifferentialSetup { ..locks, center_lock: 0.0 } } else { locks }
}

// Returns the brake pedal that one wheel gets. In oversteer, that moves to the outer front wheel.
pub fn steadied_pedal(wheel: Wheel, pedal: F64, oversteer: F64) -> F64 {
  if oversteer == 0.0 { return pedal }
  is_outer_front = wheel.is_front and wheel.side * oversteer > 0.0
  if is_outer_front { max(pedal, oversteer.abs()) } else { pedal * (1.0 - oversteer.abs()) }
}

// Returns the throttle that the engine gets, which closes as the oversteer grows.
pub fn steadied_throttle(throttle: F64, oversteer: F64) -> F64 {
  if throttle == 0.0 { 0.0 } else { throttle * (1.0 - oversteer.abs()) }
}
