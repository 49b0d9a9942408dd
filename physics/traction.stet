// Traction control. It looks one step ahead, and counts every torque that a wheel will meet. Any
// that it left out would cost the wheel some slip, and more of it the longer a step is.

import ./differential { DifferentialSetup }
import ./engine { Drive }
import ./readings { Reading, allowed_slip }
import ./wheels { Wheel, each_wheel, total }

// What lies ahead of a wheel, or of all those that a differential drives. Both are in N m, counted
// the way that the engine pushes.
data Outlook {
  // The torque that would take it from rest to the spin that it'll have if it gets no drive.
  coasting: F64,
  // The drive that brings a wheel to its allowed slip.
  most: F64,
}

// Returns as much of the engine's torque as no driven wheel slips too far on. That goes for its
// braking too, which is enough to slide the wheels on ice.
//
// `gains` are how much faster each wheel has to spin after the step, just to keep up with the
// ground, and `brakes` are the torques that are asked of them.
pub inline fn limit_drive(
  drive: Drive,
  locks: DifferentialSetup,
  readings: [Reading; 4],
  gains: [F64; 4],
  brakes: [F64; 4],
  wheel_inertia: F64,
  seconds: F64,
) -> F64 {
  way = drive.torque.sign()
  (stiffness, flywheel_stiffness) = (wheel_inertia / seconds, drive.inertia / seconds)
  (least, most) = drive.flywheel_limits()
  keeping_up = flywheel_stiffness * total(wheel => locks.share(wheel) * gains[Int(wheel)])
  wheels = each_wheel(wheel => {
    (reading, gain, share) = (readings[Int(wheel)], gains[Int(wheel)], locks.share(wheel))
    lag = reading.rolling_spin + way * allowed_slip(wheel) * reading.best_slip - reading.spin
    friction = brakes[Int(wheel)] + reading.rolling_torque
    held = reading.road_torque + friction.copysign(reading.spin + lag + gain)

    // The flywheel keeps up with the car, and with this wheel as it closes its lag. To count on the
    // others closing theirs would overshoot, since a tire that grips won't let them.
    taken = (keeping_up + flywheel_stiffness * share * lag).clamp(least, most)
    Outlook {
      coasting: way * (reading.spin * stiffness - held - share * keeping_up.clamp(least, most)),
      most: way * ((lag + gain) * stiffness + held + share * taken),
    }
  })

  front = joined(wheels[0], wheels[1], 0.5, locks.front_lock)
  rear = joined(wheels[2], wheels[3], 0.5, locks.rear_lock)
  way
    * joined(front, rear, locks.front_share, locks.center_lock).most.clamp(0.0, drive.torque.abs())
}

// Returns a differential's two sides as one. The first has `share` of its input.
fn joined(first: Outlook, second: Outlook, share: F64, lock: F64) -> Outlook {
  lead = first.coasting - second.coasting
  Outlook {
    coasting: first.coasting + second.coasting,
    most: min(
      most_input(first.most, lead, share, lock),
      most_input(second.most, -lead, 1.0 - share, lock),
    ),
  }
}

// Returns the input that gives one side its `most`. While the lock can keep the two sides even,
// that side gets half of the input less its `lead`. Otherwise it gets its share, give or take the
// whole lock. A side that has no share sets no limit.
fn most_input(most: F64, lead: F64, share: F64, lock: F64) -> F64 {
  if share == 0.0 { return F64.infinity() }
  (2.0 * most + lead).clamp((most - lock) / share, (most + lock) / share)
}
