// Anti-lock brakes. They ease the pedal on each wheel that would otherwise slide in the next step.

import ./engine { Drive }
import ./readings { Reading, allowed_slip }
import ./wheels { Wheel, each_wheel, total }

// What the driver's controls ask of one wheel. Torques are in N m.
pub data Demand {
  // From the differential, before the flywheel takes any.
  drive: F64,
  drive_share: F64,
  pedal: F64,
  handbrake: F64,
}

// Returns the wheel's whole brake, if it gets so much of its pedal torque.
pub fn Demand.brake_with(self, part: F64) -> F64 {
  claim identical(result, part + @handbrake)
  claim if 0.0 <= part <= @pedal <= 1e6 and 0.0 <= @handbrake <= 1e6 {
    @handbrake <= result <= @pedal + @handbrake
  }

  part + @handbrake
}

// Returns as much of each wheel's pedal torque as leaves it turning.
pub fn eased_pedals(
  drive: Drive,
  readings: [Reading; 4],
  demands: [Demand; 4],
  wheel_inertia: F64,
  seconds: F64,
) -> [F64; 4] {
  // **Anti-lock.** In every call, each brake is a number, from none to what the pedal asks.
  claim never panics
  claim every at in 0..4 {
    if demands[at].pedal >= 0.0 { 0.0 <= result[at] <= demands[at].pedal }
  }

  if demands.all(demand => demand.pedal == 0.0) { return [0.0; 4] }

  // As in a real car, if the sums ever went wrong, the driver would be left with plain brakes.
  wanted = wanted_pedals(drive, readings, demands, wheel_inertia, seconds)
  each_wheel(wheel => max(wanted[Int(wheel)], 0.0).min_ignoring_nan(demands[Int(wheel)].pedal))
}

// Anti-lock's sums.
fn wanted_pedals(
  drive: Drive,
  readings: [Reading; 4],
  demands: [Demand; 4],
  wheel_inertia: F64,
  seconds: F64,
) -> [F64; 4] {
  // Plain brakes would hide a NaN, so the tests look for one here, in their drives too.
  tested claim if could_come_from_a_car(drive, readings, demands, wheel_inertia, seconds) {
    result.all(torque => torque.is_finite())
  }

  // The flywheel takes torque as the wheels speed up, and gives it back as they slow. In a low gear
  // that's far more than a wheel's own inertia does, and it depends in turn on all four brakes.
  stiffness = wheel_inertia / seconds
  (least, most) = drive.flywheel_limits()
  flywheel = fixed_point(
    taken => drive.inertia / seconds * total(wheel => {
      (reading, demand) = (readings[Int(wheel)], demands[Int(wheel)])
      demand.drive_share
        * (spin_after(wheel, reading, demand.less(taken), stiffness) - reading.spin)
    })
  ).clamp(least, most)

  eased = each_wheel(wheel => {
    eased_pedal(wheel, readings[Int(wheel)], demands[Int(wheel)].less(flywheel), stiffness)
  })

  spins = each_wheel(wheel => {
    spin_after(wheel, readings[Int(wheel)], demands[Int(wheel)].less(flywheel), stiffness)
  })

  holding_the_engine(eased, spins, readings, demands)
}

// These limits are far wider than any car's. They only keep the sums from overflowing.
spec fn could_come_from_a_car(
  drive: Drive,
  readings: [Reading; 4],
  demands: [Demand; 4],
  wheel_inertia: F64,
  seconds: F64,
) -> Bool {
  1e-6 <= seconds <= 1.0
    and 1e-6 <= wheel_inertia <= 1e6
    and are_modest([drive.torque, drive.inertia])
    and readings.all(it => are_modest([
      it.spin,
      it.rolling_spin,
      it.best_slip,
      it.road_torque,
      it.rolling_torque,
    ]))
    and demands.all(it => are_modest([it.drive, it.drive_share, it.pedal, it.handbrake]))
}

spec fn are_modest(numbers: [F64]) -> Bool { numbers.all(number => number.abs() <= 1e20) }

// A wheel that a differential's lock drags doesn't speed up when it's let go. Its share of the
// engine's torque goes to the others, whose brakes may be too weak for it. So this puts back as
// much of the pedal as keeps the four brakes together from doing less work than the engine.
fn holding_the_engine(
  eased: [F64; 4],
  spins: [F64; 4],
  readings: [Reading; 4],
  demands: [Demand; 4],
) -> [F64; 4] {
  torque = total(wheel => demands[Int(wheel)].drive)
  directions = each_wheel(wheel => readings[Int(wheel)].rolling_spin.sign())
  pushes = each_wheel(wheel => directions[Int(wheel)] * torque * demands[Int(wheel)].drive_share)

  // If the driver lets the engine win at one wheel, braking the others harder would only lock them.
  if Wheel.all.any(wheel => pushes[Int(wheel)] > demands[Int(wheel)].pedal) { return eased }

  // A wheel that turns against its travel isn't counted, since it can only slow the car.
  speeds = each_wheel(wheel => max(directions[Int(wheel)] * spins[Int(wheel)], 0.0))
  lacks = each_wheel(wheel => pushes[Int(wheel)] - eased[Int(wheel)])
  lacking_power = total(wheel => lacks[Int(wheel)] * speeds[Int(wheel)])
  if lacking_power <= 0.0 { return eased }

  share = lacking_power / total(wheel => max(lacks[Int(wheel)], 0.0) * speeds[Int(wheel)])
  each_wheel(wheel => eased[Int(wheel)] + share * max(lacks[Int(wheel)], 0.0))
}

// Returns what's left when the flywheel takes a torque from the differential's input.
fn Demand.less(self, taken: F64) -> Demand {
  Demand { ..self, drive: @drive - @drive_share * taken }
}

// The slip that anti-lock allows a wheel that's held back by more than its brake: just short of a
// slide.
const dragged_slip = 0.99

inline fn eased_pedal(wheel: Wheel, reading: Reading, demand: Demand, stiffness: F64) -> F64 {
  // A wheel this slow wouldn't slide even if it locked, and it has to lock to hold the car.
  if reading.rolling_spin.abs() <= reading.best_slip { return demand.pedal }

  // The brake has to cancel a push before it slows the wheel at all. A drag, such as the engine's
  // braking, may use up the slip that's kept in hand, since that makes for a shorter stop.
  direction = reading.rolling_spin.sign()
  push = direction * demand.drive - reading.rolling_torque
  most = min(
    reading.braking_for(allowed_slip(wheel), stiffness) + max(push, 0.0),
    reading.braking_for(dragged_slip, stiffness) + push,
  )

  // If the engine turns the wheel against its travel, it's the brake that lessens the slide. That
  // holds it to the road's speed, so that it doesn't lock, and is still when the car is.
  reversed = reading.road_torque - (reading.rolling_spin + reading.spin) * stiffness
  least = direction * (reversed - demand.drive)
  max(most, least).clamp(0.0, demand.pedal)
}

// Returns a wheel's spin after a step under anti-lock. Brakes can stop it, but not turn it back.
inline fn spin_after(wheel: Wheel, reading: Reading, demand: Demand, stiffness: F64) -> F64 {
  unbraked = reading.spin + (demand.drive - reading.road_torque) / stiffness
  brake = eased_pedal(wheel, reading, demand, stiffness) + demand.handbrake + reading.rolling_torque
  most_lost = brake / stiffness
  unbraked - unbraked.clamp(-most_lost, most_lost)
}

// Enough to find the flywheel's torque to about a millionth of the most that it could be.
const halvings = 20

// Returns the x that f leaves unchanged. f mustn't rise with x, which puts that between 0 and f(0).
fn fixed_point(f: fn(F64) -> F64) -> F64 {
  var x = 0.0, step = f(0.0).abs()
  if step == 0.0 { return 0.0 }

  for _ in 0..halvings {
    step /= 2.0
    x += step.copysign(f(x) - x)
  }

  x
}
