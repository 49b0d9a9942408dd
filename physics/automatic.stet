// Chooses gears for the driver. It only asks, and the gearbox's own rules still decide.

import ./engine { EngineSetup }
import ./gearbox { Gearbox, Pace, Shift }

// Where it shifts up, as shares of the way from idle to the redline, with no urgency and with all.
const gentle_upshift = 0.35
const hard_upshift = 0.95

// It shifts down to a gear that would run below this share of the upshift speed.
const downshift_share = 0.8

// It shifts up only if the road speed alone gives this share of the upshift speed. That's more than
// `downshift_share`, so wheelspin can't cause a shift that's taken back as soon as the tires grip.
const grounded_share = 0.85

// How long the memory of a full pedal takes to fade, in seconds.
const memory_time = 6.0

// Returns how hard the car is being driven, from 0 to 1. It rises with either pedal at once, and
// falls slowly, so that feathering the throttle in a corner doesn't run up through the gears.
pub fn next_urgency(urgency: F64, throttle: F64, brake: F64, seconds: F64) -> F64 {
  max(max(throttle, brake), urgency - seconds / memory_time)
}

// Reverse and neutral are the driver's to choose, and to leave.
pub fn choose(box: Gearbox, motor: EngineSetup, pace: Pace, throttle: F64, urgency: F64) -> Shift {
  if box.gear < 1 or box.wait_left > 0 { return :stay }

  upshift_rpm = motor.rpm_at(gentle_upshift + urgency * (hard_upshift - gentle_upshift))
  fastest = max(pace.driven.abs(), pace.road)
  for lower in 1..box.gear {
    is_wanted = box.setup.rpm(lower, fastest) < upshift_rpm * downshift_share
    if is_wanted and box.setup.is_safe(lower, pace, motor.redline_rpm) { return :into(lower) }
  }

  // Lifting off for a corner holds the gear, unless a hill takes the engine near the redline.
  leave_rpm = if throttle > 0.0 { upshift_rpm } else { motor.rpm_at(hard_upshift) }
  is_wound_out = box.setup.rpm(box.gear, pace.driven) > leave_rpm
    and box.setup.rpm(box.gear, pace.road) > leave_rpm * grounded_share
  if is_wound_out and box.gear < box.setup.ratios.size { :up } else { :stay }
}
