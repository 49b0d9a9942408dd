// What the driver does, and how hard that acts on the wheels.

import ./gearbox { Shift }
import ./units { Torque }
import ./wheels { Wheel }

// The help that the driver gets. It can change from one tick to the next.
pub data Aids {
  // Chooses among the forward gears, in ticks when the driver asks for no shift.
  automatic: Bool = false,
  // Eases the brake pedal on a wheel that would lock. It leaves the handbrake alone.
  anti_lock: Bool = false,
  // Eases the engine's pull, or its braking, when a driven wheel would slide. It firms up the
  // differentials' locks as it needs them.
  traction: Bool = false,
  // When the tail steps out, this brakes the outer front wheel, and eases the throttle and the
  // other three brakes. It lets go of the center differential's lock under braking. That's little
  // use on wheels that are locked or spinning, so it turns on the two above as well.
  stability: Bool = false,
}

// Returns the aids that act, counting the two that stability control turns on.
pub fn Aids.in_effect(self) -> Aids {
  Aids { ..self, anti_lock: @anti_lock or @stability, traction: @traction or @stability }
}

// The driver's inputs for one tick. All zeros is hands and feet off, with no aids.
pub data Controls {
  // From full right at -1 to full left at 1.
  steering: F64 = 0.0,
  // Each of these is from 0 to 1.
  throttle: F64 = 0.0,
  brake: F64 = 0.0,
  handbrake: F64 = 0.0,
  // Ask for one tick. Holding `up` or `down` shifts again each time the wait is over.
  shift: Shift = :stay,
  aids: Aids = Aids {},
}

pub fn Controls.is_valid(self) -> Bool {
  -1.0 <= @steering <= 1.0
    and 0.0 <= @throttle <= 1.0
    and 0.0 <= @brake <= 1.0
    and 0.0 <= @handbrake <= 1.0
}

pub data ControlSetup {
  // How far the front wheels turn at full lock, in radians.
  steering_lock: F64 where 0.0 <= it <= 1.2,
  // On each wheel, with the pedal down.
  front_brake: Torque,
  rear_brake: Torque,
  // On each rear wheel.
  handbrake: Torque,
}

pub fn ControlSetup.pedal_torque(self, wheel: Wheel, pedal: F64) -> F64 {
  pedal * if wheel.is_front { @front_brake } else { @rear_brake }
}

pub fn ControlSetup.handbrake_torque(self, wheel: Wheel, lever: F64) -> F64 {
  if wheel.is_front { 0.0 } else { lever * @handbrake }
}
