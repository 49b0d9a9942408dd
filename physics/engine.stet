// The engine, and a clutch that works itself, so that the engine never stalls.

import ./units { Torque, rpm_per_spin }

pub type Rpm = F64 where 100.0 <= it <= 50_000.0

pub data EngineSetup {
  idle_rpm: Rpm,
  // Where the slipping clutch holds the engine, in a start at full throttle.
  launch_rpm: Rpm,
  // The limiter cuts in here, and a downshift may not go past it.
  redline_rpm: Rpm,
  // At full throttle, at evenly spaced speeds from idle to the redline.
  torque_curve: List<Torque>,
  // How hard it holds back at the redline with the throttle closed. That fades to nothing at idle.
  braking: Torque,
  // In kg m^2, with the flywheel.
  inertia: F64 where 0.005 <= it <= 50.0,
} where idle_rpm <= launch_rpm < redline_rpm and torque_curve.size >= 2

// Returns the speed that's a share of the way from idle to the redline.
pub fn EngineSetup.rpm_at(self, share: F64) -> F64 {
  @idle_rpm + share * (@redline_rpm - @idle_rpm)
}

// Returns the torque at a speed. Outside the engine's range, that's the torque at the nearer end.
fn EngineSetup.torque(self, rpm: F64, throttle: F64) -> F64 {
  share = ((rpm - @idle_rpm) / (@redline_rpm - @idle_rpm)).clamp(0.0, 1.0)
  place = share * F64(@torque_curve.size - 1)
  below = place.to_int_clamped(0, @torque_curve.size - 2)
  (low, high) = (@torque_curve[below], @torque_curve[below + 1])
  throttle * (low + (high - low) * (place - F64(below))) - (1.0 - throttle) * @braking * share
}

// What the clutch joins the engine to. Each speed is that of the gearbox's input, in rpm.
pub type Clutch = neutral | shifting(F64) | starting_gear(F64) | higher_gear(F64)

// What the engine gives to the gearbox, or the gearbox to the differential.
pub data Drive { torque: F64, inertia: F64, is_slipping: Bool = false }

// Returns the least and the most torque that the flywheel may take. Through a slipping clutch,
// that's from none to all of the engine's, so the wheels never get more than that, or its reverse.
pub fn Drive.flywheel_limits(self) -> (F64, F64) {
  if not @is_slipping { return (-F64.infinity(), F64.infinity()) }
  (min(@torque, 0.0), max(@torque, 0.0))
}

pub const no_drive = Drive { torque: 0.0, inertia: 0.0 }

pub data Engine { setup: EngineSetup, rpm: F64 }

pub fn Engine.step(edit self, throttle: F64, clutch: Clutch, seconds: F64) -> Drive {
  match clutch {
    :neutral => @rev_toward(@setup.rpm_at(throttle), seconds)
    :shifting(input_rpm) => @rev_toward(max(input_rpm, @setup.idle_rpm), seconds)
    :higher_gear(input_rpm) => return @pull(throttle, input_rpm, @setup.idle_rpm, seconds)
    :starting_gear(input_rpm) => {
      bite_rpm = @setup.idle_rpm + throttle * (@setup.launch_rpm - @setup.idle_rpm)
      return @pull(throttle, input_rpm, bite_rpm, seconds)
    }
  }

  no_drive
}

// How long a free engine takes to go from idle to the redline, or back, in seconds.
const rev_time = 0.4

fn Engine.rev_toward(edit self, target: F64, seconds: F64) {
  most = (@setup.redline_rpm - @setup.idle_rpm) * seconds / rev_time
  @rpm = target.clamp(@rpm - most, @rpm + most)
}

// The clutch slips while the gearbox is slower than `bite_rpm`.
fn Engine.pull(edit self, throttle: F64, input_rpm: F64, bite_rpm: F64, seconds: F64) -> Drive {
  is_slipping = input_rpm < bite_rpm
  if is_slipping { @rev_toward(bite_rpm, seconds) } else { @rpm = input_rpm }
  if is_slipping and throttle == 0.0 { return no_drive }

  // Within one step, the engine may neither pull itself past the redline nor brake itself below
  // idle.
  torque_per_rpm = @setup.inertia / seconds / rpm_per_spin
  most = max((@setup.redline_rpm - input_rpm) * torque_per_rpm, -@setup.braking)
  least = if is_slipping { 0.0 } else { (@setup.idle_rpm - input_rpm) * torque_per_rpm }
  Drive {
    torque: @setup.torque(@rpm, throttle).clamp(least, most),
    inertia: @setup.inertia,
    is_slipping,
  }
}
