// The engine, the gearbox and the differential, joined together.

import ./automatic
import ./controls { Controls }
import ./differential { DifferentialSetup }
import ./engine { Clutch, Drive, Engine, EngineSetup }
import ./gearbox { Gearbox, GearboxSetup, Pace, ShiftResult, Ticks, is_downshift, neutral_gear }

pub data Drivetrain {
  engine: Engine,
  gearbox: Gearbox,
  differential: DifferentialSetup,
  // For how many ticks the clutch stays open, counting this one.
  clutch_left: Ticks,
  // How hard the automatic takes the car to be driven.
  urgency: F64 = 0.0,
}

pub fn Drivetrain.new(
  motor: EngineSetup,
  gears: GearboxSetup,
  split: DifferentialSetup,
  pace: Pace,
) -> Drivetrain {
  box = Gearbox.new(gears, pace, motor.redline_rpm)
  rpm = max(gears.rpm(box.gear, pace.driven), motor.idle_rpm)
  Drivetrain {
    engine: Engine { setup: motor, rpm },
    gearbox: box,
    differential: split,
    clutch_left: 0,
  }
}

// Whether a save may have this. The types already see to the setup's ranges and the gear.
pub fn Drivetrain.is_loadable(self) -> Bool {
  @gearbox.wait_left <= @gearbox.setup.wait_ticks
    and @clutch_left <= @gearbox.setup.clutch_ticks
    and @engine.rpm.is_finite()
    and 0.0 <= @urgency <= 1.0
}

// Call this once at the start of every tick.
pub fn Drivetrain.shift(edit self, controls: Controls, pace: Pace, seconds: F64) -> ShiftResult {
  // **Overspeed.**
  claim if is_downshift(old @gearbox.gear, @gearbox.gear) {
    (old @gearbox.setup).is_safe(@gearbox.gear, pace, old @engine.setup.redline_rpm)
  }

  @urgency = automatic.next_urgency(@urgency, controls.throttle, controls.brake, seconds)
  shift = if controls.aids.automatic and controls.shift is :stay {
    automatic.choose(@gearbox, @engine.setup, pace, controls.throttle, @urgency)
  } else {
    controls.shift
  }

  outcome = @gearbox.tick(shift, pace, @engine.setup.redline_rpm)
  @clutch_left = if outcome is :shifted {
    @gearbox.setup.clutch_ticks
  } else {
    max(@clutch_left - 1, 0)
  }

  outcome
}

// Runs the engine for one step, and returns what reaches the differential.
pub fn Drivetrain.step(edit self, throttle: F64, spins: [F64; 4], seconds: F64) -> Drive {
  // **Rest.** The engine doesn't creep.
  claim if throttle == 0.0 and spins.all(spin => spin == 0.0) { result.torque == 0.0 }

  drive = @engine.step(throttle, @clutch(spins), seconds)
  ratio = @gearbox.setup.ratio(@gearbox.gear)
  Drive { ..drive, torque: drive.torque * ratio, inertia: drive.inertia * ratio * ratio }
}

fn Drivetrain.clutch(self, spins: [F64; 4]) -> Clutch {
  if @gearbox.gear == neutral_gear { return :neutral }
  rpm = @gearbox.setup.rpm(@gearbox.gear, @differential.driven_mean(spins))
  if @clutch_left > 0 { return :shifting(rpm) }
  if @gearbox.gear > 1 { :higher_gear(rpm) } else { :starting_gear(rpm) }
}
