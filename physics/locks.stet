// The differentials' locks during one step, in which they're either soft or firm.
//
// A soft lock acts once, on the spins that the step starts with. So it waits for one side to run
// ahead, and in a long step that takes more slip than a tire on ice has. A firm one goes on evening
// out its sides as the solver finds the wheels' speeds, so it acts alike at any tick rate.

import ./differential { DifferentialSetup, Transfers }
import ./engine { Drive }
import ./readings { Reading }
import ./wheels { Wheel, each_wheel }

pub data Locks {
  setup: DifferentialSetup,
  is_firm: Bool,
  // What the wheels' drives have in them so far.
  moved: Transfers,
  wheel_radius: F64,
}

// Open differentials, for a body that has no drivetrain.
pub const no_locks = Locks {
  setup: DifferentialSetup { front_share: 0.5, front_lock: 0.0, rear_lock: 0.0, center_lock: 0.0 },
  is_firm: false,
  moved: Transfers {},
  wheel_radius: 1.0,
}

// Whether traction control needs the locks firm. It does as the car pulls away, and whenever the
// engine drives a tire with over half of its grip. A gentle cruise is left alone.
pub fn need_to_be_firm(
  drive: Drive,
  setup: DifferentialSetup,
  readings: [Reading; 4],
  brakes: [F64; 4],
) -> Bool {
  // Brakes that beat the engine have to stop the car, and a very strong lock that's firm can keep
  // it rocking when it has all but stopped.
  if Wheel.all.all(wheel => setup.share(wheel) * drive.torque.abs() <= brakes[Int(wheel)]) {
    return false
  }

  drive.is_slipping or Wheel.all.any(wheel => {
    reading = readings[Int(wheel)]
    setup.share(wheel) * drive.torque * reading.spin.sign() > reading.grip_torque / 2.0
  })
}

// A step at the fastest tick rate, in seconds. A firm lock starts every step as stiff as a soft one
// is in this one.
const shortest_step = 1e-4

pub inline fn Locks.new(
  setup: DifferentialSetup,
  is_firm: Bool,
  spins: [F64; 4],
  wheel_inertia: F64,
  wheel_radius: F64,
  seconds: F64,
) -> Locks {
  stiffness = wheel_inertia / if is_firm { shortest_step } else { seconds }
  Locks { setup, is_firm, moved: setup.transfers(spins, stiffness), wheel_radius }
}

// Returns each wheel's torque.
pub inline fn Locks.split(self, torque: F64) -> [F64; 4] { @setup.split(torque, @moved) }

// Evens out the tread speeds that one of the solver's passes found. A newton on a tread changes its
// speed by `tread_give`. Returns the speed that this adds to each, or none if no more torque moved.
pub inline fn Locks.tighten(edit self, tread_speeds: [F64; 4], tread_give: F64) -> [F64; 4]? {
  // A tread's speed changes by this much for each N m.
  give = tread_give / @wheel_radius
  moved = @setup.transfers(tread_speeds, 1.0 / give, @moved)
  if moved == @moved { return none }

  before = @split(0.0)
  @moved = moved
  after = @split(0.0)
  each_wheel(wheel => (after[Int(wheel)] - before[Int(wheel)]) * give)
}
