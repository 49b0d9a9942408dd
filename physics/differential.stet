// Shares the gearbox's torque among the wheels.

import ./units { Share, Torque }
import ./wheels { Wheel, total }

// A lock is the most torque that a differential moves from its faster side to its slower one. Zero
// is an open differential.
pub data DifferentialSetup {
  // 1 is front-wheel drive, 0 is rear-wheel drive, and anything between drives all four.
  front_share: Share,
  front_lock: Torque,
  rear_lock: Torque,
  center_lock: Torque,
}

// Returns a wheel's share of the torque, before the locks move any.
pub fn DifferentialSetup.share(self, wheel: Wheel) -> F64 {
  (if wheel.is_front { @front_share } else { 1.0 - @front_share }) / 2.0
}

// Averages a number for each wheel by the wheels' shares of the torque. For their spins, that's the
// spin that the gearbox sees.
pub fn DifferentialSetup.driven_mean(self, numbers: [F64; 4]) -> F64 {
  total(wheel => @share(wheel) * numbers[Int(wheel)])
}

// The torque that each lock moves, in N m: from the front axle to the rear, and from left to right.
pub data Transfers { center: F64 = 0.0, front: F64 = 0.0, rear: F64 = 0.0 }

// Returns what the locks move, if the wheels have these speeds with `moved` already counted. They
// may be spins or tread speeds, and `stiffness` is the torque that changes one of them by 1 in a
// step. A lock adds no more than would even out its two sides, so it can't make them shake.
pub fn DifferentialSetup.transfers(
  self,
  speeds: [F64; 4],
  stiffness: F64,
  moved: Transfers = Transfers {},
) -> Transfers {
  require 0.0 <= stiffness <= 1e9
  require speeds[0].abs() <= 1e15,
    speeds[1].abs() <= 1e15,
    speeds[2].abs() <= 1e15,
    speeds[3].abs() <= 1e15

  claim if moved == Transfers {} and speeds.all(speed => speed == 0.0) { result == Transfers {} }

  front_lead = ((speeds[0] + speeds[1]) - (speeds[2] + speeds[3])) / 2.0
  Transfers {
    center: (moved.center + front_lead * stiffness).clamp(-@center_lock, @center_lock),
    front: (moved.front + (speeds[0] - speeds[1]) / 2.0 * stiffness).clamp(
      -@front_lock,
      @front_lock,
    ),
    rear: (moved.rear + (speeds[2] - speeds[3]) / 2.0 * stiffness).clamp(-@rear_lock, @rear_lock),
  }
}

// Returns each wheel's torque.
pub fn DifferentialSetup.split(self, torque: F64, moved: Transfers) -> [F64; 4] {
  require torque.abs() <= 1e8
  require moved.center.abs() <= @center_lock,
    moved.front.abs() <= @front_lock,
    moved.rear.abs() <= @rear_lock

  // **Nothing from nowhere.**
  claim (result[0] + result[1] + result[2] + result[3] - torque).abs() <= 1e-6
  claim if torque == 0.0 and moved == Transfers {} { result.all(each => each == 0.0) }

  front = torque * @front_share - moved.center
  rear = torque - front
  [
    front / 2.0 - moved.front,
    front / 2.0 + moved.front,
    rear / 2.0 - moved.rear,
    rear / 2.0 + moved.rear,
  ]
}
