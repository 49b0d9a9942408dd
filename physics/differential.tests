fn open(front_share: Share) -> DifferentialSetup {
  DifferentialSetup { front_share, front_lock: 0.0, rear_lock: 0.0, center_lock: 0.0 }
}

const uneven = [50.0, 10.0, 10.0, 14.0]

fn DifferentialSetup.split_unevenly(self, torque: F64) -> [F64; 4] {
  @split(torque, @transfers(uneven, 100.0))
}

test "open differentials share the torque as they're set, whatever the wheels do" {
  expect open(1.0).split_unevenly(800.0) == [400.0, 400.0, 0.0, 0.0]
  expect open(0.0).split_unevenly(-800.0) == [0.0, 0.0, -400.0, -400.0]
  expect open(0.25).split_unevenly(800.0) == [100.0, 100.0, 300.0, 300.0]
}

test "the gearbox sees the driven wheels' mean spin" {
  expect [1.0, 0.0, 0.25].map(share => open(Share(share)).driven_mean(uneven)) == [30.0, 12.0, 16.5]
}

test "a lock moves torque to the slower side, up to its limit" {
  axles = DifferentialSetup { ..open(0.5), front_lock: 150.0, rear_lock: 50.0 }
  expect axles.split_unevenly(800.0) == [50.0, 350.0, 250.0, 150.0]
  center = DifferentialSetup { ..open(0.5), center_lock: 300.0 }
  expect center.split_unevenly(800.0) == [50.0, 50.0, 350.0, 350.0]
}

test "strong locks even out the wheels in one step, and no more" {
  locked = DifferentialSetup {
    front_share: 0.5,
    front_lock: 9000.0,
    rear_lock: 9000.0,
    center_lock: 9000.0,
  }

  for at, torque in locked.split_unevenly(0.0) { expect uneven[at] + torque / 100.0 == 21.0 }
}
