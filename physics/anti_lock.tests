import random { Rng }

const cruising = Reading {
  spin: 50.0,
  rolling_spin: 50.0,
  best_slip: 5.0,
  side_slip: 0.0,
  road_torque: 0.0,
  grip_torque: 1000.0,
  rolling_torque: 10.0,
}

const full_pedal = Demand { drive: 0.0, drive_share: 0.25, pedal: 1500.0, handbrake: 0.0 }

test "if its sums went wrong, anti-lock would leave the driver with plain brakes" {
  broken = Reading { ..cruising, road_torque: F64.nan() }
  drive = Drive { torque: 0.0, inertia: each(0.0, 20.0) }
  expect eased_pedals(drive, [broken; 4], [full_pedal; 4], 1.0, 0.002) == [1500.0; 4]
}

// Zeros and ties are common here, since those are what make a NaN.
fn any_size(edit rng: Rng) -> F64 {
  [0.0, 0.0, 1.0, 1e-300, 1e15, 100.0 * rng.float(), 5000.0 * rng.float()][rng.below(7)]
}

fn any_number(edit rng: Rng) -> F64 { any_size(edit rng) * [1.0, -1.0][rng.below(2)] }

test "anti-lock's sums give a number for every wheel" (seed: Int) {
  var rng = random.new(seed)
  drive = Drive {
    torque: any_number(edit rng),
    inertia: any_size(edit rng),
    is_slipping: each(false, true),
  }

  readings = each_wheel(_ => Reading {
    spin: any_number(edit rng),
    rolling_spin: any_number(edit rng),
    best_slip: 0.01 + any_size(edit rng),
    side_slip: any_number(edit rng),
    road_torque: any_number(edit rng),
    grip_torque: any_size(edit rng),
    rolling_torque: any_size(edit rng),
  })

  front_share = [0.0, 1.0, rng.float()][rng.below(3)]
  demands = each_wheel(wheel => Demand {
    drive: any_number(edit rng),
    drive_share: (if wheel.is_front { front_share } else { 1.0 - front_share }) / 2.0,
    pedal: any_size(edit rng),
    handbrake: any_size(edit rng),
  })

  wanted = wanted_pedals(drive, readings, demands, each(0.01, 500.0), each(1e-4, 1.0 / 480.0))
  expect wanted.all(torque => torque.is_finite())
}
