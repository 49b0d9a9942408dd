const cruising = Reading {
  spin: 50.0,
  rolling_spin: 50.0,
  best_slip: 5.0,
  side_slip: 0.0,
  road_torque: 0.0,
  rolling_torque: 10.0,
}

const full_pedal = Demand { drive: 0.0, drive_share: 0.25, pedal: 1500.0, handbrake: 0.0 }

test "if its sums went wrong, anti-lock would leave the driver with plain brakes" {
  broken = Reading { ..cruising, road_torque: F64.nan() }
  drive = Drive { torque: 0.0, inertia: each(0.0, 20.0) }
  expect anti_lock(drive, [broken; 4], [full_pedal; 4], 1.0, 0.002) == [1500.0; 4]
}
