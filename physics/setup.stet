// All that makes one car differ from another, and cars to start from.

import bytes { Bytes }
import ./body { BodySetup }
import ./chassis { WheelSetup }
import ./controls { ControlSetup }
import ./differential { DifferentialSetup }
import ./engine { EngineSetup }
import ./gearbox { GearboxSetup }

pub type TickRate = Int where 1 <= it <= 10_000

pub data Setup {
  // How often the game calls `tick`.
  ticks_per_second: TickRate,
  body: BodySetup,
  wheels: WheelSetup,
  controls: ControlSetup,
  engine: EngineSetup,
  gearbox: GearboxSetup,
  differential: DifferentialSetup,
}

Setup is Bytes

// Compares bit for bit, where `==` would take -0.0 for 0.0.
pub fn Setup.is_same_as(self, other: Setup) -> Bool {
  claim result == identical(self, other)

  (ours, theirs) = (bytes.encode(self), bytes.encode(other))

  // Equal bytes mean the same setup, since a setup reads back from its bytes.
  prove bytes.try_decode<Setup>(ours) is some(back) and identical(back, self)
  ours == theirs
}

// A low, powerful car with rear-wheel drive.
export const coupe = Setup {
  ticks_per_second: 60,
  body: BodySetup {
    mass: 1350.0,
    gyration_radius: 1.25,
    wheelbase: 2.6,
    track: 1.55,
    center_height: 0.45,
    front_weight: 0.52,
    front_roll: 0.6,
    drag_area: 0.65,
  },
  wheels: WheelSetup { radius: 0.32, inertia: 1.2, front_compound: 1.0, rear_compound: 1.1 },
  controls: ControlSetup {
    steering_lock: 0.6,
    front_brake: 2200.0,
    rear_brake: 900.0,
    handbrake: 2000.0,
  },
  engine: EngineSetup {
    idle_rpm: 900.0,
    launch_rpm: 3500.0,
    redline_rpm: 7200.0,
    torque_curve: [200.0, 300.0, 360.0, 390.0, 380.0, 320.0],
    braking: 70.0,
    inertia: 0.18,
  },
  gearbox: GearboxSetup {
    ratios: [3.4, 2.2, 1.6, 1.25, 1.0, 0.85],
    reverse_ratio: 3.2,
    final_drive: 3.6,
    wait_ticks: 20,
    clutch_ticks: 9,
  },
  differential: DifferentialSetup {
    front_share: 0.0,
    front_lock: 0.0,
    rear_lock: 150.0,
    center_lock: 0.0,
  },
}

// A light, forgiving car with front-wheel drive, which runs wide under power.
export const hatchback = Setup {
  ticks_per_second: 60,
  body: BodySetup {
    mass: 1100.0,
    gyration_radius: 1.2,
    wheelbase: 2.5,
    track: 1.48,
    center_height: 0.52,
    front_weight: 0.62,
    front_roll: 0.55,
    drag_area: 0.72,
  },
  wheels: WheelSetup { radius: 0.3, inertia: 0.9, front_compound: 0.95, rear_compound: 1.05 },
  controls: ControlSetup {
    steering_lock: 0.65,
    front_brake: 1700.0,
    rear_brake: 450.0,
    handbrake: 1200.0,
  },
  engine: EngineSetup {
    idle_rpm: 800.0,
    launch_rpm: 3000.0,
    redline_rpm: 6500.0,
    torque_curve: [100.0, 150.0, 175.0, 180.0, 150.0],
    braking: 40.0,
    inertia: 0.12,
  },
  gearbox: GearboxSetup {
    ratios: [3.5, 2.1, 1.45, 1.1, 0.88],
    reverse_ratio: 3.3,
    final_drive: 3.9,
    wait_ticks: 30,
    clutch_ticks: 15,
  },
  differential: DifferentialSetup {
    front_share: 1.0,
    front_lock: 0.0,
    rear_lock: 0.0,
    center_lock: 0.0,
  },
}

// Four-wheel drive and short, quick gears, for loose ground.
export const rally_car = Setup {
  ticks_per_second: 60,
  body: BodySetup {
    mass: 1250.0,
    gyration_radius: 1.15,
    wheelbase: 2.55,
    track: 1.6,
    center_height: 0.5,
    front_weight: 0.55,
    front_roll: 0.55,
    drag_area: 0.85,
  },
  wheels: WheelSetup { radius: 0.32, inertia: 1.1, front_compound: 1.0, rear_compound: 1.05 },
  controls: ControlSetup {
    steering_lock: 0.7,
    front_brake: 2000.0,
    rear_brake: 900.0,
    handbrake: 3000.0,
  },
  engine: EngineSetup {
    idle_rpm: 1200.0,
    launch_rpm: 4000.0,
    redline_rpm: 7500.0,
    torque_curve: [180.0, 340.0, 420.0, 400.0, 350.0, 280.0],
    braking: 60.0,
    inertia: 0.12,
  },
  gearbox: GearboxSetup {
    ratios: [3.2, 2.3, 1.75, 1.4, 1.15, 0.97],
    reverse_ratio: 3.0,
    final_drive: 4.4,
    wait_ticks: 10,
    clutch_ticks: 3,
  },
  differential: DifferentialSetup {
    front_share: 0.45,
    front_lock: 100.0,
    rear_lock: 200.0,
    center_lock: 400.0,
  },
}
