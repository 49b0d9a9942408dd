// All that makes one car differ from another, and cars to start from.

import ./body { BodySetup }
import ./chassis { WheelSetup }
import ./controls { ControlSetup }
import ./differential { DifferentialSetup }
import ./engine { EngineSetup }
import ./gearbox { GearboxSetup }

pub type TickRate = Int where 1 <= it <= 10_000

pub data Setup {
  // How often the game calls `tick`.
  ticks_per_second: TickRate,
  body: BodySetup,
  wheels: WheelSetup,
  controls: ControlSetup,
  engine: EngineSetup,
  gearbox: GearboxSetup,
  differential: DifferentialSetup,
}

// A low, powerful car with rear-wheel drive.
export const coupe = Setup {
  ticks_per_second: 60,
  body: BodySetup {
    mass: 1350.0,
    gyration_radius: 1.25,
    wheelbase: 2.6,
    track: 1.55,
    center_height: 0.45,
    front_weight: 0.52,
    front_roll: 0.6,
    drag_area: 0.65,
  },
  wheels: WheelSetup { radius: 0.32, inertia: 1.2, front_compound: 1.0, rear_compound: 1.1 },
  controls: ControlSetup {
    steering_lock: 0.6,
    front_brake: 2200.0,
    rear_brake: 900.0,
    handbrake: 2000.0,
  },
  engine: EngineSetup {
    idle_rpm: 900.0,
    launch_rpm: 3500.0,
    redline_rpm: 7200.0,
    torque_curve: [200.0, 300.0, 360.0, 390.0, 380.0, 320.0],
    braking: 70.0,
    inertia: 0.18,
  },
  gearbox: GearboxSetup {
    ratios: [3.4, 2.2, 1.6, 1.25, 1.0, 0.85],
    reverse_ratio: 3.2,
    final_drive: 3.6,
    wait_ticks: 20,
    clutch_ticks: 9,
  },
  differential: DifferentialSetup {
    front_share: 0.0,
    front_lock: 0.0,
    rear_lock: 150.0,
    center_lock: 0.0,
  },
}
