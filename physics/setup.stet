// All that makes one car differ from another, and cars to start from.

import ./body { BodySetup }
import ./chassis { WheelSetup }
import ./controls { ControlSetup }

pub data Setup {
  // How often the game calls `tick`.
  ticks_per_second: Int where 1 <= it <= 10_000,
  body: BodySetup,
  wheels: WheelSetup,
  controls: ControlSetup,
}

// A low, powerful car with rear-wheel drive.
export const coupe = Setup {
  ticks_per_second: 60,
  body: BodySetup {
    mass: 1350.0,
    gyration_radius: 1.25,
    wheelbase: 2.6,
    track: 1.55,
    center_height: 0.45,
    front_weight: 0.52,
    front_roll: 0.6,
    drag_area: 0.65,
  },
  wheels: WheelSetup { radius: 0.32, inertia: 1.2, front_compound: 1.0, rear_compound: 1.1 },
  controls: ControlSetup {
    steering_lock: 0.6,
    front_brake: 2200.0,
    rear_brake: 900.0,
    handbrake: 2000.0,
  },
}
