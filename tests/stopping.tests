// Coming to rest and staying there, for every kind of car, with its own surface under each wheel.

import random { Rng }
import vectors { vec2 }
import ../handling { Car }
import ../physics/chassis { WheelSetup }
import ../physics/controls { Aids, Controls }
import ../physics/differential { DifferentialSetup }
import ../physics/ground { Surface, gravel, ice, tarmac }
import ../physics/motion { Motion }
import ../physics/setup { Setup, coupe, hatchback }
import ./driving { level, widest_held_throttle }
import ./wild { any_controls, any_grounds, any_motion, any_setup, any_vehicle }

test "any parked car stays exactly where it is, while its brakes are stronger than its engine" (
  seed: Int,
) {
  var rng = random.new(seed)
  setup = any_setup(edit rng)
  parked = Motion { ..any_motion(edit rng), velocity: vec2(0.0, 0.0), yaw_rate: 0.0 }
  var car = Car.new(setup, parked)
  for _ in 0..10 {
    var controls = any_controls(edit rng)
    controls.throttle *= controls.brake * widest_held_throttle(setup)
    grounds = any_grounds(edit rng, 0.0)
    for _ in 0..=rng.below(30) {
      frame = car.tick(controls, (wheel, _) => grounds[Int(wheel)])
      expect frame.is_at_rest and frame.motion == parked
    }
  }
}

// The longest that any of these stops may take, in seconds.
const patience = 300

// Whether the full pedal brings a car to rest, and then holds it there for a second.
fn stops(setup: Setup, start: Motion, controls: Controls, surfaces: [Surface]) -> Bool {
  require controls.throttle <= widest_held_throttle(setup)

  var car = Car.new(setup, start)
  braking = Controls { ..controls, brake: 1.0 }
  for _ in 0..patience * setup.ticks_per_second {
    frame = car.tick(braking, (wheel, _) => level(surfaces[Int(wheel)]))
    if not frame.is_at_rest { continue }

    for _ in 0..setup.ticks_per_second {
      later = car.tick(braking, (wheel, _) => level(surfaces[Int(wheel)]))
      if not later.is_at_rest or later.motion != frame.motion { return false }
    }

    return true
  }

  false
}

fn any_surfaces(edit rng: Rng) -> List<Surface> {
  List.filled_by(4, _ => [tarmac, gravel, ice][rng.below(3)])
}

fn going(speed: F64, heading: F64 = 0.0, yaw_rate: F64 = 0.0) -> Motion {
  Motion { position: vec2(0.0, 0.0), heading, velocity: vec2(speed, 0.0), yaw_rate }
}

test "the full pedal stops anything from a kart to a truck, from up to 80 m/s or a spin" (
  seed: Int,
) {
  var rng = random.new(seed)
  setup = any_vehicle(edit rng)
  start = going(80.0 * rng.float().powi(3), 7.0 * rng.float(), 6.0 * rng.float() - 3.0)
  var controls = any_controls(edit rng)
  controls.throttle *= widest_held_throttle(setup)
  expect stops(setup, start, controls, any_surfaces(edit rng))
}

test "anti-lock doesn't let the engine drive round a corner through locked differentials" {
  var setup = coupe
  setup.wheels.inertia = 3.0
  setup.engine.inertia = 0.05
  (setup.controls.front_brake, setup.controls.rear_brake) = (2650.0, 410.0)
  setup.differential = DifferentialSetup {
    front_share: 0.845,
    front_lock: 5000.0,
    rear_lock: 0.0,
    center_lock: 5000.0,
  }

  aids = Aids { anti_lock: true, traction: each(false, true), stability: each(false, true) }
  controls = Controls { steering: 0.9, throttle: 1.0, aids }
  expect stops(setup, going(4.0, yaw_rate: 0.6), controls, [gravel, ice, gravel, gravel])
}

test "a heavy flywheel doesn't keep the wheels turning on energy that it never had" {
  var setup = hatchback
  (setup.body.mass, setup.body.front_weight) = (100_000.0, 0.15)
  (setup.body.gyration_radius, setup.body.wheelbase, setup.body.track) = (1.5, 4.4, 2.7)
  setup.wheels = WheelSetup { radius: 0.05, inertia: 27.0, front_compound: 0.1, rear_compound: 0.1 }
  (setup.controls.front_brake, setup.controls.rear_brake) = (1.0, 100_000.0)
  (setup.engine.inertia, setup.gearbox.final_drive) = (50.0, 20.0)
  setup.differential.front_lock = 100_000.0
  expect stops(setup, going(-0.01), Controls { throttle: 1e-5 }, [gravel, tarmac, tarmac, ice])
}
