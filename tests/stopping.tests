// Coming to rest and staying there, for every kind of car, with its own surface under each wheel.

import random
import vectors { vec2 }
import ../handling { Car }
import ../physics/chassis { WheelSetup }
import ../physics/controls { Aids, Controls }
import ../physics/differential { DifferentialSetup }
import ../physics/ground { Ground, Surface, gravel, ice, tarmac }
import ../physics/motion { Motion }
import ../physics/setup { Setup, coupe, hatchback }
import ./driving {
  drive, going, hill, level, lowest_gearing, record, rolling, strongest_drives, toward,
  widest_held_throttle,
}
import ./wild {
  any_controls, any_grounds, any_mass, any_motion, any_setup, any_stock_car, any_stock_surface,
  any_stock_surfaces, any_vehicle,
}

test "any parked car stays exactly where it is, while its brakes are stronger than its engine" (
  seed: Int,
) {
  var rng = random.new(seed)
  setup = any_setup(edit rng)
  parked = Motion { ..any_motion(edit rng), velocity: vec2(0.0, 0.0), yaw_rate: 0.0 }
  var car = Car.new(setup, parked)
  for _ in 0..10 {
    var controls = any_controls(edit rng)
    controls.throttle *= controls.brake * widest_held_throttle(setup)
    grounds = any_grounds(edit rng, 0.0)
    if rng.below(2) == 0 { car.set_mass(any_mass(edit rng)) }
    for _ in 0..=rng.below(30) {
      frame = car.tick(controls, (wheel, _) => grounds[Int(wheel)])
      expect frame.is_at_rest and frame.motion == parked
    }
  }
}

// Whether a car that's put on a hill gets going within some seconds, and keeps going for one more.
fn gets_away(setup: Setup, controls: Controls, under: Ground, seconds: Int = 5) -> Bool {
  var car = rolling(setup, 0.0), moving_ticks = 0
  for _ in 0..(seconds + 1) * setup.ticks_per_second {
    is_still = car.tick(controls, (_, _) => under).motion.is_still()
    moving_ticks = if is_still { 0 } else { moving_ticks + 1 }
    if moving_ticks == setup.ticks_per_second { return true }
  }

  false
}

test "no car stays on a hill that's steeper than its tires can grip" (seed: Int) {
  var rng = random.new(seed)
  (setup, surface) = (any_setup(edit rng), any_stock_surface(edit rng))
  steepest = surface.friction * max(setup.wheels.front_compound, setup.wheels.rear_compound)
  controls = Controls { steering: any_controls(edit rng).steering, brake: 1.0, handbrake: 1.0 }
  expect gets_away(setup, controls, hill(surface, toward(7.0 * rng.float()) * (1.05 * steepest)))
}

test "with its brakes off, any car rolls down a hill that's steeper than its rolling resistance" (
  seed: Int,
) {
  set_time_limit(120s)
  var rng = random.new(seed)
  (setup, surface) = (any_setup(edit rng), any_stock_surface(edit rng))
  direction = 2.0 * rng.float() - 1.0
  rise = 1.05 * surface.rolling_resistance / direction.cos() * each(1.0, -1.0)

  // Some allowed wheels are thousands of times harder to get going than the body that they carry.
  wheel_share = setup.wheels.inertia / setup.wheels.radius.powi(2) / setup.body.mass
  seconds = (5.0 * (1.0 + wheel_share)).to_int() else panic("it's at most 20,005")
  expect gets_away(setup, Controls {}, hill(surface, toward(direction) * rise), seconds)
}

// Whether the full pedal stops a vehicle on a gentle hill, and holds it there for five seconds.
fn rests_on_a_hill(seed: Int, is_moving: Bool) -> Bool {
  var rng = random.new(seed)
  (setup, surface) = (any_vehicle(edit rng), any_stock_surface(edit rng))
  controls = Controls { ..any_controls(edit rng), throttle: 0.0, brake: 1.0 }
  weakest = min(setup.controls.front_brake, setup.controls.rear_brake) / setup.wheels.radius
  rise = min(surface.friction / 4.0, weakest / (setup.body.mass * 9.81))
  start = going(2.0 * rng.float(), 7.0 * rng.float(), rng.float())
  under = hill(surface, toward(7.0 * rng.float()) * rise)

  var car = Car.new(setup, if is_moving { start } else { going(0.0) })
  for _ in 0..patience * setup.ticks_per_second {
    if not is_moving or drive(edit car, controls, under, 1).is_at_rest {
      rest = car.motion()
      return drive(edit car, controls, under, 5 * setup.ticks_per_second).motion == rest
    }
  }

  false
}

test "the brakes hold anything from a kart to a truck exactly still on a gentle hill" (seed: Int) {
  expect rests_on_a_hill(seed, each(false, true))
}

test "so they do after a stop that leaves its tires pulling against each other" {
  expect rests_on_a_hill(each(3508, 3934, 6650, 14_684, 18_374, 19_686), true)
}

test "no change of the other controls moves a car that the full pedal holds on a hill" (seed: Int) {
  var rng = random.new(seed)
  setup = any_stock_car(edit rng)
  surface = any_stock_surface(edit rng)
  braking = 4.0 * setup.controls.rear_brake / setup.wheels.radius / (setup.body.mass * 9.81)
  rise = 0.7 * min(surface.friction, braking) * rng.float()
  under = hill(surface, toward(7.0 * rng.float()) * rise)

  var car = rolling(setup, 0.0)
  for _ in 0..20 {
    controls = Controls { ..any_controls(edit rng), throttle: 0.0, brake: 1.0 }
    expect drive(edit car, controls, under, 1 + rng.below(10)).motion == going(0.0)
  }
}

// The longest that any of these stops may take, in seconds.
const patience = 300

// Whether the full pedal brings a car to rest, and then holds it there for a second.
fn stops(setup: Setup, start: Motion, controls: Controls, surfaces: [Surface]) -> Bool {
  require controls.throttle <= widest_held_throttle(setup)

  var car = Car.new(setup, start)
  braking = Controls { ..controls, brake: 1.0 }
  for _ in 0..patience * setup.ticks_per_second {
    frame = car.tick(braking, (wheel, _) => level(surfaces[Int(wheel)]))
    if not frame.is_at_rest { continue }

    for _ in 0..setup.ticks_per_second {
      later = car.tick(braking, (wheel, _) => level(surfaces[Int(wheel)]))
      if not later.is_at_rest or later.motion != frame.motion { return false }
    }

    return true
  }

  false
}

test "the full pedal stops anything from a kart to a truck, from up to 80 m/s or a spin" (
  seed: Int,
) {
  var rng = random.new(seed)
  setup = any_vehicle(edit rng)
  start = going(80.0 * rng.float().powi(3), 7.0 * rng.float(), 6.0 * rng.float() - 3.0)
  var controls = any_controls(edit rng)
  controls.throttle *= widest_held_throttle(setup)
  expect stops(setup, start, controls, any_stock_surfaces(edit rng))
}

// A low guess at how hard the full pedal slows a car, in m/s^2. Some allowed cars have almost no
// brakes, or wheels that outweigh the body, and would rightly take days to stop from a road speed.
fn least_slowing(car: Setup, throttle: F64) -> F64 {
  (body, wheels, weight) = (car.body, car.wheels, car.body.mass * 9.81)
  (front_drive, rear_drive) = strongest_drives(car)
  front_spare = (car.controls.front_brake - throttle * front_drive) / wheels.radius
  rear_spare = (car.controls.rear_brake - throttle * rear_drive) / wheels.radius
  rolling = ice.rolling_resistance * weight
  sliding = ice.friction / 3.0 * min(wheels.front_compound, wheels.rear_compound) * weight
  spinning_mass = (4.0 * wheels.inertia + car.engine.inertia * lowest_gearing(car).powi(2))
    / wheels.radius.powi(2)
  turning_mass = body.mass * (2.0 * body.gyration_radius / body.track).powi(2)

  on_body = min(min(front_spare, rear_spare) + rolling, sliding)
  on_axle =
    min(front_spare + rolling * body.front_weight, rear_spare + rolling * (1.0 - body.front_weight))
  min(on_body / (body.mass + turning_mass + spinning_mass), on_axle / spinning_mass)
}

fn stops_in_time(seed: Int) -> Bool {
  var rng = random.new(seed)
  setup = any_setup(edit rng)
  var controls = any_controls(edit rng), start = any_motion(edit rng)
  controls.throttle *= widest_held_throttle(setup)

  fastest =
    start.velocity.length() + start.yaw_rate.abs() * (setup.body.wheelbase + setup.body.track)
  most = least_slowing(setup, controls.throttle) * F64(patience) / 3.0
  if fastest > most {
    start.velocity *= most / fastest
    start.yaw_rate *= most / fastest
  }

  stops(setup, start, controls, any_stock_surfaces(edit rng))
}

test "the full pedal stops any car at all, in three times as long as it should need" (seed: Int) {
  expect stops_in_time(seed)
}

test "that includes one whose tires end up pulling against each other" {
  expect stops_in_time(each(6877, 15_698, 38_441, 45_379))
}

test "and one with very strong locks, whose traction control is on with the throttle barely open" {
  expect stops_in_time(each(100_046, 106_200))
}

test "a wheel with no brake and no load spins on, though the body has stopped and stays still" {
  var setup = hatchback
  (setup.body.front_weight, setup.controls.rear_brake) = (1.0, 0.0)
  var car = rolling(setup, 5.0)
  frame = drive(edit car, Controls { brake: 1.0 }, level(tarmac), 180)
  expect frame.motion.is_still() and frame.wheels[2].spin > 0.0 and not frame.is_at_rest

  later = record(edit car, Controls { brake: 1.0 }, level(tarmac), 180)
  expect later.all(each => each.motion == frame.motion and not each.is_at_rest)
}

test "anti-lock doesn't let the engine drive round a corner through locked differentials" {
  var setup = coupe
  setup.wheels.inertia = 3.0
  setup.engine.inertia = 0.05
  (setup.controls.front_brake, setup.controls.rear_brake) = (2650.0, 410.0)
  setup.differential = DifferentialSetup {
    front_share: 0.845,
    front_lock: 5000.0,
    rear_lock: 0.0,
    center_lock: 5000.0,
  }

  aids = Aids { anti_lock: true, traction: each(false, true), stability: each(false, true) }
  controls = Controls { steering: 0.9, throttle: 1.0, aids }
  expect stops(setup, going(4.0, yaw_rate: 0.6), controls, [gravel, ice, gravel, gravel])
}

test "a heavy flywheel doesn't keep the wheels turning on energy that it never had" {
  var setup = hatchback
  (setup.body.mass, setup.body.front_weight) = (100_000.0, 0.15)
  (setup.body.gyration_radius, setup.body.wheelbase, setup.body.track) = (1.5, 4.4, 2.7)
  setup.wheels = WheelSetup { radius: 0.05, inertia: 27.0, front_compound: 0.1, rear_compound: 0.1 }
  (setup.controls.front_brake, setup.controls.rear_brake) = (1.0, 100_000.0)
  (setup.engine.inertia, setup.gearbox.final_drive) = (50.0, 20.0)
  setup.differential.front_lock = 100_000.0
  expect stops(setup, going(-0.01), Controls { throttle: 1e-5 }, [gravel, tarmac, tarmac, ice])
}

test "a long car with all its mass at its center doesn't swing to and fro for ever" {
  var setup = Setup { ..hatchback, ticks_per_second: 144 }
  (setup.body.mass, setup.body.front_weight, setup.body.center_height) = (50.0, 0.324, 4.75)
  (setup.body.gyration_radius, setup.body.wheelbase, setup.body.track) = (0.2, 20.0, 4.31)
  setup.wheels = WheelSetup {
    radius: 1.46,
    inertia: 0.17,
    front_compound: 4.6,
    rear_compound: 0.74,
  }

  (setup.controls.front_brake, setup.controls.rear_brake) = (100_000.0, 17_000.0)
  (setup.controls.steering_lock, setup.engine.inertia) = (1.04, 3.7)
  (setup.gearbox.reverse_ratio, setup.gearbox.final_drive) = (20.0, 0.818)
  setup.engine.torque_curve = [17.4, 17.4]
  setup.differential = DifferentialSetup {
    front_share: 0.887,
    front_lock: 0.0,
    rear_lock: 826.0,
    center_lock: 5681.0,
  }

  controls = Controls {
    steering: -0.843,
    throttle: 1.0,
    shift: :into(-1),
    aids: Aids { anti_lock: true },
  }

  expect stops(setup, going(0.5, each(1.0, -1.77), -0.1), controls, [ice, ice, tarmac, gravel])
}
