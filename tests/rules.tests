// The rules in NOTES.md, as a game would see them in the frames of random drives. The sums here are
// written from the rules, and use none of the library's.

import math { tau }
import random
import vectors { vec2 }
import ../handling { Car, Frame }
import ../physics/controls { Controls }
import ../physics/ground { Surface, tarmac }
import ../physics/motion { Motion }
import ../physics/setup { Setup, TickRate }
import ../physics/units { Vector }
import ../physics/wheels { Wheel }
import ./driving {
  FastRate, VerySlowRate, drive, driven_spin, energy, expect_sound, going, hill, level, record,
  rolling, speed, stop, toward,
}
import ./wild {
  any_controls, any_grounds, any_mass, any_motion, any_setup, any_stock_car, any_stock_surface,
}

type Style = anything | in_neutral | throttle_closed

// A drive of 20 stretches, each with its own controls and ground. If ticks are long, it has fewer.
fn wild_drive(
  seed: Int,
  steepest: F64,
  style: Style = :anything,
  rate: TickRate? = none,
) -> (Setup, List<Frame>) {
  var rng = random.new(seed), frames = List<Frame>()
  var chosen = any_setup(edit rng)
  if rate is some(given) { chosen.ticks_per_second = given }
  var car = Car.new(chosen, any_motion(edit rng))
  for _ in 0..min(20, chosen.ticks_per_second) {
    var controls = any_controls(edit rng)
    match style {
      :anything => {}
      :in_neutral => controls.shift = :into(0)
      :throttle_closed =>
        (controls.throttle, controls.shift, controls.aids.automatic) = (0.0, :stay, false)
    }

    grounds = any_grounds(edit rng, steepest)
    for _ in 0..=rng.below(12) {
      frames.push(car.tick(controls, (wheel, _) => grounds[Int(wheel)]))
    }
  }

  (chosen, frames)
}

test "no tire gives more than the ground and its load allow, and nothing blows up" (seed: Int) {
  (car, frames) = wild_drive(seed, each(0.0, 10.0))
  for frame in frames { expect_sound(car, frame) }
}

test "that holds at any tick rate, however the game knocks the car about" (
  seed: Int,
  rate: TickRate,
) {
  var rng = random.new(seed)
  chosen = Setup { ..any_setup(edit rng), ticks_per_second: each(rate, 1 + rate % 29) }
  var car = Car.new(chosen, any_motion(edit rng))
  for _ in 0..20 {
    if rng.below(4) == 0 { car.set_motion(any_motion(edit rng)) }
    grounds = any_grounds(edit rng, 10.0)
    expect_sound(chosen, car.tick(any_controls(edit rng), (wheel, _) => grounds[Int(wheel)]))
  }
}

test "however its mass changes, the wheels share just its present weight, and nothing blows up" (
  seed: Int,
) {
  var rng = random.new(seed)
  chosen = any_setup(edit rng)
  var car = Car.new(chosen, any_motion(edit rng)), mass = chosen.body.mass
  for _ in 0..30 {
    if rng.below(2) == 0 {
      mass = any_mass(edit rng)
      car.set_mass(mass)
    }

    grounds = any_grounds(edit rng, [0.0, 10.0][rng.below(2)])
    frame = car.tick(any_controls(edit rng), (wheel, _) => grounds[Int(wheel)])
    weight = mass * 9.81 / (1.0 + mean_slope(frame).length_squared()).sqrt()
    expect frame.wheels.sum(wheel => wheel.load).is_near(weight, 1e-6)
    expect_sound(chosen, frame)
  }
}

fn mean_slope(frame: Frame) -> Vector {
  var slope = vec2(0.0, 0.0)
  for wheel in frame.wheels { slope += wheel.ground.slope / 4.0 }
  slope
}

// In m/s^2, on the map.
fn slopes_pull(frame: Frame) -> Vector {
  slope = mean_slope(frame)
  -slope * 9.81 / (1.0 + slope.length_squared()).sqrt()
}

// How far a wheel is ahead of the center of mass, and how far to its left.
fn wheel_place(car: Setup, at: Int) -> Vector {
  body = car.body
  vec2(
    body.wheelbase * if at < 2 { 1.0 - body.front_weight } else { -body.front_weight },
    body.track * if at % 2 == 0 { 0.5 } else { -0.5 },
  )
}

// Returns the velocity and the yaw rate that a frame's tire forces, its slope and the air would
// give.
fn by_newton(car: Setup, before: Motion, frame: Frame) -> (Vector, F64) {
  (body, seconds) = (car.body, 1.0 / F64(car.ticks_per_second))
  var push = vec2(0.0, 0.0), moment = 0.0
  for at, wheel in frame.wheels {
    (place, force) = (wheel_place(car, at), turned(wheel.force, wheel.steer_angle))
    push += turned(force, before.heading)
    moment += place.x * force.y - place.y * force.x
  }

  drag = 0.6 * body.drag_area * before.velocity.length() / body.mass
  coasting = (before.velocity + slopes_pull(frame) * seconds) / (1.0 + drag * seconds)
  yaw_inertia = body.mass * body.gyration_radius * body.gyration_radius
  (coasting + push / body.mass * seconds, before.yaw_rate + moment / yaw_inertia * seconds)
}

fn turned(vector: Vector, angle: F64) -> Vector { vector.rotate(toward(angle)) }

test "the body feels the frame's four forces, the slope and the air, and nothing else" (
  seed: Int,
  rate: FastRate,
) {
  (car, frames) = wild_drive(seed, each(0.0, 10.0), rate: rate)
  for tick in 1..frames.size {
    (velocity, yaw_rate) = by_newton(car, frames[tick - 1].motion, frames[tick])
    after = frames[tick].motion

    // The last 5 mm/s of a stop are rounded off.
    room = if after.is_still() { 0.005 } else { 1e-9 }
    expect (after.velocity - velocity).length() < room and after.yaw_rate.is_near(yaw_rate, room)
  }
}

test "on level ground the wheels carry the car's weight, and it gains speed no faster than they grip" (
  seed: Int,
) {
  (car, frames) = wild_drive(seed, 0.0)
  for tick in 1..frames.size {
    frame = frames[tick]
    expect frame.wheels.sum(wheel => wheel.load).is_near(car.body.mass * 9.81, 1e-6)

    friction = frame.wheels.map(wheel => wheel.ground.surface.friction).max() else never
    most = friction * max(car.wheels.front_compound, car.wheels.rear_compound) * 9.81
    expect speed(frame) - speed(frames[tick - 1]) <= most / F64(car.ticks_per_second) + 1e-9
  }
}

// The wheels' speeds over the ground, averaged by their shares of the engine's torque.
fn driven_ground_speed(car: Setup, motion: Motion) -> F64 {
  front = car.differential.front_share
  [0, 1, 2, 3].sum(at => {
    arm = turned(wheel_place(car, at), motion.heading)
    share = (if at < 2 { front } else { 1.0 - front }) / 2.0
    share * (motion.velocity + vec2(-arm.y, arm.x) * motion.yaw_rate).length()
  })
}

test "shifts keep their distance, and no downshift overspeeds the engine at any of the five speeds" (
  seed: Int,
) {
  (car, frames) = wild_drive(seed, 1.0)
  gears = car.gearbox
  var latest: Int? = if frames[0].shift is :shifted { 0 } else { none }
  for tick in 1..frames.size {
    (before, gear) = (frames[tick - 1], frames[tick].gear)
    expect (gear != before.gear) == (frames[tick].shift is :shifted)
    if gear == before.gear { continue }

    if latest is some(earlier) { expect tick - earlier - 1 >= gears.wait_ticks }
    latest = tick
    if gear == 0 or 1 <= before.gear < gear { continue }

    ratio = gears.final_drive * if gear < 0 { gears.reverse_ratio } else { gears.ratios[gear - 1] }
    open_seconds = F64(gears.clutch_ticks) / F64(car.ticks_per_second)
    var later = copy before.motion
    later.velocity += slopes_pull(frames[tick]) * open_seconds
    for spin in [
      driven_spin(car, before).abs(),
      speed(before) / car.wheels.radius,
      later.velocity.length() / car.wheels.radius,
      driven_ground_speed(car, before.motion) / car.wheels.radius,
      driven_ground_speed(car, later) / car.wheels.radius,
    ] {
      expect spin / tau * 60.0 * ratio <= car.engine.redline_rpm * (1.0 + 1e-9)
    }
  }
}

fn loses_energy_in_neutral(seed: Int, rate: TickRate? = none) -> Bool {
  (car, frames) = wild_drive(seed, 0.0, :in_neutral, rate)
  energies = frames.map(frame => energy(car, frame))
  every tick in 1..energies.size { energies[tick] <= energies[tick - 1] * (1.0 + 1e-12) + 1e-12 }
}

test "a car in neutral on level ground never gains energy" (seed: Int) {
  expect loses_energy_in_neutral(seed)
}

test "nor does one whose ticks are long" (seed: Int, rate: VerySlowRate) {
  expect loses_energy_in_neutral(seed, rate)
}

test "nor does a heavy one on very light wheels, whose tires take longest to solve" {
  expect loses_energy_in_neutral(each(2362, 8625, 17_991, 18_917))
}

test "nor does one whose mass changes before every tick, apart from what that adds" (seed: Int) {
  var rng = random.new(seed)
  var chosen = any_setup(edit rng)
  var car = Car.new(chosen, any_motion(edit rng))
  var before = drive(edit car, Controls { shift: :into(0) }, level(tarmac), 1)
  for _ in 0..30 {
    chosen.body.mass = any_mass(edit rng)
    car.set_mass(chosen.body.mass)
    controls = Controls { ..any_controls(edit rng), shift: :into(0) }
    grounds = any_grounds(edit rng, 0.0)
    after = car.tick(controls, (wheel, _) => grounds[Int(wheel)])
    expect energy(chosen, after) <= energy(chosen, before) * (1.0 + 1e-12) + 1e-12
    before = after
  }
}

fn gains_only_the_flywheels_energy(seed: Int) -> Bool {
  (car, frames) = wild_drive(seed, 0.0, :throttle_closed)
  flywheel_spin = frames[0].engine_rpm / 60.0 * tau
  most = energy(car, frames[0]) + car.engine.inertia * flywheel_spin * flywheel_spin / 2.0
  frames.all(frame => energy(car, frame) <= most)
}

test "in gear with the throttle closed, a car gains no more than its flywheel had" (seed: Int) {
  expect gains_only_the_flywheels_energy(seed)
}

test "a light engine that brakes very hard doesn't throw the wheels backward" {
  expect gains_only_the_flywheels_energy(each(2676, 8299, 14_419))
}

test "a slipping clutch turns the wheels only its gear's way, and no harder than the engine can" (
  seed: Int,
  rate: FastRate,
) {
  var rng = random.new(seed)
  setup = Setup { ..any_setup(edit rng), ticks_per_second: rate }
  (gears, wheels, gear) = (setup.gearbox, setup.wheels, each(1, -1))
  ratio = gears.final_drive * if gear < 0 { -gears.reverse_ratio } else { gears.ratios[0] }
  controls = Controls { throttle: any_controls(edit rng).throttle, shift: :into(gear) }
  most = controls.throttle * (setup.engine.torque_curve.max() else never) * ratio.abs()

  // With no brake and no rolling resistance, a wheel's spin and its tire show all of its torque.
  grounds = any_grounds(edit rng, 1.0)
  under = hill(Surface { ..grounds[0].surface, rolling_resistance: 0.0 }, grounds[0].slope)
  var car = rolling(setup, 4.0 * rng.float() - 2.0)
  frames = record(edit car, controls, under, 100)
  for tick in 1..frames.size {
    (before, after) = (frames[tick - 1], frames[tick])
    geared_rpm = ratio * driven_spin(setup, before) * 60.0 / tau
    if after.gear != gear or after.engine_rpm < geared_rpm + 1.0 { continue }

    torque = ratio.sign() * Wheel.all.sum(wheel => {
      (was, now) = (before.wheels[Int(wheel)], after.wheels[Int(wheel)])
      wheels.inertia * (now.spin - was.spin) * F64(rate) + now.force.x * wheels.radius
    })

    // The last 5 mm/s of a stop are rounded off.
    expect -0.01 <= torque <= most + 0.01 or after.motion.is_still()
  }
}

test "whatever it was doing, a braked car comes to rest, and stays until the throttle opens" (
  seed: Int,
) {
  var rng = random.new(seed)
  start = Motion { ..going(4.0, heading: rng.float()), position: vec2(1e6, -3.0) }
  var car = Car.new(any_stock_car(edit rng), start)
  under = level(any_stock_surface(edit rng))
  for _ in 0..3 { _ = drive(edit car, any_controls(edit rng), under, 15) }

  braking = Controls { ..any_controls(edit rng), throttle: 0.0, brake: 0.2 + 0.8 * rng.float() }
  rest = stop(edit car, braking, under).motion
  for _ in 0..10 {
    controls = Controls { ..any_controls(edit rng), throttle: 0.0 }
    expect record(edit car, controls, under, 5)
      .all(frame => frame.is_at_rest and frame.motion == rest)
  }
}

test "the same inputs give the same drive" (seed: Int) {
  expect wild_drive(seed, 1.0).1 == wild_drive(seed, 1.0).1
}
