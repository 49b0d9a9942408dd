// A car whose mass the game changes, as it burns fuel and takes more on.

import random
import vectors { vec2 }
import ../handling { Car, Frame }
import ../physics/controls { Aids, Controls }
import ../physics/ground { gravel, tarmac }
import ../physics/setup { Setup, coupe, hatchback, rally_car }
import ./driving { drive, expect_sound, hill, level, record, rolling, speed, stop }
import ./scenes { expect_rest_of_shift, in_a_slide, in_mid_shift, sliding }
import ./wild { any_mass, any_motion, any_setup, drive_wildly }

fn weighing(take setup: Setup, mass: F64) -> Setup {
  setup.body.mass = mass
  setup
}

fn weight(frame: Frame) -> F64 { frame.wheels.sum(wheel => wheel.load) }

const flat_out = Controls { throttle: 1.0, aids: Aids { automatic: true, traction: true } }

test "a car with a full tank drives as one that was made that heavy" {
  var car = rolling(hatchback, 0.0), empty = rolling(hatchback, 0.0)
  var made_full = rolling(weighing(hatchback, 1180.0), 0.0)
  expect car.mass() == 1100.0
  car.set_mass(1180.0)
  expect car.mass() == 1180.0 and car.setup() == hatchback

  frames = record(edit car, flat_out, level(tarmac), 600)
  expect frames == record(edit made_full, flat_out, level(tarmac), 600)
  expect car.motion().position.x.is_near(181.06, 0.005)
  expect drive(edit empty, flat_out, level(tarmac), 600).motion.position.x.is_near(184.57, 0.005)
}

test "so does any car that's given any mass before its first tick" (seed: Int) {
  var rng = random.new(seed)
  (setup, start, mass) = (any_setup(edit rng), any_motion(edit rng), any_mass(edit rng))
  var car = Car.new(setup, start), made_so = Car.new(weighing(setup, mass), start)
  car.set_mass(mass)
  for _ in 0..20 {
    var same_rng = copy rng
    expect drive_wildly(edit car, edit same_rng) == drive_wildly(edit made_so, edit rng)
  }
}

test "a car gets quicker as it burns its fuel off" {
  var car = rolling(hatchback, 0.0)
  for tick in 1..=600 {
    car.set_mass(1180.0 - F64(tick) / 10.0)
    frame = drive(edit car, flat_out, level(tarmac), 1)
    if tick == 600 { expect weight(frame).is_near(10_987.2, 1e-6) }
  }

  expect car.motion().position.x.is_near(182.38, 0.02) and car.mass() == 1120.0
}

fn expect_loads(frame: Frame, front: F64, rear: F64) {
  for at, wheel in frame.wheels {
    expect wheel.load.is_near(if at < 2 { front } else { rear }, 0.05)
  }
}

test "a car that takes on fuel in the pits presses harder on its tires, and stays still" {
  var car = rolling(coupe, 20.0)
  braking = Controls { brake: 1.0, aids: Aids { anti_lock: true } }
  rest = stop(edit car, braking, level(tarmac)).motion
  expect_loads(drive(edit car, Controls {}, level(tarmac), 120), 3443.3, 3178.4)

  car.set_mass(1430.0)
  frames = record(edit car, Controls {}, level(tarmac), 600)
  expect_loads(frames[0], 3647.4, 3366.8)
  expect frames.all(frame => frame.is_at_rest and frame.motion == rest)
}

test "a new mass doesn't disturb a slide" {
  var car = in_a_slide()
  before = car.look()
  car.set_mass(1170.0)
  expect car.look() == before

  frames = record(edit car, sliding, level(gravel), 180)
  expect weight(frames[0]).is_near(11_477.7, 1e-6)
  expect (car.motion().position - vec2(100.52, 40.41)).length() < 0.05
}

test "a car on a hill stays there until it's too heavy for its brake" {
  var car = rolling(coupe, 0.0)
  under = hill(tarmac, vec2(0.2, 0.0))
  (start, braking) = (car.motion(), Controls { brake: 0.2 })
  _ = drive(edit car, braking, under, 60)
  car.set_mass(1430.0)
  expect record(edit car, braking, under, 60).all(frame => frame.motion == start)

  car.set_mass(2700.0)
  end = drive(edit car, braking, under, 120)
  expect end.motion.position.x.is_near(-0.72, 0.02) and speed(end).is_near(0.71, 0.02)
}

test "a hill doesn't move a car that it wouldn't have moved at its new mass" {
  (setup, mass) = (each(coupe, hatchback, rally_car), each(50.0, 250.0, 1000.0, 1800.0))
  under = hill(tarmac, each(vec2(0.6, 0.0), vec2(-0.4, 0.6), vec2(0.0, 0.8)))
  braking = Controls { steering: 0.5, brake: 1.0, handbrake: 1.0 }
  var car = rolling(setup, 0.0), made_so = rolling(weighing(setup, mass), 0.0)
  start = car.motion()
  _ = drive(edit car, braking, under, 60)
  car.set_mass(mass)
  expect drive(edit made_so, braking, under, 60).motion == start
  expect drive(edit car, braking, under, 60).motion == start
}

test "nor does it move one that only its handbrake holds" {
  (setup, rise) = each((coupe, -0.4), (hatchback, -0.3), (rally_car, -0.35))
  (under, holding) = (hill(tarmac, vec2(rise, 0.0)), Controls { steering: 1.0, handbrake: 1.0 })
  var car = rolling(setup, 0.0)
  start = car.motion()
  _ = drive(edit car, holding, under, 30)
  car.set_mass(100.0)
  expect drive(edit car, holding, under, 30).motion == start
}

test "a car that its handbrake holds against its engine stays still as it gets heavier" {
  (setup, throttle) = each((hatchback, 0.4), (rally_car, 0.5))
  holding = Controls { steering: 1.0, throttle, handbrake: 1.0 }
  var car = rolling(setup, 0.0)
  start = car.motion()
  _ = drive(edit car, holding, level(tarmac), 60)
  car.set_mass(each(1430.0, 100_000.0))
  expect drive(edit car, holding, level(tarmac), 60).motion == start
}

test "each wheel keeps its share of the weight in a slide" {
  var car = in_a_slide(), unchanged = in_a_slide()
  mass = each(50.0, 1170.0, 100_000.0)
  car.set_mass(mass)
  frame = drive(edit car, sliding, level(gravel), 1)
  for at, wheel in drive(edit unchanged, sliding, level(gravel), 1).wheels {
    expect (frame.wheels[at].load / weight(frame)).is_near(wheel.load / (1250.0 * 9.81), 0.03)
  }
}

test "setting the mass that a car already has changes nothing" (seed: Int) {
  var rng = random.new(seed)
  var car = rolling(any_setup(edit rng), each(0.0, 20.0))
  for _ in 0..10 {
    _ = drive_wildly(edit car, edit rng)
    before = car.save()
    car.set_mass(car.mass())
    expect car.save() == before
  }
}

test "a new mass leaves a shift the rest of its wait and its open clutch" {
  var car = in_mid_shift()
  car.set_mass(1200.0)
  _ = expect_rest_of_shift(edit car)
}

test "a mass that's out of range leaves the car as it was" {
  var car = in_a_slide()
  before = car.save()
  for mass in [49.9, 100_000.1, 0.0, -1250.0, F64.infinity(), F64.nan()] {
    expect car.set_mass(mass) fails :mass
  }

  expect car.mass() == 1250.0 and car.save() == before
  end = drive(edit car, sliding, level(gravel), 180).motion.position
  expect (end - vec2(100.43, 40.36)).max_abs_component() < 0.005
}

test "a slide goes on at either end of the range" {
  var car = in_a_slide()
  car.set_mass(each(50.0, 100_000.0))
  for frame in record(edit car, sliding, level(gravel), 180) { expect_sound(rally_car, frame) }
}
