// Each driving aid, against the same drive without it.

import random
import ../handling { Frame }
import ../physics/controls { Aids, Controls }
import ../physics/ground { Surface, gravel, ice, tarmac }
import ../physics/setup { Setup, coupe, hatchback, rally_car }
import ./driving { drift, drive, level, record, rolling, speed, stop }
import ./wild { any_road_car, any_surface }

const anti_lock = Aids { anti_lock: true }
const traction = Aids { traction: true }
const stability = Aids { stability: true }

fn stopping_distance(surface: Surface, start: F64, aids: Aids) -> F64 {
  var car = rolling(coupe, start)
  stop(edit car, Controls { brake: 1.0, aids }, level(surface)).motion.position.x.abs()
}

test "anti-lock brakes stop a car sooner, forward or backward" {
  (surface, start) = (each(tarmac, ice), each(18.0, -18.0))

  // The gain is least on tarmac, where first gear's flywheel keeps the rear wheels from locking.
  expect stopping_distance(surface, start, anti_lock)
    < 0.95 * stopping_distance(surface, start, Aids {})
}

test "with anti-lock brakes no wheel slides, and the car still steers" {
  var car = rolling(coupe, 19.0)
  controls = Controls { brake: 1.0, steering: 0.15, aids: anti_lock }
  frames = record(edit car, controls, level(each(tarmac, gravel)), 90)
  expect frames.all(frame => frame.wheels.all(wheel => wheel.spin > 0.0) and drift(frame) < 0.2)
  expect frames[89].motion.position.y > 1.0
}

test "anti-lock brakes leave gentle braking and the handbrake alone" {
  controls = each(Controls { brake: 0.3 }, Controls { handbrake: 1.0 })
  var aided = rolling(coupe, 19.0), plain = rolling(coupe, 19.0)
  expect stop(edit aided, Controls { ..controls, aids: anti_lock }, level(tarmac))
    == stop(edit plain, controls, level(tarmac))
}

fn launch(surface: Surface, gear: Int, throttle: F64, aids: Aids) -> List<Frame> {
  var car = rolling(coupe, 0.0)
  record(edit car, Controls { throttle, shift: :into(gear), aids }, level(surface), 150)
}

test "traction control stops wheelspin, and starts faster on ice, in first or reverse" {
  gear = each(1, -1)
  (aided, plain) = (launch(ice, gear, 1.0, traction), launch(ice, gear, 1.0, Aids {}))
  expect plain[149].wheels[2].slip > 10.0 and aided.all(frame => frame.wheels[2].slip < 1.0)
  expect speed(aided[149]) > 1.2 * speed(plain[149])
}

test "traction control lets a car pull away on soft ground" {
  mud = Surface { friction: 0.6, sliding_share: 0.9, peak_slip: 0.05, rolling_resistance: 0.3 }
  var car = rolling(rally_car, 0.0)
  expect speed(drive(edit car, Controls { throttle: 1.0, aids: traction }, level(mud), 180)) > 10.0
}

test "on any ground, traction control lets the engine turn a wheel if it's strong enough to" (
  seed: Int,
) {
  var rng = random.new(seed)
  (setup, under) = (any_road_car(edit rng), level(any_surface(edit rng)))
  controls = Controls { throttle: rng.float(), shift: :into([-1, 1, 2][rng.below(3)]) }

  // The engine's speed settles in half a second.
  var plain = rolling(setup, 0.0), aided = rolling(setup, 0.0)
  is_stuck = drive(edit plain, controls, under, 90).is_at_rest
  frames = record(edit aided, Controls { ..controls, aids: traction }, under, 90)
  expect is_stuck or frames[60..].any(frame => not frame.is_at_rest)
}

test "traction control allows for the brakes, so a car with both pedals down still pulls away" {
  speeds = [Aids {}, traction].map(aids => {
    var car = rolling(rally_car, 0.0)
    speed(drive(edit car, Controls { throttle: 1.0, brake: 0.3, aids }, level(ice), 180))
  })

  expect speeds[1] > speeds[0] > 1.0
}

test "traction control leaves a gentle start alone" {
  expect launch(tarmac, 1, 0.3, traction) == launch(tarmac, 1, 0.3, Aids {})
}

test "traction control keeps the engine's braking from sliding the wheels on ice" {
  slips = [Aids {}, traction].map(aids => {
    var car = rolling(coupe, 28.0)
    drive(edit car, Controls { aids }, level(ice), 90).wheels[2].slip
  })

  expect slips[0] > 2.0 and slips[1] < 1.0
}

// The widest slide in a hard swerve at 100 km/h, to one side and then the other.
fn swerve(setup: Setup, surface: Surface, steering: F64, aids: Aids) -> F64 {
  var car = rolling(setup, 28.0)
  frames = record(edit car, Controls { steering, aids }, level(surface), 45)
    + record(edit car, Controls { steering: -steering, aids }, level(surface), 65)
    + record(edit car, Controls { aids }, level(surface), 120)
  frames.map(drift).max() else panic("there are frames")
}

test "stability control takes at least a third off the slide in a swerve" {
  (setup, surface) = (each(coupe, hatchback, rally_car), each(tarmac, gravel))
  steering = each(0.25, -0.25)
  expect swerve(setup, surface, steering, stability)
    < swerve(setup, surface, steering, Aids {}) / 1.5
}

test "stability control keeps the coupe from spinning on ice" {
  expect swerve(coupe, ice, 0.25, Aids {}) > 1.0 and swerve(coupe, ice, 0.25, stability) < 0.3
}

// How far the full pedal takes to stop from 30 m/s, with the left wheels on ice.
fn split_stop(setup: Setup, aids: Aids) -> F64 {
  var car = rolling(setup, 30.0)
  for _ in 0..6000 {
    frame = car.tick(
      Controls { brake: 1.0, aids },
      (wheel, _) => level(if wheel.side > 0.0 { ice } else { tarmac }),
    )
    if frame.is_at_rest { return frame.motion.position.length() }
  }

  panic("the car never stopped")
}

test "stability control may ease brakes that the driver is pressing, for a longer stop" {
  setup = each(coupe, hatchback, rally_car)
  expect split_stop(setup, stability) > 1.1 * split_stop(setup, anti_lock)
}

test "stability control leaves a gentle corner alone" {
  var aided = rolling(coupe, 15.0), plain = rolling(coupe, 15.0)
  controls = Controls { steering: 0.08, throttle: 0.2 }
  expect drive(edit aided, Controls { ..controls, aids: stability }, level(tarmac), 120)
    == drive(edit plain, controls, level(tarmac), 120)
}
