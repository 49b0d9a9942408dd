// Stability control keeps a steady car steady, and catches one that isn't.

import random
import ../handling { Frame }
import ../physics/controls { Aids, Controls }
import ../physics/ground { Surface, gravel, ice, tarmac }
import ../physics/setup { Setup, coupe, hatchback, rally_car }
import ./driving { drift, drive, ends_at, level, record, rolling, speed }

const stability = Aids { stability: true }

// The widest drift at over 5 m/s, in degrees.
fn widest_drift(frames: [Frame]) -> F64 {
  slides = frames.map(frame => if speed(frame) > 5.0 { drift(frame).to_degrees() } else { 0.0 })
  slides.max() else panic("there are frames")
}

test "the rally car runs wide on ice, with all four wheels turning" {
  (steering, throttle) = each((0.5, 0.1), (0.75, 0.1), (1.0, 0.1), (0.75, 0.0))
  var car = rolling(rally_car, 30.0)
  frames = record(edit car, Controls { steering, throttle, aids: stability }, level(ice), 720)
  expect widest_drift(frames) < 10.0
  expect frames.all(frame => frame.wheels.all(wheel => wheel.spin > 0.0))
}

test "it brakes to rest there without a spin" {
  var car = rolling(rally_car, 30.0)
  controls = Controls { steering: 0.75, brake: 1.0, aids: Aids { ..stability, automatic: true } }
  frames = record(edit car, controls, level(ice), 3600)
  expect widest_drift(frames) < 20.0 and frames[3599].is_at_rest
}

test "full throttle on gravel spins the coupe, unless stability control catches it" {
  slides = [Aids {}, stability].map(aids => {
    var car = rolling(coupe, 20.0)
    widest_drift(
      record(edit car, Controls { steering: 0.3, throttle: 1.0, aids }, level(gravel), 720)
    )
  })

  expect slides[0] > 90.0 and slides[1] < 15.0
}

// The widest drift in a hard swerve at 100 km/h, to one side and then the other.
fn swerve(setup: Setup, surface: Surface, steering: F64, aids: Aids) -> F64 {
  var car = rolling(setup, 28.0)
  frames = record(edit car, Controls { steering, aids }, level(surface), 45)
    + record(edit car, Controls { steering: -steering, aids }, level(surface), 65)
    + record(edit car, Controls { aids }, level(surface), 120)
  frames.map(drift).max() else panic("there are frames")
}

test "stability control takes at least a third off the slide in a swerve" {
  (setup, surface) = (each(coupe, hatchback, rally_car), each(tarmac, gravel))
  steering = each(0.25, -0.25)
  expect swerve(setup, surface, steering, stability)
    < swerve(setup, surface, steering, Aids {}) / 1.5
}

test "stability control keeps the coupe from spinning on ice" {
  expect swerve(coupe, ice, 0.25, Aids {}) > 1.0 and swerve(coupe, ice, 0.25, stability) < 0.3
}

// How far the full pedal takes to stop from 30 m/s, with the left wheels on ice.
fn split_stop(setup: Setup, aids: Aids) -> F64 {
  var car = rolling(setup, 30.0)
  for _ in 0..6000 {
    frame = car.tick(
      Controls { brake: 1.0, aids },
      (wheel, _) => level(if wheel.side > 0.0 { ice } else { tarmac }),
    )
    if frame.is_at_rest { return frame.motion.position.length() }
  }

  panic("the car never stopped")
}

test "stability control may ease brakes that the driver is pressing, for a longer stop" {
  setup = each(coupe, hatchback, rally_car)
  expect split_stop(setup, stability) > 1.1 * split_stop(setup, Aids { anti_lock: true })
}

test "stability control leaves a gentle corner alone" {
  var aided = rolling(coupe, 15.0), plain = rolling(coupe, 15.0)
  controls = Controls { steering: 0.08, throttle: 0.2 }
  expect drive(edit aided, Controls { ..controls, aids: stability }, level(tarmac), 120)
    == drive(edit plain, controls, level(tarmac), 120)
}

// Whether a turn that's steady with no aids is no spin with stability control either. A braked car
// may slide further with it, since its wheels go on turning and it still steers.
fn stays_steady(seed: Int, setup: Setup, surface: Surface) -> Bool {
  var rng = random.new(seed)
  (under, start) = (level(surface), 10.0 + 25.0 * rng.float())
  (pedal, is_braking) = ([0.0, 1.0, rng.float().powi(2)][rng.below(3)], rng.below(3) == 0)
  controls = Controls {
    steering: 2.0 * rng.float() - 1.0,
    throttle: if is_braking { 0.0 } else { pedal },
    brake: if is_braking { pedal } else { 0.0 },
  }

  automatic = rng.below(2) == 0
  slides = [Aids { automatic }, Aids { automatic, stability: true }].map(aids => {
    var car = rolling(setup, start)
    widest_drift(record(edit car, Controls { ..controls, aids }, under, 600))
  })

  slides[0] >= 5.0 or slides[1] < 20.0
}

test "stability control spins none of the three cars in a turn that's steady without it" (
  seed: Int,
) {
  set_time_limit(120s)
  expect stays_steady(seed, each(coupe, hatchback, rally_car), each(tarmac, gravel, ice))
}

const other_two = Aids { anti_lock: true, traction: true }

fn pull_then_brake(aids: Aids) -> List<Frame> {
  var car = rolling(coupe, 20.0)
  record(edit car, Controls { steering: 0.3, throttle: 1.0, aids }, level(gravel), 120)
    + record(edit car, Controls { steering: 0.3, brake: 1.0, aids }, level(gravel), 60)
}

test "stability control includes the other two aids" {
  frames = pull_then_brake(stability)
  expect ends_at(frames, 55.35, 17.26) and ends_at(pull_then_brake(other_two), 52.81, 18.28)

  with_others = Aids { ..stability, anti_lock: each(false, true), traction: each(false, true) }
  expect pull_then_brake(with_others) == frames
}

fn reverse_with_both_pedals(aids: Aids) -> List<Frame> {
  var car = rolling(rally_car, -10.0)
  controls = Controls { steering: 0.3, throttle: 0.5, brake: 0.2, shift: :into(-1), aids }
  record(edit car, controls, level(gravel), 60)
}

test "it adds nothing to them going backward" {
  frames = reverse_with_both_pedals(stability)
  expect frames == reverse_with_both_pedals(other_two) and ends_at(frames, -10.43, 0.35)
}

fn brake_in_an_icy_bend(setup: Setup, aids: Aids) -> List<Frame> {
  var car = rolling(setup, 30.0)
  record(edit car, Controls { steering: 0.3, brake: 1.0, aids }, level(ice), 120)
}

test "it lets go of the center lock under braking" {
  var unlocked = rally_car
  unlocked.differential.center_lock = 0.0
  frames = brake_in_an_icy_bend(rally_car, stability)
  expect frames == brake_in_an_icy_bend(unlocked, stability) and ends_at(frames, 57.89, 1.43)
  expect ends_at(brake_in_an_icy_bend(rally_car, other_two), 57.85, 1.29)
  expect ends_at(brake_in_an_icy_bend(unlocked, other_two), 57.89, 1.43)
}
