// The engine's inertia counts in full, whatever the speed, the gearing and the tick rate.

import math { tau }
import random { Rng }
import ../handling { Frame }
import ../physics/controls { Aids, Controls }
import ../physics/ground { Ground, tarmac }
import ../physics/setup { Setup, TickRate, coupe, hatchback, rally_car }
import ../physics/wheels { Wheel }
import ./driving {
  FastRate, SlowRate, drive, driven_spin, energy, gearing, level, record, redline_speed, rolling,
  speed,
}
import ./wild { any_controls, any_grounds, any_setup, any_vehicle }

// Expects a pull in first to cover a distance and end at a speed. So does one in a reverse gear of
// the same ratio.
fn expect_pull(take setup: Setup, start: F64, throttle: F64, seconds: Int, expected: (F64, F64)) {
  setup.ticks_per_second = each(30, 60, 144, 1000, 10_000)
  (setup.gearbox.reverse_ratio, setup.gearbox.clutch_ticks) = (setup.gearbox.ratios[0], 0)
  gear = each(1, -1)
  var car = rolling(setup, F64(gear) * start)
  controls = Controls { throttle, shift: :into(gear) }
  end = drive(edit car, controls, level(tarmac), seconds * setup.ticks_per_second).motion

  (distance, last_speed) = expected
  expect (F64(gear) * end.position.x).is_near(distance, 0.03 * distance)
  expect (F64(gear) * end.velocity.x).is_near(last_speed, 0.03 * last_speed)
}

test "a very low gear has to speed up the flywheel too" {
  var setup = coupe
  setup.gearbox.final_drive = 9.0
  expect_pull(setup, 2.0, 0.3, 1, (3.22, 4.53))
}

test "a heavy flywheel takes its part of a gentle start" {
  var setup = hatchback
  setup.engine.inertia = 0.5
  expect_pull(setup, 0.0, 0.2, 3, (1.65, 1.10))
}

test "so does the usual one" { expect_pull(hatchback, 0.0, 0.2, 3, (2.58, 1.72)) }

test "flat out, the three cars reach 100 km/h in their usual times" {
  (setup, seconds) = each((coupe, 6.20), (hatchback, 8.65), (rally_car, 3.83))
  var car = rolling(setup, 0.0)
  controls = Controls { throttle: 1.0, aids: Aids { automatic: true } }
  ticks = record(edit car, controls, level(tarmac), 600).count(frame => speed(frame) < 100.0 / 3.6)
  expect (F64(ticks + 1) / 60.0).is_near(seconds, 0.15)
}

// The sums below are written from the rules, and use none of the library's.

// Gives an engine one torque at every speed, times the throttle, and a clutch that opens for no
// shift.
fn with_plain_engine(take car: Setup, rate: TickRate, torque: F64) -> Setup {
  (car.engine.torque_curve, car.engine.braking) = ([torque, torque], 0.0)
  (car.ticks_per_second, car.gearbox.clutch_ticks) = (rate, 0)
  car
}

test "a gentle pull moves anything from a kart to a truck as one rigid mass, at any tick rate" (
  seed: Int,
  slow: SlowRate,
  fast: FastRate,
) {
  var rng = random.new(seed)
  var setup = any_vehicle(edit rng)
  setup.body.drag_area = 0.0
  (gear, rate) = ([1, -1, 2][rng.below(3)], each(slow, fast))
  (ratio, radius) = (gearing(setup, gear), setup.wheels.radius)
  start = [0.0, 0.5 * rng.float()][rng.below(2)] * redline_speed(setup, 1).abs()

  // Half throttle gives just the torque for this much more speed in a second.
  gain = 0.02 + 0.2 * rng.float()
  spinning = 4.0 * setup.wheels.inertia + setup.engine.inertia * ratio * ratio
  force = (setup.body.mass + spinning / (radius * radius)) * gain
    + tarmac.rolling_resistance * setup.body.mass * 9.81
  torque = 2.0 * force * radius / ratio.abs()

  var car = rolling(with_plain_engine(setup, rate, torque), ratio.sign() * start)
  end = drive(edit car, Controls { throttle: 0.5, shift: :into(gear) }, level(tarmac), rate).motion
  (distance, last_speed) = (start + gain / 2.0, start + gain)
  expect (ratio.sign() * end.position.x).is_near(distance, 0.03 * distance)
  expect (ratio.sign() * end.velocity.x).is_near(last_speed, 0.03 * last_speed)
}

// Any car at all, or one from a kart to a truck, with a plain engine.
fn any_plain_car(edit rng: Rng, rate: FastRate) -> Setup {
  car = if rng.below(2) == 0 { any_setup(edit rng) } else { any_vehicle(edit rng) }
  with_plain_engine(car, rate, car.engine.torque_curve[0])
}

// Holds the controls for 200 steps in first or reverse, from a speed that's under the redline.
fn steps_in_gear(
  edit rng: Rng,
  setup: Setup,
  controls: Controls,
  grounds: [Ground],
) -> List<Frame> {
  gear = [1, -1][rng.below(2)]
  start = (rng.float() * redline_speed(setup, gear)).clamp(-1000.0, 1000.0)
  var car = rolling(setup, [start, start, start, 0.0, -start / 10.0][rng.below(5)])
  var frames = List<Frame>()
  for _ in 0..200 {
    frames.push(
      car.tick(Controls { ..controls, shift: :into(gear) }, (wheel, _) => grounds[Int(wheel)])
    )
  }

  frames
}

// The spin of the gearbox's input, in rad/s.
fn input_spin(car: Setup, frame: Frame) -> F64 {
  gearing(car, frame.gear) * driven_spin(car, frame)
}

fn is_clutch_closed(car: Setup, throttle: F64, frame: Frame) -> Bool {
  input_spin(car, frame) * 60.0 / tau
    >= car.engine.idle_rpm + throttle * (car.engine.launch_rpm - car.engine.idle_rpm)
}

fn gains_only_the_engines_work(seed: Int, rate: FastRate) -> Bool {
  var rng = random.new(seed), gained = 0.0, given = 0.0
  (setup, controls) = (any_plain_car(edit rng, rate), any_controls(edit rng))
  frames = steps_in_gear(edit rng, setup, controls, any_grounds(edit rng, 0.0))
  for step in 1..frames.size {
    (before, after) = (frames[step - 1], frames[step])
    if not is_clutch_closed(setup, controls.throttle, before) { continue }

    (was, now) = (input_spin(setup, before), input_spin(setup, after))
    gained += energy(setup, after)
      - energy(setup, before)
      + setup.engine.inertia * (now * now - was * was) / 2.0
    given += controls.throttle * setup.engine.torque_curve[0] * (was + now) / 2.0 / F64(rate)
    rounding = 1e-9 * (energy(setup, before) + setup.engine.inertia * was * was)
    if gained > 1.01 * given + rounding { return false }
  }

  true
}

test "with the clutch closed, no car with its flywheel gains more energy than its engine gives" (
  seed: Int,
  rate: FastRate,
) {
  expect gains_only_the_engines_work(seed, each(480, rate))
}

fn pays_for_the_flywheel(seed: Int, rate: FastRate) -> Bool {
  var rng = random.new(seed)
  setup = any_plain_car(edit rng, rate)
  controls = Controls { ..any_controls(edit rng), brake: 0.0, handbrake: 0.0, aids: Aids {} }
  torque = controls.throttle * setup.engine.torque_curve[0]

  // With no brake and no rolling resistance, a wheel's spin and its tire show all of its torque.
  var grounds = any_grounds(edit rng, 1.0)
  for edit under in grounds { under.surface.rolling_resistance = 0.0 }
  frames = steps_in_gear(edit rng, setup, controls, grounds)
  for step in 1..frames.size {
    (before, after) = (frames[step - 1], frames[step])
    (was, now) = (input_spin(setup, before), input_spin(setup, after))

    // The limiter eases a torque that would take the engine alone past its redline in this step,
    // and the last 5 mm/s of a stop are rounded off.
    is_limited =
      was + torque / setup.engine.inertia / F64(rate) > setup.engine.redline_rpm / 60.0 * tau
    if is_limited or after.motion.is_still() { continue }

    taken = setup.engine.inertia * (now - was) * F64(rate)
    is_closed = is_clutch_closed(setup, controls.throttle, before)
    left = torque - if is_closed { taken } else { taken.clamp(0.0, torque) }
    given = Wheel.all.sum(wheel => {
      at = Int(wheel)
      setup.wheels.inertia * (after.wheels[at].spin - before.wheels[at].spin) * F64(rate)
        + after.wheels[at].force.x * setup.wheels.radius
    })

    // A tire's force is solved to a millionth, and a light wheel magnifies that at the flywheel.
    ratio = gearing(setup, after.gear)
    blur = 1e-6 * after.wheels.sum(wheel => wheel.force.length()) * setup.wheels.radius
    room =
      1e-4 * taken.abs() + 0.01 + blur * ratio.abs() * setup.engine.inertia / setup.wheels.inertia
    if not (given / ratio).is_near(left, room) { return false }
  }

  true
}

test "in each step, any car's wheels get the engine's torque less all that the flywheel takes" (
  seed: Int,
  rate: FastRate,
) {
  expect pays_for_the_flywheel(seed, each(480, rate))
}

test "that holds when the tires pull far harder than the flywheel does" {
  seed = each(315, 611, 1245)
  expect pays_for_the_flywheel(seed, each(480, 480 + seed))
}
