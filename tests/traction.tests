// Traction control stops wheelspin, and pulls alike at any tick rate.

import random
import vectors { vec2 }
import ../handling { Frame }
import ../physics/controls { Aids, Controls }
import ../physics/ground { Ground, Surface, ice, tarmac }
import ../physics/setup { Setup, TickRate, coupe, rally_car }
import ./driving { GameRate, drive, ends_at, level, patchy, record, record_over, rolling, speed }
import ./wild {
  any_controls, any_road_car, any_stock_car, any_stock_surface, any_stock_surfaces, any_surface,
}

const traction = Aids { traction: true }

fn launch(surface: Surface, gear: Int, throttle: F64, aids: Aids) -> List<Frame> {
  var car = rolling(coupe, 0.0)
  record(edit car, Controls { throttle, shift: :into(gear), aids }, level(surface), 150)
}

test "traction control stops wheelspin, and starts faster on ice, in first or reverse" {
  gear = each(1, -1)
  (aided, plain) = (launch(ice, gear, 1.0, traction), launch(ice, gear, 1.0, Aids {}))
  expect plain[149].wheels[2].slip > 10.0 and aided.all(frame => frame.wheels[2].slip < 1.0)
  expect speed(aided[149]) > 1.2 * speed(plain[149])
}

test "traction control lets a car pull away on soft ground" {
  mud = Surface { friction: 0.6, sliding_share: 0.9, peak_slip: 0.05, rolling_resistance: 0.3 }
  var car = rolling(rally_car, 0.0)
  expect speed(drive(edit car, Controls { throttle: 1.0, aids: traction }, level(mud), 180)) > 10.0
}

test "on any ground, traction control lets the engine turn a wheel if it's strong enough to" (
  seed: Int,
) {
  var rng = random.new(seed)
  (setup, under) = (any_road_car(edit rng), level(any_surface(edit rng)))
  controls = Controls { throttle: rng.float(), shift: :into([-1, 1, 2][rng.below(3)]) }

  // The engine's speed settles in half a second.
  var plain = rolling(setup, 0.0), aided = rolling(setup, 0.0)
  is_stuck = drive(edit plain, controls, under, 90).is_at_rest
  frames = record(edit aided, Controls { ..controls, aids: traction }, under, 90)
  expect is_stuck or frames[60..].any(frame => not frame.is_at_rest)
}

test "traction control allows for the brakes, so a car with both pedals down still pulls away" {
  speeds = [Aids {}, traction].map(aids => {
    var car = rolling(rally_car, 0.0)
    speed(drive(edit car, Controls { throttle: 1.0, brake: 0.3, aids }, level(ice), 180))
  })

  expect speeds[1] > speeds[0] > 1.0
}

test "traction control leaves a gentle start alone" {
  expect launch(tarmac, 1, 0.3, traction) == launch(tarmac, 1, 0.3, Aids {})
}

test "traction control keeps the engine's braking from sliding the wheels on ice" {
  slips = [Aids {}, traction].map(aids => {
    var car = rolling(coupe, 28.0)
    drive(edit car, Controls { aids }, level(ice), 90).wheels[2].slip
  })

  expect slips[0] > 2.0 and slips[1] < 1.0
}

// A drive from rest.
data Pull { setup: Setup, grounds: [Ground; 4], controls: Controls, seconds: Int }

// Returns how far along x the car gets, and whether it leaves a mark after the first half second.
fn Pull.run(self, rate: TickRate, is_aided: Bool) -> (F64, Bool) {
  var car = rolling(Setup { ..@setup, ticks_per_second: rate }, 0.0), has_marked = false
  controls = Controls { ..@controls, aids: Aids { ..@controls.aids, traction: is_aided } }
  for tick in 1..=@seconds * rate {
    frame = car.tick(controls, (wheel, _) => @grounds[Int(wheel)])
    if 2 * tick > rate and frame.wheels.any(wheel => wheel.skid_mark is not none) {
      has_marked = true
    }
  }

  (car.motion().position.x, has_marked)
}

const flat_out = Controls { throttle: 1.0 }

test "traction control pulls alike at each rate, further than without it, and with no wheelspin" {
  (setup, grounds, controls, seconds, expected) = each(
    (rally_car, patchy([tarmac, tarmac, ice, ice]), flat_out, 5, 36.0),
    (coupe, patchy([ice, tarmac, ice, tarmac]), flat_out, 5, 15.9),
    (rally_car, patchy([ice; 4]), Controls { ..flat_out, brake: 0.2 }, 10, 57.6),
    (
      rally_car,
      patchy([ice, ice, tarmac, tarmac], vec2(0.3, 0.0)),
      Controls { ..flat_out, aids: Aids { automatic: true } },
      10,
      36.8,
    ),
  )

  set_time_limit(120s)
  pull = Pull { setup, grounds, controls, seconds }
  var shortest = F64.infinity(), longest = 0.0
  for rate in [30, 60, 144, 1000, 10_000] {
    (distance, has_marked) = pull.run(rate, is_aided: true)
    expect distance.is_near(expected, 0.05 * expected) and not has_marked
    expect distance >= pull.run(rate, is_aided: false).0
    (shortest, longest) = (min(shortest, distance), max(longest, distance))
  }

  expect shortest >= 0.95 * longest
}

// How far one of the three cars drives in five seconds, with any pedals, steering, gear and ground.
fn any_pull(seed: Int, rate: TickRate) -> F64 {
  var rng = random.new(seed)
  var setup = any_stock_car(edit rng)

  // The clutch's time is given in ticks, so it would differ.
  (setup.ticks_per_second, setup.gearbox.clutch_ticks) = (rate, 0)
  surfaces = any_stock_surfaces(edit rng)
  grounds = patchy(surfaces, vec2([0.0, 0.5 * rng.float() - 0.2][rng.below(2)], 0.0))
  given = any_controls(edit rng)
  controls = Controls {
    steering: given.steering * rng.float().powi(2),
    // With the throttle closed there's no pull, and a lock is as soft as it is with no aids.
    throttle: max(given.throttle, 0.05),
    brake: given.brake * rng.float(),
    shift: :into([-1, 1, 1, 2][rng.below(4)]),
    aids: Aids { traction: true, anti_lock: given.aids.anti_lock },
  }

  var car = rolling(setup, 0.0), distance = 0.0
  for _ in 0..5 * rate {
    distance += speed(car.tick(controls, (wheel, _) => grounds[Int(wheel)])) / F64(rate)
  }

  distance
}

fn pulls_alike(seed: Int, rate: TickRate = 10_000) -> Bool {
  (usual, other) = (any_pull(seed, 60), any_pull(seed, rate))
  (usual - other).abs() <= max(0.05 * max(usual, other), 0.5)
}

// A long search finds the one in several hundred that README.md's limits allow for.
test "so it does on any ground, with any pedals, to within 5% or half a meter" (
  seed: Int,
  rate: GameRate,
) {
  set_time_limit(120s)
  expect pulls_alike(seed, each(rate, 10_000))
}

fn has_no_wheelspin(seed: Int, rate: TickRate = 60) -> Bool {
  var rng = random.new(seed)
  setup = Setup { ..any_stock_car(edit rng), ticks_per_second: rate }
  under = level(any_stock_surface(edit rng))
  aids = Aids { traction: true, anti_lock: rng.below(2) == 0 }
  controls = Controls { throttle: 1.0, brake: rng.float(), aids }
  var car = rolling(setup, 0.0)
  for _ in 0..rate {
    frame = drive(edit car, controls, under, 1)
    if frame.wheels.any(wheel => wheel.force.x > 0.0 and wheel.slip > 1.0) { return false }
  }

  true
}

test "however hard the brake is pressed, no wheel spins" (seed: Int, rate: GameRate) {
  expect has_no_wheelspin(seed, each(60, rate))
}

test "traction control does nothing in neutral" {
  grounds = patchy([ice, tarmac, ice, tarmac])
  controls = Controls { steering: 0.3, throttle: 1.0, shift: :into(0) }
  var aided = rolling(rally_car, 15.0), plain = rolling(rally_car, 15.0)
  frames = record_over(edit aided, Controls { ..controls, aids: traction }, grounds, 120)
  expect frames == record_over(edit plain, controls, grounds, 120) and ends_at(frames, 25.86, 9.44)
}
