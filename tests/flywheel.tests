// The engine's inertia counts in full, whatever the speed, the gearing and the tick rate.

import ../physics/controls { Aids, Controls }
import ../physics/ground { tarmac }
import ../physics/setup { Setup, coupe, hatchback, rally_car }
import ./driving { drive, level, record, rolling, speed }

// Expects a pull in first to cover a distance and end at a speed. So does one in a reverse gear of
// the same ratio.
fn expect_pull(take setup: Setup, start: F64, throttle: F64, seconds: Int, expected: (F64, F64)) {
  setup.ticks_per_second = each(30, 60, 144, 1000, 10_000)
  (setup.gearbox.reverse_ratio, setup.gearbox.clutch_ticks) = (setup.gearbox.ratios[0], 0)
  gear = each(1, -1)
  var car = rolling(setup, F64(gear) * start)
  controls = Controls { throttle, shift: :into(gear) }
  end = drive(edit car, controls, level(tarmac), seconds * setup.ticks_per_second).motion

  (distance, last_speed) = expected
  expect (F64(gear) * end.position.x).is_near(distance, 0.03 * distance)
  expect (F64(gear) * end.velocity.x).is_near(last_speed, 0.03 * last_speed)
}

test "a very low gear has to speed up the flywheel too" {
  var setup = coupe
  setup.gearbox.final_drive = 9.0
  expect_pull(setup, 2.0, 0.3, 1, (3.22, 4.53))
}

test "a heavy flywheel takes its part of a gentle start" {
  var setup = hatchback
  setup.engine.inertia = 0.5
  expect_pull(setup, 0.0, 0.2, 3, (1.65, 1.10))
}

test "so does the usual one" { expect_pull(hatchback, 0.0, 0.2, 3, (2.58, 1.72)) }

test "flat out, the three cars reach 100 km/h in their usual times" {
  (setup, seconds) = each((coupe, 6.20), (hatchback, 8.65), (rally_car, 3.83))
  var car = rolling(setup, 0.0)
  controls = Controls { throttle: 1.0, aids: Aids { automatic: true } }
  ticks = record(edit car, controls, level(tarmac), 600).count(frame => speed(frame) < 100.0 / 3.6)
  expect (F64(ticks + 1) / 60.0).is_near(seconds, 0.15)
}
