// A braked car on a hill comes to exact rest, even if some of its tires are at their limits.

import random
import vectors { vec2 }
import ../handling { Car }
import ../physics/controls { Controls }
import ../physics/ground { ice, tarmac }
import ../physics/motion { Motion }
import ../physics/setup { Setup, coupe, hatchback, rally_car }
import ./driving { drive, drive_over, going, hill, patchy, rolling, toward }
import ./wild { any_controls, any_stock_surfaces, any_vehicle }

test "a car that's braked to a halt on a hill doesn't move at all in the next ten minutes" {
  (setup, start, grounds, controls) = each(
    (coupe, 1.0, patchy([ice, tarmac, ice, tarmac], vec2(0.2, 0.0)), Controls { handbrake: 1.0 }),
    (coupe, 1.0, patchy([ice, ice, ice, tarmac], vec2(0.2, 0.0)), Controls { brake: 1.0 }),
    (
      rally_car,
      2.0,
      patchy([tarmac; 4], vec2(-0.29, 0.21)),
      Controls { steering: -0.6, handbrake: 1.0 },
    ),
  )

  set_time_limit(120s)
  var car = rolling(setup, start)
  rest = drive_over(edit car, controls, grounds, 1200)
  expect rest.is_at_rest

  later = drive_over(edit car, controls, grounds, 600 * 60)
  expect later.is_at_rest and later.motion == rest.motion
}

test "a hill that's too steep for its tires still takes a braked car back down" {
  var car = rolling(coupe, 1.0)
  under = hill(ice, vec2(0.2, 0.0))
  expect drive(edit car, Controls { brake: 1.0 }, under, 600).motion.position.x.is_near(-45.9, 1.0)
}

// Whether a car that's braked at a crawl comes to rest within a minute, on the steepest of some
// hills that it would stay on if it were made standing.
fn stops_where_it_would_stand(seed: Int) -> Bool {
  var rng = random.new(seed)
  setup = any_vehicle(edit rng)
  surfaces = any_stock_surfaces(edit rng)
  var controls = Controls { ..any_controls(edit rng), throttle: 0.0 }
  if controls.brake == 0.0 and controls.handbrake == 0.0 { controls.handbrake = 1.0 }

  (way, second) = (7.0 * rng.float(), setup.ticks_per_second)
  var slope = toward(way) * (0.5 + rng.float())
  loop {
    var parked = rolling(setup, 0.0)
    frame = drive_over(edit parked, controls, patchy(surfaces, slope), second)

    // A car that could only just stand takes as long as you like to stop, so this eases the hill.
    slope *= 0.8
    if frame.is_at_rest and frame.motion.position.length() < 1e-4 { break }
  }

  velocity = vec2(rng.float() - 0.5, rng.float() - 0.5) / 10.0
  var car = Car.new(setup, Motion { ..going(0.0), velocity, yaw_rate: (rng.float() - 0.5) / 10.0 })
  for _ in 0..60 {
    before = car.motion()
    frame = drive_over(edit car, controls, patchy(surfaces, slope), second)
    if frame.is_at_rest and frame.motion == before { return true }
  }

  false
}

test "anything from a kart to a truck that's braked at a crawl stops wherever it could stand" (
  seed: Int,
) {
  set_time_limit(120s)
  expect stops_where_it_would_stand(seed)
}

test "a braked car that can get away isn't held at a crawl, however short its ticks are" {
  distances = [60, 10_000].map(rate => {
    var car = rolling(Setup { ..hatchback, ticks_per_second: rate }, 0.0)
    controls = Controls { throttle: 0.5, brake: 0.01 }
    drive_over(edit car, controls, patchy([tarmac; 4], vec2(0.17, 0.0)), 5 * rate).motion.position.x
  })

  expect distances[0] > 5.0 and distances[1].is_near(distances[0], 0.1)
}
