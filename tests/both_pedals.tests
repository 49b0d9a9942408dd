// Braking with the throttle open, as a player who brakes with the left foot does.

import ../physics/controls { Aids, Controls }
import ../physics/ground { Surface, gravel, ice, tarmac }
import ../physics/setup { Setup, coupe, hatchback, rally_car }
import ../physics/units { Vector }
import ./driving { drive, level, record, rolling, speed }

const with_anti_lock = [
  Aids { automatic: true, anti_lock: true },
  Aids { automatic: true, anti_lock: true, traction: true },
  Aids { automatic: true, stability: true },
]

// Holds the full brake with each set of aids, and returns where the car comes to rest. No wheel may
// lock on the way, until it's down to 3 m/s.
fn resting_places(setup: Setup, surface: Surface, start: F64, controls: Controls) -> List<Vector> {
  with_anti_lock.map(aids => {
    var car = rolling(setup, start)
    braking = Controls { ..controls, brake: 1.0, aids }
    frames = record(edit car, braking, level(surface), 20 * setup.ticks_per_second)
    for frame in frames {
      expect speed(frame) <= 3.0 or frame.wheels.all(wheel => wheel.spin * start > 0.0)
    }

    expect frames[frames.size - 1].is_at_rest
    car.motion().position
  })
}

test "anti-lock brakes stop a car whose throttle is open" {
  (setup, surface, throttle, most) = each(
    (hatchback, tarmac, 1.0, 19.0),
    (rally_car, tarmac, 0.3, 14.5),
    (coupe, ice, 0.2, 95.0),
    (rally_car, ice, 0.5, 95.0),
  )

  for place in resting_places(setup, surface, 15.0, Controls { throttle }) {
    expect 0.0 < place.x <= most
  }
}

test "they stop it in reverse too" {
  for place in resting_places(hatchback, ice, -8.0, Controls { throttle: 0.5, shift: :into(-1) }) {
    expect -30.0 <= place.x < 0.0
  }
}

test "it still steers as it stops" {
  for place in resting_places(hatchback, tarmac, 15.0, Controls { throttle: 0.5, steering: 0.15 }) {
    expect 0.0 < place.x <= 16.0 and place.y >= 2.0
  }
}

test "a car that rolls back in first gear stops, and isn't then thrown forward" {
  var car = rolling(hatchback, -8.0)
  controls = Controls { throttle: 1.0, brake: 1.0, aids: Aids { anti_lock: true } }
  frames = record(edit car, controls, level(each(tarmac, gravel)), 150)
  expect frames.all(frame => frame.motion.velocity.x <= 0.0) and frames[149].is_at_rest
}

test "stops with the throttle closed stay short" {
  (setup, most) = each((coupe, 13.2), (hatchback, 13.7), (rally_car, 13.0))
  for place in resting_places(setup, tarmac, 15.0, Controls {}) { expect 0.0 < place.x <= most }
}

test "while the engine overpowers the rear brakes, anti-lock still keeps the front wheels turning" {
  var setup = hatchback
  (setup.controls.front_brake, setup.differential.front_share) = (4000.0, 0.35)
  var car = rolling(setup, 9.5)
  controls = Controls { throttle: 0.9, brake: 0.2, aids: Aids { anti_lock: true } }
  wheels = drive(edit car, controls, level(ice), 30).wheels
  expect wheels[0].slip < 1.0 and wheels[2].slip > 10.0
}
