// Traction control pulls alike at any tick rate.

import vectors { vec2 }
import ../physics/controls { Aids, Controls }
import ../physics/ground { Ground, ice, tarmac }
import ../physics/setup { Setup, TickRate, coupe, rally_car }
import ./driving { rolling, sloping }

// A drive from rest.
data Pull { setup: Setup, grounds: [Ground; 4], controls: Controls, seconds: Int }

// Returns how far along x the car gets, and whether it leaves a mark after the first half second.
fn Pull.run(self, rate: TickRate, traction: Bool) -> (F64, Bool) {
  var car = rolling(Setup { ..@setup, ticks_per_second: rate }, 0.0), has_marked = false
  controls = Controls { ..@controls, aids: Aids { ..@controls.aids, traction } }
  for tick in 1..=@seconds * rate {
    frame = car.tick(controls, (wheel, _) => @grounds[Int(wheel)])
    if 2 * tick > rate and frame.wheels.any(wheel => wheel.skid_mark is not none) {
      has_marked = true
    }
  }

  (car.motion().position.x, has_marked)
}

const flat = vec2(0.0, 0.0)
const flat_out = Controls { throttle: 1.0 }

test "traction control pulls alike at each rate, further than without it, and with no wheelspin" {
  (setup, grounds, controls, seconds, expected) = each(
    (rally_car, sloping([tarmac, tarmac, ice, ice], flat), flat_out, 5, 36.0),
    (coupe, sloping([ice, tarmac, ice, tarmac], flat), flat_out, 5, 15.9),
    (rally_car, sloping([ice; 4], flat), Controls { ..flat_out, brake: 0.2 }, 10, 57.6),
    (
      rally_car,
      sloping([ice, ice, tarmac, tarmac], vec2(0.3, 0.0)),
      Controls { ..flat_out, aids: Aids { automatic: true } },
      10,
      36.8,
    ),
  )

  set_time_limit(120s)
  pull = Pull { setup, grounds, controls, seconds }
  var shortest = F64.infinity(), longest = 0.0
  for rate in [30, 60, 144, 1000, 10_000] {
    (distance, has_marked) = pull.run(rate, traction: true)
    expect distance.is_near(expected, 0.05 * expected) and not has_marked
    expect distance >= pull.run(rate, traction: false).0
    (shortest, longest) = (min(shortest, distance), max(longest, distance))
  }

  expect shortest >= 0.95 * longest
}
