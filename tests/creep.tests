// A braked car on a hill comes to exact rest, even if some of its tires are at their limits.

import vectors { vec2 }
import ../physics/controls { Controls }
import ../physics/ground { Ground, ice, tarmac }
import ../physics/setup { coupe, rally_car }
import ./driving { drive, drive_over, rolling, sloping }

test "a car that's braked to a halt on a hill doesn't move at all in the next ten minutes" {
  (setup, start, grounds, controls) = each(
    (coupe, 1.0, sloping([ice, tarmac, ice, tarmac], vec2(0.2, 0.0)), Controls { handbrake: 1.0 }),
    (coupe, 1.0, sloping([ice, ice, ice, tarmac], vec2(0.2, 0.0)), Controls { brake: 1.0 }),
    (
      rally_car,
      2.0,
      sloping([tarmac; 4], vec2(-0.29, 0.21)),
      Controls { steering: -0.6, handbrake: 1.0 },
    ),
  )

  set_time_limit(120s)
  var car = rolling(setup, start)
  rest = drive_over(edit car, controls, grounds, 1200)
  expect rest.is_at_rest

  later = drive_over(edit car, controls, grounds, 600 * 60)
  expect later.is_at_rest and later.motion == rest.motion
}

test "a hill that's too steep for its tires still takes a braked car back down" {
  var car = rolling(coupe, 1.0)
  hill = Ground { surface: ice, slope: vec2(0.2, 0.0) }
  expect drive(edit car, Controls { brake: 1.0 }, hill, 600).motion.position.x.is_near(-45.9, 1.0)
}
