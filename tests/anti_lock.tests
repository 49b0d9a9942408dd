// Anti-lock brakes, against the same drive without them. braking.tests has their rules.

import ../physics/controls { Aids, Controls }
import ../physics/ground { Surface, gravel, ice, tarmac }
import ../physics/setup { coupe }
import ./driving { drift, level, record, rolling, stop }

const anti_lock = Aids { anti_lock: true }

fn stopping_distance(surface: Surface, start: F64, aids: Aids) -> F64 {
  var car = rolling(coupe, start)
  stop(edit car, Controls { brake: 1.0, aids }, level(surface)).motion.position.x.abs()
}

test "anti-lock brakes stop a car sooner, forward or backward" {
  (surface, start) = (each(tarmac, ice), each(18.0, -18.0))

  // The gain is least on tarmac, where first gear's flywheel keeps the rear wheels from locking.
  expect stopping_distance(surface, start, anti_lock)
    < 0.95 * stopping_distance(surface, start, Aids {})
}

test "with anti-lock brakes no wheel slides, and the car still steers" {
  var car = rolling(coupe, 19.0)
  controls = Controls { brake: 1.0, steering: 0.15, aids: anti_lock }
  frames = record(edit car, controls, level(each(tarmac, gravel)), 90)
  expect frames.all(frame => frame.wheels.all(wheel => wheel.spin > 0.0) and drift(frame) < 0.2)
  expect frames[89].motion.position.y > 1.0
}

test "anti-lock brakes leave gentle braking and the handbrake alone" {
  controls = each(Controls { brake: 0.3 }, Controls { handbrake: 1.0 })
  var aided = rolling(coupe, 19.0), plain = rolling(coupe, 19.0)
  expect stop(edit aided, Controls { ..controls, aids: anti_lock }, level(tarmac))
    == stop(edit plain, controls, level(tarmac))
}
