// Where each input's range ends. The claims about refusal share their `is_valid` with the code, so
// a slip in one of those would get past them.

import vectors { vec2 }
import ../physics/controls { Controls }
import ../physics/ground { Ground, Surface, tarmac }
import ../physics/motion { Motion }
import ../physics/setup { coupe }
import ../physics/wheels { Wheel }
import ./driving { going, hill, level, rolling }

// Expects both ends to be accepted, and nothing past them.
fn expect_range(low: F64, high: F64, accepts: fn(F64) -> Bool) {
  expect accepts(low) and accepts(high)

  nudge = (high - low) * 1e-15
  for bad in [low - nudge, high + nudge, F64.nan(), F64.infinity(), -F64.infinity()] {
    expect not accepts(bad)
  }
}

fn takes_controls(controls: Controls) -> Bool {
  var car = rolling(coupe, 10.0)
  _ = car.tick(controls, (_, _) => level(tarmac)) catch e {
    expect e == :controls
    return false
  }

  true
}

test "each control's range" {
  expect_range(-1.0, 1.0, steering => takes_controls(Controls { steering }))
  expect_range(0.0, 1.0, throttle => takes_controls(Controls { throttle }))
  expect_range(0.0, 1.0, brake => takes_controls(Controls { brake }))
  expect_range(0.0, 1.0, handbrake => takes_controls(Controls { handbrake }))
}

fn takes_ground(wheel: Wheel, under: Ground) -> Bool {
  var car = rolling(coupe, 10.0)
  _ = car.tick(Controls {}, (asked, _) => if asked == wheel {
    under
  } else {
    level(tarmac)
  }) catch e {
    expect e == :ground(wheel)
    return false
  }

  true
}

test "the ground's ranges, under each wheel" {
  wheel = each(Wheel.all)
  expect_range(0.0, 10.0, x => takes_ground(wheel, level(Surface { ..tarmac, friction: x })))
  expect_range(0.0, 1.0, x => takes_ground(wheel, level(Surface { ..tarmac, sliding_share: x })))
  expect_range(0.01, 1.0, x => takes_ground(wheel, level(Surface { ..tarmac, peak_slip: x })))
  expect_range(0.0, 1.0, x => takes_ground(wheel, level(Surface {
    ..tarmac,
    rolling_resistance: x,
  })))

  expect_range(-10.0, 10.0, x => takes_ground(wheel, hill(tarmac, vec2(x, 0.0))))
  expect_range(-10.0, 10.0, y => takes_ground(wheel, hill(tarmac, vec2(0.0, y))))
}

fn takes_motion(motion: Motion) -> Bool {
  var car = rolling(coupe, 10.0)
  car.set_motion(motion) catch e {
    expect e == :motion
    return false
  }

  true
}

test "a motion's ranges" {
  still = going(0.0)
  expect_range(-1e9, 1e9, x => takes_motion(Motion { ..still, position: vec2(x, 0.0) }))
  expect_range(-1e9, 1e9, y => takes_motion(Motion { ..still, position: vec2(0.0, y) }))
  expect_range(-1e9, 1e9, heading => takes_motion(Motion { ..still, heading }))
  expect_range(-1000.0, 1000.0, x => takes_motion(Motion { ..still, velocity: vec2(x, 0.0) }))
  expect_range(-1000.0, 1000.0, y => takes_motion(Motion { ..still, velocity: vec2(0.0, y) }))
  expect_range(-100.0, 100.0, yaw_rate => takes_motion(Motion { ..still, yaw_rate }))
}

fn takes_mass(mass: F64) -> Bool {
  var car = rolling(coupe, 10.0)
  car.set_mass(mass) catch e {
    expect e == :mass
    return false
  }

  true
}

test "the mass's range" { expect_range(50.0, 100_000.0, takes_mass) }

test "a gear that's far out of range is just refused" {
  var car = rolling(coupe, 10.0)
  controls = Controls { shift: :into(each(Int.min_value(), -2, 7, Int.max_value())) }
  frame = car.tick(controls, (_, _) => level(tarmac))
  expect frame.shift == :no_such_gear and frame.gear == 1
}
