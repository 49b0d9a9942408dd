// Downshifts on a hill, which goes on pulling while the clutch is open, and in a tight turn, where
// the driven wheels can go faster than the body.

import math { tau }
import random
import vectors { vec2 }
import ../handling { Car }
import ../physics/controls { Aids, Controls }
import ../physics/gearbox { ShiftResult }
import ../physics/ground { tarmac }
import ../physics/motion { Motion }
import ../physics/setup { hatchback }
import ../physics/units { Vector }
import ./driving {
  drive, driven_spin, gearing, going, hill, level, record, redline_speed, rolling, speed, toward,
}
import ./wild { any_road_car, any_vehicle }

// The hatchback coasts down to a speed in second, and then meets a slope and asks for first. On
// level ground, that's safe up to 14.96 m/s.
fn asking_for_first(at: F64, slope: Vector, brake: F64, clutch_ticks: Size) -> ShiftResult {
  var setup = hatchback
  setup.gearbox.clutch_ticks = clutch_ticks
  var car = rolling(setup, 16.0)
  while speed(drive(edit car, Controls {}, level(tarmac), 1)) > at {}

  under = hill(tarmac, slope)
  asked = drive(edit car, Controls { brake, shift: :into(1) }, under, 1)
  expect asked.gear == if asked.shift is :shifted { 1 } else { 2 }

  // The last of these is the first tick with the clutch closed.
  expect record(edit car, Controls {}, under, clutch_ticks).all(frame => frame.engine_rpm <= 6500.0)
  asked.shift
}

test asking_for_first {
  14.9, vec2(-0.2, 0.0), 0.0, 15  => :would_overspeed  // The hill adds 0.48 m/s.
  14.4, vec2(-0.2, 0.0), 0.0, 15  => :shifted
  14.55, vec2(-0.2, 0.0), 1.0, 15 => :would_overspeed  // The driver may let go of the brake.
  14.9, vec2(0.0, 0.0), 0.0, 15   => :shifted
  14.9, vec2(0.2, 0.0), 0.0, 15   => :shifted
  14.9, vec2(0.0, 0.2), 0.0, 15   => :shifted
  15.1, vec2(0.2, 0.0), 0.0, 15   => :would_overspeed
  14.1, vec2(-0.1, 0.0), 0.0, 60  => :would_overspeed  // It adds 0.98 m/s.
  13.9, vec2(-0.1, 0.0), 0.0, 60  => :shifted
}

// This one knows nothing of how a shift is judged. It only watches the engine.
test "on a steady hill, no downshift by the driver or the automatic ends over the redline" (
  seed: Int,
) {
  var rng = random.new(seed)
  var setup = any_vehicle(edit rng)
  setup.gearbox.clutch_ticks = 1 + rng.below(setup.ticks_per_second)
  setup.gearbox.wait_ticks = 0
  (gear, asked) = each(
    (1, Controls { shift: :into(1) }),
    (-1, Controls { shift: :into(-1) }),
    (1, Controls { throttle: 1.0, aids: Aids { automatic: true } }),
  )
  limit = redline_speed(setup, gear)

  // It goes straight down the hill, in top gear, at any heading.
  heading = 7.0 * rng.float()
  way = toward(heading)
  velocity = way * limit * (1.0 - 0.5 * rng.float().powi(2))
  var car = Car.new(setup, Motion { ..going(0.0, heading), velocity })
  _ = drive(edit car, Controls { shift: :into(setup.gearbox.ratios.size) }, level(tarmac), 1)

  under = hill(tarmac, way * -limit.sign() * 0.5 * rng.float())
  var frame = drive(edit car, asked, under, 1)
  if frame.shift is not :shifted { return }

  for _ in 1..setup.gearbox.clutch_ticks { frame = drive(edit car, Controls {}, under, 1) }
  rpm = gearing(setup, frame.gear) * driven_spin(setup, frame) * 60.0 / tau
  expect rpm.abs() <= setup.engine.redline_rpm
}

test "if a hill rules out the gear that the automatic wants, it takes the next" {
  var setup = hatchback
  (setup.gearbox.wait_ticks, setup.gearbox.clutch_ticks) = (0, 120)
  (rise, gear) = each((0.0, 1), (-0.3, 2))
  var car = rolling(setup, 11.0)
  _ = drive(edit car, Controls { shift: :into(4) }, level(tarmac), 1)

  kickdown = Controls { throttle: 1.0, aids: Aids { automatic: true } }
  frame = drive(edit car, kickdown, hill(tarmac, vec2(rise, 0.0)), 1)
  expect frame.shift == :shifted and frame.gear == gear
}

test "a downshift in a tight turn waits until the driven wheels are slow enough over the ground" {
  (final_drive, start, steering, brake, expected) =
    each((12.0, 8.0, 1.0, 0.0, 92), (9.0, 9.0, 0.6, 0.1, 61))

  var setup = hatchback
  setup.gearbox.final_drive = final_drive
  var car = rolling(setup, start)
  asking = Controls { steering, brake, shift: :into(1) }
  var tick = 1
  loop {
    shift = drive(edit car, asking, level(tarmac), 1).shift
    if shift is :shifted { break }
    expect shift == :would_overspeed
    tick += 1
  }

  expect (tick - expected).abs() <= 1
  expect record(edit car, Controls { steering }, level(tarmac), 30)
    .all(frame => frame.engine_rpm <= 6500.0)
}

// Whether the engine is within its redline as the clutch closes, for a car that coasts round a
// steady turn and takes first as soon as it may. This too only watches the engine.
fn survives_a_turn(seed: Int) -> Bool {
  var rng = random.new(seed)
  var setup = any_road_car(edit rng)
  (setup.gearbox.final_drive, setup.gearbox.wait_ticks) = (9.0 + 11.0 * rng.float(), 0)
  setup.differential.front_share = [1.0, rng.float()][rng.below(2)]
  limit = redline_speed(setup, 1)
  turning = Controls { steering: (1.0 - rng.float().powi(2)) * [1.0, -1.0][rng.below(2)] }
  var car = rolling(setup, 1.5 * limit)
  _ = drive(edit car, turning, level(tarmac), 15)

  asking = Controls { ..turning, brake: 0.1 * rng.float(), shift: :into(1) }
  while drive(edit car, asking, level(tarmac), 1).gear != 1 {}
  record(edit car, turning, level(tarmac), setup.gearbox.clutch_ticks + 5)
    .all(frame => frame.engine_rpm <= setup.engine.redline_rpm)
}

test "in a steady turn, no downshift ends over the redline" (seed: Int) {
  expect survives_a_turn(seed)
}

// The hatchback spins at 4 rad/s, so that its front wheels cross the ground faster than its body
// does, and its rear ones faster still. First is safe up to 14.96 m/s.
fn first_gear_in_a_spin(speed: F64, front_share: F64, rise: F64) -> ShiftResult {
  var setup = hatchback
  (setup.differential.front_share, setup.gearbox.wait_ticks) = (front_share, 0)
  var car = rolling(setup, 0.0)
  _ = drive(edit car, Controls { shift: :into(2) }, level(tarmac), 1)
  car.set_motion(going(speed, yaw_rate: 4.0))
  under = hill(tarmac, vec2(rise, 0.0))
  drive(edit car, Controls { shift: :into(1) }, under, 1).shift
}

test first_gear_in_a_spin {
  14.4, 1.0, 0.0  => :shifted  // The front wheels average 14.91 m/s.
  14.5, 1.0, 0.0  => :would_overspeed
  14.5, 1.0, 0.2  => :would_overspeed
  14.0, 1.0, -0.2 => :would_overspeed  // The hill adds 0.48 m/s.
  13.9, 1.0, -0.2 => :shifted
  13.6, 0.0, 0.0  => :would_overspeed  // The rear ones average 15.00.
  13.5, 0.0, 0.0  => :shifted
  14.0, 0.5, 0.0  => :shifted
  14.1, 0.5, 0.0  => :would_overspeed
}

test "a car that's made in a spin starts in a gear that's safe for its driven wheels" {
  (yaw_rate, gear) = each((0.0, 1), (4.0, 2))
  expect Car.new(hatchback, going(14.5, yaw_rate: yaw_rate)).look().gear == gear
}

test "the automatic doesn't take a gear that a spin rules out" {
  (yaw_rate, gear) = each((0.0, 1), (12.0, 2))
  var car = rolling(hatchback, 16.0)
  _ = drive(edit car, Controls { brake: 0.5 }, level(tarmac), 60)
  car.set_motion(going(11.0, yaw_rate: yaw_rate))
  kickdown = Controls { throttle: 1.0, aids: Aids { automatic: true } }
  frame = drive(edit car, kickdown, level(tarmac), 1)
  expect frame.gear == gear and frame.shift != :would_overspeed
}

// The hatchback's fifth is safe up to 59.50 m/s.
test "a car that's made too fast for any gear starts in neutral, where the automatic leaves it" {
  expect rolling(hatchback, 59.0).look().gear == 5

  var car = rolling(hatchback, 60.0)
  expect car.look().gear == 0

  flat_out = Controls { throttle: 1.0, aids: Aids { automatic: true } }
  frames = record(edit car, flat_out, level(tarmac), 600)
  expect frames.all(frame => frame.gear == 0) and speed(frames[599]).is_near(47.9, 0.05)
}

// The hatchback's reverse is safe up to 15.87 m/s.
test "a car that's rolling forward gets reverse, unless that would overspeed the engine" {
  (start, shift, gear) = each((15.8, ShiftResult.shifted, -1), (15.9, :would_overspeed, 2))
  var car = rolling(hatchback, start)
  frame = drive(edit car, Controls { shift: :into(-1) }, level(tarmac), 1)
  expect frame.shift == shift and frame.gear == gear
}
