// From the throttle to the road, with the driver shifting.

import math { tau }
import ../physics/controls { Controls }
import ../physics/differential { DifferentialSetup }
import ../physics/ground { gravel, ice, tarmac }
import ../physics/setup { Setup, coupe, hatchback }
import ./driving { drift, drive, drive_over, level, patchy, record, rolling, speed, stop }

test "first gear pulls straight to the redline, loads the rear, and goes no further" {
  var car = rolling(coupe, 0.0)
  frames = record(edit car, Controls { throttle: 1.0 }, level(tarmac), 360)
  expect frames[60].wheels[2].load > frames[0].wheels[2].load + 400.0
  expect frames.all(frame => frame.engine_rpm <= 7200.0 and frame.motion.position.y == 0.0)
  expect frames[359].engine_rpm > 7190.0
  expect speed(frames[359]).is_near(7200.0 / 60.0 / (3.4 * 3.6) * tau * 0.32, 0.1)
}

test "the wheels get the engine's torque, times the gearing" {
  var car = rolling(coupe, 20.0)
  _ = drive(edit car, Controls { shift: :into(6) }, level(tarmac), 1)
  frame = drive(edit car, Controls { throttle: 1.0 }, level(tarmac), 60)
  torque = 200.0 + (frame.engine_rpm - 900.0) / 1260.0 * 100.0

  // Rolling resistance takes 89 N at the rear, and spinning up the engine and the wheels takes 66.
  expect (frame.wheels[2].force.x * 2.0).is_near(torque * 0.85 * 3.6 / 0.32 - 155.0, 10.0)
}

test "reverse goes backward, and neutral goes nowhere" {
  var car = rolling(coupe, 0.0)
  idle = drive(edit car, Controls { throttle: 1.0, shift: :into(0) }, level(tarmac), 60)
  expect idle.is_at_rest and idle.gear == 0 and idle.engine_rpm == 7200.0

  back = drive(edit car, Controls { throttle: 0.5, shift: :into(-1) }, level(tarmac), 120)
  expect back.gear == -1 and back.motion.velocity.x < -4.0
}

test "a shift cuts the drive for the clutch's ticks" {
  var car = rolling(coupe, 15.0)
  frames = record(edit car, Controls { throttle: 1.0, shift: :into(2) }, level(tarmac), 12)
  expect frames.find_where(frame => frame.wheels[2].force.x > 0.0) == 9
}

test "a driver who holds the lever gets a gear each time 20 ticks have passed" {
  var car = rolling(coupe, 0.0)
  frames = record(edit car, Controls { shift: :up }, level(tarmac), 64)
  for tick, frame in frames {
    expect frame.gear == 2 + tick / 21
    expect frame.shift == if tick % 21 == 0 { :shifted } else { :too_soon }
  }
}

test "locking the wheels doesn't let in a gear that would overspeed the engine" {
  var car = rolling(coupe, 60.0)
  locked = drive(edit car, Controls { brake: 1.0, handbrake: 1.0, shift: :into(1) }, level(ice), 60)
  expect locked.wheels[2].spin == 0.0 and locked.shift == :would_overspeed and locked.gear == 5
}

test "a driver who asks for first all the way to a stop gets it just under the redline" {
  var car = rolling(coupe, 40.0)
  frames = record(edit car, Controls { brake: 0.3, shift: :into(1) }, level(tarmac), 400)
  expect frames.all(frame => frame.engine_rpm <= 7200.0)
  first = frames.first_where(frame => frame.gear == 1) else panic("it never shifted")
  expect speed(first).is_near(19.6, 0.1)
}

test "the brakes hold against a light throttle, and the engine idles at rest" {
  var car = rolling(coupe, 5.0)
  rest = stop(edit car, Controls { brake: 1.0 }, level(tarmac)).motion
  expect drive(edit car, Controls { brake: 1.0, throttle: 0.4 }, level(tarmac), 120).motion == rest
  expect drive(edit car, Controls { brake: 1.0 }, level(tarmac), 60).engine_rpm == 900.0
}

test "a touch of throttle in first is no hindrance to stopping a car that's rolling backward" {
  distances = [0.0, 0.01].map(throttle => {
    var car = rolling(hatchback, -10.0)
    -stop(edit car, Controls { throttle, brake: 0.3 }, level(tarmac)).motion.position.x
  })

  expect distances[1] < distances[0] + 1e-9
}

fn with_differential(front_share: F64, rear_lock: F64) -> Setup {
  Setup {
    ..coupe,
    differential: DifferentialSetup { ..coupe.differential, front_share, rear_lock },
  }
}

test "a limited-slip differential gets a car going with one side on ice" {
  speeds = [0.0, 400.0].map(lock => {
    var car = rolling(with_differential(0.0, lock), 0.0)
    speed(drive_over(edit car, Controls { throttle: 0.5 }, patchy([ice, tarmac, ice, tarmac]), 90))
  })

  expect speeds[1] > 1.5 * speeds[0] > 0.0
}

test "on gravel, four driven wheels start faster than the rear two, and those than the front" {
  speeds = [0.4, 0.0, 1.0].map(front_share => {
    var car = rolling(with_differential(front_share, 0.0), 0.0)
    speed(drive(edit car, Controls { throttle: 1.0 }, level(gravel), 120))
  })

  expect speeds[0] > 1.5 * speeds[1] and speeds[1] > 1.1 * speeds[2]
}

test "full throttle in a corner spins the coupe, and pushes the hatchback wide" {
  controls = Controls { steering: 0.25, throttle: 1.0 }
  var rear_driven = rolling(coupe, 12.0), front_driven = rolling(hatchback, 12.0)
  expect record(edit rear_driven, controls, level(gravel), 180).any(frame => drift(frame) > 1.0)
  expect record(edit front_driven, controls, level(gravel), 180).all(frame => drift(frame) < 0.1)
}
