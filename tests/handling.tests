// How a car steers and brakes, and what it asks of the game.

import vectors { vec2 }
import ../handling { Car, Frame }
import ../physics/controls { Controls }
import ../physics/ground { Surface, gravel, ice, tarmac }
import ../physics/motion { Motion }
import ../physics/setup { Setup, coupe, hatchback }
import ../physics/wheels { Wheel }
import ./driving {
  drift, drive, ends_at, going, hill, level, record, record_over, rolling, speed, stop,
}

test "a skid is as long as the textbook says, on each surface" {
  surface = each(tarmac, gravel, ice)
  var car = rolling(coupe, 20.0)
  length = stop(edit car, Controls { brake: 1.0, handbrake: 1.0 }, level(surface)).motion.position.x

  // A tire with a quarter of the car on it has nine tenths of the surface's friction.
  textbook = 20.0 * 20.0 / (2.0 * 9.81 * surface.friction * surface.sliding_share * 0.9)
  expect 0.88 * textbook < length < 1.02 * textbook
}

test "a car braked to rest stays still, with the brake on or off" {
  under = level(each(tarmac, gravel, ice))
  var car = rolling(coupe, each(8.0, -3.0))
  rest = stop(edit car, Controls { brake: each(0.1, 1.0), steering: 0.4 }, under).motion
  for controls in [Controls { brake: 1.0, steering: -1.0 }, Controls {}] {
    expect record(edit car, controls, under, 120).all(frame => frame.motion == rest)
  }
}

test "the handbrake holds a car on a hill, but not on an icy one" {
  var car = rolling(coupe, 0.0)
  parked = drive(edit car, Controls { handbrake: 1.0 }, hill(tarmac, vec2(0.2, 0.1)), 120)
  expect parked.is_at_rest and parked.motion.position == vec2(0.0, 0.0)

  sliding = drive(edit car, Controls { brake: 1.0 }, hill(ice, vec2(0.2, 0.1)), 120)
  expect sliding.motion.position.x < -0.5 and sliding.motion.position.y < -0.25
}

test "a car that's easy to turn still slides sideways off an icy bank that it can't grip" {
  var nimble = coupe
  nimble.body.gyration_radius = 0.5
  var car = rolling(nimble, 0.0)
  bank = hill(ice, vec2(0.0, 0.2))
  expect drive(edit car, Controls { brake: 1.0 }, bank, 120).motion.position.y < -1.0
}

test "a car that's braked on an icy hill stays there while it's steered from lock to lock" {
  var car = rolling(hatchback, 0.0)
  (parked, under) = (car.motion(), hill(ice, vec2(-0.1, 0.0)))
  for turn in 0..20 {
    controls = Controls { steering: if turn % 2 == 0 { -1.0 } else { 1.0 }, brake: 1.0 }
    expect drive(edit car, controls, under, 30).motion == parked
  }
}

test "steering left turns left and loads the right, and steering right is its mirror image" {
  var one = rolling(coupe, 20.0), other = rolling(coupe, 20.0)
  left = drive(edit one, Controls { steering: 0.1 }, level(tarmac), 90)
  right = drive(edit other, Controls { steering: -0.1 }, level(tarmac), 90)
  expect left.motion.position.y > 3.0 and left.wheels[1].load > 2.0 * left.wheels[0].load
  expect left.wheels[0].steer_angle > 0.06 > left.wheels[1].steer_angle > 0.058
  expect right.motion.position == vec2(left.motion.position.x, -left.motion.position.y)
}

// The hardest that the car corners at any steering angle, in g. It's in neutral, since on ice the
// engine's braking would take up the rear tires' grip.
fn cornering_limit(surface: Surface) -> F64 {
  var car = rolling(coupe, 25.0), most = 0.0
  for notch in 1..=30 {
    frame =
      drive(edit car, Controls { steering: F64(notch) / 100.0, shift: :into(0) }, level(surface), 8)
    most = max(most, frame.wheels.sum(wheel => wheel.force.y) / (1350.0 * 9.81))
  }

  most
}

test "a car corners hardest on tarmac, and hardly at all on ice" {
  expect 0.9 < cornering_limit(tarmac) < 1.1
  expect 0.45 < cornering_limit(gravel) < 0.65
  expect 0.1 < cornering_limit(ice) < 0.15
}

test "the handbrake swings the tail out, and locked front wheels go straight on" {
  var car = rolling(coupe, 20.0)
  expect drift(drive(edit car, Controls { steering: 0.2 }, level(tarmac), 60)) < 0.1
  expect drift(drive(edit car, Controls { steering: 0.2, handbrake: 1.0 }, level(tarmac), 60)) > 0.7

  car = rolling(coupe, 20.0)
  locked = drive(edit car, Controls { steering: 0.5, brake: 1.0 }, level(gravel), 90)
  expect locked.wheels[0].spin == 0.0 and locked.motion.position.y.abs() < 0.3
}

test "the game is asked about each wheel's own ground, so braking half on ice pulls to the tarmac" {
  var car = rolling(coupe, 20.0), asked = List<Wheel>()
  for _ in 0..20 {
    _ = car.tick(Controls { brake: 0.5 }, (wheel, at) => {
      asked.push(wheel)
      level(if at.y > 0.0 { ice } else { tarmac })
    })
  }

  expect asked.size == 80 and asked[..4] == Wheel.all
  expect car.motion().yaw_rate < -0.05
}

// The coupe, made standing, with one slope along x under its front wheels and another at the rear.
fn across_two_slopes(front: F64, rear: F64, controls: Controls) -> List<Frame> {
  var car = rolling(coupe, 0.0)
  (ahead, behind) = (hill(tarmac, vec2(front, 0.0)), hill(tarmac, vec2(rear, 0.0)))
  record_over(edit car, controls, [ahead, ahead, behind, behind], 120)
}

test "a car feels the mean of its four slopes, so it stands in a dip as it does on the level" {
  for frame in across_two_slopes(0.2, -0.2, Controls {}) {
    expect frame.is_at_rest and frame.wheels.sum(wheel => wheel.load).is_near(13_243.5, 1e-6)
  }
}

test "with just its front wheels on a hill, it rolls back as on one that's half as steep" {
  neutral = Controls { shift: :into(0) }
  frames = across_two_slopes(0.4, 0.0, neutral)
  expect ends_at(frames, -3.48, 0.0)
  expect frames.map(frame => frame.motion)
    == across_two_slopes(0.2, 0.2, neutral).map(frame => frame.motion)
}

test "the tick rate doesn't change the drive" {
  rate = each(1, 30, 50, 144, 1000)
  var usual = rolling(coupe, 25.0)
  var other = rolling(Setup { ..coupe, ticks_per_second: rate }, 25.0)
  controls = Controls { steering: 0.1, brake: 0.2 }
  expected = drive(edit usual, controls, level(gravel), 120).motion.position
  expect (drive(edit other, controls, level(gravel), 2 * rate).motion.position - expected).length()
    < 0.05
}

test "a car that's knocked sideways slides to a stop" {
  var car = rolling(coupe, 0.0)
  car.set_motion(Motion { ..going(0.0), position: vec2(5.0, 5.0), velocity: vec2(0.0, 4.0) })
  frame = stop(edit car, Controls {}, level(tarmac))
  expect frame.motion.position.y.is_near(6.0, 0.1) and speed(frame) == 0.0
}

test "a parked car keeps the heading that it was given, and a moving one wraps it" {
  var car = rolling(coupe, 0.0)
  car.set_motion(Motion { ..car.motion(), heading: 7.0 })
  expect drive(edit car, Controls {}, level(tarmac), 1).motion.heading == 7.0
  held = Controls { throttle: 0.2, brake: 1.0 }
  expect drive(edit car, held, level(tarmac), 1).motion.heading == 7.0
  expect drive(edit car, Controls { throttle: 0.2 }, level(tarmac), 1).motion.heading
    .is_near(0.7168, 1e-4)
}

test "a car that its tires hold keeps its heading too, against the engine or on a hill" {
  (controls, rise) =
    each((Controls { throttle: 0.1, handbrake: 1.0 }, 0.0), (Controls { brake: 1.0 }, 0.1))

  parked = going(0.0, heading: 4.0)
  var car = Car.new(hatchback, parked)
  frame = drive(edit car, controls, hill(tarmac, vec2(rise, 0.0)), 60)
  expect frame.motion == parked
}

test "bad ground fails the tick, and changes nothing" {
  bad = each(
    level(Surface { ..tarmac, friction: F64.nan() }),
    level(Surface { ..tarmac, friction: -0.1 }),
    level(Surface { ..tarmac, sliding_share: 1.1 }),
    level(Surface { ..tarmac, peak_slip: 0.0 }),
    level(Surface { ..tarmac, rolling_resistance: -0.1 }),
    hill(tarmac, vec2(F64.nan(), 0.0)),
    hill(tarmac, vec2(0.0, F64.infinity())),
  )

  var car = rolling(coupe, 10.0), twin = rolling(coupe, 10.0)
  expect car.tick(Controls {}, (wheel, _) => if wheel is :rear_left {
    bad
  } else {
    level(ice)
  }) fails :ground(:rear_left)

  expect drive(edit car, Controls {}, level(ice), 1) == drive(edit twin, Controls {}, level(ice), 1)
}

test "bad controls or a bad motion are refused, and change nothing" {
  var car = rolling(coupe, 10.0), twin = rolling(coupe, 10.0)
  for bad in [1.001, -1.001, F64.nan()] {
    for controls in [
      Controls { steering: bad },
      Controls { throttle: bad },
      Controls { brake: bad },
      Controls { handbrake: bad },
    ] {
      expect car.tick(controls, (_, _) => level(ice)) fails :controls
    }

    for motion in [
      Motion { ..car.motion(), position: vec2(0.0, bad * 1e9) },
      Motion { ..car.motion(), heading: bad * 1e9 },
      Motion { ..car.motion(), velocity: vec2(bad * 1000.0, 0.0) },
      Motion { ..car.motion(), yaw_rate: bad * 100.0 },
    ] {
      expect car.set_motion(motion) fails :motion
    }
  }

  expect drive(edit car, Controls {}, level(ice), 1) == drive(edit twin, Controls {}, level(ice), 1)
}
