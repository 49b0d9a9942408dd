// Looking at a car without ticking it.

import math { pi }
import random
import vectors { vec2 }
import ../handling { Car }
import ../physics/motion { Motion }
import ../physics/setup { hatchback }
import ./driving { going, rolling }
import ./wild { any_controls, any_grounds, any_motion, any_setup }

test "a car can be seen before its first tick, and after a knock" {
  var car = rolling(hatchback, 16.0)
  before = car.look()
  expect car.setup() == hatchback
  expect before.gear == 2 and before.engine_rpm.is_near(4171.0, 0.5) and not before.is_at_rest
  expect before.wheels.all(wheel => wheel.spin.is_near(53.33, 0.005))
  expect (before.wheels[0].position - vec2(0.95, 0.74)).length() < 1e-9

  knock = Motion { ..going(0.0, heading: pi / 2.0), position: vec2(10.0, 0.0) }
  car.set_motion(knock)
  after = car.look()
  expect after.motion == knock and not after.is_at_rest
  expect (after.wheels[0].position - vec2(9.26, 0.95)).length() < 1e-9
  expect after.wheels.map(wheel => wheel.spin) == before.wheels.map(wheel => wheel.spin)
}

test "a car that's made standing still is at rest" {
  expect rolling(hatchback, 0.0).look().is_at_rest
}

test "after a tick, a look matches the frame" (seed: Int) {
  var rng = random.new(seed)
  setup = any_setup(edit rng)
  var car = Car.new(setup, any_motion(edit rng))
  for _ in 0..5 {
    grounds = any_grounds(edit rng, 10.0)
    frame = car.tick(any_controls(edit rng), (wheel, _) => grounds[Int(wheel)])
    look = car.look()
    expect car.setup() == setup
    expect (look.motion, look.is_at_rest, look.engine_rpm, look.gear)
      == (frame.motion, frame.is_at_rest, frame.engine_rpm, frame.gear)
    expect look.wheels.map(wheel => (wheel.position, wheel.spin))
      == frame.wheels.map(wheel => (wheel.position, wheel.spin))
  }
}
