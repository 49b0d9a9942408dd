// Cars that are part of the way through something, for tests that then disturb them.

import ../handling { Car, Frame }
import ../physics/controls { Aids, Controls }
import ../physics/ground { gravel, tarmac }
import ../physics/setup { hatchback, rally_car }
import ./driving { drive, level, record, rolling, shifts }

pub const sliding = Controls { steering: 0.3, throttle: 1.0, aids: Aids { automatic: true } }

// The rally car after tick 90.
pub fn in_a_slide() -> Car {
  var car = rolling(rally_car, 25.0)
  _ = drive(edit car, sliding, level(gravel), 90)
  car
}

const shifting_up = Controls { throttle: 1.0, shift: :up }

// The hatchback after tick 5, with 26 ticks of its wait left, and its clutch open for 10 more.
pub fn in_mid_shift() -> Car {
  var car = rolling(hatchback, 16.0)
  _ = drive(edit car, shifting_up, level(tarmac), 5)
  car
}

// Drives from tick 6 to tick 63.
pub fn expect_rest_of_shift(edit car: Car) -> List<Frame> {
  expect car.look().gear == 3

  frames = record(edit car, shifting_up, level(tarmac), 58)
  for at, frame in frames[..26] {
    expect frame.shift == :too_soon
    expect (frame.wheels[0].force.x > 0.0) == (6 + at >= 16)
  }

  expect shifts(frames, 6) == [(32, 4), (63, 5)]
  frames
}
