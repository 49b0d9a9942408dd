// Automatic shifting.

import vectors { vec2 }
import ../handling { Frame }
import ../physics/controls { Aids, Controls }
import ../physics/ground { gravel, ice, tarmac }
import ../physics/setup { coupe }
import ./driving { drive, hill, level, record, rolling, shifts, speed, stop }

fn pedals(throttle: F64, brake: F64 = 0.0) -> Controls {
  Controls { throttle, brake, aids: Aids { automatic: true } }
}

fn gears_taken(frames: [Frame]) -> List<Int> { shifts(frames).map(((_, gear)) => gear) }

test "flat out, it goes up through the gears near the redline, and comes back down to stop" {
  var car = rolling(coupe, 0.0)
  frames = record(edit car, pedals(1.0), level(tarmac), 60 * 25)
  expect gears_taken(frames) == [2, 3, 4, 5, 6]
  expect frames.all(frame => frame.shift is :stayed | :shifted)
  for tick, frame in frames {
    if frame.shift is :shifted { expect 6800.0 < frames[tick - 1].engine_rpm <= 7200.0 }
  }

  // Spinning rear tires give 4.6 m/s^2, which is 6 s to 100 km/h, and the shifts take a little
  // more.
  expect 360 < frames.count(frame => speed(frame) < 100.0 / 3.6) < 390
  expect gears_taken(record(edit car, pedals(0.0, 0.5), level(tarmac), 60 * 10)) == [5, 4, 3, 2, 1]
  expect stop(edit car, pedals(0.0, 0.5), level(tarmac)).gear == 1
}

// On a hill it can, as README.md says.
test "on level ground with a steady pedal, the coupe doesn't hunt between gears, even in wheelspin" {
  var car = rolling(coupe, 0.0)
  under = level(each(tarmac, gravel, ice))
  gears = gears_taken(record(edit car, pedals(each(0.3, 1.0)), under, 60 * 60))
  expect gears.size > 0
  for at, gear in gears { expect gear == at + 2 }
}

test "a light pedal shifts early, and a full one kicks down several gears at once" {
  var car = rolling(coupe, 22.0)
  expect gears_taken(record(edit car, pedals(0.15), level(tarmac), 120)) == [3, 4]
  expect gears_taken(record(edit car, pedals(1.0), level(tarmac), 30)) == [2]
}

test "after hard driving, a light pedal holds the gear for a while" {
  var car = rolling(coupe, 20.0)
  expect drive(edit car, pedals(1.0), level(tarmac), 10).gear == 2
  expect gears_taken(record(edit car, pedals(0.15), level(tarmac), 90)) == []
  expect gears_taken(record(edit car, pedals(0.15), level(tarmac), 300)) == [3, 4]
}

test "lifting off holds the gear, until a hill nears the redline" {
  var car = rolling(coupe, 27.0)
  expect gears_taken(record(edit car, pedals(0.0), level(tarmac), 60)) == []
  downhill = record(edit car, pedals(0.0), hill(tarmac, vec2(-0.4, 0.0)), 180)
  expect gears_taken(downhill) == [3] and downhill.all(frame => frame.engine_rpm <= 7200.0)
}

test "the driver's shift comes first, and reverse and neutral are left alone" {
  var car = rolling(coupe, 0.0)
  gear = each(-1, 0)
  expect drive(edit car, Controls { ..pedals(0.0), shift: :into(gear) }, level(tarmac), 1).gear
    == gear
  expect record(edit car, pedals(1.0), level(tarmac), 300).all(frame => frame.gear == gear)
}
