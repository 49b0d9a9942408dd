// The marks that sliding tires leave.

import ../handling { Frame, SkidMark }
import ../physics/body { BodySetup }
import ../physics/controls { Aids, Controls }
import ../physics/ground { tarmac }
import ../physics/setup { Setup, coupe }
import ./driving { drive, level, record, rolling }

fn marks_by_wheel(frames: [Frame]) -> List<List<SkidMark>> {
  [0, 1, 2, 3].map(wheel => frames.filter_map(frame => frame.wheels[wheel].skid_mark))
}

test "a tire that grips leaves no mark" {
  var car = rolling(coupe, 15.0)
  controls = each(
    Controls { steering: 0.1, throttle: 0.3 },
    Controls { brake: 1.0, aids: Aids { anti_lock: true } },
  )

  expect marks_by_wheel(record(edit car, controls, level(tarmac), 150))
    .all(marks => marks.is_empty())
}

test "locked wheels leave unbroken lines, as long as the skid, at any tick rate" {
  rate = each(2, 60)
  var car = rolling(Setup { ..coupe, ticks_per_second: rate }, 20.0)
  frames = record(edit car, Controls { brake: 1.0, handbrake: 1.0 }, level(tarmac), 4 * rate)
  for marks in marks_by_wheel(frames) {
    for at in 1..marks.size { expect marks[at].from == marks[at - 1].to }
    expect marks[marks.size / 2].strength == 1.0
    expect marks.sum(mark => mark.to.x - mark.from.x).is_near(car.motion().position.x, 1.0)
  }
}

test "a burnout marks the road under the driven wheels only" {
  var car = rolling(coupe, 0.0)
  marks = marks_by_wheel(record(edit car, Controls { throttle: 1.0 }, level(tarmac), 60))
  expect marks[0].is_empty() and marks[1].is_empty() and marks[2].size > 40 and marks[3].size > 40
}

test "a wheel in the air leaves no mark" {
  var car = rolling(Setup { ..coupe, body: BodySetup { ..coupe.body, center_height: 2.5 } }, 25.0)
  rear = drive(edit car, Controls { brake: 1.0 }, level(tarmac), 90).wheels[2]
  expect rear.load == 0.0 and rear.slip > 1.0 and rear.skid_mark is none
}
