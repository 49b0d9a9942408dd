// Coming to rest and staying there, for every kind of car, with its own surface under each wheel.

import random
import vectors { vec2 }
import ../handling { Car }
import ../physics/motion { Motion }
import ./driving { widest_held_throttle }
import ./wild { any_controls, any_grounds, any_motion, any_setup }

test "any parked car stays exactly where it is, while its brakes are stronger than its engine" (
  seed: Int,
) {
  var rng = random.new(seed)
  setup = any_setup(edit rng)
  parked = Motion { ..any_motion(edit rng), velocity: vec2(0.0, 0.0), yaw_rate: 0.0 }
  var car = Car.new(setup, parked)
  for _ in 0..10 {
    var controls = any_controls(edit rng)
    controls.throttle *= controls.brake * widest_held_throttle(setup)
    grounds = any_grounds(edit rng, 0.0)
    for _ in 0..=rng.below(30) {
      frame = car.tick(controls, (wheel, _) => grounds[Int(wheel)])
      expect frame.is_at_rest and frame.motion == parked
    }
  }
}
