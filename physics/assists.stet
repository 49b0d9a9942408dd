// The driving aids. Each only changes a torque that a pedal or a differential's lock could, so the
// tires' rules still hold.

import ./chassis { Chassis }
import ./ground { Ground }
import ./motion { seen_from }
import ./readings { Reading }
import ./tire { best_slip_speed }
import ./units { Vector, gravity }
import ./wheels { each_wheel }

pub inline fn read_wheels(car: Chassis, aims: [Vector; 4], grounds: [Ground; 4]) -> [Reading; 4] {
  (twist, radius) = (car.motion.twist(), car.wheels.radius)
  each_wheel(wheel => {
    at = Int(wheel)
    hub_velocity = seen_from(aims[at], twist.velocity_at(car.body.offset(wheel)))
    best_speed = best_slip_speed(grounds[at].surface, hub_velocity)
    Reading {
      spin: car.tires[at].spin,
      rolling_spin: hub_velocity.x / radius,
      best_slip: best_speed / radius,
      side_slip: hub_velocity.y / best_speed,
      road_torque: car.tires[at].force.forward * radius,
      grip_torque: grounds[at].surface.friction * car.body.mass * gravity / 4.0 * radius,
      rolling_torque: grounds[at].surface.rolling_resistance * car.tires[at].load * radius,
    }
  })
}
