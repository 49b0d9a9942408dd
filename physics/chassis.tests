import ./engine { no_drive }
import ./ground { tarmac }

fn at_speed(speed: F64) -> Chassis {
  shell = BodySetup {
    mass: 1000.0,
    gyration_radius: 1.2,
    wheelbase: 2.5,
    track: 1.5,
    center_height: 0.5,
    front_weight: 0.5,
    front_roll: 0.5,
    drag_area: 0.5,
  }

  tires = WheelSetup { radius: 0.3, inertia: 0.9, front_compound: 1.0, rear_compound: 1.0 }
  start = Motion {
    position: Vector.zero(),
    heading: 0.0,
    velocity: vec2(speed, 0.0),
    yaw_rate: 0.0,
  }

  Chassis.new(shell, tires, start)
}

fn Chassis.run(edit self, seconds: Int, angle: F64 = 0.0, brake: F64 = 0.0, climb: F64 = 0.0) {
  under = Ground { surface: tarmac, slope: vec2(climb, 0.0) }
  inputs = each_wheel(wheel => WheelInput {
    aim: @aim(wheel, angle),
    ground: under,
    drive: 0.0,
    brake,
    drive_share: 0.25,
  })

  for _ in 0..seconds * 500 { @step(inputs, no_drive, 0.002) }
}

// The wheels' inertia adds 4 * 0.9 / 0.3^2 kg to what has to be slowed.
const moving_mass = 1040.0

test "air and rolling resistance slow a coasting car" {
  var car = at_speed(30.0)
  car.run(1)
  resistance = 0.6 * 0.5 * 29.8 * 29.8 + 0.013 * 9810.0
  expect car.motion.velocity.x.is_near(30.0 - resistance / moving_mass, 0.005)
  expect car.motion.position.y == 0.0 and car.motion.heading == 0.0
}

test "a gentle brake slows the car by its torque, and loads the front" {
  var car = at_speed(10.0)
  car.run(1, brake: 300.0)
  expect car.motion.velocity.x.is_near(10.0 - (4000.0 + 128.0 + 20.0) / moving_mass, 0.02)
  expect (car.tires[0].load - car.tires[2].load).is_near(3970.0 * 0.5 / 2.5, 5.0)
}

test "a slow car follows the circle that its steering describes" {
  var car = at_speed(2.0)
  car.run(2, angle: 0.4)
  expect (car.motion.twist().velocity.x / car.motion.yaw_rate).is_near(2.5 / F64(0.4).tan(), 0.02)
}

test "a car rolls back down a hill, unless it's braked" {
  var car = at_speed(0.0)
  car.run(1, brake: 500.0, climb: 0.3)
  expect car.is_at_rest() and car.motion.position == vec2(0.0, 0.0)

  car.run(1, climb: 0.3)
  pull = 9810.0 * (0.3 - 0.013) / F64(1.09).sqrt()
  expect car.motion.velocity.x.is_near(-pull / moving_mass, 0.01)
}

test "a slope barely steeper than the rolling resistance still starts a car" {
  var car = at_speed(0.0)
  car.run(2, climb: 0.012)
  expect car.is_at_rest()
  car.run(2, climb: 0.015)
  expect car.motion.velocity.x < -0.03
}
