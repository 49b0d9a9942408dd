const body = BodySetup {
  mass: 1000.0,
  gyration_radius: 1.2,
  wheelbase: 2.5,
  track: 2.0,
  center_height: 0.5,
  front_weight: 0.6,
  front_roll: 0.75,
  drag_area: 0.7,
}

fn loads_under(forward: F64, left: F64) -> [F64; 4] { body.loads(10_000.0, vec2(forward, left)) }

test "braking loads the front, and a left turn loads the right" {
  expect loads_under(0.0, 0.0) == [3000.0, 3000.0, 2000.0, 2000.0]
  expect loads_under(-5000.0, 0.0) == [3500.0, 3500.0, 1500.0, 1500.0]
  expect loads_under(5000.0, 0.0) == [2500.0, 2500.0, 2500.0, 2500.0]
  expect loads_under(0.0, 8000.0) == [1500.0, 4500.0, 1500.0, 2500.0]
}

test "a wheel or an axle can lift" {
  expect loads_under(0.0, -20_000.0) == [6000.0, 0.0, 3250.0, 750.0]
  expect loads_under(-90_000.0, 0.0) == [5000.0, 5000.0, 0.0, 0.0]
}

type Newtons = F64 where -4000.0 <= it <= 4000.0

test "the loads balance the tires' push about the center of mass" (
  forward: Newtons,
  left: Newtons,
) {
  loads = loads_under(forward, left)
  var moment = vec2(forward, left) * body.center_height
  for wheel in Wheel.all { moment += body.offset(wheel) * loads[Int(wheel)] }
  expect moment.length() < 1e-6
}

test "a push on one side speeds the body up, and turns it toward the other" {
  forces = [vec2(0.0, 0.0), vec2(0.0, 0.0), vec2(0.0, 0.0), vec2(1440.0, 0.0)]
  change = body.give(0.5).under(Push.of(forces, wheel => body.offset(wheel)))
  expect (change.velocity - vec2(0.72, 0.0)).length() < 1e-9 and change.yaw_rate.is_near(0.5, 1e-9)
}
