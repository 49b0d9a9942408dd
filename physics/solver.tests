import ./differential { DifferentialSetup, Transfers }
import ./ground { tarmac }

const shell = BodySetup {
  mass: 1000.0,
  gyration_radius: 1.2,
  wheelbase: 2.5,
  track: 1.5,
  center_height: 0.5,
  front_weight: 0.5,
  front_roll: 0.5,
  drag_area: 0.0,
}

const seconds = 0.002
const wheel_mass = 12.0

// One step for a body on four tires that each have 2,500 N of grip.
fn step(twist: Twist, tread_speed: F64, brake: F64, flywheel_mass: F64 = 0.0) -> Solution {
  corners = each_wheel(wheel => Corner {
    offset: shell.offset(wheel),
    aim: vec2(1.0, 0.0),
    patch: Patch.new(tarmac, 2500.0, twist.velocity_at(shell.offset(wheel)), tread_speed),
    rotor: Rotor { free_speed: tread_speed, give: seconds / wheel_mass, brake },
    drive_share: 0.25,
  })

  flywheel = Flywheel { mass: flywheel_mass, speed: tread_speed }
  var solution = solve(shell, corners, flywheel, twist, seconds)
  solution.finish_stopping(seconds)
  solution
}

fn moving(forward: F64, left: F64, yaw_rate: F64) -> Twist {
  Twist { velocity: vec2(forward, left), yaw_rate }
}

test "four locked tires slow the body by their sliding grip" {
  solution = step(moving(20.0, 0.0, 0.0), 0.0, 9000.0)
  expect solution.push.x.is_near(-8000.0, 0.01) and solution.twist.yaw_rate == 0.0
  expect solution.twist.velocity.x.is_near(19.984, 1e-6)
}

test "a body that's barely moving stops exactly if it's braked, and rolls on if it isn't" {
  expect step(moving(0.004, 0.001, 0.001), 0.004, 9000.0).twist == moving(0.0, 0.0, 0.0)
  expect step(moving(0.004, 0.0, 0.0), 0.004, 0.0).twist == moving(0.004, 0.0, 0.0)
}

fn energy(twist: Twist, tread_speeds: [F64]) -> F64 {
  turning = twist.yaw_rate * shell.gyration_radius
  shell.mass * (twist.velocity.length_squared() + turning * turning)
    + wheel_mass * tread_speeds.sum(speed => speed * speed)
}

type Amount = F64 where -1.0 <= it <= 1.0

test "tires and brakes never add energy" (x: Amount, y: Amount, yaw: Amount, tread: Amount) {
  (scale, brake) = (each(0.01, 0.3, 40.0), each(0.0, 500.0, 9000.0))
  twist = moving(x, y, yaw) * scale
  after = step(twist, tread * scale, brake)
  energy_after = energy(after.twist, after.outcomes.map(outcome => outcome.tread_speed))
  expect energy_after <= energy(twist, [tread * scale; 4]) * (1.0 + 1e-12)
}

test "what the flywheel takes comes off both driven wheels, even if only one is speeding it up" {
  give = seconds / wheel_mass
  corners = each_wheel(wheel => Corner {
    offset: shell.offset(wheel),
    aim: vec2(1.0, 0.0),
    patch: Patch { grip: 0.0, slip: 0.0, slip_speed_at_grip: 0.0 },
    rotor: Rotor {
      free_speed: if wheel.is_front { 0.0 } else { 1000.0 * give },
      give,
      brake: if wheel is :rear_left { 9000.0 } else { 0.0 },
    },
    drive_share: if wheel.is_front { 0.0 } else { 0.5 },
  })

  // The free wheel turns the flywheel at half its own speed, so it feels a quarter of that mass.
  solution =
    solve(shell, corners, Flywheel { mass: 200.0, speed: 0.0 }, moving(0.0, 0.0, 0.0), seconds)
  expect (solution.outcomes[3].tread_speed / seconds).is_near(1000.0 / (wheel_mass + 50.0), 1.0)
}

test "the flywheel gives the car no more energy than it loses" (
  x: Amount,
  y: Amount,
  yaw: Amount,
  tread: Amount,
) {
  scale = each(0.001, 0.01, 0.3, 40.0)
  (twist, before) = (moving(x, y, yaw) * scale, tread * scale)
  mass = each(300.0, 1e6)
  after = step(twist, before, 0.0, mass)
  speeds = after.outcomes.map(outcome => outcome.tread_speed)
  given_up = mass * max(before * before - (speeds.sum() / 4.0).powi(2), 0.0)
  expect energy(after.twist, speeds) <= (energy(twist, [before; 4]) + given_up) * (1.0 + 1e-9)
}

test "locked tires stop the turning of a body that's very easy to turn, with its wheels steered" {
  needle = BodySetup { ..shell, gyration_radius: 0.2, wheelbase: 20.0, track: 5.0 }
  twist = moving(0.0, 0.0, 0.001)
  corners = each_wheel(wheel => Corner {
    offset: needle.offset(wheel),
    aim: if wheel.is_front { vec2(0.6, 0.8) } else { vec2(1.0, 0.0) },
    patch: Patch.new(tarmac, 2500.0, twist.velocity_at(needle.offset(wheel)), 0.0),
    rotor: Rotor { free_speed: 0.0, give: seconds / wheel_mass, brake: 9000.0 },
    drive_share: 0.25,
  })

  after = solve(needle, corners, Flywheel { mass: 0.0, speed: 0.0 }, twist, seconds)
  expect after.twist.yaw_rate.abs() < twist.yaw_rate / 20.0
}

test "a firm lock evens out its wheels in the step in which one loses grip, with the same total" {
  give = seconds / wheel_mass
  corners = each_wheel(wheel => Corner {
    offset: shell.offset(wheel),
    aim: vec2(1.0, 0.0),
    patch: Patch.new(tarmac, if wheel is :rear_left { 0.0 } else { 2500.0 }, vec2(0.0, 0.0), 0.0),
    rotor: Rotor { free_speed: if wheel.is_front { 0.0 } else { 500.0 * give }, give, brake: 0.0 },
    drive_share: if wheel.is_front { 0.0 } else { 0.5 },
  })

  // A lock of 30 N m moves at most 100 N at the tread.
  (rear_lock, left_force) = each((30.0, 400.0), (1000.0, 15.0))
  setup = DifferentialSetup { front_share: 0.0, front_lock: 0.0, rear_lock, center_lock: 0.0 }
  locks = Locks { setup, is_firm: true, moved: Transfers {}, wheel_radius: 0.3 }
  still = moving(0.0, 0.0, 0.0)
  after = solve(shell, corners, Flywheel { mass: 0.0, speed: 0.0 }, still, seconds, locks: locks)
  forces = after.outcomes.map(outcome => outcome.force.forward + outcome.tread_speed / give)
  expect forces[2].is_near(left_force, 10.0) and forces.sum().is_near(1000.0, 1e-6)
}
