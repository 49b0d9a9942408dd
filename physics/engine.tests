const motor = EngineSetup {
  idle_rpm: 1000.0,
  launch_rpm: 3000.0,
  redline_rpm: 5000.0,
  torque_curve: [100.0, 300.0, 200.0],
  braking: 80.0,
  inertia: 0.2,
}

// The engine's speed and torque after a second.
fn settled(throttle: F64, clutch: Clutch) -> (F64, F64) {
  var engine = Engine { setup: motor, rpm: 1000.0 }, torque = 0.0
  for _ in 0..500 { torque = engine.step(throttle, clutch, 0.002).torque }
  (engine.rpm, torque)
}

test "the torque follows the curve and the throttle" {
  expect settled(1.0, :higher_gear(2000.0)) == (2000.0, 200.0)
  expect settled(1.0, :higher_gear(4000.0)) == (4000.0, 250.0)
  expect settled(0.5, :higher_gear(3000.0)) == (3000.0, 130.0)
  expect settled(0.0, :higher_gear(3000.0)) == (3000.0, -40.0)
}

test "the limiter stops pulling at the redline, and holds back above it" {
  expect settled(1.0, :higher_gear(5000.0)) == (5000.0, 0.0)
  expect settled(1.0, :higher_gear(6000.0)) == (6000.0, -80.0)
}

test "the clutch slips for a start, and neither stalls nor creeps" {
  expect settled(1.0, :starting_gear(0.0)) == (3000.0, 300.0)
  expect settled(1.0, :starting_gear(-2000.0)) == (3000.0, 300.0)
  expect settled(1.0, :higher_gear(0.0)) == (1000.0, 100.0)
  expect settled(0.0, :starting_gear(0.0)) == (1000.0, 0.0)
}

test "a free engine follows the throttle in neutral, and matches the new gear in a shift" {
  expect settled(1.0, :neutral) == (5000.0, 0.0)
  expect settled(1.0, :shifting(2500.0)) == (2500.0, 0.0)
}
