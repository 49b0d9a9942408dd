import ./ground { tarmac, gravel }

// The steady force on a tire that moves at 20 m/s, on a rig that nothing can slow.
fn on_rig(surface: Surface, tread_speed: F64, left_speed: F64) -> Force {
  hub = vec2(20.0, left_speed)
  rotor = Rotor { free_speed: tread_speed, give: 1e-12, brake: 0.0 }
  Patch.new(surface, 4000.0, hub, tread_speed).solve(rotor, hub, vec2(1e-12, 1e-12)).force
}

test "the force rises to a peak at the best slip, and falls off in a slide" {
  expect on_rig(tarmac, 20.0, 0.0).forward == 0.0
  expect on_rig(tarmac, 21.0, 0.0).forward.is_near(3000.0, 0.01)
  expect on_rig(tarmac, 22.0, 0.0).forward.is_near(4000.0, 0.01)
  expect on_rig(tarmac, 25.0, 0.0).forward.is_near(3600.0, 0.01)
  expect on_rig(tarmac, 0.0, 0.0).forward.is_near(-3200.0, 0.01)
}

test "gravel needs more slip than tarmac, and keeps more in a slide" {
  expect on_rig(gravel, 21.0, 0.0).forward.is_near(1440.0, 0.01)
  expect on_rig(gravel, 0.0, 0.0).forward.is_near(-3800.0, 0.01)
}

test "braking takes grip from cornering" {
  expect on_rig(tarmac, 20.0, 2.0).left < -3990.0
  expect on_rig(tarmac, 18.0, 2.0).left.is_near(-2750.0, 10.0)
  expect on_rig(tarmac, 0.0, 2.0).left.is_near(-318.0, 1.0)
}

test "a force is kept if it fits, and otherwise shortened" {
  expect Force.within(vec2(30.0, -40.0), 60.0).vector() == vec2(30.0, -40.0)
  expect (Force.within(vec2(30.0, -40.0), 5.0).vector() - vec2(3.0, -4.0)).length() < 1e-6
  expect Force.within(vec2(1e-200, 0.0), 0.0).vector() == vec2(0.0, 0.0)
}

test "a brake stops a wheel, and never turns it backward" {
  patch = Patch { grip: 0.0, slip: 0.0, slip_speed_at_grip: 0.0 }
  for (brake, left) in [(0.0, 1.0), (250.0, 0.75), (1000.0, 0.0), (9000.0, 0.0)] {
    direction = each(1.0, -1.0)
    rotor = Rotor { free_speed: direction, give: 0.001, brake }
    expect patch.solve(rotor, vec2(0.0, 0.0), vec2(1e-5, 1e-5)).tread_speed == left * direction
  }
}

type Speed = F64 where -50.0 <= it <= 50.0
type Newtons = F64 where 0.0 <= it <= 10_000.0

fn expect_push_against_slip(hub: Vector, tread: F64, brake: F64, grip: F64) {
  give = vec2(8e-6, 1.4e-5)
  rotor = Rotor { free_speed: tread, give: 2e-4, brake }
  outcome = Patch.new(tarmac, grip, hub, tread).solve(rotor, hub, give)
  force = outcome.force.vector()
  slip = vec2(outcome.tread_speed, 0.0) - (hub + force * give)
  expect force.length() <= grip
  expect force.dot(slip) >= -1e-6
  expect force.cross(slip).abs() <= 1e-3 * force.length() * (slip.length() + 0.01)
}

test "a tire pushes straight against the slip that's left" (
  forward: Speed,
  left: Speed,
  tread: Speed,
  brake: Newtons,
  grip: Newtons,
) {
  expect_push_against_slip(vec2(forward, left), tread, brake, grip)
}

test "a brake either locks its wheel, or gives all that it has against its turning" (
  forward: Speed,
  left: Speed,
  tread: Speed,
  brake: Newtons,
  grip: Newtons,
) {
  hub = vec2(forward, left) * each(1.0, 0.001)
  rotor = Rotor { free_speed: tread * each(1.0, 0.02), give: 2e-4, brake }
  outcome = Patch.new(tarmac, grip, hub, rotor.free_speed).solve(rotor, hub, vec2(8e-6, 1.4e-5))
  given = (rotor.free_speed - outcome.tread_speed) / rotor.give - outcome.force.forward
  if outcome.tread_speed == 0.0 {
    expect given.abs() <= brake + 1e-6
  } else {
    expect given.is_near(brake.copysign(outcome.tread_speed), 1e-6)
  }
}

type Angle = F64 where 0.0 <= it <= 7.0
type Excess = F64 where 1.0 <= it <= 1.2

test "so does one that needs a little more than its grip to stop slipping" (
  angle: Angle,
  excess: Excess,
  grip: Newtons,
) {
  needed = vec2(angle.cos(), angle.sin()) * grip * excess * each(1.0, tarmac.sliding_share)
  expect_push_against_slip(vec2(0.0, -1.4e-5 * needed.y), 2.08e-4 * needed.x, 0.0, grip)
}

test "so does one that only just runs out of grip at a low speed" {
  expect_push_against_slip(vec2(0.0065, 0.1), 1.0, 0.0, 10_000.0)
}
