// Finds the four tires' forces for one step. They depend on each other, since all push one body.

import vectors { vec2 }
import ./body { BodySetup }
import ./motion { Twist, seen_from }
import ./tire { Force, Outcome, Patch, Rotor }
import ./units { Vector }
import ./wheels { Wheel, each_wheel, total }

// One wheel at the start of a step. `offset` and `aim` are in the body's frame.
pub data Corner { offset: Vector, aim: Vector, patch: Patch, rotor: Rotor, drive_share: F64 }

// The engine's inertia as the treads feel it, in kg, and the mean tread speed that it's keeping up
// with. What it takes to speed it up comes off every driven wheel's force, so one wheel that spins
// on ice starves the others. Its mass is zero while the clutch is open.
pub data Flywheel {
  mass: F64,
  speed: F64,
  // The limits of the force that it may take, in newtons.
  least: F64 = -F64.infinity(),
  most: F64 = F64.infinity(),
}

pub data Solution {
  outcomes: [Outcome; 4],
  // The sum of the tires' forces, in the body's frame.
  push: Vector,
  // The body's movement after the step.
  twist: Twist,
}

// A car that's nearly stopped needs the most, since its tires are rigid.
const passes = 8

// `free` is how the body would move after the step if it had no tires, and `guesses` are the forces
// that the passes start from.
//
// In each pass, every tire corrects its force as if it alone had a quarter of the body to move. So
// they can't overshoot together, which would add energy, and neither side of the car goes first.
pub fn solve(
  body: BodySetup,
  corners: [Corner; 4],
  flywheel: Flywheel,
  free: Twist,
  seconds: F64,
  guesses: [Vector; 4] = [Vector.zero(); 4],
) -> Solution {
  // **Grip.**
  claim every at in 0..4 {
    0.0 <= result.outcomes[at].force.grip
      and result.outcomes[at].force.grip == corners[at].patch.grip
  }

  give = seconds / body.mass
  yaw_give = give / (body.gyration_radius * body.gyration_radius)
  hub_gives = each_wheel(wheel => {
    arm = seen_from(corners[Int(wheel)].aim, corners[Int(wheel)].offset)
    give_at(arm, give, yaw_give) * 4.0
  })

  // The treads are taken to be free of the ground, so the flywheel's force can't overshoot either.
  shaft_give = total(wheel => {
    corner = corners[Int(wheel)]
    corner.drive_share * corner.drive_share * corner.rotor.give
  })

  guessed = each_wheel(wheel => Outcome {
    force: Force.within(guesses[Int(wheel)], corners[Int(wheel)].patch.grip),
    tread_speed: 0.0,
  })

  // `owed` is how much more force the flywheel would need, for the speed that a pass leaves it at.
  var solution = pushed(corners, guessed, free, give, yaw_give), flywheel_force = 0.0, owed = 0.0
  for _ in 0..passes {
    flywheel_force += owed / (1.0 + flywheel.mass * shaft_give / seconds)
    flywheel_force = flywheel_force.clamp(flywheel.least, flywheel.most)
    outcomes = each_wheel(wheel => {
      (corner, hub_give) = (corners[Int(wheel)], hub_gives[Int(wheel)])
      hub_velocity = seen_from(corner.aim, solution.twist.velocity_at(corner.offset))
      own_part = solution.outcomes[Int(wheel)].force.vector() * hub_give
      lost_speed = flywheel_force * corner.drive_share * corner.rotor.give
      rotor = Rotor { ..corner.rotor, free_speed: corner.rotor.free_speed - lost_speed }
      corner.patch.solve(rotor, hub_velocity - own_part, hub_give)
    })

    solution = pushed(corners, outcomes, free, give, yaw_give)
    shaft_speed = total(wheel => corners[Int(wheel)].drive_share * outcomes[Int(wheel)].tread_speed)
    owed = flywheel.mass * (shaft_speed - flywheel.speed) / seconds - flywheel_force
  }

  if owed * flywheel_force < 0.0 {
    solution.take_back(corners, flywheel_force, owed, flywheel.mass / seconds)
  }

  solution
}

// Returns what the tires' forces do to the body.
inline fn pushed(
  corners: [Corner; 4],
  outcomes: [Outcome; 4],
  free: Twist,
  give: F64,
  yaw_give: F64,
) -> Solution {
  forces = each_wheel(wheel => outcomes[Int(wheel)].force.vector().rotate(corners[Int(wheel)].aim))
  push = vec2(total(wheel => forces[Int(wheel)].x), total(wheel => forces[Int(wheel)].y))
  moment = total(wheel => corners[Int(wheel)].offset.cross(forces[Int(wheel)]))
  twist = free + Twist { velocity: push * give, yaw_rate: moment * yaw_give }
  Solution { outcomes, push, twist }
}

// The flywheel's force is a pass behind the tires', so it can end up too large. It would then drive
// the wheels with energy from nowhere. So this takes the excess back, from each wheel that it sped
// up.
fn Solution.take_back(edit self, corners: [Corner; 4], used: F64, owed: F64, stiffness: F64) {
  turning_give = total(wheel => {
    (corner, is_locked) = (corners[Int(wheel)], @outcomes[Int(wheel)].tread_speed == 0.0)
    if is_locked { 0.0 } else { corner.drive_share * corner.drive_share * corner.rotor.give }
  })

  force = (owed / (1.0 + stiffness * turning_give)).clamp(-used.abs(), used.abs())
  @outcomes = each_wheel(wheel => {
    (corner, outcome) = (corners[Int(wheel)], @outcomes[Int(wheel)])
    speed = outcome.tread_speed
    corrected = speed - force * corner.drive_share * corner.rotor.give
    Outcome { ..outcome, tread_speed: corrected.clamp(min(speed, 0.0), max(speed, 0.0)) }
  })
}

// The most that a pass may overshoot by, as a share of its correction.
const most_overshoot = 0.6

// Returns what one newton along a wheel, or across it, changes its hub's speed that way by.
//
// Both turn the body, so a pass that corrects each by itself overshoots. If the body is very easy
// to turn, it would just swing to and fro, and never stop. So then the hub is taken to give more.
fn give_at(arm: Vector, give: F64, yaw_give: F64) -> Vector {
  direct = vec2(give + yaw_give * arm.y * arm.y, give + yaw_give * arm.x * arm.x)
  overshoot = yaw_give * (arm.x * arm.y).abs() / (direct.x * direct.y).sqrt()
  direct * max((1.0 + overshoot) / (1.0 + most_overshoot), 1.0)
}

// Returns the solution in which no tire pushes and no wheel turns.
pub fn unloaded(corners: [Corner; 4], free: Twist) -> Solution {
  outcomes = each_wheel(wheel => {
    Outcome { force: Force.within(Vector.zero(), corners[Int(wheel)].patch.grip), tread_speed: 0.0 }
  })

  Solution { outcomes, push: Vector.zero(), twist: free }
}

// Passes only ever get near zero. A speed under this, in m/s or rad/s, may be all that they've
// left.
const leftover = 0.005

pub fn is_slow(twist: Twist) -> Bool {
  twist.velocity.length() < leftover and twist.yaw_rate.abs() < leftover
}

// Makes a stop exact, if the body has all but stopped and two locked wheels have the grip to hold
// it.
pub fn Solution.finish_stopping(edit self) {
  claim every at in 0..4 { identical(@outcomes[at].force, (old @outcomes)[at].force) }

  if not is_slow(@twist) or @outcomes.count(holds) < 2 { return }

  @twist = Twist { velocity: Vector.zero(), yaw_rate: 0.0 }
  for edit outcome in @outcomes {
    if outcome.tread_speed.abs() < leftover { outcome.tread_speed = 0.0 }
  }
}

fn holds(outcome: Outcome) -> Bool {
  outcome.tread_speed == 0.0 and outcome.force.vector().length() < outcome.force.grip * 0.999
}
