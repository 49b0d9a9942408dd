// Finds the four tires' forces for one step. They depend on each other, since all push one body.

import vectors { vec2 }
import ./body { BodySetup, Give, Push }
import ./locks { Locks, no_locks }
import ./motion { Twist, seen_from }
import ./tire { Force, Outcome, Patch, Rotor }
import ./units { Vector }
import ./wheels { Wheel, each_wheel, total }

// One wheel at the start of a step. `offset` and `aim` are in the body's frame.
pub data Corner { offset: Vector, aim: Vector, patch: Patch, rotor: Rotor, drive_share: F64 }

// The engine's inertia as the treads feel it, in kg, and the mean tread speed that it's keeping up
// with. What it takes to speed it up comes off every driven wheel's force, so one wheel that spins
// on ice starves the others. Its mass is zero while the clutch is open.
pub data Flywheel {
  mass: F64,
  speed: F64,
  // The limits of the force that it may take, in newtons.
  least: F64 = -F64.infinity(),
  most: F64 = F64.infinity(),
}

pub data Solution {
  outcomes: [Outcome; 4],
  // The sum of the tires' forces, in the body's frame.
  push: Vector,
  // The body's movement after the step.
  twist: Twist,
}

// A car that's nearly stopped needs the most, since its tires are rigid.
const passes = 8

// `free` is how the body would move after the step if it had no tires, and `guesses` are the forces
// that the passes start from.
//
// In each pass, every tire corrects its force as if it alone had a quarter of the body to move. So
// they can't overshoot together, which would add energy, and neither side of the car goes first.
pub fn solve(
  body: BodySetup,
  corners: [Corner; 4],
  flywheel: Flywheel,
  free: Twist,
  seconds: F64,
  guesses: [Vector; 4] = [Vector.zero(); 4],
  locks: Locks = no_locks,
) -> Solution {
  // **Grip.**
  claim every at in 0..4 {
    0.0 <= result.outcomes[at].force.grip
      and result.outcomes[at].force.grip == corners[at].patch.grip
  }

  give = body.give(seconds)
  hub_gives = each_wheel(wheel => {
    arm = seen_from(corners[Int(wheel)].aim, corners[Int(wheel)].offset)
    give_at(arm, give) * 4.0
  })

  guessed = each_wheel(wheel => Outcome {
    force: Force.within(guesses[Int(wheel)], corners[Int(wheel)].patch.grip),
    tread_speed: 0.0,
  })

  var solution = pushed(corners, guessed, free, give)
  var shaft = Shaft.new(flywheel, corners, seconds), driven = corners, tightened = locks
  for pass in 1..=passes {
    if pass > 1 and locks.is_firm { tighten(edit tightened, edit driven, solution.outcomes) }

    hub_velocities = each_wheel(wheel => {
      (corner, hub_give) = (corners[Int(wheel)], hub_gives[Int(wheel)])
      own_part = solution.outcomes[Int(wheel)].force.vector() * hub_give
      seen_from(corner.aim, solution.twist.velocity_at(corner.offset)) - own_part
    })

    outcomes = shaft.balance(driven, hub_velocities, hub_gives, is_last: pass == passes)
    solution = pushed(corners, outcomes, free, give)
  }

  solution
}

// Lets firm locks act on the last pass's outcomes, before the next.
inline fn tighten(edit locks: Locks, edit corners: [Corner; 4], outcomes: [Outcome; 4]) {
  claim every at in 0..4 { identical(corners[at].patch, (old corners)[at].patch) }

  tread_speeds = each_wheel(wheel => outcomes[Int(wheel)].tread_speed)
  gains = locks.tighten(tread_speeds, corners[0].rotor.give) else return
  for at, gain in gains { corners[at].rotor.free_speed += gain }
}

// Returns each tire's force in the body's frame.
pub inline fn forces_on_body(corners: [Corner; 4], outcomes: [Outcome; 4]) -> [Vector; 4] {
  each_wheel(wheel => outcomes[Int(wheel)].force.vector().rotate(corners[Int(wheel)].aim))
}

// Returns what the tires' forces do to the body.
inline fn pushed(
  corners: [Corner; 4],
  outcomes: [Outcome; 4],
  free: Twist,
  give: Give,
) -> Solution {
  push = Push.of(forces_on_body(corners, outcomes), wheel => corners[Int(wheel)].offset)
  Solution { outcomes, push: push.force, twist: free + give.under(push) }
}

// Joins the flywheel to the driven wheels, and finds the force that it takes from them.
data Shaft {
  flywheel: Flywheel,
  // The force that changes the flywheel's speed by 1 m/s in the step.
  stiffness: F64,
  // The best guess so far, in newtons.
  force: F64,
  // How much less the flywheel is owed for each newton that it takes, as last measured. That's 1 if
  // the wheels are locked, and `most_relief` if their treads are free of the ground.
  relief: F64,
  most_relief: F64,
}

fn Shaft.new(flywheel: Flywheel, corners: [Corner; 4], seconds: F64) -> Shaft {
  stiffness = flywheel.mass / seconds
  most_relief = 1.0
    + stiffness * total(wheel => {
      corner = corners[Int(wheel)]
      corner.drive_share * corner.drive_share * corner.rotor.give
    })

  Shaft { flywheel, stiffness, force: 0.0, relief: most_relief, most_relief }
}

// Returns how much more force the flywheel would need, for the speed that the wheels leave it at.
fn Shaft.owed(self, corners: [Corner; 4], outcomes: [Outcome; 4]) -> F64 {
  speed = total(wheel => corners[Int(wheel)].drive_share * outcomes[Int(wheel)].tread_speed)
  @stiffness * (speed - @flywheel.speed) - @force
}

// How much the last pass may leave the flywheel owed, as a share of its force. The next step starts
// it from the wheels' speed, so that's energy from nowhere.
const last_tolerance = 1e-6

// The passes before that needn't be any closer than this share of its force and the driven tires'.
// Less slows a car that strains against its brakes, and at 0.6 a gentle start can be 3% off.
const early_tolerance = 0.25

// A difference in speed under this, in m/s, is just rounding.
const rounding = 1e-12

// One or two usually do. A wheel that's on the edge of sliding or locking needs more.
const max_tries = 100

// Solves the four wheels together with the flywheel, for hubs that move as `Patch.solve` has them.
inline fn Shaft.balance(
  edit self,
  corners: [Corner; 4],
  hub_velocities: [Vector; 4],
  hub_gives: [Vector; 4],
  is_last: Bool,
) -> [Outcome; 4] {
  var outcomes = each_wheel(wheel => {
    corners[Int(wheel)].solve(@force, hub_velocities[Int(wheel)], hub_gives[Int(wheel)])
  })

  pull = total(wheel => corners[Int(wheel)].drive_share * outcomes[Int(wheel)].force.forward).abs()

  // This is the secant method, kept between the forces that the least and the most relief give.
  var owed = @owed(corners, outcomes), low = @flywheel.least, high = @flywheel.most
  for tries in 1..=max_tries {
    allowed = if is_last {
      last_tolerance * @force.abs()
    } else {
      early_tolerance * (@force.abs() + pull)
    }

    if owed.abs() <= allowed + rounding * @stiffness { break }

    (near, far) = (@force + owed / @most_relief, @force + owed)
    (low, high) = (min(near, far).clamp(low, high), max(near, far).clamp(low, high))

    // A secant can swing to and fro across the narrow range where a tire grips. Halving ends that.
    next = if tries % 4 == 0 {
      (low + high) / 2.0
    } else {
      (@force + owed / @relief).clamp(low, high)
    }

    if next == @force { break }

    (change, was_owed) = (next - @force, owed)
    @force = next
    for at, corner in corners {
      if corner.drive_share == 0.0 { continue }
      outcomes[at] = corner.solve(next, hub_velocities[at], hub_gives[at])
    }

    owed = @owed(corners, outcomes)
    @relief = ((was_owed - owed) / change).clamp(1.0, @most_relief)
  }

  outcomes
}

// Solves one wheel, while the flywheel takes a force from the differential's input.
inline fn Corner.solve(self, taken: F64, hub_velocity: Vector, hub_give: Vector) -> Outcome {
  free_speed = @rotor.free_speed - taken * @drive_share * @rotor.give
  @patch.solve(Rotor { ..@rotor, free_speed }, hub_velocity, hub_give)
}

// The most that a pass may overshoot by, as a share of its correction.
const most_overshoot = 0.6

// Returns what one newton along a wheel, or across it, changes its hub's speed that way by.
//
// Both turn the body, so a pass that corrects each by itself overshoots. If the body is very easy
// to turn, it would just swing to and fro, and never stop. So then the hub is taken to give more.
fn give_at(arm: Vector, give: Give) -> Vector {
  direct =
    vec2(give.speed + give.yaw_rate * arm.y * arm.y, give.speed + give.yaw_rate * arm.x * arm.x)
  overshoot = give.yaw_rate * (arm.x * arm.y).abs() / (direct.x * direct.y).sqrt()
  direct * max((1.0 + overshoot) / (1.0 + most_overshoot), 1.0)
}

// Returns the solution in which no tire pushes and no wheel turns.
pub fn unloaded(corners: [Corner; 4], free: Twist) -> Solution {
  outcomes = each_wheel(wheel => {
    Outcome { force: Force.within(Vector.zero(), corners[Int(wheel)].patch.grip), tread_speed: 0.0 }
  })

  Solution { outcomes, push: Vector.zero(), twist: free }
}

// Passes only ever get near zero. A speed under this, in m/s or rad/s, may be all that they've
// left.
const leftover = 0.005

pub fn is_slow(twist: Twist) -> Bool { twist.size() < leftover }

// A sliding tire's force is solved to a millionth, so passes that have settled can still leave the
// body up to this much acceleration, in m/s^2.
const blur = 1e-4

// Makes a stop exact, if the body has all but stopped and two locked wheels have the grip to hold
// it. Tires that are at their limits, or that hold only sideways, can do the same with one locked
// wheel. That's known once the passes have settled.
pub fn Solution.finish_stopping(edit self, seconds: F64) {
  claim every at in 0..4 { identical(@outcomes[at].force, (old @outcomes)[at].force) }

  if not is_slow(@twist) or @outcomes.all(outcome => outcome.tread_speed != 0.0) { return }

  limit = if @outcomes.count(holds) >= 2 { leftover } else { blur * seconds }
  if @twist.size() >= limit { return }

  @twist = Twist { velocity: Vector.zero(), yaw_rate: 0.0 }
  for edit outcome in @outcomes {
    if outcome.tread_speed.abs() < limit and not is_spun(outcome) { outcome.tread_speed = 0.0 }
  }
}

// A tire that gives this share of its grip is taken to be at its limit. It never gives quite all,
// since `Force.within` keeps a margin, and the passes only ever get near their answer.
const share_at_limit = 0.999

// Whether a wheel is locked, and has grip to spare.
fn holds(outcome: Outcome) -> Bool {
  outcome.tread_speed == 0.0
    and outcome.force.vector().length() < outcome.force.grip * share_at_limit
}

// Whether the engine is spinning a wheel against all of its grip. In a short step it gains very
// little, and rounding that off would keep it from ever starting.
fn is_spun(outcome: Outcome) -> Bool {
  outcome.force.forward * outcome.tread_speed.sign() > outcome.force.grip * share_at_limit
}
