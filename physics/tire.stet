// One tire and its brake, for one short step of time.
//
// A tire is far too stiff to take its force from the slip at the start of a step: a slow car would
// shake and creep. So the force is found from the slip that will be left at the end of it.

import bytes { Bytes }
import vectors { vec2 }
import ./ground { Surface }
import ./units { Vector }

// The ground's force on a tire, in newtons. Only this module can make one, or read one from a save.
pub type Force { pub readonly forward: F64, pub readonly left: F64, pub readonly grip: F64 }
  // **Grip.**
  claim @forward * @forward + @left * @left <= @grip * @grip

// For saves. A reader tests the claim above.
pub Force is Bytes

// A tire with less grip than this, in newtons, pushes nothing.
const least_grip = 1e-6

// Returns as much of the wanted force as the grip allows, in the same direction.
pub fn Force.within(wanted: Vector, grip: F64) -> Force {
  require wanted.x.abs() <= 1e15, wanted.y.abs() <= 1e15, 0.0 <= grip <= 1e15

  claim result.grip == grip

  if grip < least_grip { return Force { forward: 0.0, left: 0.0, grip } }

  // The margin keeps rounding from carrying the force past the grip.
  limit = grip * (1.0 - 1e-9)
  size = (wanted.x * wanted.x + wanted.y * wanted.y).sqrt()
  if size <= limit { return Force { forward: wanted.x, left: wanted.y, grip } }
  Force { forward: wanted.x / size * limit, left: wanted.y / size * limit, grip }
}

pub fn Force.vector(self) -> Vector { vec2(@forward, @left) }

// Slip is measured against at least this speed, in m/s, so that it means something at a standstill.
const least_reference_speed = 2.0

// Returns how fast the tread slips over the ground when it grips best.
pub fn best_slip_speed(surface: Surface, hub_velocity: Vector) -> F64 {
  surface.peak_slip * max(hub_velocity.length(), least_reference_speed)
}

// The slip, as a multiple of the best one, at which a tire is in a full slide.
const full_slide = 4.0

// How a tire meets the ground at the start of a step.
pub data Patch {
  // The most force that it can give, in newtons.
  grip: F64,
  // How fast it slips, as a multiple of the speed at which it grips best.
  slip: F64,
  // How fast it would have to slip to give all of its grip, at its present stiffness.
  slip_speed_at_grip: F64,
}

// The force rises along a parabola to `peak_grip` at the best slip, and then falls off.
pub fn Patch.new(
  surface: Surface,
  peak_grip: F64,
  hub_velocity: Vector,
  tread_speed: F64,
) -> Patch {
  // **Grip.** A slide never adds any.
  claim if 0.0 <= peak_grip <= 1e9 and 0.0 <= surface.sliding_share <= 1.0 {
    not result.grip > peak_grip
  }

  slip_speed = vec2(tread_speed - hub_velocity.x, -hub_velocity.y).length()
  slip = slip_speed / best_slip_speed(surface, hub_velocity)
  kept = 1.0 - slide_depth(slip) * (1.0 - surface.sliding_share)
  stiffness = 2.0 - min(slip, 1.0)
  slip_speed_at_grip = surface.peak_slip * hub_velocity.length() / stiffness
  Patch { grip: peak_grip * kept, slip, slip_speed_at_grip }
}

// Makes it give all of its grip before it slips at all, as a standing tire does.
pub fn Patch.make_rigid(edit self) { @slip_speed_at_grip = 0.0 }

// Returns how far a tire is into a slide, from 0 at its best slip or less, to 1.
pub fn slide_depth(slip: F64) -> F64 { ((slip - 1.0) / (full_slide - 1.0)).clamp(0.0, 1.0) }

// Two or three usually do. A very light wheel under a very heavy car needs more.
const max_newton_steps = 20

// Returns the force against a slip. Each newton takes `give` off the slip by the end of the step.
inline fn Patch.resist(self, slip: Vector, give: Vector) -> Force {
  if @grip < least_grip { return Force.within(Vector.zero(), @grip) }

  softness = @slip_speed_at_grip / @grip
  var total = vec2(give.x + softness, give.y + softness)
  var force = slip / total

  // A tire that runs out of grip gives way equally in both directions, until its force fits. Just
  // scaling the force down would leave it pointing the wrong way, since a wheel is much easier to
  // spin than a car is to push. This is Newton's method on 1 / size, which is nearly a line.
  for _ in 0..max_newton_steps {
    size = force.length()
    if size <= @grip * (1.0 + 1e-6) { break }
    extra = (size - @grip) * (size * size / (@grip * force.dot(force / total)))
    total += vec2(extra, extra)
    force = slip / total
  }

  Force.within(force, @grip)
}

// A wheel as the ground sees it, with its spin and its brake measured at the tread.
pub data Rotor {
  // How fast the tread would move after the step, if neither brake nor ground acted on it.
  free_speed: F64,
  // What one newton on the tread changes that by.
  give: F64,
  // The most that the brake and the rolling resistance can hold, in newtons.
  brake: F64,
}

pub data Outcome { force: Force, tread_speed: F64 }

// Solves for the tire and the brake together. `hub_velocity` is what the hub would have after the
// step without this tire, and `hub_give` is what one newton changes that by.
pub inline fn Patch.solve(self, rotor: Rotor, hub_velocity: Vector, hub_give: Vector) -> Outcome {
  claim result.force.grip == @grip and @grip >= 0.0

  // A locked tire is slow to solve, and most wheels turn too fast to lock in one step. The ground
  // only helps to stop one that turns against its travel.
  most_help = if rotor.free_speed * hub_velocity.x < 0.0 { @grip } else { 0.0 }
  var brake_to_lock = rotor.free_speed / rotor.give
  if brake_to_lock.abs() <= rotor.brake + most_help {
    locked = @resist(-hub_velocity, hub_give)
    brake_to_lock -= locked.forward
    if brake_to_lock.abs() <= rotor.brake { return Outcome { force: locked, tread_speed: 0.0 } }
  }

  braked_speed = rotor.free_speed - rotor.brake.copysign(brake_to_lock) * rotor.give
  slip = vec2(braked_speed - hub_velocity.x, -hub_velocity.y)
  force = @resist(slip, vec2(hub_give.x + rotor.give, hub_give.y))
  Outcome { force, tread_speed: braked_speed - force.forward * rotor.give }
}
