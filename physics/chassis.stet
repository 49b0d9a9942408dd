// The body on its four wheels, moved one short step at a time.

import vectors { vec2 }
import ./body { BodySetup, Mass, Push }
import ./engine { Drive }
import ./ground { Ground, Hill }
import ./locks { Locks, no_locks }
import ./motion { Motion, Twist, seen_from }
import ./solver { Corner, Flywheel }
import ./tire { Force, Patch, Rotor }
import ./units { Vector }
import ./wheels { Wheel, each_wheel, total }

// Multiplies the ground's friction.
pub type Compound = F64 where 0.1 <= it <= 5.0

pub data WheelSetup {
  // In meters.
  radius: F64 where 0.05 <= it <= 2.0,
  // Of each wheel, in kg m^2.
  inertia: F64 where 0.01 <= it <= 500.0,
  // Each multiplies the ground's friction. More at the rear makes a steadier car.
  front_compound: Compound,
  rear_compound: Compound,
}

// The most that a tire could grip with, in newtons.
pub spec fn WheelSetup.most_grip(self, is_front: Bool, under: Ground, load: F64) -> F64 {
  under.surface.friction * (if is_front { @front_compound } else { @rear_compound }) * load
}

// What a tire did in the latest step.
pub data Tire {
  // In rad/s, forward.
  spin: F64,
  load: F64,
  slip: F64,
  force: Force,
}

// Returns how heavy a mark it left, from 0 to 1. A wheel in the air leaves none.
pub fn Tire.skid(self) -> F64 {
  if @load > 0.0 { tire.slide_depth(@slip) } else { 0.0 }
}

// What's done to one wheel during a step.
pub data WheelInput {
  // Where it points, as a unit vector in the body's frame.
  aim: Vector,
  ground: Ground,
  // Torques, in N m.
  drive: F64,
  brake: F64,
  // Its share of the differential's input.
  drive_share: F64,
}

fn WheelInput.is_held(self) -> Bool { @drive == 0.0 or @drive.abs() <= @brake }

pub data Chassis {
  // With the present mass, which may not be the setup's.
  body: BodySetup,
  wheels: WheelSetup,
  motion: Motion,
  tires: [Tire; 4],
  // The tires' push, as far as the springs have followed it.
  lean: Vector,
  // The tires' latest forces, while the car strains against a hill or the engine, as `Stance` says.
  // One step's passes may find only part of the force that holds it. So they carry on from these,
  // until the tires either hold it in full or run out of grip. They're in the body's frame, so that
  // steering doesn't turn them.
  strain: [Vector; 4]? = none,
}

// The wheels start out rolling at the body's speed.
pub fn Chassis.new(body: BodySetup, wheels: WheelSetup, motion: Motion) -> Chassis {
  tires = each_wheel(wheel => Tire {
    spin: motion.twist().velocity_at(body.offset(wheel)).x / wheels.radius,
    load: 0.0,
    slip: 0.0,
    force: Force.within(Vector.zero(), 0.0),
  })

  Chassis { body, wheels, motion, tires, lean: Vector.zero() }
}

pub fn Chassis.wheel_positions(self) -> [Vector; 4] {
  facing = @motion.facing()
  each_wheel(wheel => @motion.position + @body.offset(wheel).rotate(facing))
}

// Returns each wheel's speed over the ground, if the body has this velocity and turns as it does
// now.
pub fn Chassis.ground_speeds(self, velocity: Vector) -> [F64; 4] {
  facing = @motion.facing()
  on_map = Twist { velocity, yaw_rate: @motion.yaw_rate }
  each_wheel(wheel => on_map.velocity_at(@body.offset(wheel).rotate(facing)).length())
}

// Returns where a wheel points when the steering is at an angle. The inner wheel turns further, so
// that all four circle one point (Ackermann steering).
pub fn Chassis.aim(self, wheel: Wheel, angle: F64) -> Vector {
  if not wheel.is_front { return vec2(1.0, 0.0) }
  turn = angle.tan()
  direction = vec2(@body.wheelbase - @body.offset(wheel).y * turn, @body.wheelbase * turn)
  direction / direction.length()
}

pub fn Chassis.spins(self) -> [F64; 4] { each_wheel(wheel => @tires[Int(wheel)].spin) }

pub fn Chassis.is_at_rest(self) -> Bool {
  @motion.is_still() and @tires.all(each => each.spin == 0.0)
}

// The fastest that a saved wheel may spin, in rad/s. That's enough for the smallest one to roll at
// the limits of a saved motion, and a thousandth of what a step can take.
const fastest_saved_spin = 1e12

// In newtons. This is twice what the heaviest car's four tires could grip with.
const largest_saved_force = 1e8

// Whether a save may have this. A step's guards rely on these limits, and bytes can be forged.
pub fn Chassis.is_loadable(self) -> Bool {
  @motion.is_loadable()
    and @tires.all(each => each.is_loadable())
    and is_saved_force(@lean)
    and (@strain else [Vector.zero(); 4]).all(is_saved_force)
}

fn Tire.is_loadable(self) -> Bool {
  @spin.abs() <= fastest_saved_spin
    and @slip.is_finite()
    and 0.0 <= @load <= largest_saved_force
    and 0.0 <= @force.grip <= largest_saved_force
    and is_saved_force(@force.vector())
}

fn is_saved_force(force: Vector) -> Bool {
  force.x.abs() <= largest_saved_force and force.y.abs() <= largest_saved_force
}

// The forces that carry the body change in proportion. Otherwise a car that got lighter would lean
// as hard as the heavy one did, lift its wheels, and slip down a hill that it should stay on.
pub fn Chassis.set_mass(edit self, mass: Mass) {
  claim if (old self).is_loadable() { @is_loadable() }

  ratio = mass / @body.mass
  prove 0.0 <= ratio <= 2000.0
  @body.mass = mass
  @lean = scaled(@lean, ratio)
  if @strain is some(forces) and not cancel_out(forces) {
    @strain = each_wheel(wheel => scaled(forces[Int(wheel)], ratio))
  }
}

// A real force stays well within this limit, but a forged one could grow past a step's guards.
fn scaled(force: Vector, ratio: F64) -> Vector {
  claim if is_saved_force(force) and ratio.is_finite() { is_saved_force(result) }

  most = largest_saved_force
  vec2((force.x * ratio).clamp(-most, most), (force.y * ratio).clamp(-most, most))
}

// On a hill the tires push one way, so their net force is nearly all of their four forces added up.
// Against the engine alone it's next to nothing. This share only has to lie between those two.
const canceled_share = 0.1

// Whether the tires all but cancel each other. Then they're holding the car against its engine,
// which pulls no harder on a heavier one, and not against a hill.
fn cancel_out(forces: [Vector; 4]) -> Bool {
  sum = vec2(total(wheel => forces[Int(wheel)].x), total(wheel => forces[Int(wheel)].y))
  sum.length() < canceled_share * total(wheel => forces[Int(wheel)].length())
}

// Whether each tire has no more grip than its ground, its compound and its load allow.
pub spec fn Chassis.grips_within(self, grounds: [Ground; 4]) -> Bool {
  every at in 0..4 {
    if grounds[at].is_valid() {
      0.0 <= @tires[at].force.grip <= @wheels.most_grip(at < 2, grounds[at], @tires[at].load)
    }
  }
}

// Whether the four loads add up to what presses the body to the ground.
pub spec fn Chassis.carries_its_weight(self, grounds: [Ground; 4]) -> Bool {
  weight = @body.mass * Hill.under(grounds).pressing()
  (@tires[0].load + @tires[1].load + @tires[2].load + @tires[3].load - weight).abs() <= 1e-6
}

// How long the springs take to pass on about two thirds of a change in load, in seconds.
const spring_time = 0.08

// How a step treats the car. A rolling tire has to slip to push back, so a hill or the engine could
// keep a car creeping that its tires are able to hold. Such a car *strains* instead.
//
// It only strains while it's pushed, by a slope or by the engine.
// - It starts when its body is still, or when it's crawling and has stopped slowing.
// - It stops when the push ends, or when it gets away. With a brake on, that takes `getaway_speed`,
//   and with none, any speed that isn't just the solver's leftover.
type Stance =
  // It's at rest on level ground, and no wheel's drive beats its brake. It skips the solver, so no
  // rounding can make it creep.
  | parked
  // The same, with the engine pulling. It strains, but its tires have nothing to carry.
  | parked_against_the_engine
  // Its tires are rigid, and the solver carries on from their last forces.
  | straining
  // It's pushed, braked and under a crawl, but isn't straining yet. It's solved as if rolling.
  | crawling
  // Its tires flex, and the solver starts afresh.
  | rolling

// Speeds are in m/s or rad/s. A car that's getting away loses a little speed as its tires stop
// being rigid, so it's let go at well over a crawl, or it would be caught again.
const crawl = 0.1
const getaway_speed = 2.0 * crawl

// A crawling car has stopped slowing if it would take longer than this to halt, in seconds.
const creep_time = 1.0

inline fn Chassis.stance(
  self,
  inputs: [WheelInput; 4],
  hill: Hill,
  drive: Drive,
  twist: Twist,
) -> Stance {
  is_pushed = hill.slope != Vector.zero() or drive.torque != 0.0
  if @is_at_rest() and inputs.all(input => input.ground.is_level() and input.is_held()) {
    return if is_pushed { :parked_against_the_engine } else { :parked }
  }

  if not is_pushed { return :rolling }
  if @motion.is_still() { return :straining }

  if not inputs.any(input => input.brake > 0.0) {
    return if @strain is not none and solver.is_slow(twist) { :straining } else { :rolling }
  }

  if @strain is not none and twist.size() < getaway_speed { return :straining }
  if twist.size() < crawl { :crawling } else { :rolling }
}

fn Stance.is_parked(self) -> Bool { self is :parked | :parked_against_the_engine }

// Whether the car is straining after a step that took its body from one movement to another.
fn Stance.leaves_strain(self, before: Twist, after: Twist, seconds: F64) -> Bool {
  match self {
    :parked | :rolling => false
    :parked_against_the_engine | :straining => true

    // From here on, whatever would hold it also stops it. Any sooner, and its tires would be left
    // pulling against each other.
    :crawling => after.size() > before.size() * (1.0 - seconds / creep_time)
  }
}

// `drive` is what the gearbox gives the differential. The inputs already have its torque.
pub fn Chassis.step(
  edit self,
  inputs: [WheelInput; 4],
  drive: Drive,
  seconds: F64,
  locks: Locks = no_locks,
) {
  // **Rest.** On level ground, only a drive that's stronger than its wheel's brake starts a car.
  claim if (old self).is_at_rest()
      and inputs.all(input => input.ground.is_level())
      and inputs.all(input => input.drive == 0.0 or input.drive.abs() <= input.brake) {
    @is_at_rest() and identical(@motion, old @motion)
  }

  // Whatever holds it, on any ground, a body that ends a step still hasn't moved or turned in it.
  claim if @motion.is_still() {
    identical((@motion.position, @motion.heading), (old @motion.position, old @motion.heading))
  }

  // **Grip.**
  claim @grips_within(each_wheel(wheel => inputs[Int(wheel)].ground))

  // **Mass.**
  claim @carries_its_weight(each_wheel(wheel => inputs[Int(wheel)].ground))

  hill = Hill.under(each_wheel(wheel => inputs[Int(wheel)].ground))
  weight = @body.mass * hill.pressing()
  loads = @body.loads(weight, @lean)
  twist = @motion.twist()
  stance = @stance(inputs, hill, drive, twist)
  corners = each_wheel(wheel => {
    var corner = @corner(wheel, inputs[Int(wheel)], twist, loads[Int(wheel)], weight, seconds)
    if stance is :straining { corner.patch.make_rigid() }
    corner
  })

  var solution = solver.unloaded(corners, twist)
  if not stance.is_parked() {
    (flywheel, free) = (@flywheel(inputs, drive), @coast(twist, hill, seconds))
    solution =
      solver.solve(@body, corners, flywheel, free, seconds, @guesses(stance, inputs), locks)
    solution.finish_stopping(seconds)
    @motion.advance(solution.twist, seconds)
  }

  @strain = if stance.leaves_strain(twist, solution.twist, seconds) {
    solver.forces_on_body(corners, solution.outcomes)
  } else {
    none
  }

  @lean += (solution.push - @lean) * (seconds / (spring_time + seconds))
  @tires = each_wheel(wheel => Tire {
    spin: solution.outcomes[Int(wheel)].tread_speed / @wheels.radius,
    load: loads[Int(wheel)],
    slip: corners[Int(wheel)].patch.slip,
    force: solution.outcomes[Int(wheel)].force,
  })
}

// Returns the forces that the solver starts from, as each wheel sees its own.
inline fn Chassis.guesses(self, stance: Stance, inputs: [WheelInput; 4]) -> [Vector; 4] {
  carried = (if stance is :straining { @strain } else { none }) else [Vector.zero(); 4]
  each_wheel(wheel => seen_from(inputs[Int(wheel)].aim, carried[Int(wheel)]))
}

// Returns the flywheel as the treads feel it.
inline fn Chassis.flywheel(self, inputs: [WheelInput; 4], drive: Drive) -> Flywheel {
  shaft_spin = total(wheel => inputs[Int(wheel)].drive_share * @tires[Int(wheel)].spin)
  (least, most) = drive.flywheel_limits()
  Flywheel {
    mass: drive.inertia / (@wheels.radius * @wheels.radius),
    speed: shaft_spin * @wheels.radius,
    least: least / @wheels.radius,
    most: most / @wheels.radius,
  }
}

// In kg/m^3.
const air_density = 1.2

// Returns how the body would move after a step, with only the slope's pull and the air on it.
inline fn Chassis.coast(self, twist: Twist, hill: Hill, seconds: F64) -> Twist {
  pull = seen_from(@motion.facing(), hill.pull())
  drag = air_density / 2.0 * @body.drag_area * twist.velocity.length() / @body.mass
  Twist { ..twist, velocity: (twist.velocity + pull * seconds) / (1.0 + drag * seconds) }
}

// Returns how much faster each wheel would have to spin after a step to keep up with the ground, if
// the tires pushed as they did in the last one.
pub inline fn Chassis.rolling_gains(
  self,
  aims: [Vector; 4],
  grounds: [Ground; 4],
  seconds: F64,
) -> [F64; 4] {
  if @motion.is_still() { return [0.0; 4] }

  twist = @motion.twist()
  forces = each_wheel(wheel => @tires[Int(wheel)].force.vector().rotate(aims[Int(wheel)]))
  var change = @body.give(seconds).under(Push.of(forces, wheel => @body.offset(wheel)))

  // The body's frame turns with it, which turns its velocity the other way.
  change.velocity -= twist.velocity.perpendicular() * (twist.yaw_rate * seconds)
  gain = @coast(twist, Hill.under(grounds), seconds) - twist + change
  each_wheel(wheel => aims[Int(wheel)].dot(gain.velocity_at(@body.offset(wheel))) / @wheels.radius)
}

// The share of its friction that a tire would lose if it carried the whole car. This is why an
// axle grips less when its load shifts to one side.
const load_sensitivity = 0.4

// Returns what's left of a grip, for a tire that carries so much of the car's weight.
fn under_load(grip: F64, load: F64, weight: F64) -> F64 {
  require 0.0 <= grip <= 1e9, 1.0 <= weight <= 1e6, 0.0 <= load <= weight

  claim 0.0 <= result <= grip

  kept = 1.0 - load_sensitivity * load / weight
  prove 0.5 <= kept <= 1.0
  grip * kept
}

fn Chassis.corner(
  self,
  wheel: Wheel,
  input: WheelInput,
  twist: Twist,
  load: F64,
  weight: F64,
  seconds: F64,
) -> Corner {
  claim if input.ground.is_valid() {
    not result.patch.grip > @wheels.most_grip(wheel.is_front, input.ground, load)
  }

  (surface, radius, offset) = (input.ground.surface, @wheels.radius, @body.offset(wheel))
  compound = if wheel.is_front { @wheels.front_compound } else { @wheels.rear_compound }
  peak_grip = under_load(surface.friction * compound * load, load, weight)
  hub_velocity = seen_from(input.aim, twist.velocity_at(offset))
  tread_speed = @tires[Int(wheel)].spin * radius
  rotor = Rotor {
    free_speed: tread_speed + seconds * radius * input.drive / @wheels.inertia,
    give: seconds * radius * radius / @wheels.inertia,
    brake: input.brake / radius + surface.rolling_resistance * load,
  }

  Corner {
    offset,
    aim: input.aim,
    patch: Patch.new(surface, peak_grip, hub_velocity, tread_speed),
    rotor,
    drive_share: input.drive_share,
  }
}
