// Puts the driving aids between the driver and the car, for one step. Each aid has a module of its
// own, and this one says when it acts. They only change a torque that a pedal or a differential's
// lock could, so the tires' rules still hold.

import ./anti_lock { Demand }
import ./chassis { Chassis }
import ./controls { Aids, ControlSetup, Controls }
import ./differential { DifferentialSetup }
import ./engine { Drive }
import ./ground { Ground }
import ./locks { Locks, need_to_be_firm }
import ./motion { seen_from }
import ./readings { Reading }
import ./stability
import ./tire { best_slip_speed }
import ./traction
import ./units { Vector, gravity }
import ./wheels { each_wheel }

// The aids, and what they see at the start of a step. An aid that's off passes on what it's given.
pub type Assists {
  aids: Aids,
  car: read Chassis,
  aims: [Vector; 4],
  grounds: [Ground; 4],
  seconds: F64,
  readings: [Reading; 4],
  // How hard stability control acts, which is zero if it's off.
  oversteer: F64,
}

pub inline fn Assists.new(
  chosen: Aids,
  car: Chassis,
  aims: [Vector; 4],
  grounds: [Ground; 4],
  seconds: F64,
) -> Assists {
  readings = read_wheels(car, aims, grounds)
  oversteer = if chosen.stability { stability.measure_oversteer(readings) } else { 0.0 }
  Assists { aids: chosen.in_effect(), car, aims, grounds, seconds, readings, oversteer }
}

inline fn read_wheels(car: Chassis, aims: [Vector; 4], grounds: [Ground; 4]) -> [Reading; 4] {
  (twist, radius) = (car.motion.twist(), car.wheels.radius)
  each_wheel(wheel => {
    at = Int(wheel)
    hub_velocity = seen_from(aims[at], twist.velocity_at(car.body.offset(wheel)))
    best_speed = best_slip_speed(grounds[at].surface, hub_velocity)
    Reading {
      spin: car.tires[at].spin,
      rolling_spin: hub_velocity.x / radius,
      best_slip: best_speed / radius,
      side_slip: hub_velocity.y / best_speed,
      road_torque: car.tires[at].force.forward * radius,
      grip_torque: grounds[at].surface.friction * car.body.mass * gravity / 4.0 * radius,
      rolling_torque: grounds[at].surface.rolling_resistance * car.tires[at].load * radius,
    }
  })
}

// Returns the throttle that the engine gets.
pub inline fn Assists.throttle(self, pressed: F64) -> F64 {
  stability.steadied_throttle(pressed, @oversteer)
}

// What the driver and stability control ask of each wheel's brake, in N m, before anti-lock eases
// the pedal.
pub data AskedBrakes { pedals: [F64; 4], handbrakes: [F64; 4] }

inline fn AskedBrakes.totals(self) -> [F64; 4] {
  each_wheel(wheel => @pedals[Int(wheel)] + @handbrakes[Int(wheel)])
}

pub inline fn Assists.asked_brakes(self, linkage: ControlSetup, controls: Controls) -> AskedBrakes {
  AskedBrakes {
    pedals: each_wheel(wheel => {
      linkage.pedal_torque(wheel, stability.steadied_pedal(wheel, controls.brake, @oversteer))
    }),
    handbrakes: each_wheel(wheel => linkage.handbrake_torque(wheel, controls.handbrake)),
  }
}

inline fn Assists.is_limiting(self, pull: Drive) -> Bool { @aids.traction and pull.torque != 0.0 }

// Returns the step's locks. Stability control may let one go, and traction control firm them up.
pub inline fn Assists.locks(
  self,
  differential: DifferentialSetup,
  pull: Drive,
  asked: AskedBrakes,
) -> Locks {
  setup = if @aids.stability {
    stability.steadied_locks(differential, @readings, asked.pedals, pull.torque)
  } else {
    differential
  }

  is_firm = @is_limiting(pull) and need_to_be_firm(pull, setup, @readings, asked.totals())
  Locks.new(setup, is_firm, @car.spins(), @car.wheels.inertia, @car.wheels.radius, @seconds)
}

// Returns as much of the gearbox's pull as traction control lets through to the differential.
pub inline fn Assists.drive(self, pull: Drive, locks: Locks, asked: AskedBrakes) -> Drive {
  if not @is_limiting(pull) { return pull }

  gains = @car.rolling_gains(@aims, @grounds, @seconds)
  (brakes, inertia) = (asked.totals(), @car.wheels.inertia)
  torque = traction.limit_drive(pull, locks.setup, @readings, gains, brakes, inertia, @seconds)
  Drive { ..pull, torque }
}

// Returns each wheel's whole brake: its handbrake, and as much of its pedal as anti-lock leaves.
// `torques` are the wheels' parts of the drive, and `shares` are those before the locks move any.
pub fn Assists.brakes(
  self,
  asked: AskedBrakes,
  drive: Drive,
  torques: [F64; 4],
  shares: [F64; 4],
) -> [F64; 4] {
  // **Anti-lock.** It leaves the handbrake alone, and gives from none to all of the pedal.
  claim every at in 0..4 {
    (pedal, lever) = (asked.pedals[at], asked.handbrakes[at])
    if 0.0 <= pedal <= 1e6 and 0.0 <= lever <= 1e6 {
      if @aids.anti_lock {
        lever <= result[at] <= pedal + lever
      } else {
        result[at] == pedal + lever
      }
    }
  }

  if not @aids.anti_lock { return asked.totals() }

  demands = each_wheel(wheel => Demand {
    drive: torques[Int(wheel)],
    drive_share: shares[Int(wheel)],
    pedal: asked.pedals[Int(wheel)],
    handbrake: asked.handbrakes[Int(wheel)],
  })

  eased = anti_lock.eased_pedals(drive, @readings, demands, @car.wheels.inertia, @seconds)
  each_wheel(wheel => demands[Int(wheel)].brake_with(eased[Int(wheel)]))
}
