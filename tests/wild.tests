// Random cars, drivers and ground, from anywhere in the ranges that the library accepts.
//
// Some tests keep the seeds of old bugs. Those only mean something while each function here, and
// its caller, draws the same numbers in the same order.

import random { Rng }
import vectors { vec2 }
import ../handling { Car, Frame }
import ../physics/body { BodySetup }
import ../physics/chassis { WheelSetup }
import ../physics/controls { Aids, ControlSetup, Controls }
import ../physics/differential { DifferentialSetup }
import ../physics/engine { EngineSetup }
import ../physics/gearbox { GearboxSetup, Ratio, Shift }
import ../physics/ground { Ground, Surface, gravel, ice, tarmac }
import ../physics/motion { Motion }
import ../physics/setup { Setup, coupe, hatchback, rally_car }
import ../physics/wheels { each_wheel }

// A third of these are at the ends of the range. The rest favor small sizes over large ones.
fn between(edit rng: Rng, low: F64, high: F64) -> F64 {
  match rng.below(6) {
    0 => low
    1 => high
    else => min(low + (high - low) * rng.float().powi(if high > 10.0 { 4 } else { 1 }), high)
  }
}

fn signed(edit rng: Rng, most: F64) -> F64 {
  between(edit rng, 0.0, most) * if coin(edit rng) { 1.0 } else { -1.0 }
}

fn coin(edit rng: Rng) -> Bool { rng.below(2) == 0 }

fn torque(edit rng: Rng) -> F64 { between(edit rng, 0.0, 100_000.0) }

pub fn any_mass(edit rng: Rng) -> F64 { between(edit rng, 50.0, 100_000.0) }

pub fn any_stock_car(edit rng: Rng) -> Setup { [coupe, hatchback, rally_car][rng.below(3)] }

pub fn any_setup(edit rng: Rng) -> Setup {
  if rng.below(4) == 0 { return any_stock_car(edit rng) }

  idle_rpm = between(edit rng, 100.0, 49_999.0)
  redline_rpm = between(edit rng, idle_rpm + 1.0, 50_000.0)
  first = between(edit rng, 0.4, 20.0)
  Setup {
    ticks_per_second: [30, 60, 144, 480, 10_000][rng.below(5)],
    body: BodySetup {
      mass: any_mass(edit rng),
      gyration_radius: between(edit rng, 0.2, 10.0),
      wheelbase: between(edit rng, 0.5, 20.0),
      track: between(edit rng, 0.5, 5.0),
      center_height: between(edit rng, 0.0, 5.0),
      front_weight: between(edit rng, 0.0, 1.0),
      front_roll: between(edit rng, 0.0, 1.0),
      drag_area: between(edit rng, 0.0, 20.0),
    },
    wheels: WheelSetup {
      radius: between(edit rng, 0.05, 2.0),
      inertia: between(edit rng, 0.01, 500.0),
      front_compound: between(edit rng, 0.1, 5.0),
      rear_compound: between(edit rng, 0.1, 5.0),
    },
    controls: ControlSetup {
      steering_lock: between(edit rng, 0.0, 1.2),
      front_brake: torque(edit rng),
      rear_brake: torque(edit rng),
      handbrake: torque(edit rng),
    },
    engine: EngineSetup {
      idle_rpm,
      launch_rpm: between(edit rng, idle_rpm, redline_rpm - 0.5),
      redline_rpm,
      torque_curve: [torque(edit rng), torque(edit rng), torque(edit rng)],
      braking: torque(edit rng),
      inertia: between(edit rng, 0.005, 50.0),
    },
    gearbox: GearboxSetup {
      ratios: List.filled_by(1 + rng.below(3), gear => Ratio(first / F64(gear + 1))),
      reverse_ratio: between(edit rng, 0.1, 20.0),
      final_drive: between(edit rng, 0.1, 20.0),
      wait_ticks: rng.below(12),
      clutch_ticks: rng.below(12),
    },
    differential: DifferentialSetup {
      front_share: between(edit rng, 0.0, 1.0),
      front_lock: torque(edit rng),
      rear_lock: torque(edit rng),
      center_lock: torque(edit rng),
    },
  }
}

// One of the three cars, with other wheels, flywheel, brakes and driven axles, such as a real one
// has.
pub fn any_road_car(edit rng: Rng) -> Setup {
  var car = any_stock_car(edit rng)
  if coin(edit rng) { return car }

  car.wheels.inertia = between(edit rng, 0.5, 3.0)
  car.engine.inertia = between(edit rng, 0.05, 0.5)
  car.controls.front_brake = between(edit rng, 1000.0, 4000.0)
  car.controls.rear_brake = between(edit rng, 400.0, 3000.0)
  car.differential.front_share = between(edit rng, 0.0, 1.0)
  car
}

// Anything from a kart to a truck, with parts that suit its weight.
pub fn any_vehicle(edit rng: Rng) -> Setup {
  var car = any_road_car(edit rng)
  size = between(edit rng, 0.45, 3.0)
  bulk = size.powi(3)
  car.ticks_per_second = [1, 7, 24, 60, 144, 479, 1000][rng.below(7)]
  car.body = BodySetup {
    mass: car.body.mass * bulk,
    gyration_radius: size * between(edit rng, 0.8, 1.8),
    wheelbase: size * between(edit rng, 1.8, 3.5),
    track: size * between(edit rng, 1.2, 1.65),
    center_height: size * between(edit rng, 0.2, 1.2),
    front_weight: between(edit rng, 0.25, 0.75),
    front_roll: between(edit rng, 0.0, 1.0),
    drag_area: size * size * between(edit rng, 0.0, 2.0),
  }

  car.wheels = WheelSetup {
    radius: size * between(edit rng, 0.2, 0.6),
    inertia: (car.wheels.inertia * bulk * size * size).clamp(0.01, 500.0),
    front_compound: between(edit rng, 0.6, 2.0),
    rear_compound: between(edit rng, 0.6, 2.0),
  }

  // More than this would take a torque out of its range.
  strength = min(bulk * size, 25.0)
  car.controls.front_brake *= strength
  car.controls.rear_brake *= strength
  car.controls.handbrake *= strength
  car.controls.steering_lock = between(edit rng, 0.3, 1.2)
  for edit point in car.engine.torque_curve { point *= strength }
  car.engine.braking *= strength
  car.engine.inertia = max(car.engine.inertia * strength, 0.005)
  car.gearbox.final_drive = between(edit rng, 2.0, 12.0)
  car.differential.front_lock = strength * between(edit rng, 0.0, 4000.0)
  car.differential.rear_lock = strength * between(edit rng, 0.0, 4000.0)
  car.differential.center_lock = strength * between(edit rng, 0.0, 4000.0)
  car
}

pub fn any_motion(edit rng: Rng) -> Motion {
  Motion {
    position: vec2(signed(edit rng, 1e9), signed(edit rng, 1e9)),
    heading: signed(edit rng, 1e9),
    velocity: vec2(signed(edit rng, 1000.0), signed(edit rng, 1000.0))
      * between(edit rng, 0.0, 1.0).powi(3),
    yaw_rate: signed(edit rng, 100.0) * between(edit rng, 0.0, 1.0).powi(3),
  }
}

pub fn any_controls(edit rng: Rng) -> Controls {
  Controls {
    steering: signed(edit rng, 1.0),
    throttle: between(edit rng, 0.0, 1.0),
    brake: if coin(edit rng) { 0.0 } else { between(edit rng, 0.0, 1.0) },
    handbrake: if coin(edit rng) { 0.0 } else { between(edit rng, 0.0, 1.0) },
    shift: [Shift.stay, :stay, :up, :down, :into(rng.below(10) - 2)][rng.below(5)],
    aids: Aids {
      automatic: coin(edit rng),
      anti_lock: coin(edit rng),
      traction: coin(edit rng),
      stability: coin(edit rng),
    },
  }
}

pub fn any_stock_surface(edit rng: Rng) -> Surface { [tarmac, gravel, ice][rng.below(3)] }

// One for each wheel.
pub fn any_stock_surfaces(edit rng: Rng) -> [Surface; 4] {
  each_wheel(_ => any_stock_surface(edit rng))
}

pub fn any_surface(edit rng: Rng) -> Surface {
  if coin(edit rng) { return any_stock_surface(edit rng) }
  Surface {
    friction: between(edit rng, 0.0, 10.0),
    sliding_share: between(edit rng, 0.0, 1.0),
    peak_slip: between(edit rng, 0.01, 1.0),
    rolling_resistance: between(edit rng, 0.0, 1.0),
  }
}

// A different surface for each wheel.
pub fn any_grounds(edit rng: Rng, steepest: F64) -> List<Ground> {
  List.filled_by(4, _ => Ground {
    surface: any_surface(edit rng),
    slope: vec2(signed(edit rng, steepest), signed(edit rng, steepest)),
  })
}

// Makes one tick, and sometimes a knock or a new mass before it.
pub fn drive_wildly(edit car: Car, edit rng: Rng) -> Frame {
  if rng.below(8) == 0 { car.set_motion(any_motion(edit rng)) }
  if rng.below(8) == 0 { car.set_mass(any_mass(edit rng)) }
  grounds = any_grounds(edit rng, 10.0)
  car.tick(any_controls(edit rng), (wheel, _) => grounds[Int(wheel)])
}
