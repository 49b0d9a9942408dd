// What the other tests drive and measure with. The sums here are written from the rules, and use
// none of the library's.

import math { tau }
import vectors { vec2 }
import ../handling { Car, Frame }
import ../physics/controls { Controls }
import ../physics/ground { Ground, Surface }
import ../physics/motion { Motion }
import ../physics/setup { Setup }
import ../physics/units { Vector }
import ../physics/wheels { each_wheel }

// `slope` is how far the ground rises for each meter along x and y.
pub fn hill(surface: Surface, slope: Vector) -> Ground { Ground { surface, slope } }

pub fn level(surface: Surface) -> Ground { hill(surface, Vector.zero()) }

// One hill, or level ground, with its own surface under each wheel.
pub fn patchy(surfaces: [Surface; 4], slope: Vector = Vector.zero()) -> [Ground; 4] {
  each_wheel(wheel => hill(surfaces[Int(wheel)], slope))
}

// The unit vector at an angle from the x axis.
pub fn toward(angle: F64) -> Vector { vec2(angle.cos(), angle.sin()) }

// At the origin, going along the x axis whichever way it faces.
pub fn going(speed: F64, heading: F64 = 0.0, yaw_rate: F64 = 0.0) -> Motion {
  Motion { position: vec2(0.0, 0.0), heading, velocity: vec2(speed, 0.0), yaw_rate }
}

pub fn rolling(setup: Setup, speed: F64) -> Car { Car.new(setup, going(speed)) }

// Holds the controls for some ticks, and returns every frame.
pub fn record(edit car: Car, controls: Controls, under: Ground, ticks: Size) -> List<Frame> {
  var frames = List<Frame>()
  for _ in 0..ticks { frames.push(car.tick(controls, (_, _) => under)) }
  frames
}

// Holds the controls for some ticks, and returns the last frame.
pub fn drive(edit car: Car, controls: Controls, under: Ground, ticks: Size) -> Frame {
  record(edit car, controls, under, ticks)[ticks - 1]
}

// `record`, with its own ground under each wheel.
pub fn record_over(
  edit car: Car,
  controls: Controls,
  grounds: [Ground; 4],
  ticks: Size,
) -> List<Frame> {
  var frames = List<Frame>()
  for _ in 0..ticks {
    frames.push(car.tick(controls, (wheel, _) => grounds[Int(wheel)]))
  }

  frames
}

// `drive`, with its own ground under each wheel.
pub fn drive_over(edit car: Car, controls: Controls, grounds: [Ground; 4], ticks: Size) -> Frame {
  for _ in 1..ticks { _ = car.tick(controls, (wheel, _) => grounds[Int(wheel)]) }
  car.tick(controls, (wheel, _) => grounds[Int(wheel)])
}

// Holds the controls until the car is at rest.
pub fn stop(edit car: Car, controls: Controls, under: Ground) -> Frame {
  for _ in 0..6000 {
    frame = car.tick(controls, (_, _) => under)
    if frame.is_at_rest { return frame }
  }

  panic("the car never stopped")
}

// Whether a drive ends within a centimeter of a place.
pub fn ends_at(frames: [Frame], x: F64, y: F64) -> Bool {
  (frames[frames.size - 1].motion.position - vec2(x, y)).length() <= 0.01
}

// The ticks that shift and the gears that they get, where the first frame is of tick `first`.
pub fn shifts(frames: [Frame], first: Int = 1) -> List<(Int, Int)> {
  var found = List<(Int, Int)>()
  for at, frame in frames {
    if frame.shift is :shifted { found.push((first + at, frame.gear)) }
  }

  found
}

pub fn speed(frame: Frame) -> F64 { frame.motion.velocity.length() }

// The angle between where the car points and where it goes, in radians.
pub fn drift(frame: Frame) -> F64 {
  velocity = frame.motion.twist().velocity
  velocity.y.atan2(velocity.x).abs()
}

// Expects every number in a frame to be finite, and no tire to give more than its grip.
pub fn expect_sound(car: Setup, frame: Frame) {
  expect frame.motion.position.is_finite()
    and frame.motion.velocity.is_finite()
    and frame.motion.yaw_rate.is_finite()
  expect frame.motion.heading.abs() <= tau / 2.0 or frame.motion.is_still()
  expect frame.engine_rpm.is_finite() and frame.engine_rpm >= car.engine.idle_rpm
  for at, wheel in frame.wheels {
    compound = if at < 2 { car.wheels.front_compound } else { car.wheels.rear_compound }
    expect wheel.force.length()
      <= wheel.grip
      <= wheel.ground.surface.friction * compound * wheel.load
    expect wheel.spin.is_finite() and wheel.slip.is_finite()
    expect wheel.position.is_finite() and wheel.steer_angle.is_finite()
    if wheel.skid_mark is some(mark) { expect 0.0 < mark.strength <= 1.0 }
  }
}

// The spin at which the wheels turn the gearbox.
pub fn driven_spin(car: Setup, frame: Frame) -> F64 {
  front = car.differential.front_share
  front * (frame.wheels[0].spin + frame.wheels[1].spin) / 2.0
    + (1.0 - front) * (frame.wheels[2].spin + frame.wheels[3].spin) / 2.0
}

// Of the body and the wheels, in joules.
pub fn energy(car: Setup, frame: Frame) -> F64 {
  turning = frame.motion.yaw_rate * car.body.gyration_radius
  car.body.mass * (speed(frame) * speed(frame) + turning * turning) / 2.0
    + car.wheels.inertia * frame.wheels.sum(wheel => wheel.spin * wheel.spin) / 2.0
}

// The engine's turns for one of the wheels', which is negative in reverse.
pub fn gearing(car: Setup, gear: Int) -> F64 {
  gears = car.gearbox
  gears.final_drive * if gear < 0 { -gears.reverse_ratio } else { gears.ratios[gear - 1] }
}

// The road speed at which a gear reaches the redline, which is negative in reverse.
pub fn redline_speed(car: Setup, gear: Int) -> F64 {
  car.engine.redline_rpm / 60.0 * tau / gearing(car, gear) * car.wheels.radius
}

// The engine's turns for one of the wheels', in first or reverse.
pub fn lowest_gearing(car: Setup) -> F64 {
  max(car.gearbox.ratios[0], car.gearbox.reverse_ratio) * car.gearbox.final_drive
}

// The most torque that the engine can give to a front wheel, and to a rear one.
pub fn strongest_drives(car: Setup) -> (F64, F64) {
  axles = (car.engine.torque_curve.max() else never) * lowest_gearing(car)
  (axles * car.differential.front_share / 2.0, axles * (1.0 - car.differential.front_share) / 2.0)
}

// The widest throttle at which every driven wheel's brake is still stronger than the engine.
pub fn widest_held_throttle(car: Setup) -> F64 {
  (front, rear) = strongest_drives(car)
  var widest = 1.0
  if front > 0.0 {
    widest = min(widest, 0.99 * car.controls.front_brake / front)
  }

  if rear > 0.0 { widest = min(widest, 0.99 * car.controls.rear_brake / rear) }
  widest
}

// At these rates a tick is one step, so its frame has all the forces that acted. Slower ticks are
// cut into steps of the same lengths.
pub type FastRate = Int where 480 <= it <= 10_000

// At these a tick is several steps.
pub type SlowRate = Int where 1 <= it <= 144

// Slower than any that `any_setup` draws.
pub type VerySlowRate = Int where 1 <= it < 30

// The rates at which traction control is promised to pull alike.
pub type GameRate = Int where 30 <= it <= 10_000
