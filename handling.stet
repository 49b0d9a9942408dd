// Drives a car for a game. The game makes a Car from a Setup, and calls `tick` at a steady rate
// with the driver's controls and a callback that describes the ground.

import bytes { Bytes }
import math { tau }
import ./envelope { Refusal }
import ./physics/assists { Assists }
import ./physics/body { BodySetup, Mass }
import ./physics/chassis { Chassis, WheelInput }
import ./physics/controls { ControlSetup, Controls }
import ./physics/differential { DifferentialSetup }
import ./physics/drivetrain { Drivetrain }
import ./physics/gearbox { Pace, Shift, ShiftResult, is_downshift }
import ./physics/ground { Ground, Hill }
import ./physics/motion { Motion }
import ./physics/setup { Setup, TickRate }
import ./physics/units { Vector }
import ./physics/wheels { Wheel, each_wheel }

// The stretch that a sliding tire covered in one tick. While it goes on sliding, each mark begins
// where the last one ended. A wheel that spins on the spot leaves one with no length.
pub data SkidMark {
  from: Vector,
  to: Vector,
  // From just over 0, as the tire lets go, to 1 in a full slide.
  strength: F64,
}

// One wheel at the end of a tick.
pub data WheelFrame {
  // On the map.
  position: Vector,
  // In radians to the left of the car's heading.
  steer_angle: F64,
  // In rad/s, forward.
  spin: F64,
  // What the callback said was under it.
  ground: Ground,
  // The weight on it, in newtons.
  load: F64,
  // The most force that the tire could give, in newtons.
  grip: F64,
  // The force that it gave: x drives or brakes, and y corners to the left.
  force: Vector,
  // 1 where the tire grips best, and more when it slides.
  slip: F64,
  skid_mark: SkidMark?,
}

// The car at the end of a tick.
pub data Frame {
  motion: Motion,
  // Whether the body and all four wheels are exactly still.
  is_at_rest: Bool,
  engine_rpm: F64,
  // -1 is reverse, and 0 is neutral.
  gear: Int,
  // What came of this tick's shift, if there was one.
  shift: ShiftResult,
  // Front left, front right, rear left, rear right.
  wheels: [WheelFrame; 4],
}

// A wheel as it is now.
pub data WheelLook {
  // On the map.
  position: Vector,
  // In rad/s, forward.
  spin: F64,
}

// A car as it is now. After a tick, each of these is the same as in the frame.
pub data Look {
  motion: Motion,
  // Whether the body and all four wheels are exactly still.
  is_at_rest: Bool,
  engine_rpm: F64,
  // -1 is reverse, and 0 is neutral.
  gear: Int,
  // Front left, front right, rear left, rear right.
  wheels: [WheelLook; 4],
}

// Which input was out of range, or not a number. These ranges aren't in the inputs' types, since
// breaking one of those aborts the call, and the game can't then trust the car that it was editing.
pub type BadInput = controls | ground(Wheel) | motion | mass

pub type Car {
  ticks_per_second: TickRate,
  linkage: ControlSetup,
  chassis: Chassis,
  drivetrain: Drivetrain,
  // The mass that it was made with. The chassis has the present one.
  setup_mass: Mass,
}

// A save holds the whole car, so nothing that a tick depends on can be left out. saved/ records
// these types, and stet refuses a change to them after which old saves couldn't be read.
Car is Bytes {
  is_saved = true
  version = 2
  fn upgrade(take old: CarV1) -> Car { old.into_car() }
}

// A car whose mass is its setup's, as the first version of a save has it. Such a car is still saved
// that way, so that its bytes are the same as in earlier releases.
data CarV1 is Bytes {
  ticks_per_second: TickRate,
  linkage: ControlSetup,
  chassis: Chassis,
  drivetrain: Drivetrain,
}

fn CarV1.of(car: Car) -> CarV1 {
  CarV1 {
    ticks_per_second: car.ticks_per_second,
    linkage: car.linkage,
    chassis: car.chassis,
    drivetrain: car.drivetrain,
  }
}

fn CarV1.into_car(take self) -> Car {
  CarV1 { ticks_per_second, linkage, chassis, drivetrain } = take self
  Car { ticks_per_second, linkage, setup_mass: chassis.body.mass, chassis, drivetrain }
}

// Makes a car. If it starts out moving, its wheels are rolling, in the lowest gear that's safe.
export fn Car.new(setup: Setup, start: Motion) -> Car {
  require start.is_valid(), "the motion is out of range"

  claim identical(result.settings(), setup) and identical(result.chassis.motion, start)
  claim identical(result.mass(), setup.body.mass)
  claim result.drivetrain.gearbox.wait_left == 0 and result.keeps_to_its_gearbox()

  chassis = Chassis.new(setup.body, setup.wheels, start)
  first_pace = pace(chassis, setup.differential, Vector.zero())
  drivetrain = Drivetrain.new(setup.engine, setup.gearbox, setup.differential, first_pace)
  Car {
    ticks_per_second: setup.ticks_per_second,
    linkage: setup.controls,
    chassis,
    drivetrain,
    setup_mass: setup.body.mass,
  }
}

// Makes a second car that goes on just as this one would. The two share nothing.
export fn Car.clone(self) -> Car {
  // **Copies.**
  claim identical(result, self)

  self
}

// Returns all that the car is, as bytes that the caller owns. The same setup, start and calls give
// the same bytes.
export fn Car.save(self) -> List<u8> {
  claim never panics
  claim envelope.is_intact(result)

  if @chassis.body.mass == @setup_mass {
    envelope.seal(bytes.encode(CarV1.of(self)), 1)
  } else {
    envelope.seal(bytes.encode(self), 2)
  }
}

// Makes a car that goes on just as the saved one would have. The bytes may be anything.
export fn Car.load(save: [u8]) -> Car fails Refusal {
  // **Bad saves.**
  claim never panics
  claim terminates
  claim if not envelope.is_intact(save) { fails :damaged }
  claim if succeeds { result.keeps_to_its_gearbox() }

  (contents, version) = envelope.open(save)
  car = if version == 1 {
    (bytes.try_decode<CarV1>(contents) else fail :damaged).into_car()
  } else {
    bytes.try_decode<Car>(contents) else fail :damaged
  }

  if not car.is_loadable() { fail :damaged }
  car
}

fn Car.is_loadable(self) -> Bool { @chassis.is_loadable() and @drivetrain.is_loadable() }

spec fn Car.keeps_to_its_gearbox(self) -> Bool {
  box = @drivetrain.gearbox
  -1 <= box.gear <= box.setup.ratios.size
    and 0 <= box.wait_left <= box.setup.wait_ticks
    and 0 <= @drivetrain.clutch_left <= box.setup.clutch_ticks
}

// Makes this car go on just as the saved one would have, if they have the same setup. It isn't a
// shift, and leaves nothing of the drive so far. A restore that fails changes nothing.
export fn Car.restore(edit self, save: [u8]) fails Refusal {
  // **Bad saves.**
  claim never panics
  claim terminates
  claim if fails { identical(self, old self) }
  claim if not envelope.is_intact(save) { fails :damaged }

  // **Settings.**
  claim identical(@settings(), (old self).settings())

  // **Copies.** Nothing but the setup matters of the car that it was.
  claim if succeeds { Car.load(save) returns loaded and identical(self, loaded) }
  claim if Car.load(save) returns loaded {
    if identical(loaded.settings(), (old self).settings()) {
      succeeds
    } else {
      fails :another_setup
    }
  }

  saved = Car.load(save)
  if not saved.setup().is_same_as(@setup()) { fail :another_setup }
  self = saved
}

// The setup that the car was made with, whatever its mass is now. The caller owns the result, and
// has to free its lists.
export fn Car.setup(self) -> Setup {
  // **Settings.**
  claim identical(result, @settings())

  Setup {
    ticks_per_second: @ticks_per_second,
    body: BodySetup { ..@chassis.body, mass: @setup_mass },
    wheels: @chassis.wheels,
    controls: @linkage,
    engine: @drivetrain.engine.setup,
    gearbox: @drivetrain.gearbox.setup,
    differential: @drivetrain.differential,
  }
}

// The settings that a car goes by, for claims, which mustn't lean on the code above.
spec fn Car.settings(self) -> Setup {
  Setup {
    ticks_per_second: @ticks_per_second,
    body: BodySetup { ..@chassis.body, mass: @setup_mass },
    wheels: @chassis.wheels,
    controls: @linkage,
    engine: @drivetrain.engine.setup,
    gearbox: @drivetrain.gearbox.setup,
    differential: @drivetrain.differential,
  }
}

// `gain` is the velocity that the slope would add while a shift has the clutch open.
fn pace(chassis: Chassis, differential: DifferentialSetup, gain: Vector) -> Pace {
  (now, radius) = (chassis.motion.velocity, chassis.wheels.radius)
  Pace {
    driven: differential.driven_mean(chassis.spins()),
    road: now.length() / radius,
    road_later: (now + gain).length() / radius,
    turning: differential.driven_mean(chassis.ground_speeds(now)) / radius,
    turning_later: differential.driven_mean(chassis.ground_speeds(now + gain)) / radius,
  }
}

export fn Car.motion(self) -> Motion { @chassis.motion }

// What a game needs to draw the car without ticking it.
export fn Car.look(self) -> Look {
  positions = @chassis.wheel_positions()
  Look {
    motion: @chassis.motion,
    is_at_rest: @chassis.is_at_rest(),
    engine_rpm: @drivetrain.engine.rpm,
    gear: @drivetrain.gearbox.gear,
    wheels: each_wheel(wheel => WheelLook {
      position: positions[Int(wheel)],
      spin: @chassis.tires[Int(wheel)].spin,
    }),
  }
}

// Moves or knocks the body, as after a collision. The wheels keep their spin.
export fn Car.set_motion(edit self, motion: Motion) fails BadInput {
  // **Refusal.**
  claim fails == not motion.is_valid()
  claim if fails { identical(self, old self) }

  // Only the motion changes, so a knock is no way round the gearbox's rules.
  claim if succeeds {
    identical(self, Car { ..old self, chassis: Chassis { ..old @chassis, motion } })
  }

  if not motion.is_valid() { fail :motion }
  @chassis.motion = motion
}

// The car's present mass, in kg.
export fn Car.mass(self) -> F64 { @chassis.body.mass }

// Changes the mass, as when fuel is burned or taken on, to anything from 50 to 100,000 kg. The car
// moves on as it was, and its setup keeps the mass that it was made with.
export fn Car.set_mass(edit self, mass: F64) fails BadInput {
  // **Refusal.**
  claim never panics
  claim if 50.0 <= mass <= 100_000.0 { succeeds } else { fails :mass }
  claim if fails { identical(self, old self) }

  // **Mass.** Only the forces that carry it change too, so it's no way round the gearbox's rules.
  claim if succeeds {
    identical(@mass(), mass) and identical(@settings(), (old self).settings())
  }

  claim if succeeds {
    identical(self, Car {
      ..old self,
      chassis: Chassis {
        ..old @chassis,
        body: BodySetup { ..old @chassis.body, mass },
        lean: @chassis.lean,
        strain: @chassis.strain,
      },
    })
  }

  // **Copies.** A car that could be saved and loaded still can.
  claim if (old self).is_loadable() { @is_loadable() }

  @chassis.set_mass(Mass.of(mass) else fail :mass)
}

// A tick is cut into at least this many steps a second, so a car feels the same at any tick rate.
const steps_per_second = 480

// Moves the car on by one tick. It first calls `ground_at` once for each wheel, with the wheel's
// place on the map. A tick that fails changes nothing.
export fn Car.tick(edit self, controls: Controls, ground_at: fn(Wheel, Vector) -> Ground) -> Frame
    fails BadInput {
  if not controls.is_valid() { fail :controls }
  positions = @chassis.wheel_positions()
  grounds = each_wheel(wheel => ground_at(wheel, positions[Int(wheel)]))
  for wheel in Wheel.all {
    if not grounds[Int(wheel)].is_valid() { fail :ground(wheel) }
  }

  @advance(controls, grounds)
}

// All that a tick does to the car. It takes no callback, so that its claims cover every game.
fn Car.advance(edit self, controls: Controls, grounds: [Ground; 4]) -> Frame {
  spec before = old @drivetrain.gearbox

  // The frame tells the truth, and the settings stay as they were.
  claim identical(result.motion, @chassis.motion) and result.is_at_rest == @is_stopped()
  claim result.gear == @drivetrain.gearbox.gear
  claim (result.shift is :shifted) == (result.gear != before.gear)
  claim identical(@settings(), (old self).settings())

  // **Mass.** It stays as it was set, and the wheels share just its weight.
  claim identical(@mass(), (old self).mass())
  claim (result.total_load() - @weight_on(grounds)).abs() <= 1e-6

  // **Looking.**
  claim @look().matches(result)

  // **Grip.**
  claim every wheel in result.wheels {
    wheel.force.x * wheel.force.x + wheel.force.y * wheel.force.y <= wheel.grip * wheel.grip
  }

  claim every at, wheel in result.wheels {
    if grounds[at].is_valid() {
      0.0 <= wheel.grip <= @chassis.wheels.most_grip(at < 2, grounds[at], wheel.load)
    }
  }

  // **Overspeed.** No unsafe downshift happens, and the driver gets any other once the wait is
  // over.
  claim if is_downshift(before.gear, result.gear) {
    (old self).can_turn_engine_in(result.gear, grounds)
  }

  claim if controls.shift is not :stay or not controls.aids.automatic {
    result.gear == (old self).gear_after(controls.shift, grounds)
  }

  // Just the unsafe ones that the driver asks for are refused for it. The automatic asks for none.
  claim (result.shift is :would_overspeed) == (old self).is_too_fast_for(controls.shift, grounds)

  // The clutch is open for no longer than that test allows for.
  claim @drivetrain.clutch_left
    == if result.shift is :shifted {
      before.setup.clutch_ticks
    } else {
      max(old @drivetrain.clutch_left - 1, 0)
    }

  // **Waiting.**
  claim before.is_followed_by(@drivetrain.gearbox)

  // So no real save is refused for its gear, its wait or its clutch.
  claim if (old self).keeps_to_its_gearbox() { @keeps_to_its_gearbox() }

  // **Rest.**
  claim if (old self).is_undisturbed(controls, grounds) {
    @is_stopped() and identical(@chassis.motion, old @chassis.motion)
  }

  starts = @chassis.wheel_positions()
  open_seconds = F64(@drivetrain.gearbox.setup.clutch_ticks) / F64(@ticks_per_second)
  shift = @drivetrain.shift(
    controls,
    pace(@chassis, @drivetrain.differential, Hill.under(grounds).pull() * open_seconds),
    1.0 / F64(@ticks_per_second),
  )

  aims = each_wheel(wheel => @chassis.aim(wheel, controls.steering * @linkage.steering_lock))
  steps = steps_per_second.ceil_div(@ticks_per_second)
  seconds = 1.0 / F64(steps * @ticks_per_second)
  var skids = [0.0; 4]
  for done in 0..steps {
    invariant done == 0 or @chassis.grips_within(grounds)
    invariant done == 0 or @chassis.carries_its_weight(grounds)

    @step(controls, aims, grounds, seconds)
    for at, tire in @chassis.tires { skids[at] = max(skids[at], tire.skid()) }
  }

  @frame(aims, grounds, shift, starts, skids)
}

spec fn Look.matches(self, frame: Frame) -> Bool {
  identical(
    (@motion, @is_at_rest, @engine_rpm, @gear),
    (frame.motion, frame.is_at_rest, frame.engine_rpm, frame.gear),
  )
    and every at, wheel in @wheels {
      identical((wheel.position, wheel.spin), (frame.wheels[at].position, frame.wheels[at].spin))
    }
}

spec fn Frame.total_load(self) -> F64 {
  @wheels[0].load + @wheels[1].load + @wheels[2].load + @wheels[3].load
}

// How hard the car presses on the mean of four slopes, in newtons.
spec fn Car.weight_on(self, grounds: [Ground; 4]) -> F64 {
  rise = mean_slope(grounds)
  @mass() * (9.81 / (1.0 + (rise.x * rise.x + rise.y * rise.y)).sqrt())
}

spec fn mean_slope(grounds: [Ground; 4]) -> Vector {
  ((grounds[0].slope + grounds[1].slope) + (grounds[2].slope + grounds[3].slope)) / 4.0
}

// The gear that a driver asks for, or the one that the car is in if it can't shift to that now.
spec fn Car.gear_on_offer(self, shift: Shift) -> Int {
  box = @drivetrain.gearbox
  wanted = match shift {
    :stay => box.gear
    :up => box.gear + 1
    :down => box.gear - 1
    :into(gear) => gear
  }

  if box.wait_left > 0 or not -1 <= wanted <= box.setup.ratios.size { box.gear } else { wanted }
}

spec fn Car.is_too_fast_for(self, shift: Shift, grounds: [Ground; 4]) -> Bool {
  wanted = @gear_on_offer(shift)
  is_downshift(@drivetrain.gearbox.gear, wanted) and not @can_turn_engine_in(wanted, grounds)
}

// The gear that a driver's request should leave the car in.
spec fn Car.gear_after(self, shift: Shift, grounds: [Ground; 4]) -> Int {
  if @is_too_fast_for(shift, grounds) { @drivetrain.gearbox.gear } else { @gear_on_offer(shift) }
}

// Whether a gear keeps the engine within its redline at five speeds: that at which the driven
// wheels turn, and those of the body and of the driven wheels over the ground, now and when the
// clutch closes.
spec fn Car.can_turn_engine_in(self, gear: Int, grounds: [Ground; 4]) -> Bool {
  (box, tires, radius) = (@drivetrain.gearbox.setup, @chassis.tires, @chassis.wheels.radius)
  if gear == 0 or not -1 <= gear <= box.ratios.size { return false }

  ratio = box.final_drive * if gear == -1 { -box.reverse_ratio } else { box.ratios[gear - 1] }
  (now, later) = (@chassis.motion.velocity, @velocity_as_clutch_closes(grounds))
  @can_take(ratio, @by_torque(tires[0].spin, tires[1].spin, tires[2].spin, tires[3].spin))
    and @can_take(ratio, now.length() / radius)
    and @can_take(ratio, later.length() / radius)
    and @can_take(ratio, @driven_ground_speed(now) / radius)
    and @can_take(ratio, @driven_ground_speed(later) / radius)
}

spec fn Car.can_take(self, ratio: F64, spin: F64) -> Bool {
  (ratio * spin * (60.0 / tau)).abs() <= @drivetrain.engine.setup.redline_rpm
}

// Averages a number for each wheel by the wheels' shares of the engine's torque.
spec fn Car.by_torque(
  self,
  front_left: F64,
  front_right: F64,
  rear_left: F64,
  rear_right: F64,
) -> F64 {
  front = @drivetrain.differential.front_share
  (front / 2.0 * front_left + front / 2.0 * front_right)
    + ((1.0 - front) / 2.0 * rear_left + (1.0 - front) / 2.0 * rear_right)
}

// How fast the driven wheels cross the ground, if the body has this velocity and turns as it does
// now.
spec fn Car.driven_ground_speed(self, velocity: Vector) -> F64 {
  front_weight = @chassis.body.front_weight
  @by_torque(
    @ground_speed_at(1.0 - front_weight, 1.0, velocity),
    @ground_speed_at(1.0 - front_weight, -1.0, velocity),
    @ground_speed_at(-front_weight, 1.0, velocity),
    @ground_speed_at(-front_weight, -1.0, velocity),
  )
}

// The speed, in any direction, of a point that's so many wheelbases ahead of the center of mass,
// and so many half tracks to its left.
spec fn Car.ground_speed_at(self, ahead: F64, left: F64, velocity: Vector) -> F64 {
  (body, motion) = (@chassis.body, @chassis.motion)
  offset = Vector { x: ahead * body.wheelbase, y: left * body.track / 2.0 }
  arm = offset.rotate(Vector { x: motion.heading.cos(), y: motion.heading.sin() })
  (velocity + arm.perpendicular() * motion.yaw_rate).length()
}

// The car's velocity by the end of a shift, if nothing but the mean of four slopes pulled on it.
spec fn Car.velocity_as_clutch_closes(self, grounds: [Ground; 4]) -> Vector {
  rise_x =
    ((grounds[0].slope.x + grounds[1].slope.x) + (grounds[2].slope.x + grounds[3].slope.x)) / 4.0
  rise_y =
    ((grounds[0].slope.y + grounds[1].slope.y) + (grounds[2].slope.y + grounds[3].slope.y)) / 4.0
  pull_per_rise = 9.81 / (1.0 + (rise_x * rise_x + rise_y * rise_y)).sqrt()
  seconds = F64(@drivetrain.gearbox.setup.clutch_ticks) / F64(@ticks_per_second)
  Vector {
    x: @chassis.motion.velocity.x + -rise_x * pull_per_rise * seconds,
    y: @chassis.motion.velocity.y + -rise_y * pull_per_rise * seconds,
  }
}

spec fn Car.is_stopped(self) -> Bool {
  now = @chassis.motion
  now.velocity.x == 0.0
    and now.velocity.y == 0.0
    and now.yaw_rate == 0.0
    and every tire in @chassis.tires { tire.spin == 0.0 }
}

// Stopped on level ground with the throttle closed, whatever the other controls are.
spec fn Car.is_undisturbed(self, controls: Controls, grounds: [Ground; 4]) -> Bool {
  @is_stopped()
    and controls.throttle == 0.0
    and every under in grounds { under.slope.x == 0.0 and under.slope.y == 0.0 }
}

// Takes the controls through the aids and the drivetrain to each wheel, and moves the car one step.
fn Car.step(edit self, controls: Controls, aims: [Vector; 4], grounds: [Ground; 4], seconds: F64) {
  // **Rest.**
  claim if (old self).is_undisturbed(controls, grounds) {
    @is_stopped() and identical(@chassis.motion, old @chassis.motion)
  }

  claim if @chassis.motion.is_still() {
    identical(@chassis.motion.position, old @chassis.motion.position)
      and identical(@chassis.motion.heading, old @chassis.motion.heading)
  }

  // **Grip.**
  claim @chassis.grips_within(grounds)

  // **Mass.**
  claim @chassis.carries_its_weight(grounds)

  // **Anti-lock.** Of the aids, only stability control can add to a brake or close the throttle.
  claim before Chassis.step(_, given, _, _, _) {
    if controls.is_valid() and not controls.aids.stability {
      every at in 0..4 {
        is_asked_brake(given[at].brake, at < 2, old @linkage, controls)
      }
    }
  }

  claim before Drivetrain.step(_, throttle, _, _) {
    if controls.is_valid() and not controls.aids.stability { throttle == controls.throttle }
  }

  // Only that and traction control come between the engine and the differential, and nothing but
  // their firm locks comes between the differential and the wheels.
  claim before DifferentialSetup.split(_, torque, _) {
    if not controls.aids.traction and not controls.aids.stability {
      last Drivetrain.step returned pull and identical(torque, pull.torque)
    }
  }

  claim before Chassis.step(_, given, _, _, _) {
    last DifferentialSetup.split returned parts
      and every at in 0..4 { identical(given[at].drive, parts[at]) }
  }

  claim before Chassis.step(_, _, _, _, given) {
    if not controls.aids.traction and not controls.aids.stability { not given.is_firm }
  }

  assists = Assists.new(controls.aids, @chassis, aims, grounds, seconds)
  asked = assists.asked_brakes(@linkage, controls)
  pull = @drivetrain.step(assists.throttle(controls.throttle), @chassis.spins(), seconds)
  locks = assists.locks(@drivetrain.differential, pull, asked)
  drive = assists.drive(pull, locks, asked)
  torques = locks.split(drive.torque)
  shares = each_wheel(wheel => @drivetrain.differential.share(wheel))
  brakes = assists.brakes(asked, drive, torques, shares)
  inputs = each_wheel(wheel => {
    at = Int(wheel)
    WheelInput {
      aim: aims[at],
      ground: grounds[at],
      drive: torques[at],
      brake: brakes[at],
      drive_share: shares[at],
    }
  })

  @chassis.step(inputs, drive, seconds, locks)
}

// Whether a wheel gets all of its handbrake, and all of its pedal unless anti-lock eases that.
spec fn is_asked_brake(
  brake: F64,
  is_front: Bool,
  linkage: ControlSetup,
  controls: Controls,
) -> Bool {
  pedal = controls.brake * if is_front { linkage.front_brake } else { linkage.rear_brake }
  lever = if is_front { 0.0 } else { controls.handbrake * linkage.handbrake }
  if controls.aids.anti_lock { lever <= brake <= pedal + lever } else { brake == pedal + lever }
}

fn Car.frame(
  self,
  aims: [Vector; 4],
  grounds: [Ground; 4],
  shift: ShiftResult,
  starts: [Vector; 4],
  skids: [F64; 4],
) -> Frame {
  positions = @chassis.wheel_positions()
  wheel_frames = each_wheel(wheel => {
    at = Int(wheel)
    tire = @chassis.tires[at]
    WheelFrame {
      position: positions[at],
      steer_angle: aims[at].y.atan2(aims[at].x),
      spin: tire.spin,
      ground: grounds[at],
      load: tire.load,
      grip: tire.force.grip,
      force: tire.force.vector(),
      slip: tire.slip,
      skid_mark: if skids[at] > 0.0 {
        SkidMark { from: starts[at], to: positions[at], strength: skids[at] }
      } else {
        none
      },
    }
  })

  Frame {
    motion: @chassis.motion,
    is_at_rest: @chassis.is_at_rest(),
    engine_rpm: @drivetrain.engine.rpm,
    gear: @drivetrain.gearbox.gear,
    shift,
    wheels: wheel_frames,
  }
}

// A tick as a game makes it. A callback can't touch the car, so all that it adds is its four
// answers, and this covers any four.
fn tick_over(edit car: Car, controls: Controls, grounds: [Ground; 4]) -> Frame {
  // **Refusal.**
  claim succeeds == (controls.is_valid() and every under in grounds { under.is_valid() })
  claim if fails { identical(car, old car) }

  // Any other tick does just what `advance` does, so it keeps all of those claims.
  claim if advanced(old car, controls, grounds) returns expected {
    if succeeds { identical((car, result), expected) }
  }

  car.tick(controls, (wheel, _) => grounds[Int(wheel)])
}

fn advanced(take car: Car, controls: Controls, grounds: [Ground; 4]) -> (Car, Frame) {
  frame = car.advance(controls, grounds)
  (car, frame)
}

// Any call that can change a car along one drive. A restore swaps that drive for the saved one.
type Call = tick(Controls, [Ground; 4]) | set_motion(Motion) | set_mass(F64)

// What the claims of one call add up to. After a tick that shifts, this makes more calls until the
// gear changes again, and returns how many ticks were accepted in between.
fn ticks_between_shifts(
  edit car: Car,
  controls: Controls,
  grounds: [Ground; 4],
  later: [Call],
) -> Int? {
  spec wait_ticks = old car.drivetrain.gearbox.setup.wait_ticks

  // **Waiting.** Nothing that the driver, the automatic or the game does can shorten the wait.
  claim if succeeds {
    if result is some(ticks) { ticks >= wait_ticks }
  }

  before = car.drivetrain.gearbox.gear
  gear = tick_over(edit car, controls, grounds).gear
  if gear == before { return none }

  var accepted = 0
  for call in later {
    invariant car.drivetrain.gearbox.gear == gear
    invariant car.drivetrain.gearbox.wait_left >= wait_ticks - accepted

    is_tick = make(edit car, call) catch _ { false }
    if car.drivetrain.gearbox.gear != gear { return accepted }
    if is_tick { accepted += 1 }
  }

  none
}

// Returns whether the call was a tick.
fn make(edit car: Car, call: Call) -> Bool {
  match call {
    :tick(controls, grounds) => _ = tick_over(edit car, controls, grounds)
    :set_motion(motion) => car.set_motion(motion)
    :set_mass(mass) => car.set_mass(mass)
  }

  call is :tick(_, _)
}

// **Copies.** A save gives back the very car that was saved, if that was within a save's limits.
pub proof fn a_save_loads_as_its_car(car: Car) {
  require car.is_loadable()

  claim Car.load(car.save()) returns loaded and identical(loaded, car)
}
