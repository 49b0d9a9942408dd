// Saves that were altered, and then made to pass for undamaged.

import bytes { Bytes }
import random { Rng }
import vectors { vec2 }
import ../envelope
import ../handling { Car }
import ../physics/body { BodySetup }
import ../physics/chassis { WheelSetup }
import ../physics/controls { ControlSetup, Controls }
import ../physics/differential { DifferentialSetup }
import ../physics/engine { Engine }
import ../physics/gearbox { GearboxSetup }
import ../physics/ground { tarmac }
import ../physics/motion { Motion }
import ../physics/setup { Setup, hatchback }
import ../physics/units { Vector }
import ./driving { drive, hill, rolling }
import ./scenes { in_mid_shift }
import ./wild { any_controls, any_grounds, any_mass, any_motion, any_setup, drive_wildly }

// These are written as a Car and its parts are, but have none of their rules.
data Forgery is Bytes {
  ticks_per_second: Int,
  linkage: ControlSetup,
  chassis: ForgedChassis,
  drivetrain: ForgedDrivetrain,
}

// The second version adds the setup's mass, and its chassis has the present one.
data ForgeryV2 {
  ticks_per_second: Int,
  linkage: ControlSetup,
  chassis: ForgedChassis,
  drivetrain: ForgedDrivetrain,
  setup_mass: F64,
}

ForgeryV2 is Bytes {
  is_saved = true
  version = 2
}

data ForgedChassis {
  body: BodySetup,
  wheels: WheelSetup,
  motion: Motion,
  tires: [ForgedTire; 4],
  lean: Vector,
  strain: [Vector; 4]?,
}

data ForgedTire { spin: F64, load: F64, slip: F64, force: ForgedForce }
data ForgedForce { forward: F64, left: F64, grip: F64 }

data ForgedDrivetrain {
  engine: Engine,
  gearbox: ForgedGearbox,
  differential: DifferentialSetup,
  clutch_left: Int,
  urgency: F64,
}

data ForgedGearbox { setup: GearboxSetup, gear: Int, wait_left: Int }

fn contents(car: Car) -> List<u8> {
  save = car.save()
  envelope.open(save).0
}

fn Forgery.of(car: Car) -> Forgery {
  bytes.try_decode<Forgery>(contents(car)) else panic("a Forgery has to have a Car's fields")
}

fn Forgery.save(self) -> List<u8> { envelope.seal(bytes.encode(self), 1) }

fn Forgery.contents_v2(self, setup_mass: F64) -> List<u8> {
  bytes.encode(ForgeryV2 {
    ticks_per_second: @ticks_per_second,
    linkage: @linkage,
    chassis: @chassis,
    drivetrain: @drivetrain,
    setup_mass,
  })
}

// Whether a save loads. If it doesn't, it has to be damaged, and a restore has to change nothing.
fn loads(save: [u8]) -> Bool {
  _ = Car.load(save) catch refusal {
    var car = rolling(hatchback, 5.0)
    before = car.save()
    expect refusal == :damaged
    expect car.restore(save) fails :damaged
    expect car.save() == before
    return false
  }

  true
}

fn loads_with(change: fn(edit Forgery)) -> Bool {
  var forgery = Forgery.of(in_mid_shift())
  change(edit forgery)
  loads(forgery.save())
}

test "a forgery that changes nothing is the real save" {
  expect Forgery.of(in_mid_shift()).save() == in_mid_shift().save()
}

test "a saved gear has to exist" {
  gear = each(Int.min_value(), -2, -1, 0, 5, 6, Int.max_value())
  expect loads_with(car => car.drivetrain.gearbox.gear = gear) == (-1 <= gear <= 5)
}

test "a saved wait and open clutch are no longer than the setup's" {
  ticks = each(-1, 0, 15, 16, 30, 31, Int.max_value())
  expect loads_with(car => car.drivetrain.gearbox.wait_left = ticks) == (0 <= ticks <= 30)
  expect loads_with(car => car.drivetrain.clutch_left = ticks) == (0 <= ticks <= 15)
}

// The save of `in_mid_shift`, with the only run of some bytes replaced.
fn with_replaced(from: [u8], to: [u8]) -> List<u8> {
  real = contents(in_mid_shift())
  expect real.replace(from, []).size == real.size - from.size
  envelope.seal(real.replace(from, to), 1)
}

fn loads_with_number(from: F64, to: F64) -> Bool {
  loads(with_replaced(from.bits().le_bytes(), to.bits().le_bytes()))
}

test "a saved setup has to be in range" {
  rate = each(0, 1, 10_000, 10_001)
  expect loads_with(car => car.ticks_per_second = rate) == (1 <= rate <= 10_000)
  expect loads_with_number(1100.0, 50.0) and not loads_with_number(1100.0, 0.0)  // The mass.
  expect loads_with_number(0.88, 1.0) and not loads_with_number(0.88, 1.2)       // The top gear.

  // The redline.
  expect loads_with_number(6500.0, 3001.0) and not loads_with_number(6500.0, 3000.0)
}

test "the second version has a setup's mass of its own, which has to be in range" {
  mass = each(F64.nan(), 0.0, 49.9, 50.0, 100_000.0, 100_000.1, F64.infinity())
  save = envelope.seal(Forgery.of(in_mid_shift()).contents_v2(mass), 2)
  expect loads(save) == (50.0 <= mass <= 100_000.0)
  if loads(save) {
    expect Car.load(save).setup().body.mass == mass and Car.load(save).save() == save
  }
}

test "the first version can't have one" {
  expect not loads(envelope.seal(Forgery.of(in_mid_shift()).contents_v2(1200.0), 1))
}

// What comes before one float, and before a list of five, such as the hatchback's gears or its
// torque curve (stet doc BYTES.binary).
const one_float: u8 = 226
const five_floats: [u8; 2] = [241, 5]

test "a count of a billion gears is refused" {
  // The count's four bytes take the place of half of first gear's ratio.
  first = F64(3.5).bits().le_bytes()
  billion = concat([[241, 27], u32(1_000_000_000).le_bytes(), first[4..]])
  expect not loads(with_replaced(concat([five_floats, first]), billion))
}

test "a later version is unknown, whatever it holds" {
  save = envelope.seal(each(contents(in_mid_shift()), [1, 2, 3]), 3)
  var car = rolling(hatchback, 5.0)
  before = car.save()
  expect Car.load(save) fails :unknown_version
  expect car.restore(save) fails :unknown_version
  expect car.save() == before
}

test "contents that are cut short or lengthened are refused" {
  real = contents(in_mid_shift())
  for size in 0..real.size { expect not loads(envelope.seal(real[..size], 1)) }
  expect not loads(envelope.seal(real + [0], 1))
}

// Where each float is in the contents of a hatchback's save.
fn float_places(real: [u8]) -> List<Int> {
  var places = List<Int>(), at = 0
  while at < real.size {
    is_list = real[at..].starts_with(five_floats)
    (skip, count) = if is_list {
      (2, 5)
    } else {
      (1, if real[at] == one_float { 1 } else { 0 })
    }

    for i in 0..count { places.push(at + skip + 8 * i) }
    at += skip + 8 * count
  }

  places
}

test "every number in a save has to be finite" {
  var straining = rolling(hatchback, 0.0)
  _ = drive(edit straining, Controls { brake: 1.0 }, hill(tarmac, vec2(0.2, 0.0)), 1)
  real = contents(straining)
  places = float_places(real)

  // The setup has 37, the motion 6, the tires 24, the lean 2, the strain 8 and the drivetrain 2.
  expect places.size == 79

  bad = each(F64.nan(), F64.infinity(), -F64.infinity())
  for at in places {
    var forged = copy real
    forged.store_le64(at, bad.bits())
    expect not loads(envelope.seal(forged, 1))
  }
}

test "a wheel's spin that isn't a number is refused, and so is a spin or a speed of 1e300" {
  bad = each(F64.nan(), 1e300)
  expect not loads_with(car => car.chassis.tires[0].spin = bad)
  expect not loads_with(car => car.chassis.motion.velocity.x = bad)
}

// Expects a limit to be accepted, and nothing past it, in both directions.
fn expect_limit(limit: F64, set: fn(edit ForgedChassis, F64)) {
  for end in [limit, -limit] {
    expect loads_with(car => set(edit car.chassis, end))
    expect not loads_with(car => set(edit car.chassis, end * (1.0 + 1e-15)))
  }
}

test "a save's limits are those in README.md" {
  expect_limit(F64.max_value(), (chassis, x) => chassis.motion.position = vec2(x, x))
  expect_limit(1e9, (chassis, x) => chassis.motion.heading = x)
  expect_limit(1e9, (chassis, x) => chassis.motion.velocity.x = x)
  expect_limit(1e9, (chassis, y) => chassis.motion.velocity.y = y)
  expect_limit(1e9, (chassis, x) => chassis.motion.yaw_rate = x)
  for at in 0..4 {
    expect_limit(1e12, (chassis, x) => chassis.tires[at].spin = x)
  }
}

// Zero, the limit, the least number that there is, or any size between those.
fn any_size(edit rng: Rng, limit: F64) -> F64 {
  match rng.below(8) {
    0 => 0.0
    1 | 2 | 3 => limit
    4 => F64.from_bits(1)
    5 => limit * F64(10.0).pow(-320.0 * rng.float())
    else => limit * F64(10.0).pow(-14.0 * rng.float())
  }
}

fn any_number(edit rng: Rng, limit: F64) -> F64 {
  any_size(edit rng, limit) * if rng.below(2) == 0 { 1.0 } else { -1.0 }
}

fn any_vector(edit rng: Rng, limit: F64) -> Vector {
  vec2(any_number(edit rng, limit), any_number(edit rng, limit))
}

// A forger picks the setup too, and may pick numbers that no designer would.
fn any_odd_setup(edit rng: Rng) -> Setup {
  var setup = any_setup(edit rng)
  for _ in 0..rng.below(6) {
    size = any_size(edit rng, 1.0)
    match rng.below(12) {
      0 | 1 => setup.differential.front_share = size
      2 => setup.differential.front_share = 1.0 - size
      3 => setup.body.front_weight = size
      4 => setup.body.center_height = size
      5 => setup.controls.front_brake = size
      6 => setup.engine.torque_curve = [size, 0.0]
      7 => setup.gearbox.ratios = [0.1]
      8 => setup.gearbox.wait_ticks = Int.max_value()
      9 => setup.gearbox.clutch_ticks = Int.max_value()
      10 => setup.engine.redline_rpm = F64.from_bits(setup.engine.launch_rpm.bits() + 1)
      else => setup.ticks_per_second = 1 + rng.below(30)
    }
  }

  setup
}

// Any car, in a state from anywhere within the limits, whose parts needn't fit each other.
fn any_forgery(edit rng: Rng) -> Forgery {
  setup = any_odd_setup(edit rng)
  var forgery = Forgery.of(Car.new(setup, any_motion(edit rng)))
  edit chassis = forgery.chassis
  if rng.below(4) > 0 {
    chassis.motion = Motion {
      position: any_vector(edit rng, F64.max_value()),
      heading: any_number(edit rng, 1e9),
      velocity: any_vector(edit rng, 1e9),
      yaw_rate: any_number(edit rng, 1e9),
    }
  }

  for edit tire in chassis.tires {
    grip = any_size(edit rng, 1e8)
    push = any_vector(edit rng, 0.5) * grip
    tire = ForgedTire {
      spin: any_number(edit rng, 1e12),
      load: any_size(edit rng, 1e8),
      slip: any_number(edit rng, F64.max_value()),
      force: ForgedForce { forward: push.x, left: push.y, grip },
    }
  }

  chassis.lean = any_vector(edit rng, 1e8)
  var strain = [Vector.zero(); 4]
  for edit force in strain { force = any_vector(edit rng, 1e8) }
  if rng.below(2) == 0 { chassis.strain = strain }

  edit drivetrain = forgery.drivetrain
  drivetrain.engine.rpm = any_number(edit rng, F64.max_value())
  drivetrain.urgency = any_size(edit rng, 1.0)
  drivetrain.gearbox.gear = rng.below(setup.gearbox.ratios.size + 2) - 1
  drivetrain.gearbox.wait_left = setup.gearbox.wait_ticks * rng.below(2)
  drivetrain.clutch_left = setup.gearbox.clutch_ticks * rng.below(2)
  forgery
}

// Drives a forged car, and returns the fastest that a wheel spun.
fn fastest_spin(seed: Int, ticks_per_stretch: Int) -> F64 {
  var rng = random.new(seed), fastest = 0.0
  var car = Car.load(any_forgery(edit rng).save())
  for _ in 0..6 {
    if rng.below(8) == 0 { car.set_motion(any_motion(edit rng)) }
    if rng.below(4) == 0 { car.set_mass(any_mass(edit rng)) }
    (controls, grounds) = (any_controls(edit rng), any_grounds(edit rng, 10.0))
    for _ in 0..ticks_per_stretch {
      frame = car.tick(controls, (wheel, _) => grounds[Int(wheel)])
      expect frame.motion.velocity.is_finite() and frame.engine_rpm.is_finite()
      for wheel in frame.wheels {
        expect wheel.position.is_finite() and wheel.force.is_finite() and wheel.slip.is_finite()
        fastest = max(fastest, wheel.spin.abs())
      }
    }
  }

  fastest
}

// A step's guard would end the game at a spin of 1e15.
test "a forged car that loads can be driven, and its wheels stay near their limit" (seed: Int) {
  expect fastest_spin(seed, 3) <= 2e12
}

test "a forged car that leans its hardest can be made 2,000 times as heavy, and still loads" {
  var forgery = Forgery.of(rolling(hatchback, 0.0))
  forgery.chassis.body.mass = 50.0
  forgery.chassis.lean = vec2(1e8, -1e8)
  forgery.chassis.strain = [vec2(-1e8, 1e8); 4]

  var car = Car.load(forgery.save())
  car.set_mass(100_000.0)
  expect loads(car.save())
  frame = drive(edit car, Controls { brake: 1.0 }, hill(tarmac, vec2(0.2, 0.0)), 1)
  expect frame.motion.velocity.is_finite()
}

test "contents with any bytes changed are refused, or give a car that can be driven" (seed: Int) {
  var rng = random.new(seed), forged = contents(in_mid_shift())
  for _ in 0..=rng.below(3) {
    (at, byte) = (rng.below(forged.size), u8(rng.below(256)))
    forged[at] = byte
  }

  save = envelope.seal(forged, 1)
  if not loads(save) { return }

  var car = Car.load(save)
  for _ in 0..5 {
    expect drive_wildly(edit car, edit rng).motion.velocity.is_finite()
  }
}
