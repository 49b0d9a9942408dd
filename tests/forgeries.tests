// Saves that were altered, and then made to pass for undamaged.

import bytes { Bytes }
import vectors { vec2 }
import ../envelope
import ../handling { Car }
import ../physics/body { BodySetup }
import ../physics/chassis { WheelSetup }
import ../physics/controls { ControlSetup, Controls }
import ../physics/differential { DifferentialSetup }
import ../physics/engine { Engine }
import ../physics/gearbox { GearboxSetup }
import ../physics/ground { Ground, tarmac }
import ../physics/motion { Motion }
import ../physics/setup { hatchback }
import ../physics/units { Vector }
import ./driving { drive, rolling }
import ./saving { in_mid_shift }

// These are written as a Car and its parts are, but have none of their rules.
data Forgery is Bytes {
  ticks_per_second: Int,
  linkage: ControlSetup,
  chassis: ForgedChassis,
  drivetrain: ForgedDrivetrain,
}

data ForgedChassis {
  body: BodySetup,
  wheels: WheelSetup,
  motion: Motion,
  tires: [ForgedTire; 4],
  lean: Vector,
  strain: [Vector; 4]?,
}

data ForgedTire { spin: F64, load: F64, slip: F64, force: ForgedForce }
data ForgedForce { forward: F64, left: F64, grip: F64 }

data ForgedDrivetrain {
  engine: Engine,
  gearbox: ForgedGearbox,
  differential: DifferentialSetup,
  clutch_left: Int,
  urgency: F64,
}

data ForgedGearbox { setup: GearboxSetup, gear: Int, wait_left: Int }

fn contents(car: Car) -> List<u8> {
  save = car.save()
  envelope.open(save)
}

fn Forgery.of(car: Car) -> Forgery {
  bytes.try_decode<Forgery>(contents(car)) else panic("a Forgery has to have a Car's fields")
}

fn Forgery.save(self) -> List<u8> { envelope.seal(bytes.encode(self)) }

// Whether a save loads. If it doesn't, it has to be damaged, and a restore has to change nothing.
fn loads(save: [u8]) -> Bool {
  _ = Car.load(save) catch refusal {
    var car = rolling(hatchback, 5.0)
    before = car.save()
    expect refusal == :damaged
    expect car.restore(save) fails :damaged
    expect car.save() == before
    return false
  }

  true
}

fn loads_with(change: fn(edit Forgery)) -> Bool {
  var forgery = Forgery.of(in_mid_shift())
  change(edit forgery)
  loads(forgery.save())
}

test "a forgery that changes nothing is the real save" {
  expect Forgery.of(in_mid_shift()).save() == in_mid_shift().save()
}

test "a saved gear has to exist" {
  gear = each(Int.min_value(), -2, -1, 0, 5, 6, Int.max_value())
  expect loads_with(car => car.drivetrain.gearbox.gear = gear) == (-1 <= gear <= 5)
}

test "a saved wait and open clutch are no longer than the setup's" {
  ticks = each(-1, 0, 15, 16, 30, 31, Int.max_value())
  expect loads_with(car => car.drivetrain.gearbox.wait_left = ticks) == (0 <= ticks <= 30)
  expect loads_with(car => car.drivetrain.clutch_left = ticks) == (0 <= ticks <= 15)
}

// Case 2's save, with the only run of some bytes replaced.
fn with_replaced(from: [u8], to: [u8]) -> List<u8> {
  real = contents(in_mid_shift())
  expect real.replace(from, []).size == real.size - from.size
  envelope.seal(real.replace(from, to))
}

fn loads_with_number(from: F64, to: F64) -> Bool {
  loads(with_replaced(from.bits().le_bytes(), to.bits().le_bytes()))
}

test "a saved setup has to be in range" {
  rate = each(0, 1, 10_000, 10_001)
  expect loads_with(car => car.ticks_per_second = rate) == (1 <= rate <= 10_000)
  expect loads_with_number(1100.0, 50.0) and not loads_with_number(1100.0, 0.0)  // The mass.
  expect loads_with_number(0.88, 1.0) and not loads_with_number(0.88, 1.2)       // The top gear.

  // The redline.
  expect loads_with_number(6500.0, 3001.0) and not loads_with_number(6500.0, 3000.0)
}

// What comes before one float, and before a list of five, such as the hatchback's gears or its
// torque curve (stet doc BYTES.binary).
const one_float: u8 = 226
const five_floats: [u8; 2] = [241, 5]

test "a count of a billion gears is refused" {
  // The count's four bytes take the place of half of first gear's ratio.
  first = F64(3.5).bits().le_bytes()
  billion = concat([[241, 27], u32(1_000_000_000).le_bytes(), first[4..]])
  expect not loads(with_replaced(concat([five_floats, first]), billion))
}

test "a later version is unknown, whatever it holds" {
  save = envelope.seal(each(contents(in_mid_shift()), [1, 2, 3]), 2)
  var car = rolling(hatchback, 5.0)
  before = car.save()
  expect Car.load(save) fails :unknown_version
  expect car.restore(save) fails :unknown_version
  expect car.save() == before
}

test "contents that are cut short or lengthened are refused" {
  real = contents(in_mid_shift())
  for size in 0..real.size { expect not loads(envelope.seal(real[..size])) }
  expect not loads(envelope.seal(real + [0]))
}

// Where each float is in the contents of a hatchback's save.
fn float_places(real: [u8]) -> List<Int> {
  var places = List<Int>(), at = 0
  while at < real.size {
    is_list = real[at..].starts_with(five_floats)
    (skip, count) = if is_list {
      (2, 5)
    } else {
      (1, if real[at] == one_float { 1 } else { 0 })
    }

    for i in 0..count { places.push(at + skip + 8 * i) }
    at += skip + 8 * count
  }

  places
}

test "every number in a save has to be finite" {
  var straining = rolling(hatchback, 0.0)
  _ = drive(
    edit straining,
    Controls { brake: 1.0 },
    Ground { surface: tarmac, slope: vec2(0.2, 0.0) },
    1,
  )
  real = contents(straining)
  places = float_places(real)

  // The setup has 37, the motion 6, the tires 24, the lean 2, the strain 8 and the drivetrain 2.
  expect places.size == 79

  bad = each(F64.nan(), F64.infinity(), -F64.infinity())
  for at in places {
    var forged = copy real
    forged.store_le64(at, bad.bits())
    expect not loads(envelope.seal(forged))
  }
}

test "a wheel's spin that isn't a number is refused, and so is a spin or a speed of 1e300" {
  bad = each(F64.nan(), 1e300)
  expect not loads_with(car => car.chassis.tires[0].spin = bad)
  expect not loads_with(car => car.chassis.motion.velocity.x = bad)
}

// Expects a limit to be accepted, and nothing past it, in both directions.
fn expect_limit(limit: F64, set: fn(edit ForgedChassis, F64)) {
  for end in [limit, -limit] {
    expect loads_with(car => set(edit car.chassis, end))
    expect not loads_with(car => set(edit car.chassis, end * (1.0 + 1e-15)))
  }
}

test "a save's limits are those in README.md" {
  expect_limit(F64.max_value(), (chassis, x) => chassis.motion.position = vec2(x, x))
  expect_limit(1e9, (chassis, x) => chassis.motion.heading = x)
  expect_limit(1e9, (chassis, x) => chassis.motion.velocity.x = x)
  expect_limit(1e9, (chassis, y) => chassis.motion.velocity.y = y)
  expect_limit(1e9, (chassis, x) => chassis.motion.yaw_rate = x)
  for at in 0..4 {
    expect_limit(1e12, (chassis, x) => chassis.tires[at].spin = x)
  }
}
