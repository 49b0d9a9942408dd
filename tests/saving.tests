// A car that's copied, loaded or restored goes on as the original would have.

import random { Rng }
import vectors { vec2 }
import ../handling { Car, Frame }
import ../physics/controls { Aids, Controls }
import ../physics/ground { Ground, gravel, tarmac }
import ../physics/motion { Motion }
import ../physics/setup { Setup, coupe, hatchback, rally_car }
import ./driving { drift, drive, ends_at, going, hill, level, record, rolling, shifts, stop }
import ./scenes { expect_rest_of_shift, in_mid_shift, sliding }
import ./wild { any_motion, any_setup, drive_wildly }

fn reloaded(car: Car) -> Car { Car.load(car.save()) }

test "a car that's saved in a slide slides on alike, whether it's copied, loaded or restored" {
  var original = rolling(rally_car, 25.0)
  saved_frame = drive(edit original, sliding, level(gravel), 90)
  expect saved_frame.gear == 4 and drift(saved_frame).to_degrees().is_near(39.0, 0.5)

  save = original.save()
  var twin = original.clone(), loaded = Car.load(save)
  frames = record(edit twin, sliding, level(gravel), 180)
  expect (frames[179].motion.position - vec2(100.43, 40.36)).max_abs_component() < 0.005
  expect record(edit loaded, sliding, level(gravel), 180) == frames
  expect loaded.save() == twin.save()
  expect original.save() == save

  original.set_motion(Motion { ..original.motion(), velocity: vec2(0.0, 0.0), yaw_rate: 0.0 })
  _ = drive(edit original, Controls { brake: 1.0 }, level(gravel), 8)
  original.restore(save)
  expect record(edit original, sliding, level(gravel), 180) == frames
  expect original.save() == twin.save()
}

test "a car that's saved in a shift has just the rest of its wait and its open clutch" {
  var original = in_mid_shift()
  save = original.save()
  var loaded = Car.load(save)
  frames = expect_rest_of_shift(edit loaded)
  expect expect_rest_of_shift(edit original) == frames

  // It has only just got fifth, so a shift would be too soon.
  original.restore(save)
  expect expect_rest_of_shift(edit original) == frames
}

// Players have saves like this one, so every later release has to load it. Never write it again.
const first_version: [u8] = embed "mid_shift_v1.save"

test "a save in the format's first version still loads, and gives its bytes again" {
  var car = Car.load(first_version)
  expect car.setup() == hatchback and car.save() == first_version
  _ = expect_rest_of_shift(edit car)
}

test "a copy or a save has the present mass, and a restore brings it back" {
  var car = in_mid_shift()
  empty = car.save()
  car.set_mass(1200.0)
  full = car.save()
  for twin in [car.clone(), Car.load(full)] {
    expect twin.mass() == 1200.0 and twin.setup() == hatchback
  }

  car.restore(empty)
  expect car.mass() == 1100.0
  car.restore(full)
  expect car.mass() == 1200.0 and car.setup() == hatchback
}

test "a car that was made with another mass has another setup, whatever the two weigh now" {
  var heavy = hatchback
  heavy.body.mass = 1200.0
  var made_heavy = rolling(heavy, 16.0), car = rolling(hatchback, 16.0)
  car.set_mass(1200.0)
  expect made_heavy.restore(car.save()) fails :another_setup
  expect car.restore(made_heavy.save()) fails :another_setup
}

// The same car as in the first version's save, once it's set to 1,200 kg. Never write it again.
const second_version: [u8] = embed "mid_shift_v2.save"

test "a save in the format's second version still loads, and gives its bytes again" {
  var car = Car.load(second_version)
  expect car.setup() == hatchback and car.mass() == 1200.0 and car.save() == second_version
  _ = expect_rest_of_shift(edit car)
}

test "a restore isn't refused for overspeed, and a downshift after it still is" {
  var car = rolling(hatchback, 45.0)
  fast = car.save()
  car.restore(rolling(hatchback, 5.0).save())
  expect car.look().gear == 1

  car.restore(fast)
  frame = drive(edit car, Controls { shift: :into(1) }, level(tarmac), 1)
  expect frame.shift == :would_overspeed and frame.gear == 4
}

test "a car that's restored to where it was parked stays there" {
  var car = rolling(coupe, 10.0)
  rest = stop(edit car, Controls { brake: 1.0 }, level(tarmac)).motion
  parked = car.save()
  _ = drive(edit car, Controls { steering: 1.0, throttle: 1.0 }, level(gravel), 60)
  car.restore(parked)
  expect record(edit car, Controls {}, level(tarmac), 60)
    .all(frame => frame.is_at_rest and frame.motion == rest)
}

test "a save has the automatic's memory" {
  flat_out = Controls { throttle: 1.0, aids: Aids { automatic: true } }
  easing = Controls { ..flat_out, throttle: 0.3 }
  var original = rolling(coupe, 0.0)
  _ = drive(edit original, flat_out, level(tarmac), 120)
  var loaded = reloaded(original), remade = Car.new(coupe, original.motion())
  frames = record(edit loaded, easing, level(tarmac), 300)
  expect shifts(frames, 121) == [(252, 2), (401, 3)]
  expect record(edit original, easing, level(tarmac), 300) == frames
  expect shifts(record(edit remade, easing, level(tarmac), 100), 121) == [(190, 2)]
}

test "a car that's braked on a hill stays there, though it's loaded before every tick" {
  var car = rolling(coupe, 0.0), never_saved = rolling(coupe, 0.0)
  (start, under) = (car.motion(), hill(tarmac, vec2(0.2, 0.0)))
  for _ in 0..600 {
    car = reloaded(car)
    frame = drive(edit car, Controls { brake: 1.0 }, under, 1)
    expect frame.motion == start
    expect frame == drive(edit never_saved, Controls { brake: 1.0 }, under, 1)
  }
}

test "being loaded before every tick doesn't disturb a stop on a hill" {
  under = hill(tarmac, vec2(-0.29, 0.21))
  holding = Controls { steering: -0.6, handbrake: 1.0 }
  var car = rolling(rally_car, 2.0), never_saved = rolling(rally_car, 2.0)
  frames = record(edit never_saved, holding, under, 300)

  // That's tick 147.
  expect frames.find_where(frame => frame.is_at_rest) == 146
  expect frames[146..].all(frame => frame.motion == frames[146].motion)
  expect ends_at(frames, 2.02, -0.9)
  for frame in frames {
    car = reloaded(car)
    expect drive(edit car, holding, under, 1) == frame
  }
}

fn expect_coasts_on_alike(edit car: Car, under: Ground) {
  var loaded = reloaded(car)
  expect record(edit loaded, Controls {}, under, 60) == record(edit car, Controls {}, under, 60)
}

test "a car loads that's further and faster than a game may set it" {
  var sleek = coupe
  sleek.body.drag_area = 0.0
  var car = Car.new(sleek, Motion { ..going(1000.0), position: vec2(1e9, 0.0) })
  end = drive(edit car, Controls {}, hill(tarmac, vec2(-10.0, 0.0)), 60).motion
  expect end.position.x.is_near(1e9 + 1005.0, 0.5) and end.velocity.x.is_near(1010.0, 0.5)
  expect_coasts_on_alike(edit car, hill(tarmac, vec2(-10.0, 0.0)))
}

test "so does one that a hill has taken far past its redline" {
  var car = rolling(hatchback, 14.0)
  frame = drive(edit car, Controls {}, hill(tarmac, vec2(-1.0, 0.0)), 180)
  expect frame.gear == 1 and frame.engine_rpm.is_near(10_941.0, 0.5)
  expect_coasts_on_alike(edit car, hill(tarmac, vec2(-1.0, 0.0)))
}

test "a car loads that has never had a tick" {
  original = rolling(hatchback, 16.0)
  loaded = reloaded(original)
  expect loaded.setup() == hatchback and loaded.look() == original.look()
}

test "each of the three cars fits in a packet, even as it strains on a hill in a shift" {
  var car = rolling(each(coupe, hatchback, rally_car), 0.0)
  car.set_mass(car.mass() + each(0.0, 80.0))
  _ = drive(edit car, Controls { brake: 1.0, shift: :down }, hill(tarmac, vec2(0.2, 0.0)), 1)
  expect car.save().size <= 1200
}

test "any car loads before every tick, gives its save again, and drives on alike" (seed: Int) {
  var rng = random.new(seed)
  var original = Car.new(any_setup(edit rng), any_motion(edit rng))
  var car = original.clone()
  for _ in 0..30 {
    save = car.save()
    car = Car.load(save)
    expect car.save() == save and original.save() == save

    var same_rng = copy rng
    expect drive_wildly(edit car, edit same_rng) == drive_wildly(edit original, edit rng)
  }
}

test "any car can be restored back or forward, and nothing remains of its drive" (seed: Int) {
  var rng = random.new(seed), history = List<(List<u8>, Rng, Frame)>()
  var car = Car.new(any_setup(edit rng), any_motion(edit rng))
  for _ in 0..10 {
    (save, inputs) = (car.save(), copy rng)
    frame = drive_wildly(edit car, edit rng)
    history.push((save, inputs, frame))
  }

  for _ in 0..10 {
    (save, inputs, frame) = history[rng.below(10)]
    car.restore(save)
    expect car.save() == save

    var same_rng = copy inputs
    expect drive_wildly(edit car, edit same_rng) == frame
  }
}

test "a save of another setup is refused, and leaves the car as it was" {
  var taller = hatchback, signed = hatchback
  taller.gearbox.ratios[4] = 0.89
  signed.differential.rear_lock = -0.0
  other = each(coupe, Setup { ..hatchback, ticks_per_second: 120 }, taller, signed)
  var car = rolling(other, 10.0)
  before = car.save()
  expect car.restore(in_mid_shift().save()) fails :another_setup
  expect car.save() == before
}

// cpp/save_tests.cpp also changes each byte to each other value.
test "a save that's cut short or lengthened is refused" {
  save = in_mid_shift().save()
  for size in 0..save.size { expect Car.load(save[..size]) fails :damaged }
  expect Car.load(save + [0]) fails :damaged
}
