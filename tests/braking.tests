// The rules of braking with the aids, on random cars at any throttle and in any gear.

import random { Rng }
import ../handling { Car, Frame }
import ../physics/controls { Aids, Controls }
import ../physics/ground { Ground }
import ../physics/setup { Setup }
import ./driving { drive, level, record, rolling, speed, stop, widest_held_throttle }
import ./wild { any_controls, any_road_car, any_stock_car, any_stock_surface }

// Either way, and fast enough that a locked wheel slides.
fn any_speed(edit rng: Rng) -> F64 { (4.0 + 12.0 * rng.float()) * [1.0, -1.0][rng.below(2)] }

test "a brake that's stronger than the engine stops the car and holds it, whichever aids are on" (
  seed: Int,
) {
  var rng = random.new(seed)
  (setup, under) = (any_road_car(edit rng), level(any_stock_surface(edit rng)))
  var car = rolling(setup, any_speed(edit rng))
  var controls = Controls { ..any_controls(edit rng), brake: 1.0 }
  controls.throttle *= widest_held_throttle(setup)
  rest = stop(edit car, controls, under).motion
  expect record(edit car, controls, under, 60)
    .all(frame => frame.is_at_rest and frame.motion == rest)
}

test "a car that the full brake has stopped isn't thrown the other way, in any gear" (seed: Int) {
  var rng = random.new(seed)
  (setup, start) = (any_stock_car(edit rng), any_speed(edit rng))
  var car = rolling(setup, start)
  controls = Controls {
    throttle: widest_held_throttle(setup),
    brake: 1.0,
    shift: :into([-1, 1, 2][rng.below(3)]),
    aids: any_controls(edit rng).aids,
  }

  under = level(any_stock_surface(edit rng))
  for _ in 0..6000 {
    frame = drive(edit car, controls, under, 1)
    expect frame.motion.velocity.x * start.sign() > -0.01
    if frame.is_at_rest { break }
  }
}

// One wheel at the end of one step with anti-lock. Spins are in rad/s, the way that the car goes.
data Sample {
  spin: F64,
  road_spin: F64,
  // How far it lags the road, as a multiple of its best slip. Over 1 is a slide.
  slip: F64,
  // What its spin would be if that step had had no anti-lock, or no brake.
  unaided_spin: F64,
  unbraked_spin: F64,
}

// The steps of half a second of a straight stop, once the wheels have settled.
fn anti_lock_steps(seed: Int) -> List<List<Sample>> {
  var rng = random.new(seed), steps = List<List<Sample>>()
  (setup, under) = (any_road_car(edit rng), level(any_stock_surface(edit rng)))

  // At this rate a tick is one step, which is too short for a brake to act through the body.
  var car = rolling(Setup { ..setup, ticks_per_second: 480 }, any_speed(edit rng))
  controls = Controls {
    throttle: any_controls(edit rng).throttle,
    brake: [1.0, rng.float()][rng.below(2)],
    shift: :into(rng.below(5) - 1),
    aids: Aids { anti_lock: true },
  }

  _ = drive(edit car, controls, under, 120)
  for _ in 0..240 {
    unaided = next_frame(car, Controls { ..controls, aids: Aids {} }, under)
    unbraked = next_frame(car, Controls { ..controls, brake: 0.0 }, under)
    aided = drive(edit car, controls, under, 1)
    if speed(aided) <= 3.0 { break }

    (way, road) = (aided.motion.velocity.x.sign(), speed(aided) / setup.wheels.radius)
    steps.push(List.filled_by(4, at => Sample {
      spin: way * aided.wheels[at].spin,
      road_spin: road,
      slip: (1.0 - way * aided.wheels[at].spin / road) / under.surface.peak_slip,
      unaided_spin: way * unaided.wheels[at].spin,
      unbraked_spin: way * unbraked.wheels[at].spin,
    }))
  }

  steps
}

fn next_frame(take car: Car, controls: Controls, under: Ground) -> Frame {
  drive(edit car, controls, under, 1)
}

fn eases_only_near_a_slide(seed: Int) -> Bool {
  steps = anti_lock_steps(seed)
  for step in 1..steps.size {
    // A wheel that the engine has stopped or turned back upsets the others through the flywheel, so
    // that their spins don't show whose brake was eased.
    if steps[step].any(wheel => wheel.unaided_spin <= 0.0) { continue }

    for at, wheel in steps[step] {
      is_eased = wheel.spin > wheel.unaided_spin + 0.01
      is_closing_in = wheel.slip > steps[step - 1][at].slip + 0.01
      if is_eased and wheel.slip <= 0.5 and not is_closing_in { return false }
    }
  }

  true
}

test "anti-lock eases a brake only if its tire is halfway to a slide, or closing in" (seed: Int) {
  expect eases_only_near_a_slide(seed)
}

test "that holds as the clutch lets go, and the flywheel no longer keeps the wheels turning" {
  expect eases_only_near_a_slide(each(582, 60_129_542_149))
}

test "anti-lock lets go of the brake on a tire that slides" (seed: Int) {
  for wheels in anti_lock_steps(seed) {
    // A wheel that the engine spins the wrong way is braked once it's as fast as the road.
    if wheels.any(wheel => wheel.unbraked_spin < -0.9 * wheel.road_spin) { continue }

    for wheel in wheels {
      expect wheel.slip <= 1.0 or wheel.spin > wheel.unbraked_spin - 0.01
    }
  }
}
