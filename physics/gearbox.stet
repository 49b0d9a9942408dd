// Which gear the car is in, and when that may change. Only this module can change it.

import bytes { Bytes }
import ./units { rpm_per_spin }

// Turns of the input for one of the output.
pub type Ratio = F64 where 0.1 <= it <= 20.0

pub type Ticks = Int where 0 <= it

// A gear is -1 for reverse, 0 for neutral, or 1 and up.
export const reverse_gear = -1
export const neutral_gear = 0

pub data GearboxSetup {
  // The forward gears, from first up.
  ratios: List<Ratio>,
  reverse_ratio: Ratio,
  final_drive: Ratio,
  // How many whole ticks have to pass between one that shifts and the next.
  wait_ticks: Ticks,
  // For how many ticks a shift cuts the drive, counting the one that it's made in.
  clutch_ticks: Ticks,
} where not ratios.is_empty() and every i in 1..ratios.size { ratios[i] < ratios[i - 1] }

pub fn GearboxSetup.has(self, gear: Int) -> Bool { reverse_gear <= gear <= @ratios.size }

// Returns the engine's turns for one of the wheels', which is negative in reverse.
pub fn GearboxSetup.ratio(self, gear: Int) -> F64 {
  require @has(gear)

  if gear == neutral_gear { return 0.0 }
  @final_drive * if gear == reverse_gear { -@reverse_ratio } else { @ratios[gear - 1] }
}

// Returns the engine speed that a gear gives, for wheels that spin at so many rad/s.
pub fn GearboxSetup.rpm(self, gear: Int, spin: F64) -> F64 {
  require @has(gear)

  @ratio(gear) * spin * rpm_per_spin
}

// How fast the car is going, in rad/s at the wheels.
pub data Pace {
  // What the driven wheels turn the gearbox at.
  driven: F64,
  // What they would if they rolled at the car's whole speed. A locked wheel or a sideways car soon
  // rolls again, so this has to be safe too.
  road: F64,
  // The same when the clutch closes after a shift, if nothing but the slope pulls on the car until
  // then. The brakes get no credit, since the driver may let go of them.
  road_later: F64,
  // What the driven wheels would if each rolled at its own speed over the ground, now and when the
  // clutch closes. In a tight turn, that can be more than the car's.
  turning: F64,
  turning_later: F64,
}

pub fn GearboxSetup.is_safe(self, gear: Int, pace: Pace, redline: F64) -> Bool {
  require @has(gear)

  @rpm(gear, pace.driven).abs() <= redline
    and @rpm(gear, pace.road).abs() <= redline
    and @rpm(gear, pace.road_later).abs() <= redline
    and @rpm(gear, pace.turning).abs() <= redline
    and @rpm(gear, pace.turning_later).abs() <= redline
}

// What the driver asks of the gearbox. `down` goes from first through neutral to reverse.
pub type Shift = stay | up | down | into(Int)

pub type ShiftResult = stayed | shifted | no_such_gear | too_soon | would_overspeed

pub type Gearbox {
  pub readonly setup: GearboxSetup,
  pub readonly gear: Int,
  // How many more ticks will refuse a shift.
  pub readonly wait_left: Ticks,
} where -1 <= gear <= setup.ratios.size

// For saves. A reader tests the `where` above.
pub Gearbox is Bytes

// Starts in the lowest forward gear that's safe, or in neutral if none is.
pub fn Gearbox.new(setup: GearboxSetup, pace: Pace, redline: F64) -> Gearbox {
  for gear in 1..=setup.ratios.size {
    if setup.is_safe(gear, pace, redline) { return Gearbox { setup, gear, wait_left: 0 } }
  }

  Gearbox { setup, gear: neutral_gear, wait_left: 0 }
}

pub fn Gearbox.target(self, shift: Shift) -> Int {
  match shift {
    :stay => @gear
    :up => @gear + 1
    :down => @gear - 1
    :into(gear) => gear
  }
}

// Any change that could speed the engine up: all but an upshift, or one into neutral.
pub spec fn is_downshift(from: Int, to: Int) -> Bool {
  to != from and to != 0 and not 1 <= from < to
}

// Whether one tick keeps to the wait: a shift needs it to be over and starts it again, and any
// other tick counts it down.
pub spec fn Gearbox.is_followed_by(self, next: Gearbox) -> Bool {
  if next.gear == @gear { return next.wait_left == max(@wait_left - 1, 0) }
  @wait_left == 0 and next.wait_left == @setup.wait_ticks
}

// Call this once in every tick, since it also counts the wait.
pub fn Gearbox.tick(edit self, shift: Shift, pace: Pace, redline: F64) -> ShiftResult {
  spec wanted = (old self).target(shift)
  spec is_change = wanted != old @gear and (old @setup).has(wanted)

  claim identical(@setup, old @setup)
  claim (result is :shifted) == (@gear != old @gear)
  claim @gear == old @gear or @gear == wanted

  // **Waiting.**
  claim (old self).is_followed_by(self)

  // **Overspeed.** Once the wait is over, a shift happens exactly if it's safe or slows the engine.
  claim if is_change and old @wait_left == 0 {
    (@gear == wanted)
      == (not is_downshift(old @gear, wanted) or @setup.is_safe(wanted, pace, redline))
  }

  target = @target(shift)
  outcome = @judge(target, pace, redline)
  if outcome is :shifted {
    (@gear, @wait_left) = (target, @setup.wait_ticks)
  } else if @wait_left > 0 {
    @wait_left -= 1
  }

  outcome
}

fn Gearbox.judge(self, target: Int, pace: Pace, redline: F64) -> ShiftResult {
  if target == @gear { return :stayed }
  if not @setup.has(target) { return :no_such_gear }
  if @wait_left > 0 { return :too_soon }

  // These can only slow the engine, so they're the way out if a hill has already oversped it.
  is_relief = target == neutral_gear or neutral_gear < @gear < target
  if is_relief or @setup.is_safe(target, pace, redline) { :shifted } else { :would_overspeed }
}
