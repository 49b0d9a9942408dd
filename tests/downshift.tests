// Downshifts on a hill, which goes on pulling while the clutch is open.

import vectors { vec2 }
import ../physics/controls { Controls }
import ../physics/gearbox { ShiftResult }
import ../physics/ground { Ground, tarmac }
import ../physics/setup { hatchback }
import ../physics/units { Vector }
import ./driving { drive, level, record, rolling, speed }

// The hatchback coasts down to a speed in second, and then meets a slope and asks for first. On
// level ground, that's safe up to 14.96 m/s.
fn asking_for_first(at: F64, slope: Vector, brake: F64, clutch_ticks: Size) -> ShiftResult {
  var setup = hatchback
  setup.gearbox.clutch_ticks = clutch_ticks
  var car = rolling(setup, 16.0)
  while speed(drive(edit car, Controls {}, level(tarmac), 1)) > at {}

  hill = Ground { surface: tarmac, slope }
  asked = drive(edit car, Controls { brake, shift: :into(1) }, hill, 1)
  expect asked.gear == if asked.shift is :shifted { 1 } else { 2 }

  // The last of these is the first tick with the clutch closed.
  expect record(edit car, Controls {}, hill, clutch_ticks).all(frame => frame.engine_rpm <= 6500.0)
  asked.shift
}

test asking_for_first {
  14.9, vec2(-0.2, 0.0), 0.0, 15  => :would_overspeed  // The hill adds 0.48 m/s.
  14.4, vec2(-0.2, 0.0), 0.0, 15  => :shifted
  14.55, vec2(-0.2, 0.0), 1.0, 15 => :would_overspeed  // The driver may let go of the brake.
  14.9, vec2(0.0, 0.0), 0.0, 15   => :shifted
  14.9, vec2(0.2, 0.0), 0.0, 15   => :shifted
  14.9, vec2(0.0, 0.2), 0.0, 15   => :shifted
  15.1, vec2(0.2, 0.0), 0.0, 15   => :would_overspeed
  14.1, vec2(-0.1, 0.0), 0.0, 60  => :would_overspeed  // It adds 0.98 m/s.
  13.9, vec2(-0.1, 0.0), 0.0, 60  => :shifted
}
