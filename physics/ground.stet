// What the game says about the ground under a wheel.

import vectors { vec2 }
import ./units { Vector, gravity }
import ./wheels { total }

// What the ground is made of. Use one of the constants, change one, or blend them.
pub data Surface {
  // The most force that a tire gets for each newton of load, from 0 to 10.
  friction: F64,
  // The share of that which is left in a full slide, from 0 to 1.
  sliding_share: F64,
  // How fast a tire slips when it grips best, as a share of its speed, from 0.01 to 1.
  peak_slip: F64,
  // The force that slows a rolling wheel, for each newton of load, from 0 to 1.
  rolling_resistance: F64,
}

// Grips hard, answers at once, and punishes a slide.
export const tarmac = Surface {
  friction: 1.1,
  sliding_share: 0.8,
  peak_slip: 0.1,
  rolling_resistance: 0.013,
}

// Needs a large slip angle, and grips nearly as well in a slide.
export const gravel = Surface {
  friction: 0.65,
  sliding_share: 0.95,
  peak_slip: 0.25,
  rolling_resistance: 0.04,
}

// Has little grip, and lets go with little warning.
export const ice = Surface {
  friction: 0.15,
  sliding_share: 0.65,
  peak_slip: 0.06,
  rolling_resistance: 0.01,
}

// The ground under one wheel.
pub data Ground {
  surface: Surface,
  // How far it rises for each meter along the map's x and y, from -10 to 10. Zero is level.
  slope: Vector,
}

pub fn Ground.is_valid(self) -> Bool {
  0.0 <= @surface.friction <= 10.0
    and 0.0 <= @surface.sliding_share <= 1.0
    and 0.01 <= @surface.peak_slip <= 1.0
    and 0.0 <= @surface.rolling_resistance <= 1.0
    and @slope.x.abs() <= 10.0
    and @slope.y.abs() <= 10.0
}

pub fn Ground.is_level(self) -> Bool { @slope.x == 0.0 and @slope.y == 0.0 }

// The slope that a car feels, which is the mean of those under its wheels.
pub data Hill { slope: Vector }

pub fn Hill.under(grounds: [Ground; 4]) -> Hill {
  sum = vec2(
    total(wheel => grounds[Int(wheel)].slope.x),
    total(wheel => grounds[Int(wheel)].slope.y),
  )

  Hill { slope: sum / 4.0 }
}

// The part of gravity that presses the car to the ground, in m/s^2.
pub fn Hill.pressing(self) -> F64 { gravity / (1.0 + @slope.length_squared()).sqrt() }

// The part that pulls it along, on the map.
pub fn Hill.pull(self) -> Vector { -@slope * @pressing() }
