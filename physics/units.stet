// What every part of the car measures in. Units are SI, except that engine speeds are in rpm.

import math { tau }
import vectors { Vec2 }

// On the map, y is a quarter turn anticlockwise from x. On a car or a wheel, x is forward and y is
// to the left.
pub type Vector = Vec2<F64>

// From none of something to all of it.
pub type Share = F64 where 0.0 <= it <= 1.0

// In N m.
pub type Torque = F64 where 0.0 <= it <= 100_000.0

pub const gravity = 9.81

// Spin is in rad/s.
pub const rpm_per_spin = 60.0 / tau
