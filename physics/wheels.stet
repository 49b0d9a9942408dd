// The four wheels' places on the car.

// Every array of four is in this order. `side` is 1 on the left and -1 on the right.
pub table Wheel | is_front: Bool | side: F64 {
  front_left    | true           | 1.0
  front_right   | true           | -1.0
  rear_left     | false          | 1.0
  rear_right    | false          | -1.0
}

pub inline fn each_wheel<T>(f: fn(Wheel) -> T) -> [T; 4] {
  [f(:front_left), f(:front_right), f(:rear_left), f(:rear_right)]
}

// Adds an axle at a time, so that left and right round alike, and a car that goes straight stays
// so.
pub inline fn total(f: fn(Wheel) -> F64) -> F64 {
  (f(:front_left) + f(:front_right)) + (f(:rear_left) + f(:rear_right))
}
