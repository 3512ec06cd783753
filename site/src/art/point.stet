// Points and the small sums that drawing needs. Here y points down.

pub data Point { x: F64 = 0.0, y: F64 = 0.0 }
pub Point is vector

pub fn at(x: F64, y: F64) -> Point { Point { x, y } }

// A step of this length, at an angle that's measured clockwise from straight up.
pub fn heading(angle: F64, length: F64) -> Point { at(angle.sin() * length, -angle.cos() * length) }

pub fn Point.length(self) -> F64 { @x.hypot(@y) }

pub fn Point.toward(self, other: Point, share: F64) -> Point { self + (other - self) * share }

pub fn mix(from: F64, to: F64, share: F64) -> F64 { from + (to - from) * share }

// A number from 0 to 1 that looks random, but is always the same for the same arguments.
pub fn scatter(seed: Int, salt: Int) -> F64 {
  ((F64(seed) * 12.9898 + F64(salt) * 78.233).floor_mod(1000.0).sin() * 43758.5453).floor_mod(1.0)
}

expect heading(0.0, 2.0).y == -2.0 and at(3.0, 4.0).length() == 5.0
expect at(2.0, 0.0).toward(at(10.0, 4.0), 0.25) == at(4.0, 1.0)
