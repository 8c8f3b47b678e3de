// A position or a velocity. In the stadium it's in meters, with y pointing up.
pub data Vector { x: F64 = 0.0, y: F64 = 0.0 }
pub Vector is vector

pub fn at(x: F64, y: F64) -> Vector { Vector { x, y } }

// The unit vector that's this many radians counterclockwise from the x axis.
pub fn toward(angle: F64) -> Vector { at(angle.cos(), angle.sin()) }

pub fn Vector.length(self) -> F64 { (@x * @x + @y * @y).sqrt() }
pub fn Vector.angle(self) -> F64 { @y.atan2(@x) }

// A quarter turn counterclockwise.
pub fn Vector.normal(self) -> Vector { at(-@y, @x) }

// The same direction with a length of 1. Zero has no direction, and stays zero.
pub fn Vector.unit(self) -> Vector {
  if @length() == 0.0 { self } else { self / @length() }
}

pub fn Vector.blend(self, other: Vector, share: F64) -> Vector { self + (other - self) * share }

// How far `value` has come from `from` to `to`, from 0 to 1.
pub fn ramp(value: F64, from: F64, to: F64) -> F64 {
  ((value - from) / (to - from)).clamp(0.0, 1.0)
}

// A ramp that starts and ends gently.
pub fn ease(value: F64, from: F64, to: F64) -> F64 {
  share = ramp(value, from, to)
  share * share * (3.0 - 2.0 * share)
}
