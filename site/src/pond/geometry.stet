import json { Json }

// A position or a direction, with y pointing down.
pub data Vector { x: F64 = 0.0, y: F64 = 0.0 }
pub Vector is vector
pub Vector is Json

pub fn toward(angle: F64) -> Vector { Vector { x: angle.cos(), y: angle.sin() } }

pub fn Vector.length(self) -> F64 { (@x * @x + @y * @y).sqrt() }
pub fn Vector.angle(self) -> F64 { @y.atan2(@x) }
pub fn Vector.distance_to(self, other: Vector) -> F64 { (other - self).length() }

pub fn Vector.limited_to(self, length: F64) -> Vector {
  if @length() <= length { self } else { self * (length / @length()) }
}

pub data Circle { center: Vector, radius: F64 }

pub fn Circle.has(self, point: Vector) -> Bool { @center.distance_to(point) <= @radius }

pub fn mix(from: F64, to: F64, part: F64) -> F64 { from + (to - from) * part }

// Rises from 0 to 1 as `part` does, starting and ending gently.
pub fn ease(part: F64) -> F64 {
  bounded = part.clamp(0.0, 1.0)
  bounded * bounded * (3.0 - 2.0 * bounded)
}

// A number from 0 to 1 that looks random, and is always the same for one seed and one purpose.
pub fn scatter(seed: Int, purpose: Int = 0) -> F64 {
  ((F64(seed) * 12.9898 + F64(purpose) * 78.233).sin() * 43758.5453).floor_mod(1.0)
}
