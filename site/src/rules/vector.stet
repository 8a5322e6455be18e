// A point or a direction in space, in millimeters. The nose points along x, y is up, and z is the
// animal's right.
pub data Vector { x: F64 = 0.0, y: F64 = 0.0, z: F64 = 0.0 }
pub Vector is vector

pub const up = Vector { y: 1.0 }

pub fn Vector.dot(self, other: Vector) -> F64 { @x * other.x + @y * other.y + @z * other.z }
pub fn Vector.length(self) -> F64 { @dot(self).sqrt() }
pub fn Vector.distance_to(self, other: Vector) -> F64 { (other - self).length() }

pub fn Vector.cross(self, other: Vector) -> Vector {
  Vector {
    x: @y * other.z - @z * other.y,
    y: @z * other.x - @x * other.z,
    z: @x * other.y - @y * other.x,
  }
}

// A vector of zero has no direction, and stays zero.
pub fn Vector.unit(self) -> Vector {
  length = @length()
  if length == 0.0 { self } else { self / length }
}

// What's left of this vector once it's pressed flat against a surface with that normal.
pub fn Vector.flattened(self, normal: Vector) -> Vector { self - normal * @dot(normal) }

pub fn Vector.toward(self, other: Vector, share: F64) -> Vector { self + (other - self) * share }

// Rises smoothly from 0 at `low` to 1 at `high`.
pub fn ramp(value: F64, low: F64, high: F64) -> F64 {
  share = ((value - low) / (high - low)).clamp(0.0, 1.0)
  share * share * (3.0 - 2.0 * share)
}

expect Vector { x: 3.0, z: 4.0 }.unit() == Vector { x: 0.6, z: 0.8 }
expect Vector { x: 1.0 }.cross(up) == Vector { z: 1.0 }
expect Vector { x: 2.0, y: 5.0 }.flattened(up) == Vector { x: 2.0 }
expect ramp(1.0, 2.0, 4.0) == 0.0 and ramp(3.0, 2.0, 4.0) == 0.5 and ramp(9.0, 2.0, 4.0) == 1.0
