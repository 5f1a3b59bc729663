// Points and angles in the plane. The y axis points down, so angles grow clockwise, in radians.
import math { pi, tau }

pub data Vector { x: F64 = 0.0, y: F64 = 0.0 }
pub Vector is vector

pub fn point(x: F64, y: F64) -> Vector { Vector { x, y } }

pub fn direction(angle: F64) -> Vector { point(angle.cos(), angle.sin()) }

pub fn Vector.length(self) -> F64 { @along(self).sqrt() }

pub fn Vector.angle(self) -> F64 { @y.atan2(@x) }

// The point that's a share of the way to another.
pub fn Vector.toward(self, other: Vector, share: F64) -> Vector { self + (other - self) * share }

// The dot product.
pub fn Vector.along(self, other: Vector) -> F64 { @x * other.x + @y * other.y }

// The cross product, which is positive if `other` is clockwise from this vector.
pub fn Vector.across(self, other: Vector) -> F64 { @x * other.y - @y * other.x }

// The shorter way round from one angle to another.
pub fn turn_between(from: F64, to: F64) -> F64 { (to - from + pi).floor_mod(tau) - pi }

// Moves a number toward a target, by no more than `step`.
pub fn approach(from: F64, target: F64, step: F64) -> F64 {
  if (target - from).abs() <= step { target } else { from + step.copysign(target - from) }
}

expect turn_between(0.1, tau - 0.1).is_near(-0.2, 1e-9)
expect approach(1.0, 0.0, 0.25) == 0.75 and approach(0.1, 0.0, 0.25) == 0.0
