// Positions in the plane. The axle is at the origin, and y points down the screen.
import math { pi, tau }

pub data Vector { x: F64 = 0.0, y: F64 = 0.0 }
pub Vector is vector

pub fn Vector.length(self) -> F64 { (@x * @x + @y * @y).sqrt() }

// An angle of zero is straight down the screen, and angles grow counterclockwise. So for a bee who
// stands at the bottom of the drum, a larger angle is to her right.
pub fn Vector.angle(self) -> F64 { @x.atan2(@y) }

pub fn Vector.turned(self, angle: F64) -> Vector {
  (sine, cosine) = (angle.sin(), angle.cos())
  Vector { x: @x * cosine + @y * sine, y: @y * cosine - @x * sine }
}

pub fn Vector.place(self) -> Place { Place { radius: @length(), angle: @angle() } }

// A position given by its distance from the axle and its angle around it.
pub data Place { radius: F64, angle: F64 }

pub fn Place.vector(self) -> Vector { Vector { y: @radius }.turned(@angle) }

// The shorter way around from one angle to another, which is from -pi to pi.
pub fn turn_between(from: F64, to: F64) -> F64 { (to - from + pi).floor_mod(tau) - pi }

pub fn mix(from: F64, to: F64, part: F64) -> F64 { from + (to - from) * part }
