// Points and angles on a plane. Angles are in radians, and grow from the x axis toward the y axis.
import math { pi, tau }
import vectors { Vec2 }

// No number that a caller gives may be larger than this, so that nothing worked out from a few of
// them can overflow.
pub const largest = 1e12

// No setting may be smaller than this, since settings are divided by.
pub const smallest = 1e-12

pub type Point = Vec2<F64>

pub data Pose { position: Point, heading: F64 }

pub fn point(x: F64, y: F64) -> Point { Point { x, y } }

// This is false for a NaN.
pub fn is_in_range(place: Point) -> Bool { place.x.abs() <= largest and place.y.abs() <= largest }

// The limits on a caller's numbers are meant to rule a NaN out, but the prover can't follow the
// trigonometry. So a number is checked before it can pass for a command or a place.
pub fn not_nan(number: F64) -> F64 {
  claim identical(result, number) and not result.is_nan()

  if number.is_nan() { panic("the steering came out as NaN") }
  number
}

pub fn distance(a: Point, b: Point) -> F64 { (b - a).length() }

// Returns how far along the line from `start` to `end` its nearest point to a position is, from 0
// to 1.
pub fn nearest_share(position: Point, start: Point, end: Point) -> F64 {
  line = end - start
  if line.length_squared() == 0.0 { return 0.0 }
  ((position - start).dot(line) / line.length_squared()).clamp(0.0, 1.0)
}

pub fn heading_of(vector: Point) -> F64 { vector.y.atan2(vector.x) }

pub fn direction_of(heading: F64) -> Point { point(heading.cos(), heading.sin()) }

pub fn Pose.ahead(self, length: F64) -> Point { @position + direction_of(@heading) * length }

pub fn Pose.turned(self, turn: F64) -> Pose { Pose { ..self, heading: @heading + turn } }

// Returns the shortest turn from one heading to another, which is from -pi to pi.
pub fn turn_between(from: F64, to: F64) -> F64 { (to - from + pi).floor_mod(tau) - pi }

expect turn_between(3.0, -3.0).is_near(tau - 6.0, 1e-12)
expect turn_between(0.5, 0.25 + 4.0 * tau).is_near(-0.25, 1e-12)
