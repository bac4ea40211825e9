// A point or an offset in the plane, with y pointing down. Angles are in radians, clockwise.
pub data Point { x: F64 = 0.0, y: F64 = 0.0 }
pub Point is vector

pub fn point(x: F64, y: F64) -> Point { Point { x, y } }

pub fn polar(angle: F64, length: F64) -> Point { point(angle.cos(), angle.sin()) * length }

pub fn Point.length(self) -> F64 { (@x * @x + @y * @y).sqrt() }

// The same direction with a length of 1. Zero has no direction, and stays zero.
pub fn Point.unit(self) -> Point {
  if @length() == 0.0 { self } else { self / @length() }
}

pub fn Point.quarter_turn(self) -> Point { point(-@y, @x) }

pub fn Point.toward(self, other: Point, share: F64) -> Point { self + (other - self) * share }

// The middle of the box around some points.
pub fn middle_of(points: [Point]) -> Point {
  point(midrange(points.map(it => it.x)), midrange(points.map(it => it.y)))
}

fn midrange(numbers: [F64]) -> F64 { ((numbers.min() else 0.0) + (numbers.max() else 0.0)) / 2.0 }

// How a point is written in a path. Whole numbers are much quicker to print than fractions, so
// paths are in tenths of a unit, and whatever draws one scales it by `path_scale`.
pub fn Point.in_path(self) -> Text {
  "{(@x / path_scale).round().to_int_clamped()} {(@y / path_scale).round().to_int_clamped()}"
}

pub const path_scale = 0.1
