// Points and curves in the picture, where y points down.

pub data Point { x: F64 = 0.0, y: F64 = 0.0 }
pub Point is vector

pub fn point(x: F64, y: F64) -> Point { Point { x, y } }

pub fn Point.length(self) -> F64 { @x.hypot(@y) }
pub fn Point.degrees(self) -> F64 { @y.atan2(@x).to_degrees() }
pub fn Point.toward(self, other: Point, share: F64) -> Point { self + (other - self) * share }

// How far this goes in a direction, which is a step of length one.
pub fn Point.along(self, direction: Point) -> F64 { @x * direction.x + @y * direction.y }

// A step of length one, at right angles to this direction.
pub fn Point.sideways(self) -> Point { point(-@y, @x) / max(@length(), 0.001) }

pub fn Point.svg(self) -> Text { "{@x.to_fixed(1)} {@y.to_fixed(1)}" }

// A cubic Bézier curve, which leaves its start toward one handle and comes to its end from the
// other.
pub data Curve { start: Point, start_handle: Point, end_handle: Point, end: Point }

pub fn Curve.at(self, share: F64) -> Point {
  rest = 1.0 - share
  @start * rest.powi(3)
    + @start_handle * (3.0 * rest * rest * share)
    + @end_handle * (3.0 * rest * share * share)
    + @end * share.powi(3)
}

pub fn Curve.direction(self, share: F64) -> Point { @at(share + 0.01) - @at(share - 0.01) }

pub fn Curve.svg(self) -> Text {
  "M {@start.svg()} C {@start_handle.svg()} {@end_handle.svg()} {@end.svg()}"
}
