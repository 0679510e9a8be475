// Points in a plane. Angles are in degrees, and turn from the x axis toward the y axis.

pub data Point { x: F64, y: F64 }

pub fn point(x: F64, y: F64) -> Point { Point { x, y } }

pub fn sin(degrees: F64) -> F64 { degrees.to_radians().sin() }
pub fn cos(degrees: F64) -> F64 { degrees.to_radians().cos() }
pub fn tan(degrees: F64) -> F64 { degrees.to_radians().tan() }

pub fn Point.plus(self, other: Point) -> Point { point(@x + other.x, @y + other.y) }

pub fn Point.toward(self, heading: F64, distance: F64) -> Point {
  point(@x + distance * cos(heading), @y + distance * sin(heading))
}

pub fn Point.distance_to(self, other: Point) -> F64 { (other.x - @x).hypot(other.y - @y) }

pub fn Point.heading_to(self, other: Point) -> F64 {
  (other.y - @y).atan2(other.x - @x).to_degrees()
}

// How far ahead `other` is, for someone who stands here and faces along `heading`.
pub fn Point.distance_along(self, heading: F64, other: Point) -> F64 {
  (other.x - @x) * cos(heading) + (other.y - @y) * sin(heading)
}

pub fn Point.part_way_to(self, other: Point, share: F64) -> Point {
  point(@x + (other.x - @x) * share, @y + (other.y - @y) * share)
}

pub fn Point.midway_to(self, other: Point) -> Point { @part_way_to(other, 0.5) }

pub data Bounds { low: Point, high: Point }

pub fn bounds_of(points: [Point]) -> Bounds {
  require not points.is_empty()

  var low = points[0], high = points[0]
  for at in points {
    low = point(min(low.x, at.x), min(low.y, at.y))
    high = point(max(high.x, at.x), max(high.y, at.y))
  }

  Bounds { low, high }
}

pub fn Bounds.width(self) -> F64 { @high.x - @low.x }
pub fn Bounds.height(self) -> F64 { @high.y - @low.y }
