// A place in the drawing, or a step from one place to another.
pub data Point { x: F64 = 0.0, y: F64 = 0.0 }

pub fn Point.plus(self, other: Point) -> Point { Point { x: @x + other.x, y: @y + other.y } }

pub fn Point.minus(self, other: Point) -> Point { Point { x: @x - other.x, y: @y - other.y } }

pub fn Point.times(self, factor: F64) -> Point { Point { x: @x * factor, y: @y * factor } }

pub fn Point.dot(self, other: Point) -> F64 { @x * other.x + @y * other.y }

pub fn Point.length(self) -> F64 { @dot(self).sqrt() }

pub fn Point.at_least(self, least: Point) -> Point {
  Point { x: max(@x, least.x), y: max(@y, least.y) }
}

pub fn Point.quarter_turn(self) -> Point { Point { x: -@y, y: @x } }

// A step of the given length in the same direction. One that has no direction goes right.
pub fn Point.with_length(self, length: F64) -> Point {
  own_length = @length()
  if own_length < 0.001 { Point { x: length } } else { @times(length / own_length) }
}

// The point that's `share` of the way from this one to `goal`.
pub fn Point.toward(self, goal: Point, share: F64) -> Point { @plus(goal.minus(self).times(share)) }

// The point on the line from `start` to `end` that's nearest to this one.
pub fn Point.nearest_on(self, start: Point, end: Point) -> Point {
  along = end.minus(start)
  start.toward(end, (@minus(start).dot(along) / max(along.dot(along), 0.001)).clamp(0.0, 1.0))
}

pub fn at_angle(radians: F64, length: F64) -> Point {
  Point { x: radians.cos() * length, y: radians.sin() * length }
}

pub fn middle_of(points: [Point]) -> Point {
  total = Point { x: points.sum(it => it.x), y: points.sum(it => it.y) }
  total.times(1.0 / F64(max(points.size, 1)))
}
