// Points and the shapes that are made of them.

import vectors { Vec2 }

pub type Point = Vec2<F64>

pub fn point(x: F64, y: F64) -> Point { Point { x, y } }

// Turns a vector a quarter turn, from the x axis toward the y axis.
pub fn perpendicular(vector: Point) -> Point { point(-vector.y, vector.x) }

// A rectangle whose sides follow the axes. It includes its border.
pub data Bounds { low: Point, high: Point }

pub fn Bounds.between(a: Point, b: Point) -> Bounds {
  Bounds { low: point(min(a.x, b.x), min(a.y, b.y)), high: point(max(a.x, b.x), max(a.y, b.y)) }
}

pub fn Bounds.joined(self, other: Bounds) -> Bounds {
  Bounds {
    low: point(min(@low.x, other.low.x), min(@low.y, other.low.y)),
    high: point(max(@high.x, other.high.x), max(@high.y, other.high.y)),
  }
}

pub fn Bounds.center(self) -> Point { (@low + @high) / 2 }

pub fn Bounds.overlaps(self, other: Bounds) -> Bool {
  (@low.x <= other.high.x and other.low.x <= @high.x)
    and (@low.y <= other.high.y and other.low.y <= @high.y)
}

pub fn Bounds.encloses(self, other: Bounds) -> Bool {
  (@low.x <= other.low.x and other.high.x <= @high.x)
    and (@low.y <= other.low.y and other.high.y <= @high.y)
}

// A rectangle at any angle. `axis` is a unit vector along its width. It includes its border.
pub data Rectangle { center: Point, axis: Point, half_width: F64, half_height: F64 }

// Returns how far a point is from the center, along the axis and across it.
pub fn Rectangle.local(self, place: Point) -> Point {
  offset = place - @center
  point(@axis.dot(offset), @axis.cross(offset))
}

// How far the rectangle reaches from its center in a direction, times that vector's length.
fn Rectangle.reach(self, direction: Point) -> F64 {
  @half_width * @axis.dot(direction).abs() + @half_height * @axis.cross(direction).abs()
}

pub fn Rectangle.bounds(self) -> Bounds {
  reach = point(@reach(point(1, 0)), @reach(point(0, 1)))
  Bounds { low: @center - reach, high: @center + reach }
}

// Two convex shapes are apart exactly when there's a space between them across one of their sides.
pub fn Rectangle.touches_segment(self, start: Point, end: Point) -> Bool {
  (a, b) = (@local(start), @local(end))
  if min(a.x, b.x) > @half_width or max(a.x, b.x) < -@half_width { return false }
  if min(a.y, b.y) > @half_height or max(a.y, b.y) < -@half_height { return false }
  along = b - a
  along.cross(a).abs() <= @half_width * along.y.abs() + @half_height * along.x.abs()
}

pub fn Rectangle.touches(self, other: Rectangle) -> Bool {
  offset = other.center - @center
  sides = [@axis, perpendicular(@axis), other.axis, perpendicular(other.axis)]
  sides.all(side => offset.dot(side).abs() <= @reach(side) + other.reach(side))
}
