// A line that has been measured, so that a place on it can be named by its distance from the start.

import ./geometry { Point }

// A path's ends meet if it's at least this many times as long as the space between them.
const meeting_ratio = 1e6

// A closed path ends with its first point. Its distances and its vertices' numbers go on past both
// ends, lap after lap, so that a stretch across the seam is like any other.
pub type Path {
  pub readonly points: List<Point>,
  pub readonly is_closed: Bool,
  pub readonly length: F64,
  distances: List<F64>,
}
  claim @is_closed
    == (@length > 0.0 and @points.size >= 2 and @points[0] == @points[@points.size - 1])
  // The distances add up the segments' lengths.
  claim @distances.size == @points.size and identical(@length, @distances.last() else 0.0)
  claim every index, distance in @distances {
    if index == 0 {
      identical(distance, 0.0)
    } else {
      identical(distance, @distances[index - 1] + (@points[index] - @points[index - 1]).length())
    }
  }

// A point that's `fraction` of the way from vertex `segment` to the next one.
pub data Position { segment: Int, fraction: F64, distance: F64, point: Point }

// Whether a position is on the path, with its point and its distance equally far along a segment.
pub spec fn Path.has(self, position: Position) -> Bool {
  opaque

  (segment, fraction) = (position.segment, position.fraction)
  if not 0.0 <= fraction <= 1.0 or segment >= Int.max_value() { return false }
  if not @has_vertex(segment) or not @has_vertex(segment + 1) { return false }
  (start, end) = (@vertex(segment), @vertex(segment + 1))
  (before, after) = (@distance_to(segment), @distance_to(segment + 1))
  identical(position.point, start + (end - start) * fraction)
    and identical(position.distance, before + (after - before) * fraction)
}

pub spec fn Path.passes_through(self, point: Point) -> Bool {
  any position: Position { @has(position) and identical(position.point, point) }
}

pub fn Path.new(take points: List<Point>) -> Path {
  claim identical(result.points, old points)

  var distances = List<F64>(), length = 0.0
  for index, vertex in points {
    invariant if index <= 1 { length == 0.0 }
    invariant distances.size == index and identical(length, distances.last() else 0.0)
    invariant every at, distance in distances {
      identical(
        distance,
        if at == 0 { 0.0 } else { distances[at - 1] + (points[at] - points[at - 1]).length() },
      )
    }

    if index > 0 { length += (vertex - points[index - 1]).length() }
    distances.push(length)
  }

  is_closed = length > 0.0 and points[0] == points[points.size - 1]
  Path { points, is_closed, length, distances }
}

// The length of a path that comes back to its start: one that's closed, or whose ends are no
// further apart than a millionth of its length.
pub spec fn Path.lap(self) -> F64? {
  if @points.size < 2 or not @length > 0.0 { return none }
  between_ends = (@points[@points.size - 1] - @points[0]).length()
  if @is_closed or between_ends <= @length / 1e6 { @length } else { none }
}

// They meet on a closed path, and on an open one that looks closed, as when its last point was
// computed and differs from its first by rounding.
pub fn Path.ends_meet(self) -> Bool {
  if @is_closed { return true }
  @length > 0.0 and (@points[@points.size - 1] - @points[0]).length() <= @length / meeting_ratio
}

pub fn Path.segment_count(self) -> Int { max(@points.size - 1, 0) }

pub fn Path.has_vertex(self, index: Int) -> Bool { @is_closed or 0 <= index < @points.size }

pub fn Path.vertex(self, index: Int) -> Point {
  if 0 <= index < @points.size { return @points[index] }
  if not @is_closed { panic("an open path has no vertex past its ends") }
  @points[index.floor_mod(@segment_count())]
}

pub fn Path.distance_to(self, index: Int) -> F64 {
  if 0 <= index < @distances.size { return @distances[index] }
  if not @is_closed { panic("an open path has no vertex past its ends") }
  lap = index.floor_div(@segment_count())
  @distances[index.floor_mod(@segment_count())] + F64(lap) * @length
}

// Returns the position that's a fraction of the way along a segment.
pub fn Path.on_segment(self, segment: Int, fraction: F64) -> Position {
  require 0.0 <= fraction <= 1.0

  claim @has(result)

  before = @distance_to(segment)
  Position {
    segment,
    fraction,
    distance: before + (@distance_to(segment + 1) - before) * fraction,
    point: @vertex(segment) + @along(segment) * fraction,
  }
}

// Returns none past the ends of an open path, and anywhere on a path that has no length. The
// position on a closed path is in its first lap.
pub fn Path.at(self, distance: F64) -> Position? {
  claim if result is some(position) { @has(position) }

  along = if @is_closed { distance.floor_mod(@length) } else { distance }
  if @length == 0.0 or not 0.0 <= along <= @length { return none }

  // A point that's repeated makes a segment with no length, which this never chooses.
  end = @distances.partition_point(each => each < along or each == 0.0)
  before = @distances[end - 1]
  @on_segment(end - 1, (along - before) / (@distances[end] - before))
}

// The vector from a segment's start to its end.
pub fn Path.along(self, segment: Int) -> Point { @vertex(segment + 1) - @vertex(segment) }
