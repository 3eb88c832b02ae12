// The lines and areas that labels keep off, indexed by where they are.

import ../contours { Area }
import ./box_tree { BoxTree }
import ./geometry { Bounds, Point, Rectangle, perpendicular, point }
import ./path { Path }

// The most entries that are spent on dividing long segments.
const spare_entries = 250_000.0

// Rounding moves a point by less than this share of the map's largest coordinate.
const rounding = 1e-14

// Segment `index` of line `line`.
pub data Segment { line: Int, index: Int, start: Point, end: Point }

pub type Lines { segments: BoxTree<Segment> }

// A long diagonal segment has bounds that cover most of the map, and every search would find it. So
// it's entered several times, for parts that are about as long as `search_size`.
pub fn Lines.new(paths: [Path], search_size: F64) -> Lines {
  part_length = max(search_size, paths.sum(path => path.length) / spare_entries)
  var entries = List<(Bounds, Segment)>()
  for line, path in paths {
    // A line of one point is still something to keep off.
    points = if path.points.size == 1 { path.points + path.points } else { path.points }
    for index in 0..points.size - 1 {
      segment = Segment { line, index, start: points[index], end: points[index + 1] }
      along = segment.end - segment.start
      parts = if along.length() > part_length { (along.length() / part_length).ceil() } else { 1.0 }
      for part in 0..(parts.to_int() else panic("no segment is longer than all the lines")) {
        from = segment.start + along * (F64(part) / parts)
        entries.push((Bounds.between(from, from + along / parts), segment))
      }
    }
  }

  Lines { segments: BoxTree.new(entries) }
}

pub fn Lines.touch(self, box: Rectangle, is_exempt: fn(Segment) -> Bool) -> Bool {
  @segments.any_near(box.bounds(), segment => {
    not is_exempt(segment) and box.touches_segment(segment.start, segment.end)
  })
}

// Where a ray crosses a segment, `range` from its origin.
pub data Crossing { line: Int, segment: Int, fraction: F64, range: F64 }

// A ray starts on a line. `direction` is a unit vector, and `reach` may be infinite.
pub data Ray { origin: Point, direction: Point, reach: F64 }

// Offers a ray's crossings to `pick`, nearest first, and returns its first answer. A crossing may
// be offered twice.
pub fn Lines.first_along<T: Owned>(self, ray: Ray, pick: fn(Crossing) -> T?) -> T? {
  whole = try @segments.bounds()
  margin = rounding * max(whole.low.max_abs_component(), whole.high.max_abs_component())
  @segments.first_by_range<T>(
    bounds => ray.least_range(bounds, margin),
    segment => ray.crossing(segment)?.range,
    segment => pick(try ray.crossing(segment)),
  )
}

// No crossing in the box is nearer than this. It's none if the ray misses by more than `margin`.
fn Ray.least_range(self, bounds: Bounds, margin: F64) -> F64? {
  (offset, half) = (bounds.center() - @origin, (bounds.high - bounds.low) / 2)
  across = perpendicular(@direction)
  if across.dot(offset).abs() > across.abs().dot(half) + margin { return none }

  (middle, depth) = (@direction.dot(offset), @direction.abs().dot(half) + margin)
  if middle + depth < 0.0 or middle - depth > @reach { none } else { middle - depth }
}

fn Ray.crossing(self, segment: Segment) -> Crossing? {
  (a, b) = (@direction.cross(segment.start - @origin), @direction.cross(segment.end - @origin))
  if a == b or min(a, b) > 0.0 or max(a, b) < 0.0 { return none }
  fraction = a / (a - b)
  range = @direction.dot(segment.start + (segment.end - segment.start) * fraction - @origin)
  if not 0.0 <= range <= @reach { return none }
  Crossing { line: segment.line, segment: segment.index, fraction, range }
}

pub type Areas { outlines: List<BoxTree<Edge>>, by_place: BoxTree<Int> }

data Edge { start: Point, end: Point }

pub fn Areas.new(areas: [Area]) -> Areas {
  outlines = areas.map(area => outline_of(area.corners))
  var entries = List<(Bounds, Int)>()
  for index, outline in outlines {
    if outline.bounds() is some(bounds) { entries.push((bounds, index)) }
  }

  Areas { outlines, by_place: BoxTree.new(entries) }
}

// A box that touches no edge of an area is all inside it or all outside, so its center says which.
pub fn Areas.touch(self, box: Rectangle) -> Bool {
  bounds = box.bounds()
  @by_place.any_near(bounds, index => {
    @outlines[index].any_near(bounds, edge => box.touches_segment(edge.start, edge.end))
      or surrounds(@outlines[index], box.center)
  })
}

fn outline_of(corners: [Point]) -> BoxTree<Edge> {
  BoxTree.new(List.filled_by(corners.size, index => {
    (start, end) = (corners[index], corners[(index + 1) % corners.size])
    (Bounds.between(start, end), Edge { start, end })
  }))
}

// Counts the edges that are crossed on the way out from a place, along the x axis.
fn surrounds(outline: BoxTree<Edge>, place: Point) -> Bool {
  var is_inside = false
  outline.each_near(Bounds { low: place, high: point(F64.infinity(), place.y) }, edge => {
    if (edge.start.y > place.y) == (edge.end.y > place.y) { return }
    along = edge.end - edge.start
    if (along.cross(place - edge.start) > 0.0) == (along.y > 0.0) { is_inside = not is_inside }
  })

  is_inside
}
