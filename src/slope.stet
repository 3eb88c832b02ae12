// Works out which side of each line is uphill, from the values of its neighbors.

import ../contours { Side, YAxis }
import ./geometry { Point, Rectangle, perpendicular }
import ./obstacles { Lines, Ray }
import ./path { Path, Position }

// Each line looks to both sides from this many points. One view can mislead, as where it leaves the
// map or passes the loose end of a line, so they vote.
const viewpoints = 16

// A viewpoint keeps this share of its segment from each end. From a vertex, the first thing in view
// would be the line's own next segment.
const end_margin = 0.01

// Lines run together where they're within this share of a label's height.
const together = 1e-3

// A view counts fully within this many label heights, and beyond that by the inverse square of its
// length, since a long one may have crossed ground that has no data.
const near = 4.0

// Two sides balance if they differ by no more than this share of their sum.
const rounding = 1e-9

// The parts of a chart that show the slope. They're borrowed, so that the uphill sides can be found
// before the chart that holds them is made.
pub data Ground { paths: [Path], values: [F64], lines: read Lines, y_axis: YAxis }

// Looking to `side` of a line, the first thing in view is line `seen`, which shows its `seen_side`.
data View { side: Side, seen: Int, seen_side: Side, weight: F64 }

// The side that a line's views favor, and by what weight.
data Verdict { side: Side, lead: F64 }

// Returns a side for each line, or none where there's no telling or no label to turn. `given` has
// the caller's sides, which are kept. `heights` has that of each line's full-size label, if it has
// a level.
pub fn find_uphill_sides(ground: Ground, given: [Side?], heights: [F64?]) -> List<Side?> {
  views = List.filled_by(ground.paths.size, line => {
    if given[line] is none and heights[line] is some(height) {
      views_from(ground, line, height)
    } else {
      []
    }
  })

  by_value = List.filled_by(views.size, line => {
    given[line].map(side => Verdict { side, lead: F64.infinity() })
      else count_votes(ground, line, views[line], _ => none)
  })

  // A twin is a neighbor of the same value. It counts here only if it's surer of its side, so that
  // a line that's misled by a far one is put right by its twin, and doesn't mislead the twin.
  var sides = List.filled_by(views.size, line => {
    verdict =
      count_votes(ground, line, views[line], twin => if_surer(by_value[twin], by_value[line]))
    given[line] else verdict?.side
  })

  spread_to_twins(ground, views, edit sides)
  sides
}

fn if_surer(verdict: Verdict?, than: Verdict?) -> Side? {
  if verdict is some(each) and each.lead > (than?.lead else 0.0) { each.side } else { none }
}

// A ring inside another of the same value, as in a crater, sees no other value. It takes its side
// from that twin, and passes it on to any ring inside it.
fn spread_to_twins(ground: Ground, views: [List<View>], edit sides: List<Side?>) {
  var undecided = List<Int>(), seen_by = List.filled(views.size, List<Int>())
  for line, side in sides {
    if side is not none { continue }
    undecided.push(line)
    for view in views[line] { seen_by[view.seen].push(line) }
  }

  // A line votes again only when one that it sees has just been decided.
  while not undecided.is_empty() {
    decided = undecided.filter_map(line => {
      count_votes(ground, line, views[line], twin => sides[twin])
        .map(verdict => (line, verdict.side))
    })

    for (line, side) in decided { sides[line] = side }
    undecided = Set.of(decided.flat_map(((line, _)) => seen_by[line]))
      .keys()
      .filter(line => sides[line] is none)
  }
}

// Returns the direction that's to one side of `heading`, as seen on the page.
pub fn Ground.toward(self, side: Side, heading: Point) -> Point {
  if (side == :left) == (@y_axis == :up) { perpendicular(heading) } else { -perpendicular(heading) }
}

fn opposite(side: Side) -> Side {
  if side == :left { :right } else { :left }
}

// `side_of` gives the uphill side of each twin that's to count.
fn vote(ground: Ground, line: Int, view: View, side_of: fn(Int) -> Side?) -> Side? {
  (own, seen) = (ground.values[line], ground.values[view.seen])

  // The ground between two lines of one value is uphill from both, or downhill from both.
  is_uphill = if seen == own { (try side_of(view.seen)) == view.seen_side } else { seen > own }
  if is_uphill { view.side } else { opposite(view.side) }
}

// Returns none if the two sides balance.
fn count_votes(ground: Ground, line: Int, views: [View], side_of: fn(Int) -> Side?) -> Verdict? {
  var left = 0.0, right = 0.0
  for view in views {
    side = vote(ground, line, view, side_of) else continue
    if side == :left { left += view.weight } else { right += view.weight }
  }

  lead = (left - right).abs()
  if lead <= rounding * (left + right) { return none }
  Verdict { side: if left > right { :left } else { :right }, lead }
}

fn views_from(ground: Ground, line: Int, height: F64) -> List<View> {
  path = ground.paths[line]
  var views = List<View>()
  for position in viewpoints_on(ground, line, height) {
    heading = path.along(position.segment).normalize() else continue
    for side in Side.all {
      direction = ground.toward(side, heading)
      ray = Ray { origin: position.point, direction, reach: F64.infinity() }
      hit = ground.lines.first_along(ray, crossing => {
        if crossing.line == line and crossing.segment == position.segment {
          none
        } else {
          some(crossing)
        }
      }) else continue

      seen = ground.paths[hit.line]
      if runs_together(ground, hit.line, seen.on_segment(hit.segment, hit.fraction), height) {
        continue
      }

      left_of_seen = ground.toward(:left, seen.along(hit.segment))
      seen_side: Side = if left_of_seen.dot(direction) < 0.0 { :left } else { :right }
      weight = if hit.range <= near * height { 1.0 } else { (near * height / hit.range).powi(2) }
      views.push(View { side, seen: hit.line, seen_side, weight })
    }
  }

  views
}

// Spreads the viewpoints over the parts of a line that don't run with another. A ring that's closed
// along the edge of a large map may have very little of those, so they're searched for.
fn viewpoints_on(ground: Ground, line: Int, height: F64) -> List<Position> {
  path = ground.paths[line]
  even = evenly_along(path, viewpoints)
  if not even.any(position => runs_together(ground, line, position, height)) { return even }

  heights =
    (path.length / height).to_int() else panic("a label is at least a billionth of its line")
  apart = evenly_along(path, max(heights, viewpoints))
    .filter(position => not runs_together(ground, line, position, height))
  count = min(apart.size, viewpoints)
  List.filled_by(count, index => apart[(2 * index + 1) * apart.size / (2 * count)])
}

// The middle of each of `count` equal parts of a path.
fn evenly_along(path: Path, count: Int) -> List<Position> {
  List
    .filled_by(count, index => path.length * (F64(index) + 0.5) / F64(count))
    .filter_map(distance => {
      even = try path.at(distance)
      path.on_segment(even.segment, even.fraction.clamp(end_margin, 1.0 - end_margin))
    })
}

// Whether a line of another value runs with a line at some position, as where contours are closed
// along the map's edge. Chance decides which of those is in front, so they say nothing of the
// slope. `height` is that of the full-size label of the line that's looking.
pub fn runs_together(ground: Ground, line: Int, position: Position, height: F64) -> Bool {
  axis = ground.paths[line].along(position.segment).normalize() else return false
  reach = together * height
  around = Rectangle { center: position.point, axis, half_width: reach, half_height: reach }
  ground.lines.touch(around, segment => ground.values[segment.line] == ground.values[line])
}
