// The rules of NOTES.md, checked the slow way on a finished layout. This sees only what a caller
// does, and shares no geometry with the package.

import contours { Area, Form, Label, Layout, Level, Line, Options, Point }
import ./maps { Job, at, one_each, run }

// Lays out a map that has no areas, and expects every rule to hold.
pub fn checked(lines: [Line], levels: [Level], options: Options = one_each) -> Layout {
  job = Job { lines, levels, avoid: [], options }
  layout = run(job)
  expect faults(job, layout) == []
  layout
}

// Returns a description of each rule that's broken.
pub fn faults(job: Job, layout: Layout) -> List<Text> {
  var found = List<Text>()
  for index, label in layout.labels {
    if label_fault(job, layout, index) is some(fault) { found.push("label {index} {fault}") }
    if index > 0 and layout.labels[index - 1].line > label.line {
      found.push("labels out of order")
    }
  }

  for index, ladder in layout.ladders {
    rungs = ladder.map(position => layout.labels[position])
    if ladder_fault(job, rungs) is some(fault) { found.push("ladder {index} {fault}") }
  }

  in_ladders = layout.ladders.flat_map(ladder => ladder)
  if Set.of(in_ladders).size < in_ladders.size { found.push("a label is in two ladders") }

  if layout.lines.size != job.lines.size { return found + ["a line is missing"] }
  for index in 0..job.lines.size {
    if line_fault(job, layout, index) is some(fault) { found.push("line {index} {fault}") }
  }

  found
}

// The size that a label is drawn in.
pub fn size_of(job: Job, label: Label) -> Form {
  level = job.levels[label.level]
  sizes = [Form { width: level.width, height: level.height }] + level.smaller_forms
  sizes[label.form]
}

fn label_fault(job: Job, layout: Layout, index: Int) -> Text? {
  label = layout.labels[index]
  level = job.levels[label.level]
  if label.value != job.lines[label.line].value or label.value != level.value {
    return "has the wrong value"
  }

  size = size_of(job, label)
  gaps = layout.lines[label.line].gaps
  gap = gaps.get(layout.labels[..index].count(other => other.line == label.line))
    else return "has no gap"
  if distance_to_line(label.center, gap) > 1e-6 * size.height { return "is off its line" }
  if label.angle.abs() > job.options.max_tilt { return "is upside down" }
  if label.angle.abs() > 90.0 and not label.faces_uphill { return "isn't upright" }

  box = outline(label, size, job.options.clearance * size.height)
  for line, given in job.lines {
    drawn = if line == label.line { layout.lines[line].pieces } else { [given.points] }
    if drawn.any(points => meets(box, points)) { return "touches line {line}" }
  }

  for other in layout.labels[..index] {
    other_box = outline(other, size_of(job, other), 0.0)
    if overlaps(box, other_box) { return "touches another label" }
    if are_jammed(job, layout, label, other) { return "crowds another repeat" }
  }

  for area in job.avoid {
    if overlaps(box, area.corners + area.corners.first_items(1)) { return "touches an area" }
  }

  if job.options.frame is some(frame) {
    edge = Area.rectangle(frame.from, frame.to).corners + [frame.from]
    if not box.all(corner => is_inside(corner, edge)) { return "leaves the frame" }
  }

  gap_fault(label, size, gap, job.options)
}

// Whichever of two repeats came second kept its distance, unless they were placed as one ladder. A
// split hides that from a caller, so this judges only those that can't have been.
fn are_jammed(job: Job, layout: Layout, a: Label, b: Label) -> Bool {
  (a.value == b.value or job.options.ladder_reach == 0.0)
    and [a, b].all(label => layout.lines[label.line].gaps.size > 1)
    and [a, b].any(label => is_repeat(layout, label))
    and is_in_room_of(job, a, b)
    and is_in_room_of(job, b, a)
}

// Whether a label's line has another that's as large.
pub fn is_repeat(layout: Layout, label: Label) -> Bool {
  layout.labels.count(other => other.line == label.line and other.form <= label.form) > 1
}

// Whether `other` is within four of a label's heights of its ends, or two of its sides.
fn is_in_room_of(job: Job, label: Label, other: Label) -> Bool {
  size = size_of(job, label)
  room = Form { width: size.width + 8.0 * size.height, height: 5.0 * size.height }
  overlaps(outline(label, room, 0.0), outline(other, size_of(job, other), 0.0))
}

// The package adds a few ten-thousandths of a label's height to each margin, against rounding.
fn gap_fault(label: Label, size: Form, gap: [Point], options: Options) -> Text? {
  reading = at(label.angle.to_radians().cos(), label.angle.to_radians().sin())
  ends = [gap[0], gap[gap.size - 1]].map(end => reading.dot(end - label.center))
  padding = max(options.padding, options.clearance)
  for reach in [-min(ends[0], ends[1]), max(ends[0], ends[1])] {
    past_end = (reach - size.width / 2.0) / size.height
    if not padding - 1e-6 <= past_end <= padding + 3e-4 { return "has the wrong padding" }
  }

  most_stray = (options.max_bend + 3e-4) * size.height
  if options.snap_angle > 0.0 and label.angle.abs() <= options.snap_angle {
    return level_fault(label, size, gap, options, most_stray)
  }

  if gap.any(point => reading.cross(point - label.center).abs() > most_stray) {
    return "is on a bend"
  }

  ways = ways_at(label.center, gap, ends[0].abs())
  if ways.any(way => reading.cross(way).abs() < 1e-5) { none } else { "isn't along its line" }
}

// A level label's bend is judged along the way that its line runs, as far as a turned label's gap
// would have reached.
fn level_fault(label: Label, size: Form, gap: [Point], options: Options, most_stray: F64) -> Text? {
  if label.angle.bits() != 0 { return "is nearly level" }

  reach = (gap[0].x - label.center.x).abs()
  ways = ways_at(label.center, gap, reach)
    .filter(way => way.y.abs() <= options.snap_angle.to_radians().sin() + 1e-5)
  if ways.is_empty() { return "is level on a steep line" }

  is_straight = ways.any(way => {
    local = gap.map(point => at(way.dot(point - label.center), way.cross(point - label.center)))
    around_center(at(0, 0), local, reach).any(((behind, ahead)) => {
      max(stray_within(behind, reach), stray_within(ahead, reach)) <= most_stray
    })
  })

  if not is_straight { return "is on a bend" }
  tallest = (0.5 + options.clearance + 3e-4) * size.height + reach * (ways[0].y / ways[0].x).abs()
  if gap.all(point => (point.y - label.center.y).abs() <= tallest) { none } else { "hides a turn" }
}

// The furthest that a line gets from the x axis, until it's `reach` from the y axis.
fn stray_within(line: [Point], reach: F64) -> F64 {
  var stray = 0.0
  for index in 1..line.size {
    (a, b) = (line[index - 1], line[index])
    if b.x.abs() > reach {
      return max(stray, (a.y + (b.y - a.y) * ((reach * b.x.sign() - a.x) / (b.x - a.x))).abs())
    }

    stray = max(stray, b.y.abs())
  }

  stray
}

// The way that a gap runs, between the points that are `reach` along it on each side of a center.
fn ways_at(center: Point, gap: [Point], reach: F64) -> List<Point> {
  around_center(center, gap, reach)
    .filter_map(((behind, ahead)) => { (walk(ahead, reach) - walk(behind, reach)).normalize() })
}

// A gap's two halves, each starting at the center, for each time that it passes there.
fn around_center(center: Point, gap: [Point], reach: F64) -> List<(List<Point>, List<Point>)> {
  var halves = List<(List<Point>, List<Point>)>()
  for index in 1..gap.size {
    if distance_to_line(center, gap[index - 1..=index]) <= 1e-6 * reach {
      halves.push(([center] + gap[..index].reversed(), [center] + gap[index..]))
    }
  }

  halves
}

// The point that's some way along a line, or else its last.
fn walk(line: [Point], distance: F64) -> Point {
  var left = distance
  for index in 1..line.size {
    along = line[index] - line[index - 1]
    if left < along.length() { return line[index - 1] + along * (left / along.length()) }
    left -= along.length()
  }

  line[line.size - 1]
}

fn ladder_fault(job: Job, rungs: [Label]) -> Text? {
  if rungs.size < 2 { return "is too short" }
  for index in 1..rungs.size {
    (low, high) = (rungs[index - 1], rungs[index])
    if low.value >= high.value { return "doesn't climb" }

    step = length([low.center, high.center])
    reaches = [low, high].map(label => job.options.ladder_reach * size_of(job, label).height)
    if reaches.all(reach => step > reach) { return "steps too far" }
    if [-360.0, 0.0, 360.0].all(lap => (high.angle - low.angle + lap).abs() > 30.0) {
      return "turns too far"
    }
  }

  none
}

fn line_fault(job: Job, layout: Layout, index: Int) -> Text? {
  (given, cut) = (job.lines[index].points, layout.lines[index])
  count = layout.labels.count(label => label.line == index)
  if layout.unlabeled.count(each => each.line == index) != Int(count == 0) {
    return "is listed wrongly"
  }

  if cut.gaps.size != count { return "has a gap with no label" }
  if count == 0 {
    return if cut.pieces == [given] { none } else { "was changed" }
  }

  is_ring = given.first() == given.last()
  if cut.pieces.size != count + Int(not is_ring) { return "has the wrong number of pieces" }
  between_gaps = if not is_ring {
    cut.pieces[1..count]
  } else if count > 1 {
    cut.pieces[..]
  } else {
    cut.pieces[..0]
  }

  if between_gaps.any(piece => length(piece) < job.options.min_distance) {
    return "repeats too soon"
  }

  if job.levels.all(level => level.value != job.lines[index].value) {
    return "has a label but no level"
  }

  heights =
    layout.labels.filter(label => label.line == index).map(label => size_of(job, label).height)
  stubs = [length(cut.pieces[0]), length(cut.pieces[cut.pieces.size - 1])]
  if not is_ring and (min(stubs[0] / heights[0], stubs[1] / heights[count - 1]) < 1.0 - 1e-6) {
    return "is labeled too near its end"
  }

  ends_meet = length([given[0], given[given.size - 1]]) * 1e6 <= length(given)
  if not is_ring and ends_meet and count > 1 and stubs[0] + stubs[1] < job.options.min_distance {
    return "repeats too soon round its seam"
  }

  var chain = List<List<Point>>()
  if not is_ring { chain.push(cut.pieces[0]) }
  for position, gap in cut.gaps {
    chain.push(gap)
    chain.push(cut.pieces[position + Int(not is_ring)])
  }

  if is_same_line(chain, given, is_ring) { none } else { "isn't made up by its pieces and gaps" }
}

// The stretches have to join up, and pass through just the given points. If they're also no longer
// than the line, each cut is on the line and none doubles back.
fn is_same_line(chain: [List<Point>], given: [Point], is_ring: Bool) -> Bool {
  for index in 1..chain.size {
    if chain[index - 1].last() != chain[index].first() { return false }
  }

  if not chain.sum(stretch => length(stretch)).is_near(length(given), 1e-9 * length(given)) {
    return false
  }

  (start, end) = (chain[0][0], chain[chain.size - 1].last() else return false)
  inner = chain.flat_map(stretch => copy stretch[1..stretch.size - 1])
  if not is_ring { return [start] + inner + [end] == given }
  for turn in 0..inner.size {
    if inner[turn..] + inner[..turn] == given[1..] { return start == end }
  }

  false
}

// The corners of a label with a margin, and the first of them again.
fn outline(label: Label, size: Form, margin: F64) -> List<Point> {
  (cos, sin) = (label.angle.to_radians().cos(), label.angle.to_radians().sin())
  along = at(cos, sin) * (size.width / 2.0 + margin)
  up = at(-sin, cos) * (size.height / 2.0 + margin)
  [along + up, along - up, -along - up, up - along, along + up].map(offset => label.center + offset)
}

fn overlaps(box: [Point], polygon: [Point]) -> Bool {
  meets(box, polygon) or is_inside(box[0], polygon)
}

// Whether a line has a point in a box, or crosses one of its sides.
fn meets(box: [Point], line: [Point]) -> Bool {
  radius = length(box) / 4.0
  if distance_to_line((box[0] + box[2]) / 2, line) > radius { return false }
  if line.any(point => is_inside(point, box)) { return true }
  for index in 1..line.size {
    for side in 1..box.size {
      (a, b, c, d) = (line[index - 1], line[index], box[side - 1], box[side])
      if is_left(a, b, c) != is_left(a, b, d) and is_left(c, d, a) != is_left(c, d, b) {
        return true
      }
    }
  }

  false
}

fn is_left(from: Point, to: Point, point: Point) -> Bool { (to - from).cross(point - from) > 0.0 }

// By the even-odd rule, going out along the y axis. The polygon ends with its first corner.
fn is_inside(point: Point, polygon: [Point]) -> Bool {
  var crossings = 0
  for index in 1..polygon.size {
    (a, b) = (polygon[index - 1], polygon[index])
    if (a.x <= point.x) == (b.x <= point.x) { continue }
    if a.y + (b.y - a.y) * ((point.x - a.x) / (b.x - a.x)) > point.y { crossings += 1 }
  }

  crossings % 2 == 1
}

fn distance_to_line(point: Point, line: [Point]) -> F64 {
  var nearest = F64.infinity()
  for index, end in line {
    start = line[max(index - 1, 0)]
    along = end - start
    share = if start == end { 0.0 } else { (point - start).dot(along) / along.dot(along) }
    nearest = min(nearest, (start + along * share.clamp(0.0, 1.0) - point).length())
  }

  nearest
}

pub fn length(line: [Point]) -> F64 {
  var total = 0.0
  for index in 1..line.size { total += (line[index] - line[index - 1]).length() }
  total
}
