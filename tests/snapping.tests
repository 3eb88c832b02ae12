// Labels that are set level. Unless a test says otherwise, that's those within 5 degrees.

import contours { Label, Level, Line, Options, Point, Unlabeled, place }
import ./maps { at, level, one_each, three_forms }

const snapping = Options { ..one_each, snap_angle: 5.0 }

fn within(snap_angle: F64) -> Options { Options { ..snapping, snap_angle } }

fn line_to(x: F64, y: F64) -> Line { Line { value: 1.0, points: [at(0, 0), at(x, y)] } }

// A line that's 60 wide, and goes 3 down the screen.
fn sloping(value: F64, y: F64) -> Line { Line { value, points: [at(0, y), at(60, y + 3.0)] } }

fn only_label(line: Line, options: Options = snapping, size: Level = level(1)) -> Label {
  labels = place([line], [size], [], options).labels
  expect labels.size == 1
  labels[0]
}

// Minus zero doesn't count, since it would be printed with its sign.
fn is_level_at(label: Label, center: Point) -> Bool {
  label.angle.bits() == 0 and (label.center - center).length() < 1e-9
}

test "a snap angle that isn't from 0 to 10 is refused by name" {
  bad = each(-1.0, -1e-300, 10.000001, 10.5, F64.infinity(), -F64.infinity(), F64.nan())
  expect place([line_to(60, 3)], [level(1)], [], within(bad)) fails :bad_option("snap_angle")
  expect place([line_to(60, 3)], [level(1)], [], within(each(0.0, -0.0, 10.0))).labels.size == 1
}

test "a label on a line that slopes a little is level, and needs no allowance for bend" {
  y = each(3.0, -3.0, 0.0, -0.0)
  var line = line_to(60, y)
  if each(false, true) { line.points.reverse() }
  label = only_label(line, Options { ..snapping, max_bend: each(0.3, 0.0) })
  expect is_level_at(label, at(30, y / 2.0))
}

test "a label that's turned by exactly the limit is level, and any further it's left alone" {
  y = each(3.0, -3.0)
  var line = line_to(60, y)
  if each(false, true) { line.points.reverse() }
  turned = only_label(line, one_each)
  expect turned.angle.is_near(2.86 * y.sign(), 0.005)
  expect only_label(line, within(each(0.0, 2.0, turned.angle.abs().nextafter(0.0)))) == turned
  expect is_level_at(only_label(line, within(turned.angle.abs())), turned.center)
}

test "a steeper label is level only under a wider limit, and a nearly vertical one never is" {
  expect only_label(line_to(60, 6)).angle.is_near(5.71, 0.005)
  expect is_level_at(only_label(line_to(60, 6), within(10)), at(30, 3))
  expect only_label(line_to(3, 60), within(each(5.0, 10.0))).angle.is_near(87.14, 0.005)
}

test "level labels face uphill and make a ladder, whether they're major or minor" {
  is_major = each(false, true)
  levels = [level(1, is_major), level(2), level(3, is_major)]
  layout = place([sloping(1, 80), sloping(2, 40), sloping(3, 0)], levels, [], snapping)
  expect layout.labels.map(label => label.line) == [0, 1, 2] and layout.ladders == [[0, 1, 2]]
  expect layout.labels.all(label => label.angle == 0.0 and label.faces_uphill)
}

test "a level label may face downhill, and one that's upside down isn't straightened" {
  line = Line { value: 1.0, points: [at(60, 3), at(0, 0)], uphill: :left }
  upright = only_label(line)
  expect is_level_at(upright, at(30, 1.5)) and not upright.faces_uphill
  turned = only_label(line, Options { ..snapping, max_tilt: 180.0 })
  expect turned.angle.is_near(-177.14, 0.005) and turned.faces_uphill
}

test "a smaller form is set level" {
  label = only_label(line_to(40, 2), snapping, three_forms(1))
  expect label.form == 2 and is_level_at(label, at(20, 1))
}

test "repeats are set level" {
  options = Options { ..snapping, min_distance: 100.0 }
  labels = place([line_to(1000, 50)], [level(1)], [], options).labels
  expect labels.size >= 4
  expect labels.all(label => is_level_at(label, at(label.center.x, label.center.x / 20.0)))
}

test "a level label's gap reaches the padding past its ends, however the line slopes" {
  (padding, clearance, past_end) = each((0.0, 0.0, 0.0), (0.3, 0.15, 3.0), (0.0, 0.5, 5.0))
  options = Options { ..within(10), padding, clearance }
  layout = place([line_to(200, each(35.0, -35.0))], [level(1)], [], options)
  expect layout.lines[0].gaps is [[from, to]]
    and from.x.is_near(85.0 - past_end, 0.003)
    and to.x.is_near(115.0 + past_end, 0.003)
}

test "where only a turned label would fit, a smaller form is used, or else none" {
  lines = [sloping(1, 0), sloping(2, 7)]
  expect place(lines, [level(1)], [], within(0)).labels.size == 1
  expect place(lines, [level(1)], [], snapping).unlabeled[0]
    == Unlabeled { line: 0, reason: :no_room }
  expect place(lines, [three_forms(1)], [], snapping).labels is [label]
    and label.form == 1
    and is_level_at(label, at(30, 1.5))
}

test "level labels keep off each other, where turned ones would both have fitted" {
  // Their centers are 25 across and 12.5 up from each other, and each needs 33 by 13.
  lines = [sloping(1, 0), Line { value: 1.0, points: [at(25, -12.5), at(85, -9.5)] }]
  expect place(lines, [level(1)], [], within(0)).labels.size == 2
  expect place(lines, [level(1)], [], snapping).unlabeled is [Unlabeled { reason: :crowded, .. }]
}

// A short line with its middle at (0, y).
fn leaning(value: F64, y: F64, degrees: F64) -> Line {
  half = at(degrees.to_radians().cos(), degrees.to_radians().sin()) * 40.0
  Line { value, points: [at(0, y) - half, at(0, y) + half] }
}

test "a ladder's turns go by the angles that are returned" {
  (low, high, is_ladder_when_level) = each((4.0, 33.0, false), (-4.0, 28.0, true))
  lines = [leaning(1, 0, low), leaning(2, -50, high)]
  for snap_angle in [0.0, 5.0] {
    ladders = place(lines, [level(1), level(2)], [], within(snap_angle)).ladders
    expect (ladders == [[0, 1]]) == (is_ladder_when_level == (snap_angle == 5.0))
  }
}

test "a ladder of level labels climbs at right angles to its lines, as a turned one does" {
  lines = List.filled_by(5, row => {
    Line { value: F64(row), points: [at(0, -30.0 * F64(row)), at(400, 30.0 - 30.0 * F64(row))] }
  })

  levels = lines.map(line => level(line.value))
  (turned, snapped) = (place(lines, levels, [], within(0)), place(lines, levels, [], snapping))
  expect snapped.ladders == [[0, 1, 2, 3, 4]]
  expect snapped.labels == turned.labels.map(label => Label { ..label, angle: 0.0 })
}
