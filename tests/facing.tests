import contours {
  Area, Frame, Label, Layout, Level, Line, Options, Point, Side, Unlabeled, YAxis, place,
}
import ./maps { across, at, circle, heading, level, one_each, three_forms, turned, usual }

// The direction from a label's center to the top of its text.
fn top_of(label: Label, y_axis: YAxis = :down) -> Point {
  turn = label.angle.to_radians()
  at(-turn.sin(), turn.cos()) * if y_axis == :up { 1.0 } else { -1.0 }
}

fn either_way(take line: Line) -> Line {
  if each(false, true) { line.points.reverse() }
  line
}

const always_uphill = Options { min_distance: 60.0, max_tilt: 180.0 }

test "labels face a summit and turn from a pit, whichever way the lines and the y axis run" {
  (rise, y_axis) = (each(1.0, -1.0), each(YAxis.all))
  lines = [either_way(circle(rise, 80)), either_way(circle(0, 120))]
  layout = place(lines, [level(0), level(rise)], [], Options { ..always_uphill, y_axis })
  expect layout.labels.size >= 8
  for label in layout.labels {
    expect label.faces_uphill and top_of(label, y_axis).dot(label.center) * rise < 0.0
  }
}

test "a label that would be upside down reads upright instead" {
  // Values rise down the screen.
  lines = [either_way(across(1, 0)), across(2, 30)]
  upright = place(lines, [level(1)], [], usual).labels[0]
  expect upright.angle == 0.0 and not upright.faces_uphill
  flipped = place(lines, [level(1)], [], always_uphill).labels[0]
  expect flipped.angle.abs() == 180.0 and flipped.faces_uphill
}

test "a label leans a little past vertical to face uphill, but no further" {
  degrees = each(80.0, 95.0, 105.0, -95.0, -105.0)
  line = Line {
    value: 1.0,
    points: [at(0, 0), heading(degrees.to_radians()) * 100.0],
    uphill: :left,
  }

  label = place([line], [level(1)], [], usual).labels[0]
  expect label.faces_uphill == (degrees.abs() < 100.0)
  expect label.angle.is_near(
    if label.faces_uphill { degrees } else { degrees - 180.0 * degrees.sign() },
    1e-9,
  )
}

test "a ring's one label goes where it's both upright and facing uphill" {
  lines = [either_way(circle(2, 80)), circle(1, 120)]
  label = place(lines, [level(2)], [], Options { min_distance: 1000.0 }).labels[0]
  expect label.faces_uphill and label.angle.abs() < 10.0 and label.center.y > 75.0
}

test "a crater's inner ring takes its slope from the rim's outer one" {
  lines = [either_way(circle(2, 80)), either_way(circle(2, 120)), circle(1, 160)]
  layout = place(lines, [level(2)], [], always_uphill)
  expect layout.unlabeled.size == 1
  for label in layout.labels {
    expect label.faces_uphill and (top_of(label).dot(label.center) > 0.0) == (label.line == 0)
  }
}

test "a distant neighbor shows the slope, and with none the label is just upright" {
  line = either_way(across(1, 0))
  expect place([line, across(2, -1e6)], [level(1)], [], usual).labels[0].faces_uphill
  alone = place([line], [level(1)], [], always_uphill).labels[0]
  expect alone.angle == 0.0 and not alone.faces_uphill
}

test "the caller's side is believed over the neighbors" {
  lines = [Line { ..across(1, 0), uphill: :left }, across(2, 30)]
  label = place(lines, [level(1)], [], always_uphill).labels[0]
  expect label.angle == 0.0 and label.faces_uphill
}

test "a line that runs back along the x axis, or a hair off it, is labeled within the limit" {
  (y, max_tilt) = (each(0.0, -0.0, 1e-300, -1e-300, 1e-14, -1e-14), each(90.0, 180.0))
  line = Line { value: 1.0, points: [at(100, 0), at(0, y)], uphill: :left }
  label = place([line], [level(1)], [], Options { ..usual, max_tilt }).labels[0]
  expect label.faces_uphill == (max_tilt == 180.0)
  expect label.angle.abs() == if label.faces_uphill { 180.0 } else { 0.0 }
}

test "a line with higher ground on both sides is just upright, whichever way its neighbors face" {
  side = each(Side.all)
  lines = [
    across(1, 0),
    Line { ..across(2, -30), uphill: side },
    Line { ..across(2, 30), uphill: side },
  ]
  label = place(lines, [level(1)], [], always_uphill).labels[0]
  expect label.angle == 0.0 and not label.faces_uphill
}

test "lines of 32 equal segments face uphill and form a ladder" {
  lines = List.filled_by(3, row => Line {
    value: F64(row),
    points: List.filled_by(33, index => at(8.0 * F64(index), -30.0 * F64(row))),
  })

  layout = place(lines, [level(0), level(1), level(2)], [], Options { min_distance: 1000.0 })
  expect layout.labels.all(label => label.faces_uphill) and layout.ladders == [[0, 1, 2]]
}

// The same line, with each segment divided into equal parts and each point given `copies` times.
fn divided(line: Line, parts: Int, copies: Int) -> Line {
  var points: List<Point> = [line.points[0]]
  for index in 1..line.points.size {
    (start, end) = (line.points[index - 1], line.points[index])
    for part in 1..=parts {
      points.grow_by(copies, start + (end - start) * F64(part) / F64(parts))
    }
  }

  Line { ..line, points }
}

test "the slope is found however the lines are divided into segments" {
  // Each shape is drawn at two sizes, and the smaller one is higher.
  shape: List<Point> = each(
    [at(-4, 1), at(4, 1)],
    [at(-4, -2), at(2, 4)],
    [at(1, 1), at(-1, 1), at(-1, -1), at(1, -1), at(1, 1)],
    [at(2, 0), at(0, 2), at(-2, 0), at(0, -2), at(2, 0)],
  )

  lines = [(1.0, 64.0), (0.0, 96.0)].map(((value, size)) => {
    Line { value, points: shape.map(point => point * size) }
  })

  copies = each(1, 2)
  for parts in 1..=64 {
    layout = place(
      lines.map(line => divided(line, parts, copies)),
      [level(0), level(1)],
      [],
      Options { ..one_each, max_tilt: 180.0 },
    )

    expect layout.ladders == [[1, 0]]
    for label in layout.labels {
      expect label.faces_uphill and top_of(label).dot(label.center) < 0.0
    }
  }
}

test "a cone in a crater takes its slope from the rim, two rings away" {
  lines = [circle(2, 80), circle(2, 120), circle(2, 160), circle(1, 200)]
  layout = place(lines, [level(2)], [], always_uphill)
  expect layout.lines[0].gaps.size > 0 and layout.labels.all(label => label.faces_uphill)
}

test "every ring faces uphill, however the ground rises and falls toward the middle" {
  // Whether the ground rises across each ring, from the outermost in.
  rises = List.filled_by(6, _ => each(true, false))
  var lines = List<Line>(), ground = 0.5
  for ring, is_rising in rises {
    step = if is_rising { 1.0 } else { -1.0 }
    var line = circle(ground + step / 2.0, 280.0 - 40.0 * F64(ring))
    if ring % 3 == 0 { line.points.reverse() }
    lines.push(line)
    ground += step
  }

  // With only one value, nothing shows which way the ground goes.
  shows_slope = lines.any(line => line.value != lines[0].value)
  levels = List.filled_by(13, index => level(F64(index - 6)))
  layout = place(lines, levels, [], Options { ..always_uphill, min_distance: F64.infinity() })
  expect layout.unlabeled.is_empty()
  for label in layout.labels {
    expect label.faces_uphill == shows_slope
    if shows_slope {
      expect (top_of(label).dot(label.center) < 0.0) == rises[label.line]
    }
  }
}

// The one label of a line 1,600 long, whose only neighbor is a short, higher line up the screen.
fn below_a_summit(from: F64, to: F64) -> Label {
  lines = [across(1, 0, to: 1600), across(2, -40, from, to)]
  labels = place(lines, [level(1)], [], one_each).labels
  expect labels.size == 1
  labels[0]
}

test "a long line faces a small summit near its end" {
  label = below_a_summit(20, 130)
  expect label.angle == 0.0 and label.faces_uphill
}

test "a line looks for its uphill side from the middle of each sixteenth of it" {
  middle = 50.0 + 100.0 * F64(each(0..16))
  expect below_a_summit(middle - 1.0, middle + 1.0).faces_uphill
}

test "a small summit is missed where it's between two of the points that a line looks from" {
  (from, is_seen) = each((120.0, false), (70.0, true))
  lines = [across(1, 0, to: 3200), across(2, -40, from, from + 60.0)]
  expect place(lines, [level(1)], [], one_each).labels is [label]
    and label.angle == 0.0
    and label.faces_uphill == is_seen
}

// Whether there are `count` labels, all at one angle and with one mark, and they make one ladder.
fn is_one_ladder(layout: Layout, count: Int, angle: F64, faces_uphill: Bool) -> Bool {
  layout.labels.size == count
    and layout.ladders.map(ladder => ladder.size) == [count]
    and layout.labels.all(label => {
      (label.angle - angle).to_radians().cos() > 0.005.to_radians().cos()
        and label.faces_uphill == faces_uphill
    })
}

// Goes round a map that rises from its corner at (0, 0), and cuts `cut` off that corner's sides.
fn closed_along_the_edge(value: F64, cut: F64, width: F64 = 400.0, height: F64 = 200.0) -> Line {
  var points: List<Point> = [
    at(0, cut),
    at(cut, 0),
    at(width, 0),
    at(width, height),
    at(0, height),
    at(0, cut),
  ]
  points.dedup()
  Line { value, points }
}

test "rings that are closed along the map's edge show the slope, in any order" {
  (max_tilt, turn, angle) = each((100.0, 0.0, -45.0), (180.0, 0.0, 135.0), (100.0, 30.0, -15.0))
  upright = [(90.0, 0.0), (100.0, 80.0), (110.0, 120.0)].map(
    ((value, cut)) => closed_along_the_edge(value, cut)
  )
  rings = turned(upright, heading(turn.to_radians()))
  order = each([0, 1, 2], [0, 2, 1], [1, 0, 2], [1, 2, 0], [2, 0, 1], [2, 1, 0])
  options = Options { ..one_each, max_tilt }
  layout = place(order.map(ring => rings[ring]), [level(100), level(110)], [], options)
  expect is_one_ladder(layout, 2, angle, faces_uphill: max_tilt == 180.0)
}

test "a lone ring along the map's edge gets a label there, unless a frame keeps it off" {
  lines = [(1.0, at(0, 0), at(400, 200)), (2.0, at(150, 50), at(250, 150))].map(
    ((value, from, to)) => {
      Line { value, points: Area.rectangle(from, to).corners + [from] }
    }
  )

  expect place(lines, [level(1)], [], one_each).labels is [label]
    and label.center.y == 200.0
    and label.angle == 0.0
    and label.faces_uphill

  framed = Options { ..one_each, frame: Frame { from: at(0, 0), to: at(400, 200) } }
  expect place(lines, [level(1)], [], framed).unlabeled[0]
    == Unlabeled { line: 0, reason: :no_room }
}

// Which way the label of a line of value 1 at y = 0 faces uphill: 1 is toward larger y, -1 is
// toward smaller, and 0 is neither. The others have no level.
fn rise_among(others: [Line], sizes: Level = level(1)) -> Int {
  line: List<Line> = [either_way(across(1, 0))]
  lines = if each(false, true) { line + others } else { others.reversed() + line }
  label = place(lines, [sizes], [], Options { ..one_each, max_tilt: 180.0 }).labels[0]
  if not label.faces_uphill { 0 } else if top_of(label).y > 0.0 { 1 } else { -1 }
}

test "lines within a thousandth of a label's height say nothing, and hide what's behind them" {
  (height, share) = (each(10.0, 20.0), each(0.0, 0.99, 1.01))
  others = [across(2, 30), across(3, 30.0 + share * height / 1000.0), across(4, 35)]
  expect rise_among(others, Level { ..three_forms(1), height }) == Int(share > 1.0)
}

test "lines of one value that run together still show the slope" {
  expect rise_among([across(2, 30), across(2, 30)]) == 1
}

test "a line learns nothing where it runs with another, even from its other side" {
  // The last 60 of the line are by themselves.
  beside = across(each(0.0, 2.0), each(-0.009, 0.0, 0.009), to: 140)
  expect rise_among([beside, across(2, -30, to: 140), across(2, 30, from: 150)]) == 1
}

test "a ring that's nearly all along the edge of a large map still finds its slope" {
  rings = [(90.0, 0.0), (100.0, 80.0), (110.0, 120.0)].map(((value, cut)) => {
    either_way(closed_along_the_edge(value, cut, 4000, 3000))
  })

  layout = place(rings, [level(100), level(110)], [], Options { ..one_each, max_tilt: 180.0 })
  expect is_one_ladder(layout, 2, 135, faces_uphill: true)
}

test "a line far off across blank ground doesn't outweigh a near one" {
  lines = [across(100, 0), across(110, 20, 20, 180), across(120, 40, 40, 160), across(150, -5000)]
  (max_tilt, angle) = each((100.0, 0.0), (180.0, 180.0))
  layout = place(lines, [level(100), level(110), level(120)], [], Options { ..one_each, max_tilt })
  expect is_one_ladder(layout, 3, angle, faces_uphill: max_tilt == 180.0)
}

test "the nearer side wins, unless both are within four heights, and a far line alone is enough" {
  (rows, rise): (List<F64>, Int) = each(([20, -60], 1), ([20, -30], 0), ([5000], 1))
  expect rise_among(rows.map(y => across(2, y))) == rise
}

test "a far line doesn't outweigh a near one of the line's own value, across a ridge" {
  lines = [across(1, 0), across(1, 20, 20, 180), across(0, 40, 40, 160), across(2, -5000)]
  layout = place(lines.map(line => either_way(line)), [level(1)], [], Options {
    ..one_each,
    max_tilt: 180.0,
  })

  expect layout.labels.all(label => label.faces_uphill)
  expect layout.labels.map(label => top_of(label).y.round()) == [1.0, -1.0]
}

test "an isotherm that's given as an area leaves the isobars' slope alone, and its bend free" {
  points: List<Point> = each([at(0, 10), at(200, 20)], [at(0, -30), at(100, 30), at(200, -30)])
  isotherm = Area { corners: points + points.reversed() }
  lines = [across(1000, 0), across(1004, 60)]
  layout = place(lines, [level(1000), level(1004)], [isotherm], one_each)
  expect is_one_ladder(layout, 2, 0, faces_uphill: false)
  if points.size == 3 { expect layout.labels[0].center == at(100, 0) }
}
