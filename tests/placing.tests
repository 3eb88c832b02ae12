import contours { Label, Level, Line, Options, Unlabeled, place }
import ./maps { across, at, circle, level, one_each, usual, walls }

test "a short line gets one label in its middle, and is cut open beneath it" {
  layout = place([across(5, 0, to: 144)], [level(4), level(5)], [], usual)
  expect layout.labels.size == 1 and layout.unlabeled.is_empty()
  expect layout.labels[0] is Label { line: 0, level: 1, .. }
  expect layout.labels[0].center == at(72, 0) and layout.labels[0].angle == 0.0
  expect layout.labels[0].value == 5.0
  expect layout.lines[0].pieces == [[at(0, 0), at(54, 0)], [at(90, 0), at(144, 0)]]
  expect layout.lines[0].gaps == [[at(54, 0), at(90, 0)]]
}

test "a gap reaches past each end of its label by the padding, or the clearance if that's more" {
  (padding, clearance, past_end) =
    each((0.0, 0.0, 0.0), (0.1, 0.0, 0.1), (2.0, 0.15, 2.0), (0.1, 0.5, 0.5))

  height = each(10.0, 4.0)
  options = Options { ..one_each, padding, clearance }
  layout = place([across(1, 0)], [Level { ..level(1), height }], [], options)
  half_gap = 15.0 + past_end * height
  expect layout.lines[0].gaps is [[from, to]]
    and from.x.is_near(100.0 - half_gap, 0.003)
    and to.x.is_near(100.0 + half_gap, 0.003)
}

test "a line needs room for the padding too" {
  (to, labels) = each((90.1, 1), (89.9, 0))
  layout = place([across(1, 0, to: to)], [level(1)], [], Options { ..usual, padding: 2.0 })
  expect layout.labels.size == labels
}

test "a label goes on the straight stretch of a ragged line" {
  var points = List.filled_by(40, index => at(F64(index) * 10.0, F64(index % 2) * 12.0))
  points.push(at(440, 12))
  points.push(at(440, 30))
  layout = place([Line { value: 1.0, points }], [level(1)], [], usual)
  expect layout.labels.size == 1 and 405.0 < layout.labels[0].center.x < 425.0
}

test "a line that winds for over twice the straight distance has no room, even within max_bend" {
  (count, step, has_room) = each((600, 0.5, false), (300, 1.0, true))
  points = List.filled_by(count + 1, index => at(step * F64(index), F64(index % 2)))
  layout = place([Line { value: 1, points }], [level(1)], [], one_each)
  expect layout.labels.size == Int(has_room)
  expect layout.unlabeled == if has_room { [] } else { [Unlabeled { line: 0, reason: :no_room }] }
}

test "a line that's given twice has no room" {
  layout = place([across(1, 0), across(1, 0)], [level(1)], [], one_each)
  expect layout.unlabeled == [0, 1].map(line => Unlabeled { line, reason: :no_room })
}

test "a long line is labeled again and again, unless the minimum distance is infinite" {
  lines = [across(1, 700, to: 4000), circle(1, 640)]
  layout = place(lines, [level(1)], [], usual)
  expect layout.lines.all(line => 14 <= line.gaps.size <= 22)
  single = place(lines, [level(1)], [], one_each)
  expect single.labels.map(label => label.line) == [0, 1]
}

test "each unlabeled line is listed with its reason, and comes back whole" {
  lines = [
    across(1, 0, to: 60),
    across(1, 8, to: 60),
    across(2, 100),
    across(1, 200, to: 40),
    across(1, 300),
    Line { value: 1.0, points: [] },
    Line { value: 1.0, points: [at(0, 400)] },
  ]

  layout = place(lines, [level(1)], walls(300, [(-9, 209)], reach: 50), usual)
  expect layout.labels.size == 1 and layout.labels[0].line <= 1
  expect layout.unlabeled == [
    Unlabeled { line: 1 - layout.labels[0].line, reason: :crowded },
    Unlabeled { line: 2, reason: :no_level },
    Unlabeled { line: 3, reason: :no_room },
    Unlabeled { line: 4, reason: :no_room },
    Unlabeled { line: 5, reason: :no_room },
    Unlabeled { line: 6, reason: :no_room },
  ]

  for each in layout.unlabeled {
    expect layout.lines[each.line].pieces == [lines[each.line].points]
  }
}

test "an empty map has an empty layout" {
  layout = place([], [], [], usual)
  expect layout.labels.is_empty() and layout.lines.is_empty() and layout.unlabeled.is_empty()
}

test "a line at minus zero has the level of zero" {
  expect place([across(-0.0, 0)], [level(0)], [], usual).labels.size == 1
}

test "a line whose value is a rounding error off a level's has no level" {
  layout = place([across(0.30000000000000004, 0)], [level(0.3)], [], Options { ..one_each })

  expect layout.unlabeled == [Unlabeled { line: 0, reason: :no_level }]
}

test "bad input is refused" {
  expect place([across(1, F64.nan())], [level(1)], [], usual) fails :bad_line(0)
}
