import contours { Area, Layout, Level, Line, Options, Point, Unlabeled, place }
import ./maps { across, at, circle, heading, level, one_each, turned, walls }

// Lines with the values 0, 1, 2 and so on, rising up the screen. Each starts and ends further along
// than the last, so that their middles don't line up.
fn staggered(count: Int, spacing: F64) -> List<Line> {
  List.filled_by(count, row => {
    across(F64(row), -spacing * F64(row), from: 7.0 * F64(row), to: 400.0 + 7.0 * F64(row))
  })
}

fn levels(count: Int) -> List<Level> { List.filled_by(count, value => level(F64(value))) }

fn ladder_values(layout: Layout) -> List<List<F64>> {
  layout.ladders.map(ladder => ladder.map(index => layout.labels[index].value))
}

fn is_one_column(layout: Layout) -> Bool {
  layout.labels.all(label => label.center.x.is_near(layout.labels[0].center.x, 1e-6))
}

test "labels line up across a whole slope, whatever order the lines come in" {
  var lines = staggered(30, 20.0)
  if each(false, true) { lines.reverse() }
  layout = place(lines, levels(30), [], one_each)
  expect ladder_values(layout) == [List.filled_by(30, value => F64(value))]
  expect is_one_column(layout)
}

test "ladders run out from a summit like spokes" {
  lines = List.filled_by(5, ring => circle(F64(4 - ring), 150.0 + 20.0 * F64(ring)))
  layout = place(lines, levels(5), [], Options { min_distance: 200.0 })
  expect layout.ladders.count(ladder => ladder.size == 5) >= 3
  for ladder in layout.ladders {
    spoke = layout.labels[ladder[0]].center.normalize_or_zero()
    expect ladder.all(index => spoke.cross(layout.labels[index].center).abs() < 2.0)
  }
}

test "a ladder goes where every rung has room" {
  avoid = walls(-40, [(0, 340)], reach: 5)
  layout = place(staggered(5, 20.0), levels(5), avoid, one_each)
  expect ladder_values(layout) == [[0.0, 1.0, 2.0, 3.0, 4.0]] and layout.labels[0].center.x > 350.0
}

test "a ladder steps over lines that have no level" {
  layout = place(staggered(9, 15.0), [level(0), level(4), level(8)], [], one_each)
  expect ladder_values(layout) == [[0.0, 4.0, 8.0]] and is_one_column(layout)
}

test "on close lines a ladder skips rungs, but not the major ones" {
  var all = levels(8)
  for value in [0, 3, 6] { all[value].is_major = true }
  layout = place(staggered(8, 9.0), all, [], one_each)
  expect ladder_values(layout).has([0.0, 3.0, 6.0]) and layout.unlabeled.is_empty()
}

test "a ladder ends at a ridge" {
  lines = List.filled_by(6, row => across(F64(min(row, 5 - row)), 20.0 * F64(row), to: 600))
  expect ladder_values(place(lines, levels(3), [], one_each)) == [[0.0, 1.0, 2.0], [0.0, 1.0, 2.0]]
}

test "a ladder steps over a cliff where lines run together, whatever order they come in" {
  rows = [(0.0, 0.0), (1.0, -20.0), (2.0, -40.0), (3.0, -40.0), (4.0, -60.0), (5.0, -80.0)]
  var lines = rows.map(((value, y)) => across(value, y))
  if each(false, true) { lines.reverse() }

  // The line at the foot of the cliff may be a hair behind the one at its top.
  hair = each(0.0, -0.009)
  for edit line in lines {
    if line.value == 2.0 { line = across(2, -40.0 + hair) }
  }

  expect ladder_values(place(lines, levels(6), [], one_each)) == [[0.0, 1.0, 4.0, 5.0]]
}

test "a ladder takes no step longer than its reach" {
  expect place(staggered(3, 99.0), levels(3), [], one_each).ladders.size == 1
  expect place(staggered(3, 101.0), levels(3), [], one_each).ladders.is_empty()
  none_wanted = place(staggered(3, 20.0), levels(3), [], Options { ..one_each, ladder_reach: 0.0 })
  expect none_wanted.ladders.is_empty() and none_wanted.labels.size == 3
}

// Short lines with the values 1, 2, 3 and so on, which only have room at their middles.
fn rows(ys: [F64]) -> List<Line> {
  List.filled_by(ys.size, row => across(F64(row + 1), ys[row], to: 60))
}

fn levels_for(lines: [Line], majors: [F64]) -> List<Level> {
  lines.map(line => level(line.value, is_major: majors.has(line.value)))
}

fn is_only_crowded(layout: Layout, line: Int) -> Bool {
  layout.unlabeled == [Unlabeled { line, reason: :crowded }]
}

test "a major label that takes a minor one's place is in the ladder only if it's within reach" {
  (ys, ladder_reach, is_within) = each(
    ([0.0, 95.0, 104.0], 10.0, false),
    ([0.0, 85.0, 94.0], 10.0, true),
    ([0.0, 91.0, 100.0], 10.0, true),
    ([0.0, 28.0, 37.0], 3.0, false),
  )

  lines = rows(ys)
  layout = place(lines, levels_for(lines, [1, 3]), [], Options { ..one_each, ladder_reach })
  expect is_only_crowded(layout, 1)
  expect ladder_values(layout) == if is_within { [[1.0, 3.0]] } else { [] }
}

test "a major label that takes a minor one's place isn't in the ladder if it turns too far" {
  lines = [
    across(1, 0, to: 60),
    Line { value: 2, points: [at(2, 28), at(58, 52)] },
    Line { value: 3, points: [at(1, 36), at(47, 72)] },
  ]

  layout = place(lines, levels_for(lines, [1, 3]), [], one_each)
  expect is_only_crowded(layout, 1)
  expect layout.labels.map(label => label.angle.round()) == [0.0, 38.0]
  expect layout.ladders == []
}

test "the labels on each side of a long step are ladders of their own" {
  lines = rows([0, 20, 115, 124, 144])
  layout = place(lines, levels_for(lines, [1, 4]), [], one_each)
  expect is_only_crowded(layout, 2)
  expect ladder_values(layout) == [[1.0, 2.0], [4.0, 5.0]]
}

test "a ladder steps over a line whose label would turn too far" {
  lines = [
    across(1, 0, to: 60),
    Line { value: 2, points: [at(5, 15), at(55, 65)] },
    across(3, 80, to: 60),
  ]

  layout = place(lines, levels_for(lines, [1]), [], one_each)
  expect layout.unlabeled.is_empty() and ladder_values(layout) == [[1.0, 3.0]]
}

test "a step is measured between the labels, and not between their lines" {
  (from, ladders) = each((0.0, 1), (5.0, 0))
  lines = [across(1, 0, to: 60), across(2, 100, from, from + 60.0)]
  layout = place(lines, levels_for(lines, [1]), [], one_each)
  expect layout.unlabeled.is_empty() and layout.ladders.size == ladders
}

test "a ladder whose middle label is moved aside holds only if the other two are within reach" {
  (spacing, ladders) = each((50.0, 1), (60.0, 0))
  lines = [
    across(1, 0, to: 60),
    across(2, spacing, from: -170, to: 230),
    across(3, spacing + 8.0, from: 32, to: 89),
    across(4, 2.0 * spacing, to: 60),
  ]

  layout = place(lines, levels_for(lines, [1]), [], one_each)
  expect layout.unlabeled.is_empty() and layout.labels[1].center.x < 30.0
  expect ladder_values(layout) == List.filled(ladders, [1.0, 4.0])
}

test "a tall label reaches a short one as far as its own height allows, up or down the slope" {
  (y, ladders) = each((200.0, 1), (200.001, 0))
  lines = [across(1, 0), across(2, y)]
  var all = levels_for(lines, [])
  edit tall = all[each(0, 1)]
  tall = Level { ..tall, height: 20.0, is_major: true }
  layout = place(lines, all, [], one_each)
  expect layout.unlabeled.is_empty() and layout.ladders.size == ladders
}

test "a ladder ends at a ridge that's all within one winding line" {
  // From the label at the top, the ground rises, falls between 25 and 50, and rises again.
  points = [at(0, 0), at(200, 0), at(200, 25), at(-100, 25), at(-100, 50), at(200, 50)]
  lines = [Line { value: 1, points, uphill: :right }, across(2, 75)]
  avoid = [Area.rectangle(at(-200, 20), at(300, 55))]
  layout = place(lines, levels_for(lines, [1]), avoid, one_each)
  expect layout.unlabeled.is_empty() and layout.ladders == []
}

// A line that runs to and fro along rows at each of `ys`, with higher ground toward higher y.
fn winding(value: F64, ys: [F64]) -> Line {
  var points = List<Point>()
  for index, y in ys {
    points.extend(if index % 2 == 0 { [at(0, y), at(200, y)] } else { [at(200, y), at(0, y)] })
  }

  Line { value, points, uphill: :right }
}

test "two labels are a ladder just when the ground rises all the way between them" {
  // Any line may fold back on itself. A wiggle that's far smaller than a label isn't a turn.
  low: List<F64> = each([0], [0, 8, 16])
  middle: List<F64> = each([48], [47, 48, 49], [40, 48, 56], [20, 70, 72])
  high: List<F64> = each([96], [80, 88, 96])
  is_one_slope = low.size == 1 and high.size == 1 and middle[0] >= 47.0

  // Only the two outermost rows have room. The ladder may start from either, at any angle.
  way = heading(each(0.0, 0.7, 4.0))
  lines = turned([winding(0, low), winding(1, middle), winding(2, high)], way)
  between = Area.rectangle(at(-9, 7.5), at(209, 88.5)).corners.map(point => point.rotate(way))
  first = each(0.0, 2.0)
  layout = place(lines, levels_for(lines, [first]), [Area { corners: between }], one_each)
  expect layout.labels.size == 2 and layout.ladders.size == Int(is_one_slope)
}

// Two rows, and between them a line with no level that runs to and fro at each of `ys`.
fn across_a_fold(ys: [F64; 3]) -> List<Line> {
  [a, b, c] = ys
  fold = Line { value: 2, points: [at(0, a), at(60, a), at(60, b), at(0, b), at(0, c), at(60, c)] }
  [across(1, 0, to: 60), fold, across(3, 80, to: 60)]
}

test "a ladder ends at a ridge that's narrower than a label is high" {
  layout = place(across_a_fold([30, 36, 42]), [level(1), level(3)], [], one_each)
  expect layout.labels.map(label => label.line) == [0, 2] and layout.ladders == []
}

test "a ladder goes over a fold that's half a label's height across, and no wider one" {
  (height, first) = (each(4.0, 10.0), each(1.0, 3.0))
  (share, ladders) = each((0.5, 1), (0.501, 0))
  all = [1.0, 3.0].map(value => Level { ..level(value, is_major: value == first), height })
  lines = across_a_fold([30.0, 31.0, 30.0 + share * height])
  layout = place(lines, all, [], Options { ..one_each, ladder_reach: 30.0 })
  expect layout.labels.size == 2 and layout.ladders.size == ladders
}
