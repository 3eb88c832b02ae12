// Smaller forms of a label. Unless a test says otherwise, a level is minor and has three.

import contours { Form, Layout, Level, Line, Options, Unlabeled, place }
import ./maps { across, circle, level, one_each, three_forms }
import ./rules { checked, length }

fn row(value: F64, y: F64) -> Line { across(value, y, to: 60) }

fn short_row(value: F64, y: F64) -> Line { across(value, y, from: 10, to: 50) }

fn sized(value: F64, sizes: [(F64, F64)]) -> Level {
  Level { ..level(value), smaller_forms: sizes.map(((width, height)) => Form { width, height }) }
}

// For each line, the forms of its labels.
fn forms(layout: Layout) -> List<List<Int>> {
  List.filled_by(layout.lines.size, line => {
    layout.labels.filter(label => label.line == line).map(label => label.form)
  })
}

fn place_row(sizes: [(F64, F64)]) -> Layout {
  place([row(1, 0)], [level(0), sized(1, sizes)], [], one_each)
}

test "a form that's wider or taller than the one before is refused" {
  expect place_row([(24, 8), (25, 6)]) fails :bad_level(1)
  expect place_row([(24, 8), (18, 9)]) fails :bad_level(1)
  expect place_row([(20, 11)]) fails :bad_level(1)
  expect place_row([(31, 6)]) fails :bad_level(1)
}

test "a form's sides have the same limits as a full size" {
  bad = each(0.0, -1.0, 1e-101, F64.nan(), F64.infinity())
  expect place_row([(bad, 6)]) fails :bad_level(1)
  expect place_row([(24, 8), (18, bad)]) fails :bad_level(1)
  expect place_row([(18, 1e-9)]) fails :label_too_small(1)
  expect place_row([(24, 8), (1e-9, 6)]) fails :label_too_small(1)
}

test "a form may be the same size as the one before, and the earlier one is used" {
  expect forms(place_row([(30, 10)])) == [[0]]
}

test "a short line gets the largest form that fits, in a gap of that size" {
  lines = [row(1, 0), across(1, 200, to: 50), across(1, 400, to: 40), across(1, 600, to: 30)]
  layout = checked(lines, [three_forms(1)])
  expect forms(layout) == [[0], [1], [2], []]
  expect layout.unlabeled == [Unlabeled { line: 3, reason: :no_room }]
  for line, gap in [36.0, 28.8, 21.6] {
    expect length(layout.lines[line].gaps[0]).is_near(gap, 1e-9)
  }
}

test "a tight ring gets the largest form that its bend allows" {
  expect forms(checked([circle(1, 50)], [three_forms(1)])) == [[1]]
  expect forms(checked([circle(1, 35)], [three_forms(1)])) == [[2]]
  expect checked([circle(1, 25)], [three_forms(1)]).unlabeled
    == [Unlabeled { line: 0, reason: :no_room }]
}

test "a label shrinks so that a line of its own rank can have one" {
  is_major = each(false, true)
  levels = [three_forms(1, is_major), three_forms(2, is_major)]
  expect forms(checked([row(1, 0), row(2, 9)], levels)) == [[2], [2]]
}

test "a label shrinks no further than the other line's smallest form needs" {
  expect forms(checked([row(1, 0), row(2, 9.5)], [three_forms(1), three_forms(2)])) == [[1], [2]]
}

test "a major line never gives up size for a minor one" {
  levels = [three_forms(1, is_major: true), three_forms(2)]
  layout = checked([row(1, 0), row(2, 9)], levels)
  expect forms(layout) == [[0], []]
  expect layout.unlabeled == [Unlabeled { line: 1, reason: :crowded }]
  expect forms(checked([row(1, 0), row(2, 11)], levels)) == [[0], [2]]
}

test "a major line's smallest form goes before a minor line's only label" {
  lines = [short_row(1, 0), row(2, 9)]
  layout = checked(lines, [three_forms(1, is_major: true), level(2)])
  expect forms(layout) == [[2], []]
  expect layout.unlabeled == [Unlabeled { line: 1, reason: :crowded }]

  without = checked(lines, [level(1, is_major: true), level(2)])
  expect forms(without) == [[], [0]]
  expect without.unlabeled == [Unlabeled { line: 0, reason: :no_room }]
}

test "a line is crowded if only a smaller form fits, and a label is in its way" {
  layout = checked([short_row(1, 0), row(2, 9)], [three_forms(1), level(2, is_major: true)])
  expect layout.unlabeled == [Unlabeled { line: 0, reason: :crowded }]
}

test "a major line's size goes before a minor line's only label, and a minor line's size after it" {
  // Only the middle of the first line has room for more than form 2, and the row is beside it.
  lines = [
    across(1, 0, from: -200, to: 260),
    row(2, 9),
    across(0, -5, from: -200, to: 10),
    across(0, -5, from: 50, to: 260),
  ]
  expect forms(checked(lines, [three_forms(1, is_major: true), level(2)]))[..2] == [[0], []]
  expect forms(checked(lines, [three_forms(1), level(2)]))[..2] == [[2], [0]]
}

test "a label moves aside so that a line needn't be small" {
  // A small label would fit on the short line even beside the long one's.
  lines = [across(1, 0, from: -200, to: 260), row(2, 11)]
  expect forms(checked(lines, [three_forms(1, is_major: true), three_forms(2)])) == [[0], [0]]
}

test "repeats give way so that a line needn't be small" {
  lines = [across(1, 0, to: 600), across(2, 11, from: 270, to: 330)]
  layout = checked(lines, [level(1, is_major: true), three_forms(2)], Options { min_distance: 0.0 })
  expect forms(layout)[1] == [0] and forms(layout)[0].size >= 4
}

// A line with a neighbor close on each side, which end at `to`.
fn squeezed(to: F64) -> Layout {
  lines = [across(1, 0, to: 1000), across(0, -5, to: to), across(2, 5, to: to)]
  checked(lines, [three_forms(1)], Options { min_distance: 200.0 })
}

test "a line that's squeezed all along gets small repeats" {
  got = forms(squeezed(1000))[0]
  expect got.size >= 3 and got.all(form => form == 2)
}

test "one wide spot gets a full label, and small repeats fill the rest of the line" {
  layout = squeezed(900)
  expect layout.labels.filter(label => label.form == 0) is [full] and full.center.x > 916.0
  expect layout.labels.count(label => label.form == 2) >= 2
  expect layout.lines[0].pieces[1..layout.labels.size].all(piece => length(piece) >= 200.0)
}

test "one ladder may have several forms" {
  layout = checked(
    [row(1, 0), short_row(2, 20), row(3, 40)],
    [1.0, 2.0, 3.0].map(value => three_forms(value)),
  )
  expect forms(layout) == [[0], [2], [0]] and layout.ladders == [[0, 1, 2]]
}

test "a ladder's reach goes by the forms that its labels have" {
  (y, is_ladder) = each((50.0, true), (60.0, true), (60.1, false), (70.0, false))
  layout = checked([short_row(1, 0), short_row(2, y)], [three_forms(1), three_forms(2)])
  expect forms(layout) == [[2], [2]] and layout.ladders == if is_ladder { [[0, 1]] } else { [] }
}

test "small rungs don't take the place of a second ladder of full-size labels" {
  lines = List.filled_by(6, value => across(F64(value), 11.0 * F64(value), to: 400))
  layout = checked(lines, lines.map(line => three_forms(line.value)))
  expect layout == checked(lines, lines.map(line => level(line.value)))
  expect layout.ladders.size == 2
}
