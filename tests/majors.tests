import contours { Area, Form, Layout, Level, Line, Options, Unlabeled, place }
import ./maps { across, at, level, one_each, usual, walls }

test "where there's room for one of two labels, the major one gets it" {
  major = each(0, 1)
  levels = [level(0, is_major: major == 0), level(1, is_major: major == 1)]
  layout = place([across(0, 0, to: 60), across(1, 8, to: 60)], levels, [], usual)
  expect layout.unlabeled == [Unlabeled { line: 1 - major, reason: :crowded }]
}

test "a major level's only label goes before a second line of another major level" {
  var lines: List<Line> = [across(0, 0, to: 60), across(1, 8, to: 60)]
  twice = each(0.0, 1.0)
  lines.push(across(twice, 500, to: 60))
  layout = place(lines, [level(0, is_major: true), level(1, is_major: true)], [], usual)
  expect layout.unlabeled.map(each => lines[each.line].value) == [twice]
}

test "a repeat gives way to a line's only label, even a minor one" {
  from = F64(each(0..20)) * 10.0
  lines = [across(0, 0, to: 600), across(1, 8, from, from + 57.0)]
  layout = place(lines, [level(0, is_major: true), level(1)], [], Options { min_distance: 0.0 })
  expect layout.unlabeled.is_empty() and layout.lines[0].gaps.size >= 4
}

test "a line's only label moves aside for a line that has nowhere else to go" {
  // The ladder on the outer lines would pass right over the short one.
  lines = [across(0, 16, to: 400), across(1, 8, from: 171.5, to: 228.5), across(2, 0, to: 400)]
  levels = [
    level(0, is_major: true),
    level(1, is_major: each(false, true)),
    level(2, is_major: true),
  ]
  layout = place(lines, levels, [], Options { ..one_each, ladder_reach: each(0.0, 10.0) })

  expect layout.unlabeled.is_empty()
}

test "a major level doesn't go without so that another can keep two lines' labels" {
  // The leaning line comes last. Both neighbors are in its way, and the short one can't move.
  lines = [
    across(0, -7.5, from: 10, to: 50),
    Line { value: 1, points: [at(0, -0.1), at(60, 0.1)], uphill: :right },
    across(0, 7.5, from: -70, to: 130),
  ]

  levels = [Level { ..level(0, is_major: true), height: 3.0 }, level(1, is_major: true)]
  layout = place(lines, levels, [], Options { ..one_each, ladder_reach: 0.0 })
  expect layout.unlabeled == [Unlabeled { line: 0, reason: :crowded }]
}

test "a major level gives up one line's label for another level, but not its last" {
  // The leaning lines come last, and each has one of level 0's labels in its way.
  lines = [
    across(0, 0, to: 60),
    across(0, 500, to: 60),
    Line { value: 1, points: [at(0, 7.9), at(60, 8.1)] },
    Line { value: 2, points: [at(0, 507.9), at(60, 508.1)] },
  ].map(line => Line { ..line, uphill: :left })

  levels = List.filled_by(3, value => level(F64(value), is_major: true))
  layout = place(lines, levels, [], usual)
  expect layout.labels.count(label => label.value == 0.0) == 1 and layout.labels.size == 2
}

test "a major line chooses its spot before a long ladder of minor labels does" {
  // The slope turns at the major line, so it isn't a rung of that ladder.
  minors = List.filled_by(6, row => across(F64(row), 20.0 * F64(row + 1), from: 170, to: 230))
  lines = minors.map(line => Line { ..line, uphill: :right }) + [across(9, 0, to: 400)]
  levels = minors.map(line => level(line.value)) + [level(9, is_major: true)]
  layout = place(lines, levels, [], one_each)
  expect layout.unlabeled.is_empty() and layout.labels[6].center == at(200, 0)
}

test "a major level doesn't go without because a lesser label is where its rival could move to" {
  // Line 1 has room at 0, beside line 0, and at 300, beside line 2. The leaning line comes last.
  lines = [
    Line { value: 0, points: [at(-30, -8.1), at(30, -7.9)] },
    across(1, 0, from: -400, to: 400),
    across(2, 8, from: 270, to: 330),
    across(2, 500),
  ].map(line => Line { ..line, uphill: :left })

  avoid = walls(0, [(-400, -17), (17, 283), (317, 400)])
  levels = [level(0, is_major: true), level(1, is_major: true), level(2, each(false, true))]
  layout = place(lines, levels, avoid, Options { ..one_each, ladder_reach: 0.0 })
  expect layout.unlabeled == [Unlabeled { line: 2, reason: :crowded }]
}

test "a major level doesn't go without because a minor label is beside its rival's other line" {
  // Level 1 has two lines, and only one of them is in level 0's way. The leaning lines come last.
  lines = [
    Line { value: 0, points: [at(0, -8.1), at(60, -7.9)] },
    across(1, 0, to: 60),
    Line { value: 1, points: [at(0, 7.9), at(60, 8.1)] },
    across(2, 16, to: 60),
  ].map(line => Line { ..line, uphill: :left })

  levels = [level(0, is_major: true), level(1, is_major: true), level(2)]
  layout = place(lines, levels, [], Options { ..one_each, ladder_reach: 0.0 })
  expect layout.labels.map(label => label.line) == [0, 2]
}

// Each row has room in two places, beside the row before and beside the next. The first is nearer
// its middle, so its label starts there. Row 0 leans, and so comes last. It gets a label only if
// `moves` others move along, and the last row goes without.
fn chain_of_rows(moves: Int, is_last_major: Bool, smaller_forms: [Form] = []) -> Layout {
  var lines: List<Line> = [Line { value: 0, points: [at(-30, -0.1), at(30, 0.1)] }]
  var avoid = List<Area>()
  for row in 1..=moves {
    (x, y) = (100.0 * F64(row - 1), 8.0 * F64(row))
    lines.push(across(F64(row), y, from: x - 140.0, to: x + 140.0))
    avoid.append(walls(y, [(x - 140.0, x - 17.0), (x + 17.0, x + 83.0)]))
  }

  (last, x) = (moves + 1, 100.0 * F64(moves))
  lines.push(across(F64(last), 8.0 * F64(last), from: x - 30.0, to: x + 30.0))
  levels = List.filled_by(lines.size, row => Level {
    ..level(F64(row), row != last or is_last_major),
    smaller_forms,
  })

  place(lines.map(line => Line { ..line, uphill: :left }), levels, avoid, Options {
    ..one_each,
    ladder_reach: 0.0,
  })
}

test "a major level doesn't go without because a minor label is at the end of a chain of moves" {
  moves = each(2, 3, 20, 31)
  layout = chain_of_rows(moves, is_last_major: false)
  expect layout.unlabeled == [Unlabeled { line: moves + 1, reason: :crowded }]
}

test "the search for a chain gives up in time where each of countless arrangements fails" {
  expect chain_of_rows(30, is_last_major: true).unlabeled
    == [Unlabeled { line: 0, reason: :crowded }]
}

test "smaller forms that don't help leave a chain to be found, and the search still gives up" {
  forms = [Form { width: 29.0, height: 9.0 }, Form { width: 28.0, height: 8.0 }]
  expect chain_of_rows(30, false, forms).unlabeled == [Unlabeled { line: 31, reason: :crowded }]
  expect chain_of_rows(30, true, forms).unlabeled == [Unlabeled { line: 0, reason: :crowded }]
}

test "a major level doesn't go without because thousands of its rival's spots lead nowhere" {
  lines = [
    Line { value: 1, points: [at(0, -8.1), at(60, -7.9)] },
    across(2, 0, to: 60),
    Line { value: 2, points: [at(0, 7.9), at(60, 8.1)] },
    across(3, 16, to: 60),
    across(1, 500, to: 6000),
    across(4, 508, to: 6000),
  ]

  wide = Level { ..level(4, is_major: true), width: 5970.0 }
  levels = [level(1, is_major: true), level(2, is_major: true), level(3), wide]
  layout = place(lines, levels, [], Options { ..one_each, ladder_reach: 0.0 })
  expect layout.labels.map(label => label.line) == [0, 2, 5]
  expect layout.unlabeled == [1, 3, 4].map(line => Unlabeled { line, reason: :crowded })
}

// Whether level 0 gets a label. Its one spot touches every spot on level 1's long line, and the
// search wastes a try on each of those, of which there are about `dead_ends`. Then levels 1 to
// `moves` each move to their leaning line, and the level after them keeps only its other line.
fn is_saved(dead_ends: Int, moves: Int) -> Bool {
  length = 56.0 + 2.5 * F64(dead_ends)
  var lines: List<Line> = [
    across(0, -508, to: length),
    Line { ..across(1, -500, to: length), uphill: :left },
    across(F64(moves + 1), -1000, to: 60),
  ]

  // A row is preferred to the leaning line beside it, so each label starts on its row.
  for move in 1..=moves {
    y = 100.0 * F64(move)
    lines.push(Line { value: F64(move), points: [at(0, y - 0.1), at(60, y + 0.1)] })
    lines.push(across(F64(move + 1), y + 8.0, to: 60))
  }

  var levels = List.filled_by(moves + 2, value => level(F64(value), is_major: true))
  levels[0].width = length - 30.0
  layout = place(lines, levels, [], Options { ..one_each, ladder_reach: 0.0 })
  layout.labels.any(label => label.value == 0.0)
}

test "the search tries 20,000 spots for a short chain, and 20,000 more for a long one" {
  moves = each(2, 3, 31)
  expect is_saved(19_900, moves) and not is_saved(20_000, moves)
}

test "the search moves 31 labels, and no more" {
  expect is_saved(10, moves: 31) and not is_saved(10, moves: 32)
}

// Line 2 has room at 0, beside line 0, which leans and so comes last, and at 100, beside line 3.
fn with_one_way_aside(third: Line, is_third_major: Bool = false) -> Layout {
  lines = [
    Line { value: 0, points: [at(-30, -0.1), at(30, 0.1)] },
    across(0, 1000),
    across(1, 8, from: -140, to: 140),
    third,
  ]

  avoid = walls(8, [(-140, -18), (18, 82), (118, 140)])
  levels = [level(0, is_major: true), level(1, is_major: true), level(2, is_third_major)]
  place(lines, levels, avoid, one_each)
}

test "a label that moves aside for a major line takes the place of a minor one" {
  layout = with_one_way_aside(across(2, 16, from: 70, to: 130))
  expect layout.unlabeled == [Unlabeled { line: 3, reason: :crowded }]
  expect layout.labels[2].value == 1.0 and (layout.labels[2].center - at(100, 8)).length() <= 1.5
}

test "the minor line then gets another label, if it has room" {
  expect with_one_way_aside(across(2, 16)).labels.map(label => label.line) == [0, 1, 2, 3]
}

test "a label that moves aside doesn't take the place of one that matters as much" {
  layout = with_one_way_aside(across(2, 16, from: 70, to: 130), is_third_major: true)
  expect layout.labels.map(label => label.value) == [0.0, 1.0, 2.0]
  expect layout.unlabeled == [Unlabeled { line: 0, reason: :crowded }]
}

test "a label that moves aside takes the place of what matters least" {
  // Value 1 has room at 0, beside line 0, at -100, beside value 2's only label, and at 100, beside
  // one of value 3's two.
  lines = [
    Line { value: 0, points: [at(-30, -0.1), at(30, 0.1)] },
    across(0, 1000),
    across(1, 8, from: -140, to: 140),
    across(2, 16, from: -200, to: 0),
    across(3, 16, from: 70, to: 630),
  ]

  avoid = walls(8, [(-82, -18), (18, 82)]) + walls(16, [(118, 582)])
  levels = [level(0, is_major: true), level(1, is_major: true), level(2), level(3)]
  options = Options { min_distance: 400.0 }
  labels = place(lines, levels, avoid, options).labels
  expect labels.map(label => label.line) == [0, 1, 2, 3, 4]
  for (line, center) in [(2, at(100, 8)), (3, at(-100, 16)), (4, at(600, 16))] {
    expect (labels[line].center - center).length() <= 1.5
  }

  unmoved = place(lines[1..], levels, avoid, options).labels
  expect unmoved.map(label => label.value) == [0.0, 1.0, 2.0, 3.0, 3.0]
  expect (unmoved[1].center - at(0, 8)).length() <= 1.5
}

// The last line has room only between two areas, and its label needs a little over 33.
fn between_areas(from: F64, to: F64, first_line: Int = 0) -> Layout {
  lines = [
    across(0, 0, to: 60),
    Line { value: 1, points: [at(0, 15), at(60, 25)] },
    across(2, 40, to: 102),
  ]
  avoid = walls(40, [(0, from), (to, 102)], reach: 2)
  levels = [level(0, is_major: true), level(1), level(2, is_major: true)]
  place(lines[first_line..], levels, avoid, one_each)
}

test "a major level gets a label that only just fits, beside a minor level or by itself" {
  layout = between_areas(13, 47, first_line: each(0, 2))
  expect layout.unlabeled.is_empty()
  expect layout.labels.any(
    label => label.value == 2.0 and (label.center - at(30, 40)).length() <= 0.5
  )
}

test "a major level whose label doesn't quite fit has no room" {
  expect between_areas(14, 46).unlabeled == [Unlabeled { line: 2, reason: :no_room }]
}
