// The search for a major level that has no label, and the limits that rule 6 in NOTES.md gives it.

import contours { Area, Form, Layout, Level, Line, Options, Unlabeled, place }
import ./maps { across, at, level, one_each, walls }
import ./rules { length }

test "a major level doesn't go without because a lesser label is where its rival could move to" {
  // Line 1 has room at 0, beside line 0, and at 300, beside line 2. The leaning line comes last.
  lines = [
    Line { value: 0, points: [at(-30, -8.1), at(30, -7.9)] },
    across(1, 0, from: -400, to: 400),
    across(2, 8, from: 270, to: 330),
    across(2, 500),
  ].map(line => Line { ..line, uphill: :left })

  avoid = walls(0, [(-400, -17), (17, 283), (317, 400)])
  levels = [level(0, is_major: true), level(1, is_major: true), level(2, each(false, true))]
  layout = place(lines, levels, avoid, Options { ..one_each, ladder_reach: 0.0 })
  expect layout.unlabeled == [Unlabeled { line: 2, reason: :crowded }]
}

test "a major level doesn't go without because a minor label is beside its rival's other line" {
  // Level 1 has two lines, and only one of them is in level 0's way. The leaning lines come last.
  lines = [
    Line { value: 0, points: [at(0, -8.1), at(60, -7.9)] },
    across(1, 0, to: 60),
    Line { value: 1, points: [at(0, 7.9), at(60, 8.1)] },
    across(2, 16, to: 60),
  ].map(line => Line { ..line, uphill: :left })

  levels = [level(0, is_major: true), level(1, is_major: true), level(2)]
  layout = place(lines, levels, [], Options { ..one_each, ladder_reach: 0.0 })
  expect layout.labels.map(label => label.line) == [0, 2]
}

// Each row has room in two places, beside the row before and beside the next. The first is nearer
// its middle, so its label starts there. Row 0 leans, and so comes last. It gets a label only if
// `moves` others move along, and the last row goes without.
fn chain_of_rows(moves: Int, is_last_major: Bool, smaller_forms: [Form] = []) -> Layout {
  var lines: List<Line> = [Line { value: 0, points: [at(-30, -0.1), at(30, 0.1)] }]
  var avoid = List<Area>()
  for row in 1..=moves {
    (x, y) = (100.0 * F64(row - 1), 8.0 * F64(row))
    lines.push(across(F64(row), y, from: x - 140.0, to: x + 140.0))
    avoid.append(walls(y, [(x - 140.0, x - 17.0), (x + 17.0, x + 83.0)]))
  }

  (last, x) = (moves + 1, 100.0 * F64(moves))
  lines.push(across(F64(last), 8.0 * F64(last), from: x - 30.0, to: x + 30.0))
  levels = List.filled_by(lines.size, row => Level {
    ..level(F64(row), row != last or is_last_major),
    smaller_forms,
  })

  place(lines.map(line => Line { ..line, uphill: :left }), levels, avoid, Options {
    ..one_each,
    ladder_reach: 0.0,
  })
}

test "a major level doesn't go without because a minor label is at the end of a chain of moves" {
  moves = each(2, 3, 20, 31)
  layout = chain_of_rows(moves, is_last_major: false)
  expect layout.unlabeled == [Unlabeled { line: moves + 1, reason: :crowded }]
}

test "the search for a chain gives up in time where each of countless arrangements fails" {
  expect chain_of_rows(30, is_last_major: true).unlabeled
    == [Unlabeled { line: 0, reason: :crowded }]
}

test "smaller forms that don't help leave a chain to be found, and the search still gives up" {
  forms = [Form { width: 29.0, height: 9.0 }, Form { width: 28.0, height: 8.0 }]
  expect chain_of_rows(30, false, forms).unlabeled == [Unlabeled { line: 31, reason: :crowded }]
  expect chain_of_rows(30, true, forms).unlabeled == [Unlabeled { line: 0, reason: :crowded }]
}

test "a major level doesn't go without because thousands of its rival's spots lead nowhere" {
  lines = [
    Line { value: 1, points: [at(0, -8.1), at(60, -7.9)] },
    across(2, 0, to: 60),
    Line { value: 2, points: [at(0, 7.9), at(60, 8.1)] },
    across(3, 16, to: 60),
    across(1, 500, to: 6000),
    across(4, 508, to: 6000),
  ]

  wide = Level { ..level(4, is_major: true), width: 5970.0 }
  levels = [level(1, is_major: true), level(2, is_major: true), level(3), wide]
  layout = place(lines, levels, [], Options { ..one_each, ladder_reach: 0.0 })
  expect layout.labels.map(label => label.line) == [0, 2, 5]
  expect layout.unlabeled == [1, 3, 4].map(line => Unlabeled { line, reason: :crowded })
}

// Whether level 0 gets a label. Its one spot touches every spot on level 1's long line, and the
// search wastes a try on each of those, of which there are about `dead_ends`. Then levels 1 to
// `moves` each move to their leaning line, and the level after them keeps only its other line.
fn is_saved(dead_ends: Int, moves: Int) -> Bool {
  length = 56.0 + 2.5 * F64(dead_ends)
  var lines: List<Line> = [
    across(0, -508, to: length),
    Line { ..across(1, -500, to: length), uphill: :left },
    across(F64(moves + 1), -1000, to: 60),
  ]

  // A row is preferred to the leaning line beside it, so each label starts on its row.
  for move in 1..=moves {
    y = 100.0 * F64(move)
    lines.push(Line { value: F64(move), points: [at(0, y - 0.1), at(60, y + 0.1)] })
    lines.push(across(F64(move + 1), y + 8.0, to: 60))
  }

  var levels = List.filled_by(moves + 2, value => level(F64(value), is_major: true))
  levels[0].width = length - 30.0
  layout = place(lines, levels, [], Options { ..one_each, ladder_reach: 0.0 })
  layout.labels.any(label => label.value == 0.0)
}

test "the search tries 20,000 spots for a short chain, and 20,000 more for a long one" {
  moves = each(2, 3, 31)
  expect is_saved(19_900, moves) and not is_saved(20_000, moves)
}

test "the search for a chain moves 31 labels, and no more" {
  expect is_saved(10, moves: 31) and not is_saved(10, moves: 32)
}
