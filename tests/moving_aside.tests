// Labels that move along their lines to make room for another, as rule 7 in NOTES.md says.

import contours { Layout, Line, Options, Unlabeled, place }
import ./maps { across, at, level, one_each, walls }

test "a line's only label moves aside for a line that has nowhere else to go" {
  // The ladder on the outer lines would pass right over the short one.
  lines = [across(0, 16, to: 400), across(1, 8, from: 171.5, to: 228.5), across(2, 0, to: 400)]
  levels = [
    level(0, is_major: true),
    level(1, is_major: each(false, true)),
    level(2, is_major: true),
  ]
  layout = place(lines, levels, [], Options { ..one_each, ladder_reach: each(0.0, 10.0) })

  expect layout.unlabeled.is_empty()
}

// Line 2 has room at 0, beside line 0, which leans and so comes last, and at 100, beside line 3.
fn with_one_way_aside(third: Line, is_third_major: Bool = false) -> Layout {
  lines = [
    Line { value: 0, points: [at(-30, -0.1), at(30, 0.1)] },
    across(0, 1000),
    across(1, 8, from: -140, to: 140),
    third,
  ]

  avoid = walls(8, [(-140, -18), (18, 82), (118, 140)])
  levels = [level(0, is_major: true), level(1, is_major: true), level(2, is_third_major)]
  place(lines, levels, avoid, one_each)
}

test "a label that moves aside for a major line takes the place of a minor one" {
  layout = with_one_way_aside(across(2, 16, from: 70, to: 130))
  expect layout.unlabeled == [Unlabeled { line: 3, reason: :crowded }]
  expect layout.labels[2].value == 1.0 and (layout.labels[2].center - at(100, 8)).length() <= 1.5
}

test "a minor line that loses its label to one that moves aside gets another, if it has room" {
  expect with_one_way_aside(across(2, 16)).labels.map(label => label.line) == [0, 1, 2, 3]
}

test "a label that moves aside doesn't take the place of one that matters as much" {
  layout = with_one_way_aside(across(2, 16, from: 70, to: 130), is_third_major: true)
  expect layout.labels.map(label => label.value) == [0.0, 1.0, 2.0]
  expect layout.unlabeled == [Unlabeled { line: 0, reason: :crowded }]
}

test "a label that moves aside takes the place of what matters least" {
  // Value 1 has room at 0, beside line 0, at -100, beside value 2's only label, and at 100, beside
  // one of value 3's two.
  lines = [
    Line { value: 0, points: [at(-30, -0.1), at(30, 0.1)] },
    across(0, 1000),
    across(1, 8, from: -140, to: 140),
    across(2, 16, from: -200, to: 0),
    across(3, 16, from: 70, to: 630),
  ]

  avoid = walls(8, [(-82, -18), (18, 82)]) + walls(16, [(118, 582)])
  levels = [level(0, is_major: true), level(1, is_major: true), level(2), level(3)]
  options = Options { min_distance: 400.0 }
  labels = place(lines, levels, avoid, options).labels
  expect labels.map(label => label.line) == [0, 1, 2, 3, 4]
  for (line, center) in [(2, at(100, 8)), (3, at(-100, 16)), (4, at(600, 16))] {
    expect (labels[line].center - center).length() <= 1.5
  }

  unmoved = place(lines[1..], levels, avoid, options).labels
  expect unmoved.map(label => label.value) == [0.0, 1.0, 2.0, 3.0, 3.0]
  expect (unmoved[1].center - at(0, 8)).length() <= 1.5
}
