// Lines whose only room is a window between two areas, which is barely wider than a label.

import contours { Area, Form, Layout, Level, Line, Unlabeled, place }
import random
import ./maps {
  Job, across, at, level, one_each, run, three_forms, usual, walls, with_random_forms,
}
import ./rules { faults }

test "room that's a quarter of a height longer than a label needs is found, wherever it lies" {
  // With its clearance the label is 33 long. The room stays clear of the line's ends.
  from = 12.0 + F64(each(0..200)) * 0.7
  avoid = walls(0, [(-9, from), (from + 33.0 + 2.51, 209)], reach: 9)
  expect place([across(1, 0)], [level(1)], avoid, usual).labels.size == 1
}

test "room that's a quarter of a height longer than a label needs is found at a ring's seam" {
  points = [at(100, 0), at(200, 0), at(200, 52), at(0, 52), at(0, 0), at(100, 0)]
  avoid = walls(0, [(-9, 100.0 - 17.76), (100.0 + 17.76, 209)], reach: 9)
    + [Area.rectangle(at(-9, 9), at(209, 99))]
  expect place([Line { value: 1, points }], [level(1)], avoid, usual).labels.size == 1
}

// Covers a line that runs from 0 to 200 at `y`, but for room for a form and `spare` of its heights.
fn window(y: F64, middle: F64, form: Form, spare: F64) -> List<Area> {
  half = (form.width + (0.3 + spare) * form.height) / 2.0
  walls(y, [(0, middle - half), (middle + half, 200)])
}

test "a major level that has a twentieth of a height to spare gets a label, whatever else is there" (
  seed: Int,
) {
  var rng = random.new(seed), lines = List<Line>(), avoid = List<Area>()
  sizes = List.filled_by(rng.between(1, 5), value => {
    Level { ..level(F64(value), is_major: true), height: 6.0 + 8.0 * rng.float() }
  })

  var levels = with_random_forms(sizes, seed)
  for row, major in copy levels {
    y = 50.0 * F64(row)
    lines.push(across(major.value, y))
    avoid.append(
      window(y, 40.0 + 120.0 * rng.float(), major.form(rng.below(major.form_count())), 0.051)
    )

    // A minor line leans between each major one and the next.
    lean = 20.0 * rng.float() - 10.0
    lines.push(Line {
      value: major.value + 0.5,
      points: [at(0, y + 25.0 - lean), at(200, y + 25.0 + lean)],
    })

    if rng.chance(0.5) { levels.push(level(major.value + 0.5)) }
  }

  job = Job { lines, levels, avoid, options: one_each }
  layout = run(job)
  expect faults(job, layout) == [] and layout.unlabeled.all(bare => bare.reason == :no_level)
}

// The room on a line at y = 0 is halfway between two of the usual points.
fn between_points(spare: F64, middle: F64 = 101.25) -> List<Area> {
  window(0, middle, Form { width: 30, height: 10 }, spare)
}

test "the closer points are a twentieth of a height apart, so a tighter fit can be missed" {
  (middle, has_room) = each((100.5, true), (101.0, true), (100.25, false), (101.25, false))
  layout = place([across(1, 0)], [level(1, is_major: true)], between_points(0.01, middle), one_each)
  expect layout.unlabeled == if has_room { [] } else { [Unlabeled { line: 0, reason: :no_room }] }
}

test "closer points aren't tried for a minor level, or a major one with room on another line" {
  is_major = each(false, true)
  lines: List<Line> = if is_major { [across(1, 0), across(1, 500)] } else { [across(1, 0)] }
  layout = place(lines, [level(1, is_major)], between_points(0.1), one_each)
  expect layout.unlabeled == [Unlabeled { line: 0, reason: :no_room }]
}

test "closer points aren't tried for a major level with room in a smaller form" {
  layout = place([across(1, 0)], [three_forms(1, is_major: true)], between_points(0.1), one_each)
  expect layout.labels.map(label => label.form) == [1]
}

test "priorities and reasons go by the closer points" {
  // The lines' labels would touch, and the second has room only in its middle.
  is_rival_major = each(false, true)
  lines = [across(1, 0), across(2, 8, from: 72, to: 130)]
  levels = [level(1, is_major: true), level(2, is_rival_major)]
  layout = place(lines, levels, between_points(0.1), one_each)
  expect layout.unlabeled is [Unlabeled { line, reason: :crowded }]
    and (is_rival_major or line == 1)
}

// The last line has room only between two areas, and its label needs a little over 33.
fn between_areas(from: F64, to: F64, first_line: Int = 0) -> Layout {
  lines = [
    across(0, 0, to: 60),
    Line { value: 1, points: [at(0, 15), at(60, 25)] },
    across(2, 40, to: 102),
  ]
  avoid = walls(40, [(0, from), (to, 102)], reach: 2)
  levels = [level(0, is_major: true), level(1), level(2, is_major: true)]
  place(lines[first_line..], levels, avoid, one_each)
}

test "a major level gets a label that only just fits, beside a minor level or by itself" {
  layout = between_areas(13, 47, first_line: each(0, 2))
  expect layout.unlabeled.is_empty()
  expect layout.labels.any(
    label => label.value == 2.0 and (label.center - at(30, 40)).length() <= 0.5
  )
}

test "a major level whose label doesn't quite fit has no room" {
  expect between_areas(14, 46).unlabeled == [Unlabeled { line: 2, reason: :no_room }]
}
