// Lines whose last point is near their first, but isn't the same.

import contours { Layout, Line, Options, Point, place }
import math { tau }
import ./maps { at, level }
import ./rules { Job, faults, length }

// Lays out one line, and checks every rule.
fn laid_out(points: [Point], min_distance: F64) -> Layout {
  job = Job {
    lines: [Line { value: 1, points }],
    levels: [level(1)],
    avoid: [],
    options: Options { min_distance },
  }

  layout = place(job.lines, job.levels, job.avoid, job.options)
  expect faults(job, layout) == []
  layout
}

// The length of the piece before the first gap and the piece after the last.
fn round_the_seam(layout: Layout) -> F64 {
  pieces = layout.lines[0].pieces
  length(pieces[0]) + length(pieces[layout.labels.size])
}

fn square_ending_at(y: F64) -> List<Point> {
  [at(0, 0), at(400, 0), at(400, 400), at(0, 400), at(0, y)]
}

test "repeats keep their distance round a circle whose last point was computed" {
  points = List.filled_by(91, index => {
    turn = tau * F64(index) / 90.0
    at(turn.cos(), turn.sin()) * 245.0
  })

  layout = laid_out(points, 300)
  expect points[0] != points[90]
  expect round_the_seam(layout) >= 300.0 and 2 <= layout.labels.size <= 4
}

test "repeats keep their distance where a line's ends meet, and it keeps both ends" {
  layout = laid_out(square_ending_at(0.001), 300)
  expect round_the_seam(layout) >= 300.0 and 2 <= layout.labels.size <= 4

  pieces = layout.lines[0].pieces
  expect pieces[0].first() == at(0, 0) and pieces[layout.labels.size].last() == at(0, 0.001)
}

test "ends that are over a millionth of the line's length apart don't limit its repeats" {
  expect laid_out(square_ending_at(0.002), 300).labels.size == 5
}

test "a single label needs no room round the seam" {
  points = [at(0, 0), at(100, 0), at(100, 20), at(-100, 20), at(-100, 0), at(-0.0001, 0)]
  expect laid_out(points, 1000).labels.size == 1
}
