// Lines whose last point is near their first, but isn't the same.

import contours { Area, Layout, Line, Options, Point, place }
import math { tau }
import ./maps { at, level }
import ./rules { checked, length }

fn through(points: [Point]) -> Line { Line { value: 1, points } }

// The length of the piece before the first gap and the piece after the last.
fn round_the_seam(layout: Layout) -> F64 {
  pieces = layout.lines[0].pieces
  length(pieces[0]) + length(pieces[layout.labels.size])
}

fn square_ending_at(y: F64) -> List<Point> {
  [at(0, 0), at(400, 0), at(400, 400), at(0, 400), at(0, y)]
}

test "repeats keep their distance round a circle whose last point was computed" {
  points = List.filled_by(91, index => {
    turn = tau * F64(index) / 90.0
    at(turn.cos(), turn.sin()) * 245.0
  })

  layout = checked([through(points)], [level(1)], Options { min_distance: 300.0 })
  expect points[0] != points[90]
  expect round_the_seam(layout) >= 300.0 and 2 <= layout.labels.size <= 4
}

test "repeats keep their distance where a line's ends meet, and it keeps both ends" {
  layout = checked([through(square_ending_at(0.001))], [level(1)], Options { min_distance: 300.0 })
  expect round_the_seam(layout) >= 300.0 and 2 <= layout.labels.size <= 4

  pieces = layout.lines[0].pieces
  expect pieces[0].first() == at(0, 0) and pieces[layout.labels.size].last() == at(0, 0.001)
}

test "ends that are over a millionth of the line's length apart don't limit its repeats" {
  layout = checked([through(square_ending_at(0.002))], [level(1)], Options { min_distance: 300.0 })
  expect layout.labels.size == 5
}

test "ends meet at exactly a millionth of the line's length, and not beyond" {
  // These numbers add up with no rounding.
  miss = 1.0 / 512.0
  side = (1e6 * miss + miss) / 4.0
  corners: List<Point> = [at(0, 0), at(side, 0), at(side, side), at(0, side)]
  expect length(corners + [at(0, miss)]) == 1e6 * miss

  (end, do_meet) = each((miss, true), (miss.nextafter(1.0), false))
  layout = checked([through(corners + [at(0, end)])], [level(1)], Options { min_distance: 350.0 })
  expect layout.labels.size >= 2 and (round_the_seam(layout) >= 350.0) == do_meet
}

test "a line whose ends meet is still open, so no label sits across its seam" {
  // Only the side with the seam is free, and it has no room for a label beside the seam.
  (end, labels) = each((0.0, 1), (-0.0001, 0))
  points = [at(0, 0), at(30, 0), at(30, 100), at(-30, 100), at(-30, 0), at(end, 0)]
  avoid = [Area.rectangle(at(-50, 20), at(50, 120))]
  layout = place([through(points)], [level(1)], avoid, Options { min_distance: 300.0 })
  expect layout.labels.size == labels
}

test "a single label needs no room round the seam" {
  points = [at(0, 0), at(100, 0), at(100, 20), at(-100, 20), at(-100, 0), at(-0.0001, 0)]
  expect checked([through(points)], [level(1)], Options { min_distance: 1000.0 }).labels.size == 1
}
