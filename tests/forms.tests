// Smaller forms of a label. Unless a test says otherwise, a level is minor and has three.

import contours { Form, Layout, Level, Line, Options, place }
import ./maps { across, level }

const once = Options { min_distance: F64.infinity() }

fn row(value: F64, y: F64) -> Line { across(value, y, to: 60) }

fn sized(value: F64, sizes: [(F64, F64)]) -> Level {
  Level { ..level(value), smaller_forms: sizes.map(((width, height)) => Form { width, height }) }
}

fn place_row(sizes: [(F64, F64)]) -> Layout {
  place([row(1, 0)], [level(0), sized(1, sizes)], [], once)
}

test "a form that's wider or taller than the one before is refused" {
  expect place_row([(24, 8), (25, 6)]) fails :bad_level(1)
  expect place_row([(24, 8), (18, 9)]) fails :bad_level(1)
  expect place_row([(20, 11)]) fails :bad_level(1)
  expect place_row([(31, 6)]) fails :bad_level(1)
}

test "a form's sides have the same limits as a full size" {
  bad = each(0.0, -1.0, 1e-101, F64.nan(), F64.infinity())
  expect place_row([(bad, 6)]) fails :bad_level(1)
  expect place_row([(24, 8), (18, bad)]) fails :bad_level(1)
  expect place_row([(18, 1e-9)]) fails :label_too_small(1)
  expect place_row([(24, 8), (1e-9, 6)]) fails :label_too_small(1)
}

test "a form may be the same size as the one before" {
  expect place_row([(30, 10)]).labels.size == 1
}
