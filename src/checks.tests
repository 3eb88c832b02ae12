import ../contours { Frame }
import ./geometry { point }

const options = Options { min_distance: 100.0 }
const level = Level { value: 0.0, width: 30.0, height: 10.0 }

fn line_to(x: F64, value: F64 = 0.0) -> Line { Line { value, points: [point(0, 0), point(x, 0)] } }

fn unusable() -> F64 { each(F64.nan(), F64.infinity(), -F64.infinity(), 1e101) }

test "empty and degenerate input is accepted" {
  check_input([], [], [], options)
  check_input(
    [Line { value: 1.0, points: [] }, line_to(0.0)],
    [level],
    [Area { corners: [] }],
    options,
  )
}

test "an unusable number is refused, with its place in the input" {
  bad = unusable()
  expect check_input([line_to(9.0), line_to(bad)], [], [], options) fails :bad_line(1)
  expect check_input([line_to(9.0, value: bad)], [], [], options) fails :bad_line(0)
  expect check_input([], [], [Area { corners: [point(0, bad)] }], options) fails :bad_area(0)
  expect check_input([], [Level { ..level, value: bad }], [], options) fails :bad_level(0)
  frame = Frame { from: point(0, 0), to: point(bad, 1) }
  expect check_input([], [], [], Options { ..options, frame }) fails :bad_option("frame")
}

test "a label needs a size" {
  bad = each(0.0, -1.0, F64.nan(), F64.infinity())
  expect check_input([], [Level { ..level, width: bad }], [], options) fails :bad_level(0)
  expect check_input([], [Level { ..level, height: bad }], [], options) fails :bad_level(0)
}

test "a value has one level" {
  again = Level { ..level, value: each(0.0, -0.0) }
  expect check_input([], [level, again], [], options) fails :repeated_level(1)
}

test "a label that rounding would swamp is refused" {
  check_input([line_to(9e9)], [level], [], options)
  expect check_input([line_to(2e10)], [level], [], options) fails :label_too_small(0)
  far = Area { corners: [point(0, -2e10)] }
  expect check_input([], [level], [far], options) fails :label_too_small(0)
}

test "a map's size is its furthest coordinate or its longest line, against a label's shorter side" {
  far = each(point(2e10, 0), point(-2e10, 0), point(0, 2e10), point(0, -2e10))
  short = Line { value: 0.0, points: [far, far + point(1, 1)] }
  expect check_input([short], [level], [], options) fails :label_too_small(0)
  long = Line { value: 0.0, points: [point(0, 0), point(9e9, 0), point(0, 0)] }
  expect check_input([long], [level], [], options) fails :label_too_small(0)
  narrow = Level { value: 1.0, width: 5.0, height: 10.0 }
  expect check_input([line_to(9e9)], [level, narrow], [], options) fails :label_too_small(1)
}

test "an option that's out of range is named" {
  (name, bad) = each(
    ("min_distance", Options { min_distance: -1.0 }),
    ("min_distance", Options { min_distance: F64.nan() }),
    ("clearance", Options { ..options, clearance: -0.1 }),
    ("padding", Options { ..options, padding: F64.infinity() }),
    ("max_bend", Options { ..options, max_bend: 0.6 }),
    ("max_tilt", Options { ..options, max_tilt: 89.0 }),
    ("max_tilt", Options { ..options, max_tilt: 181.0 }),
    ("ladder_reach", Options { ..options, ladder_reach: -1.0 }),
  )

  message = {
    check_input([], [], [], bad)
    "accepted"
  } catch e {
    "{e}"
  }

  expect message == "the option {name} is out of range"
}
