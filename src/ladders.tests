import ../contours { Form }
import ./geometry { point }

const short_and_tall: List<Level> = [
  Level { value: 0.0, width: 30.0, height: 10.0 },
  Level { value: 1.0, width: 30.0, height: 20.0 },
]

fn label(level: Int, center: Point, angle: F64 = 0.0) -> Label {
  Label { line: level, level, value: F64(level), center, angle, faces_uphill: false }
}

test "a step may be just as long as the reach of the taller label" {
  (first, second, reach) = each((0, 0, 10.0), (0, 1, 5.0), (1, 0, 5.0))
  origin = label(first, point(0, 0))
  expect are_lined_up(origin, label(second, point(60, 80)), short_and_tall, reach)
  expect not are_lined_up(origin, label(second, point(60.001, 80)), short_and_tall, reach)
}

test "a step is measured by the forms that the two labels have" {
  levels = short_and_tall.map(level => Level {
    ..level,
    smaller_forms: [Form { width: 30.0, height: 5.0 }],
  })

  small = Label { ..label(1, point(0, 0)), form: 1 }
  (form, step) = each((0, 100.0), (1, 50.0))
  expect are_lined_up(small, Label { ..label(0, point(0, step)), form }, levels, 10.0)
  expect not are_lined_up(small, Label { ..label(0, point(0, step + 0.001)), form }, levels, 10.0)
}

test "a turn may be just 30 degrees, the shorter way round" {
  (from, to, is_allowed) = each(
    (0.0, 30.0, true),
    (0.0, 30.001, false),
    (165.0, -165.0, true),
    (165.0, -164.999, false),
    (180.0, -180.0, true),
    (90.0, -90.0, false),
  )

  (a, b) = (label(0, point(0, 0), from), label(1, point(0, 50), to))
  expect are_lined_up(a, b, short_and_tall, 10.0) == is_allowed
  expect are_lined_up(b, a, short_and_tall, 10.0) == is_allowed
}
