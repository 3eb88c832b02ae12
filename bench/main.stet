// Times the package on a large map, and on shapes that could make a search slow.

import contours { Area, Form, Level, Line, Options, Point }
import ../demo/terrain { hills }

fn main() {
  terrain = hills(2000, 2000, 4.0)
  lines = List.filled_by(41, step => terrain.trace(25.0 * F64(step))).flat_map(each => each)
  time("hills, 8000 by 8000", lines)

  names = List.filled_by(10_000, index => {
    corner = at(index % 100 * 80, index / 100 * 80)
    Area.rectangle(corner, corner + at(40, 12))
  })

  time("the same, with 10,000 areas", lines, names)
  steep = hills(1000, 1000, 4.0)
  time(
    "steep hills, 4000 by 4000",
    List
      .filled_by(100, step => steep.trace(10.0 * F64(step))
        .map(line => Line { ..line, value: 25.0 * F64(step) }))
      .flat_map(each => each),
  )
  time("1,000 long diagonals", List.filled_by(1000, row => {
    Line { value: 25.0 * F64(row), points: [at(0, row * 20), at(4000, 4000 + row * 20)] }
  }))

  time("one very long line", [Line { value: 0.0, points: [at(0, 0), at(5_000_000, 0)] }])
  time("a million points close together", [
    Line { value: 0.0, points: List.filled_by(1_000_000, index => at(index, index % 2) / 1000) },
  ])

  time("20,000 cramped lines", List.filled_by(20_000, row => {
    Line { value: 25.0 * F64(row % 50), points: [at(0, row * 8), at(60, row * 8)] }
  }))
}

fn at(x: Int, y: Int) -> Point { Point { x: F64(x), y: F64(y) } }

fn time(name: Str, lines: [Line], avoid: [Area] = []) {
  time_with(name, lines, avoid, [])
  time_with("  level within 5 degrees", lines, avoid, [], snap_angle: 5.0)
  time_with("  with two smaller forms", lines, avoid, [
    Form { width: 17.6, height: 7.2 },
    Form { width: 13.75, height: 5.6 },
  ])
}

fn time_with(
  name: Str,
  lines: [Line],
  avoid: [Area],
  smaller_forms: [Form],
  snap_angle: F64 = 0.0,
) {
  levels = List.filled_by(1000, step => {
    Level {
      value: 25.0 * F64(step),
      width: 22.0,
      height: 9.0,
      is_major: step % 4 == 0,
      smaller_forms,
    }
  })

  start = Clock.monotonic()
  layout = contours.place(lines, levels, avoid, Options { min_distance: 280.0, snap_angle })
  took = Clock.monotonic() - start
  points = lines.sum(line => line.points.size)
  labels = "{layout.labels.size} labels, {layout.unlabeled.size} bare lines"
  Console.print("{name}: {points} points, {labels}, {took.ms()} ms")
}
