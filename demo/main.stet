// Labels the contours of some hills, and prints the map as SVG.

import contours { Area, Form, Frame, Layout, Level, Line, Options, Point }
import markup
import ./terrain { hills }

const width = 1000
const height = 700

// The size of the type in each form, as a share of the full size.
const type_sizes = [1.0, 0.75, 0.625]
const title_from = Point { x: 20.0, y: 630.0 }
const title_to = Point { x: 250.0, y: 680.0 }

fn main() {
  terrain = hills(width / 4 + 1, height / 4 + 1, 4.0)
  var lines = List<Line>(), levels = List<Level>()
  for meters in 0..=1000 by 25 {
    lines.append(terrain.trace(F64(meters)))
    levels.push(measure(meters))
  }

  frame = Frame { from: Point.zero(), to: Point { x: F64(width), y: F64(height) } }
  title = Area.rectangle(title_from, title_to)
  options = Options { min_distance: 280.0, frame, snap_angle: 5.0 }
  layout = contours.place(lines, levels, [title], options)

  Console.print(draw(lines, levels, layout).text())
  Log.line(
    "{layout.labels.size} labels, and {layout.unlabeled.size} of {lines.size} lines have none"
  )
}

fn font_size(is_major: Bool, form: Int) -> F64 {
  type_sizes[form] * if is_major { 12.0 } else { 10.0 }
}

// A real program would ask its font. In most, a digit is about 0.6 by 0.75 of the font's size.
fn measure(meters: Int) -> Level {
  is_major = meters % 100 == 0
  forms = List.filled_by(type_sizes.size, form => {
    size = font_size(is_major, form)
    Form { width: 0.62 * size * F64("{meters}".size), height: 0.75 * size }
  })

  Level {
    value: F64(meters),
    width: forms[0].width,
    height: forms[0].height,
    is_major,
    smaller_forms: forms[1..],
  }
}

fn draw(lines: [Line], levels: [Level], layout: Layout) -> Html {
  var strokes = List<Html>(), numbers = List<Html>()
  for index, cut in layout.lines {
    is_major = levels.any(level => level.value == lines[index].value and level.is_major)
    for piece in cut.pieces {
      points = piece.map(point => "{point.x.to_fixed(1)},{point.y.to_fixed(1)}").join(" ")
      strokes.push(
        "<polyline points='{points}' stroke-width='{if is_major { 1.4 } else { 0.6 }}'/>\n"
      )
    }
  }

  for label in layout.labels {
    level = levels[label.level]
    (x, y) = (label.center.x.to_fixed(1), label.center.y.to_fixed(1))
    turn = "translate({x} {y}) rotate({label.angle.to_fixed(1)})"
    (size, baseline) = (font_size(level.is_major, label.form), level.form(label.form).height / 2.0)
    numbers.push(
      "<text transform='{turn}' y='{baseline}' font-size='{size}'>{label.value}</text>\n"
    )
  }

  (box, middle) = (title_to - title_from, (title_from + title_to) / 2)
  """
    <svg xmlns="http://www.w3.org/2000/svg" width="{width}" height="{height}">
    <rect width="{width}" height="{height}" fill="#fbf7ec"/>
    <g fill="none" stroke="#a8713c" stroke-linejoin="round">{strokes}</g>
    <g fill="#5c3410" font-family="sans-serif" text-anchor="middle">{numbers}
    <rect x="{title_from.x}" y="{title_from.y}" width="{box.x}" height="{box.y}" fill="#fff" stroke="#5c3410"/>
    <text x="{middle.x}" y="{middle.y + 6.0}" font-size="16">Heights in meters</text>
    </g>
    </svg>
    """
}
