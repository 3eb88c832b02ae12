// Sets height labels into gaps cut in contour lines, lining them up across neighboring contours and
// facing them uphill where that reads well.
//
// Give everything in the units that you draw in, such as pixels. A line, a level or a label is
// named by its position in its list.

pub module

import ./src/chart { Chart }
import ./src/checks { check_input, has_tiny_label, is_in_range }
import ./src/cutting { makes_up }
import ./src/geometry
import ./src/ladders { is_ladder }
import ./src/path { Path }
import ./src/placing { arrange }
import ./src/results { is_well_cut, labels_on, layout_of }

// Labels the lines, and cuts them open beneath their labels. The same input always gives the same
// layout. The work grows with the number of points, and with the lines' length in label heights,
// for each form.
pub fn place(lines: [Line], levels: [Level], avoid: [Area], options: Options) -> Layout
    fails InputError {
  // Input that's out of range is refused, and nothing else is but a label that's too small.
  claim if succeeds { is_in_range(lines, levels, avoid, options) }
  claim if fails {
    not is_in_range(lines, levels, avoid, options) or has_tiny_label(lines, levels, avoid)
  }

  // Each line has a label or is listed as unlabeled, and never both.
  claim if succeeds {
    result.lines.size == lines.size and every line in 0..lines.size {
      result.unlabeled.any(each => each.line == line)
        != result.labels.any(label => label.line == line)
    }
  }

  // A label has its line's value, and names the level with that value.
  claim if succeeds {
    every label in result.labels {
      0 <= label.line < lines.size
        and 0 <= label.level < levels.size
        and label.value == lines[label.line].value
        and label.value == levels[label.level].value
    }
  }

  // A label names one of its level's forms.
  claim if succeeds {
    every label in result.labels { 0 <= label.form <= levels[label.level].smaller_forms.size }
  }

  // A label is centered on its line.
  claim if succeeds {
    every label in result.labels { Path(lines[label.line].points).passes_through(label.center) }
  }

  // A line's pieces and gaps make up that line, and it has one gap for each of its labels.
  claim if succeeds {
    every line, cut in result.lines {
      makes_up(cut, lines[line].points) and cut.gaps.size == labels_on(result.labels, line).size
    }
  }

  // Each cut is on its line, and any two gaps in a line are the minimum distance apart along it,
  // both ways round if it's closed or its ends meet.
  claim if succeeds {
    every line, cut in result.lines {
      is_well_cut(cut, Path(lines[line].points), options.min_distance)
    }
  }

  // No label turns further than the caller allows, or past upright unless it's to face uphill.
  claim if succeeds {
    every label in result.labels {
      label.angle.abs() <= options.max_tilt and (label.faces_uphill or label.angle.abs() <= 90.0)
    }
  }

  // A label that's within the snap angle of horizontal has an angle of exactly 0.
  claim if succeeds and options.snap_angle > 0.0 {
    every label in result.labels {
      identical(label.angle, 0.0) or label.angle.abs() > options.snap_angle
    }
  }

  // A line is listed as having no level just when no level has its value.
  claim if succeeds {
    every each in result.unlabeled {
      0 <= each.line < lines.size
        and (each.reason == :no_level) != levels.any(level => level.value == lines[each.line].value)
    }
  }

  // A ladder has two or more labels, and each is lined up with the one before.
  claim if succeeds {
    every ladder in result.ladders {
      is_ladder(ladder, result.labels, levels, options.ladder_reach)
    }
  }

  check_input(lines, levels, avoid, options)
  chart = Chart(lines, levels, avoid, options)
  layout_of(chart, arrange(chart))
}

// Has an `x` and a `y`.
pub type Point = geometry.Point

// A side of a line as it's seen on the page, by someone who walks from its first point to its last.
pub type Side = left | right

// A contour line. It's closed if its last point equals its first. Otherwise it's open, but its ends
// still meet if they're no further apart than a millionth of its length. All the lines of a map
// have to be of one quantity, so give a line of another kind as an Area.
pub data Line {
  value: F64,
  points: List<Point>,
  // The side where values are higher. If it's none, it's worked out from the neighboring lines,
  // which can go wrong across ground that has no data.
  uphill: Side? = none,
}

// The measured label for the lines that have exactly this value. Lines whose value has no Level get
// no labels, but other labels still keep off them. Their values still show the slope, so they have
// to be of the same quantity as the rest. Give an isotherm among isobars, or a coast, as an Area.
pub data Level {
  value: F64,
  width: F64,
  height: F64,
  is_major: Bool = false,
  // Forms 1, 2 and so on, for where the full size won't fit. Each is no wider and no taller than
  // the one before it.
  smaller_forms: List<Form> = [],
}

// The measured size of one way to write a label, such as in smaller type or with a shorter text.
pub data Form { width: F64, height: F64 }

// Form 0 is the full size, and the smaller forms follow it.
pub fn Level.form(self, form: Int) -> Form {
  if form == 0 { Form { width: @width, height: @height } } else { @smaller_forms[form - 1] }
}

pub fn Level.form_count(self) -> Int { @smaller_forms.size + 1 }

// A polygon that labels keep out of. Its last corner is joined to its first. With one or two
// corners it's a spot or a stroke. Where it overlaps itself, the even-odd rule says what's inside.
// So `Area { corners: points + points.reversed() }` covers only the line through `points`.
pub data Area { corners: List<Point> }

// The rectangle that has these two opposite corners.
pub fn Area.rectangle(a: Point, b: Point) -> Area {
  Area { corners: [a, Point { x: b.x, y: a.y }, b, Point { x: a.x, y: b.y }] }
}

// The edge of the map, given by two opposite corners.
pub data Frame { from: Point, to: Point }

// Which way y grows: down on a screen or in SVG, and up in PDF or in map coordinates.
pub type YAxis = down | up

pub data Options {
  // The least length of line that's left between two labels on the same line, both ways round if
  // it's closed or its ends meet.
  min_distance: F64,
  // Labels stay inside this. Lines outside it are still searched, so it saves little time.
  frame: Frame? = none,
  y_axis: YAxis = :down,
  // How many degrees from horizontal a label may turn in order to face uphill. At 90 no label is
  // ever upside down, and at 180 every label faces uphill if its line has an uphill side.
  max_tilt: F64 = 100.0,
  // A label that would be turned no more than this many degrees from horizontal is set exactly
  // level, and has to fit that way. At most 10.
  snap_angle: F64 = 0.0,

  // The rest are multiples of a label's height in the form that it has, so their defaults suit any
  // unit.

  // The empty margin all round a label. Lines are taken to have no thickness, so raise this if
  // yours are thick.
  clearance: F64 = 0.15,
  // How far a gap reaches past each end of its label. It's never less than the clearance.
  padding: F64 = 0.3,
  // How far the line under a label may stray from straight, even under a level one. At most 0.5.
  max_bend: F64 = 0.3,
  // The longest step from the center of one label of a ladder to the next, in heights of the taller
  // of the two. 0 turns ladders off.
  ladder_reach: F64 = 10.0,
}

pub data Layout {
  // In the order of their lines, and then of the gaps in each line.
  labels: List<Label>,
  // One for each line that was given. Draw their pieces in its place.
  lines: List<CutLine>,
  // Labels that are lined up across the slope, two or more to a ladder, from low values to high.
  // Neighbors are within `ladder_reach` and 30 degrees of each other. No label is in two ladders.
  ladders: List<List<Int>>,
  // Each line that has no label, in order.
  unlabeled: List<Unlabeled>,
}

// Draw the text in its `form`, centered on `center`, and turned about that point by `angle`.
pub data Label {
  line: Int,
  level: Int,
  value: F64,
  center: Point,
  // The way that the text reads, in degrees from the x axis toward the y axis, from -180 to 180.
  // It's along the line, or exactly 0 if that's within `snap_angle` of 0.
  angle: F64,
  // Whether the top of the text is toward higher values. It's false where that would tilt the text
  // too far, and where the line has no uphill side: no neighbor was found that shows which side is
  // higher, or what was seen on the two sides balances.
  faces_uphill: Bool,
  // 0 is the level's full size, 1 is the first of its smaller forms, and so on.
  form: Int = 0,
}

// Has `pieces`, which are left to draw, and `gaps`, which were cut out. Each is a list of points.
pub type CutLine = cutting.CutLine

pub data Unlabeled { line: Int, reason: Reason }

pub type Reason =
  // No Level has the line's value.
  | no_level
  // No point that was tried has a stretch that's long, straight and clear enough for any form.
  | no_room
  // There was such a stretch, but other labels are in the way.
  | crowded

// Input that can't be laid out. Each number is a position in the list that was given.
pub type InputError =
  | bad_line(Int)
  | bad_area(Int)
  | bad_level(Int)
  | repeated_level(Int)
  | label_too_small(Int)
  | bad_option(Text)

InputError is Shown {
  fn text(self) -> Text {
    match self {
      :bad_line(index) => "line {index} has a number that isn't within 1e100 of zero"
      :bad_area(index) => "area {index} has a number that isn't within 1e100 of zero"
      :bad_level(index) => {
        "level {index} needs a value within 1e100 of zero, and a size from 1e-100 to 1e100"
          + " in each form, with none wider or taller than the one before"
      }
      :repeated_level(index) => "level {index} has the same value as an earlier one"
      :label_too_small(index) => "the label of level {index} is under a billionth of the map's size"
      :bad_option(name) => "the option {name} is out of range"
    }
  }
}
