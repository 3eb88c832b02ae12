// The caller's input, measured and indexed. Nothing here changes while labels are placed.

import ../contours { Area, Form, Level, Line, Options, Side }
import ./checks { value_key }
import ./geometry { Point, perpendicular }
import ./obstacles { Areas, Lines }
import ./path { Path }
import ./slope { find_uphill_sides }
import ./spots { find_first_fit, fits_anywhere }

// `paths`, `values`, `level_of`, `uphill` and `first_fit` have an item for each line, and
// `lines_of` and `is_tight` have one for each level.
pub data Chart {
  paths: List<Path>,
  values: List<F64>,
  level_of: List<Int?>,
  uphill: List<Side?>,
  // The largest form that has a spot on the line, or else its last.
  first_fit: List<Int>,
  levels: List<Level>,
  // The number of forms of the level that has most.
  most_forms: Int,
  lines_of: List<List<Int>>,
  // Whether the level is major and has no room at the usual points, so that closer ones are tried.
  is_tight: List<Bool>,
  lines: Lines,
  areas: Areas,
  options: Options,
}

pub fn Chart.new(lines: [Line], levels: [Level], avoid: [Area], options: Options) -> Chart {
  claim identical(result.levels, levels) and identical(result.options, options)
  claim result.paths.size == lines.size
  claim result.values.size == lines.size and result.level_of.size == lines.size
  claim every index, line in lines {
    identical(result.values[index], line.value)
      and identical(result.paths[index], Path(line.points))
  }

  // A line has the level with its value, if there is one.
  claim every index, line in lines {
    if not line.value.is_nan() {
      match result.level_of[index] {
        some(level) => 0 <= level < levels.size and levels[level].value == line.value
        none => levels.all(level => level.value != line.value)
      }
    }
  }

  var by_value = Map<u64, Int>(), widest = 0.0
  for index, level in levels {
    invariant every key, at in by_value { 0 <= at < index and value_key(levels[at].value) == key }
    invariant every at in 0..index { by_value.has(value_key(levels[at].value)) }

    by_value[value_key(level.value)] = index
    widest = max(widest, level.width)
  }

  paths = lines.map(line => Path(line.points))
  level_of = lines.map(line => by_value.get(value_key(line.value)))
  var chart = Chart {
    lines: Lines(paths, widest),
    paths,
    values: lines.map(line => line.value),
    lines_of: lines_by_level(level_of, levels.size),
    is_tight: List.filled(levels.size, false),
    level_of,
    uphill: lines.map(line => line.uphill),
    first_fit: [],
    levels,
    most_forms: levels.map(level => level.form_count()).max() else 1,
    areas: Areas(avoid),
    options,
  }

  chart.uphill = find_uphill_sides(chart)
  chart.is_tight =
    List.filled_by(levels.size, level => levels[level].is_major and not fits_anywhere(chart, level))
  chart.first_fit = List.filled_by(lines.size, line => find_first_fit(chart, line))
  chart
}

fn lines_by_level(level_of: [Int?], level_count: Int) -> List<List<Int>> {
  var lines = List.filled(level_count, List<Int>())
  for line, level in level_of {
    if level is some(index) { lines[index].push(line) }
  }

  lines
}

pub fn Chart.level(self, line: Int) -> read Level? { @levels[try @level_of[line]] }

// For a line that has a spot, and so must have a level.
pub fn Chart.level_index(self, line: Int) -> Int {
  @level_of[line] else panic("only a line with a level has spots")
}

pub fn Chart.form(self, line: Int, form: Int) -> Form { @levels[@level_index(line)].form(form) }

pub spec fn Chart.has_form(self, line: Int, form: Int) -> Bool {
  0 <= line < @level_of.size
    and @level_of[line] is some(level)
    and 0 <= level < @levels.size
    and 0 <= form <= @levels[level].smaller_forms.size
}

// A line with no level has no forms.
pub fn Chart.form_count(self, line: Int) -> Int { @level(line)?.form_count() else 0 }

pub fn Chart.is_major(self, line: Int) -> Bool { @level(line) is some(level) and level.is_major }

// Returns the direction that's to one side of `heading`, as seen on the page.
pub fn Chart.toward(self, side: Side, heading: Point) -> Point {
  if (side == :left) == (@options.y_axis == :up) {
    perpendicular(heading)
  } else {
    -perpendicular(heading)
  }
}
