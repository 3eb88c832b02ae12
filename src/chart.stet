// The caller's input, measured and indexed, with each line's uphill side and the largest form that
// fits on it. Nothing here changes while labels are placed.

import ../contours { Area, Form, Level, Line, Options, Side }
import ./checks { value_key }
import ./obstacles { Areas, Lines }
import ./path { Path }
import ./slope { Ground, find_uphill_sides }
import ./spots { Site, sample_step }

// `paths`, `values`, `level_of`, `uphill` and `first_fit` have an item for each line, and
// `lines_of` and `sample_steps` have one for each level.
pub data Chart {
  paths: List<Path>,
  values: List<F64>,
  level_of: List<Int?>,
  // The side that the caller gave, or else the one that was found, if any.
  uphill: List<Side?>,
  // The largest form that has a spot on the line, or else its last. It's 0 for a line with no
  // level.
  first_fit: List<Int>,
  levels: List<Level>,
  // The number of forms of the level that has most.
  most_forms: Int,
  lines_of: List<List<Int>>,
  // How many label heights apart the level's lines are tried.
  sample_steps: List<F64>,
  lines: Lines,
  areas: Areas,
  options: Options,
}

// Each step is given just the earlier answers that it needs, and the chart is made last, whole.
pub fn Chart.new(lines: [Line], levels: [Level], avoid: [Area], options: Options) -> Chart {
  claim identical(result.levels, levels) and identical(result.options, options)
  claim result.paths.size == lines.size
  claim result.values.size == lines.size and result.level_of.size == lines.size
  claim every index, line in lines {
    identical(result.values[index], line.value)
      and identical(result.paths[index], Path(line.points))
  }

  // A line has the level with its value, if there is one.
  claim every index, line in lines {
    if not line.value.is_nan() {
      match result.level_of[index] {
        some(level) => 0 <= level < levels.size and levels[level].value == line.value
        none => levels.all(level => level.value != line.value)
      }
    }
  }

  var by_value = Map<u64, Int>(), widest = 0.0
  for index, level in levels {
    invariant every key, at in by_value { 0 <= at < index and value_key(levels[at].value) == key }
    invariant every at in 0..index { by_value.has(value_key(levels[at].value)) }

    by_value[value_key(level.value)] = index
    widest = max(widest, level.width)
  }

  paths = lines.map(line => Path(line.points))
  values = lines.map(line => line.value)
  level_of = lines.map(line => by_value.get(value_key(line.value)))
  lines_of = lines_by_level(level_of, levels.size)
  segments = Lines(paths, widest)
  areas = Areas(avoid)

  uphill = find_uphill_sides(
    Ground { paths, values, lines: segments, y_axis: options.y_axis },
    given: lines.map(line => line.uphill),
    heights: level_of.map(level => levels[try level].height),
  )

  // The uphill side decides whether a label is set level, and so where it fits.
  var sample_steps = List<F64>(), first_fit = List.filled(lines.size, 0)
  for level_index, level in levels {
    sites = lines_of[level_index].map(line => Site {
      line,
      path: paths[line],
      level_index,
      level,
      uphill: uphill[line],
      lines: segments,
      areas,
      options,
    })

    step = sample_step(level, sites)
    sample_steps.push(step)
    for site in sites { first_fit[site.line] = site.first_fit(step) }
  }

  Chart {
    paths,
    values,
    level_of,
    uphill,
    first_fit,
    levels,
    most_forms: levels.map(level => level.form_count()).max() else 1,
    lines_of,
    sample_steps,
    lines: segments,
    areas,
    options,
  }
}

fn lines_by_level(level_of: [Int?], level_count: Int) -> List<List<Int>> {
  var lines = List.filled(level_count, List<Int>())
  for line, level in level_of {
    if level is some(index) { lines[index].push(line) }
  }

  lines
}

pub fn Chart.level(self, line: Int) -> read Level? { @levels[try @level_of[line]] }

// For a line that has a level, as any with a spot does.
pub fn Chart.level_index(self, line: Int) -> Int {
  @level_of[line] else panic("only a line with a level is tried for spots")
}

pub fn Chart.form(self, line: Int, form: Int) -> Form { @levels[@level_index(line)].form(form) }

pub spec fn Chart.has_form(self, line: Int, form: Int) -> Bool {
  0 <= line < @level_of.size
    and @level_of[line] is some(level)
    and 0 <= level < @levels.size
    and 0 <= form <= @levels[level].smaller_forms.size
}

// A line with no level has no forms.
pub fn Chart.form_count(self, line: Int) -> Int { @level(line)?.form_count() else 0 }

pub fn Chart.is_major(self, line: Int) -> Bool { @level(line) is some(level) and level.is_major }

pub fn Chart.ground(self) -> Ground {
  Ground { paths: @paths, values: @values, lines: @lines, y_axis: @options.y_axis }
}

// For a line that has a level.
pub fn Chart.site(self, line: Int) -> Site {
  level_index = @level_index(line)
  Site {
    line,
    path: @paths[line],
    level_index,
    level: @levels[level_index],
    uphill: @uphill[line],
    lines: @lines,
    areas: @areas,
    options: @options,
  }
}
