// The caller's input, measured and indexed. Nothing here changes while labels are placed.

import ../contours { Area, Level, Line, Options }
import ./checks { value_key }
import ./obstacles { Areas, Lines }
import ./path { Path }

// `paths`, `values` and `level_of` have an item for each line.
pub data Chart {
  paths: List<Path>,
  values: List<F64>,
  level_of: List<Int?>,
  levels: List<Level>,
  lines: Lines,
  areas: Areas,
  options: Options,
}

pub fn Chart.new(lines: [Line], levels: [Level], avoid: [Area], options: Options) -> Chart {
  var by_value = Map<u64, Int>(), widest = 0.0
  for index, level in levels {
    by_value[value_key(level.value)] = index
    widest = max(widest, level.width)
  }

  paths = lines.map(line => Path(line.points))
  Chart {
    lines: Lines(paths, widest),
    paths,
    values: lines.map(line => line.value),
    level_of: lines.map(line => by_value.get(value_key(line.value))),
    levels,
    areas: Areas(avoid),
    options,
  }
}

pub fn Chart.level(self, line: Int) -> Level? { @levels[try @level_of[line]] }
