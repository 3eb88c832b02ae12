// Lines whose only room is a window between two areas, which is barely wider than a label.

import contours { Area, Form, Layout, Level, Line, Options, Unlabeled, place }
import random
import ./maps { across, at, level, with_random_forms }
import ./rules { Job, faults }

const one_each = Options { min_distance: F64.infinity() }

fn run(job: Job) -> Layout { place(job.lines, job.levels, job.avoid, job.options) }

// Covers a line that runs from 0 to 200 at `y`, but for room for a form and `spare` of its heights.
fn window(y: F64, middle: F64, form: Form, spare: F64) -> List<Area> {
  half = (form.width + (0.3 + spare) * form.height) / 2.0
  [
    Area.rectangle(at(0, y - 1.0), at(middle - half, y + 1.0)),
    Area.rectangle(at(middle + half, y - 1.0), at(200, y + 1.0)),
  ]
}

test "a major level that has a twentieth of a height to spare gets a label, whatever else is there" (
  seed: Int,
) {
  var rng = random.new(seed), lines = List<Line>(), avoid = List<Area>()
  sizes = List.filled_by(rng.between(1, 5), value => {
    Level { ..level(F64(value), is_major: true), height: 6.0 + 8.0 * rng.float() }
  })

  var levels = with_random_forms(sizes, seed)
  for row, major in copy levels {
    y = 50.0 * F64(row)
    lines.push(across(major.value, y))
    avoid.append(
      window(y, 40.0 + 120.0 * rng.float(), major.form(rng.below(major.form_count())), 0.051)
    )

    // A minor line leans between each major one and the next.
    lean = 20.0 * rng.float() - 10.0
    lines.push(Line {
      value: major.value + 0.5,
      points: [at(0, y + 25.0 - lean), at(200, y + 25.0 + lean)],
    })

    if rng.chance(0.5) { levels.push(level(major.value + 0.5)) }
  }

  job = Job { lines, levels, avoid, options: one_each }
  layout = run(job)
  expect faults(job, layout) == [] and layout.unlabeled.all(bare => bare.reason == :no_level)
}
