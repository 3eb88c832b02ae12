// Long waves that run close together in places, whose levels have smaller forms.

import contours { Level, Line, Options }
import math { tau }
import random
import ./maps { Job, at, with_random_forms }

pub fn wavy_job(seed: Int) -> Job {
  var rng = random.new(seed), y = 0.0
  lines = List.filled_by(rng.between(2, 7), row => {
    y += 5.0 + 20.0 * rng.float().powi(2)
    (phase, swell) = (tau * rng.float(), 5.0 * rng.float())
    points = List.filled_by(rng.between(4, 30), index => {
      at(20.0 * F64(index), y + swell * (F64(index) / 3.0 + phase).sin())
    })

    Line { value: F64(row), points }
  })

  levels = lines.map(line => Level {
    value: line.value,
    width: 30.0,
    height: 10.0,
    is_major: rng.chance(0.3),
  })

  options = Options {
    min_distance: [0.0, 40.0, 120.0][rng.below(3)],
    ladder_reach: if rng.chance(0.3) { 0.0 } else { 10.0 },
  }

  Job { lines, levels: with_random_forms(levels, seed), avoid: [], options }
}
