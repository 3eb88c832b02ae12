// Makes random maps from a seed, where labels have to compete for room.

import contours { Area, Level, Line, Options }
import math { tau }
import random
import ./map_makers { pick }
import ./maps { Job, across, at, level, turned, walls, with_random_forms, with_random_snap }

// Short lines, packed so that labels on neighbors would touch.
pub fn cramped_job(seed: Int) -> Job {
  var rng = random.new(seed)
  lines = List.filled_by(rng.between(2, 9), row => {
    from = F64(rng.below(50))
    across(
      F64(rng.below(5)),
      8.0 * F64(row),
      from,
      from + pick(edit rng, [57.0, 57.0, 75.0, 160.0]),
    )
  })

  levels = List.filled_by(5, value => level(F64(value), is_major: rng.chance(0.5)))
  Job { lines, levels, avoid: [], options: Options { min_distance: 10.0 } }
}

// Short arcs round one center, packed so that labels on neighbors would touch.
pub fn crowded_job(seed: Int) -> Job {
  var rng = random.new(seed), radius = 60.0 + 200.0 * rng.float()
  (middle, level_count) = (tau * rng.float(), rng.between(2, 6))
  lines = List.filled_by(rng.between(2, 9), _ => {
    radius += 6.5 + 4.0 * rng.float()
    (from, length) = (-60.0 * rng.float(), 50.0 + 110.0 * rng.float().powi(3))
    var points = List.filled_by(9, index => {
      turn = middle + (from + length * F64(index) / 8.0) / radius
      at(turn.cos(), turn.sin()) * radius
    })

    if rng.chance(0.5) { points.reverse() }
    Line { value: F64(rng.below(level_count)), points }
  })

  levels = List.filled_by(level_count, value => Level {
    value: F64(value),
    width: 12.0 + 26.0 * rng.float(),
    height: 6.0 + 4.0 * rng.float(),
    is_major: rng.chance(0.6),
  })

  ladder_reach = if rng.chance(0.3) { 0.0 } else { 10.0 }
  Job { lines, levels, avoid: [], options: Options { min_distance: 10.0, ladder_reach } }
}

// The same lines, where every one has a level of its own, and most of those are major.
pub fn with_a_level_each(take job: Job) -> Job {
  levels = List.filled_by(job.lines.size, line => {
    level =
      job.levels.first_where(each => each.value == job.lines[line].value) else panic("it has one")
    Level { ..level, value: F64(line), is_major: line % 4 != 3 }
  })

  for line, edit each in job.lines { each.value = F64(line) }
  Job { ..job, levels }
}

pub fn crowded_job_with_forms(seed: Int) -> Job {
  job = if seed % 2 == 0 { with_a_level_each(crowded_job(seed)) } else { crowded_job(seed) }
  Job { ..job, levels: with_random_forms(job.levels, seed) }
}

// A crowded map that's turned so that its first arc is about level, with labels set level.
pub fn crowded_job_with_snapping(seed: Int) -> Job {
  job = crowded_job_with_forms(seed)
  way = (job.lines[0].points[8] - job.lines[0].points[0]).normalize_or_zero()
  Job {
    ..job,
    lines: turned(job.lines, at(way.x, -way.y)),
    options: with_random_snap(job.options, seed / 2),
  }
}

// Rows whose labels would touch, where areas leave each row room in just a few of four columns.
pub fn windowed_job(seed: Int) -> Job {
  var rng = random.new(seed), avoid = List<Area>()
  lines = List.filled_by(rng.between(3, 12), row => {
    y = 9.0 * F64(row)
    for x in [0.0, 80.0, 160.0, 240.0] {
      // A window may be shut, or too narrow for the full size.
      window = [0.0, 0.0, 0.0, 30.0, 38.0, 38.0][rng.below(6)]
      avoid.append(walls(y, [(x + window, x + 80.0)]))
    }

    across(F64(rng.below(5)), y, from: -20, to: 320)
  })

  avoid.push(Area.rectangle(at(-20, -1), at(0, 200)))
  var levels = List.filled_by(5, value => level(F64(value), is_major: rng.chance(0.5)))
  if rng.chance(0.5) { levels = with_random_forms(levels, seed) }
  min_distance = if rng.chance(0.5) { 10.0 } else { F64.infinity() }
  Job { lines, levels, avoid, options: Options { min_distance } }
}

// Long waves that run close together in places, whose levels have smaller forms.
pub fn wavy_job(seed: Int) -> Job {
  var rng = random.new(seed), y = 0.0
  lines = List.filled_by(rng.between(2, 7), row => {
    y += 5.0 + 20.0 * rng.float().powi(2)
    (phase, swell) = (tau * rng.float(), 5.0 * rng.float())
    points = List.filled_by(rng.between(4, 30), index => {
      at(20.0 * F64(index), y + swell * (F64(index) / 3.0 + phase).sin())
    })

    Line { value: F64(row), points }
  })

  levels = lines.map(line => Level {
    value: line.value,
    width: 30.0,
    height: 10.0,
    is_major: rng.chance(0.3),
  })

  options = Options {
    min_distance: [0.0, 40.0, 120.0][rng.below(3)],
    ladder_reach: if rng.chance(0.3) { 0.0 } else { 10.0 },
  }

  Job { lines, levels: with_random_forms(levels, seed), avoid: [], options }
}
