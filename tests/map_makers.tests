// Makes random maps of every kind from a seed, and varies them.

import contours { Area, Frame, Level, Line, Options, Point }
import math { tau }
import random { Rng }
import ./maps { Job, at, heading, level, turned, with_random_forms, with_random_snap }
import ./rules { length }

// Nested rings, as round a hill.
fn hill(edit rng: Rng) -> List<Line> {
  (spacing, lobes, depth) = (7.0 + 20.0 * rng.float(), F64(rng.below(5)), 0.2 * rng.float())
  corners = rng.between(3, 50)
  List.filled_by(rng.between(1, 6), ring => Line {
    value: F64(5 - ring),
    points: List.filled_by(corners + 1, index => {
      turn = tau * F64(index % corners) / F64(corners)
      radius = (20.0 + spacing * F64(ring)) * (1.0 + depth * (lobes * turn).sin())
      at(turn.cos(), turn.sin()) * radius
    }),
  })
}

// Waves side by side, as on a slope.
fn slope(edit rng: Rng) -> List<Line> {
  (spacing, swell) = (6.0 + 14.0 * rng.float(), 30.0 * rng.float())
  List.filled_by(rng.between(1, 7), row => Line {
    value: F64(row),
    points: List.filled_by(rng.between(4, 25), index => {
      at(F64(index) * 14.0 - 150.0, F64(row) * spacing + swell * (F64(index) / 4.0).sin())
    }),
  })
}

// Lines that no terrain has. They cross, double back and repeat points, and since their corners
// are on a coarse grid, they often tie.
fn scribbles(edit rng: Rng) -> List<Line> {
  List.filled_by(rng.below(6), _ => {
    var points = List.filled_by(rng.below(7), _ => grid_point(edit rng))
    if rng.chance(0.4) and points.size > 0 { points.push(points[0]) }
    Line { value: F64(rng.below(4)), points }
  })
}

fn grid_point(edit rng: Rng) -> Point {
  at(F64(rng.between(-2, 2)), F64(rng.between(-2, 2))) * 50.0
}

pub fn pick(edit rng: Rng, choices: [F64]) -> F64 { choices[rng.below(choices.size)] }

// Any kind of lines, with any options.
pub fn random_job(seed: Int) -> Job {
  var rng = random.new(seed)
  var lines = match rng.below(4) {
    0 => hill(edit rng)
    1 => slope(edit rng)
    2 => scribbles(edit rng)
    else => slope(edit rng) + hill(edit rng)
  }

  for edit line in lines {
    if rng.chance(0.5) { line.points.reverse() }
  }

  rng.shuffle(edit lines)
  var levels = List.filled_by(7, value => Level {
    value: F64(value),
    width: 4.0 + 36.0 * rng.float(),
    height: pick(edit rng, [6.0, 10.0, 10.0, 14.0]),
    is_major: rng.chance(0.3),
  })

  levels.retain(_ => rng.chance(0.9))
  avoid = List.filled_by(rng.below(3), _ => Area {
    corners: List.filled_by(rng.below(6), _ => grid_point(edit rng)),
  })

  options = Options {
    min_distance: pick(edit rng, [0.0, 20.0, 100.0, 100.0, F64.infinity()]),
    frame: if rng.chance(0.3) { Frame { from: at(90, -70), to: at(-80, 100) } } else { none },
    y_axis: if rng.chance(0.5) { :down } else { :up },
    max_tilt: pick(edit rng, [90.0, 100.0, 180.0]),
    clearance: pick(edit rng, [0.0, 0.15, 0.6]),
    padding: pick(edit rng, [0.0, 0.3, 2.0]),
    max_bend: pick(edit rng, [0.0, 0.3, 0.5, 0.5]),
    ladder_reach: pick(edit rng, [0.0, 3.0, 10.0, F64.infinity()]),
  }

  Job { lines, levels, avoid, options }
}

// Short lines that lean and bunch up, so that ladders lose rungs, and steps and turns come near
// their limits.
pub fn uneven_job(seed: Int) -> Job {
  var rng = random.new(seed), lines = List<Line>(), y = 0.0, lean = 0.0
  for row in 0..rng.between(3, 10) {
    spacing = pick(edit rng, [9.0, 12.0, 28.0, 48.0, 95.0])
    y += spacing
    lean += min(spacing, 28.0) * pick(edit rng, [-1.0, 0.0, 0.0, 1.0])
    middle = at(F64(rng.between(-8, 8)), y)
    half = at(lean.to_radians().cos(), lean.to_radians().sin()) * pick(edit rng, [33.0, 60.0])
    lines.push(Line { value: F64(row), points: [middle - half, middle + half] })
  }

  levels = lines.map(line => Level {
    ..level(line.value, is_major: rng.chance(0.4)),
    height: pick(edit rng, [8.0, 10.0]),
  })

  ladder_reach = pick(edit rng, [3.0, 5.0, 10.0, F64.infinity()])
  Job { lines, levels, avoid: [], options: Options { min_distance: 10.0, ladder_reach } }
}

// The same map in other units, far from the origin.
pub fn moved(take job: Job, scale: F64, shift: F64) -> Job {
  for edit line in job.lines {
    line.points = line.points.map(point => (point + at(shift, shift)) * scale)
  }

  for edit each in job.levels {
    each = Level { ..each, width: each.width * scale, height: each.height * scale }
  }

  Job {
    ..job,
    avoid: [],
    options: Options { ..job.options, frame: none, min_distance: job.options.min_distance * scale },
  }
}

// The same map, where each ring's last point misses its first: by as little as a float can, or in
// any direction by up to just under a millionth of the ring's length.
pub fn unclosed(take job: Job, seed: Int) -> Job {
  var rng = random.new(seed)
  for edit line in job.lines {
    if line.points.size < 2 or line.points.first() != line.points.last() { continue }
    (start, turn) = (line.points[0], tau * rng.float())
    miss = length(line.points) * pick(edit rng, [1e-12, 1e-8, 0.999e-6])
    line.points[line.points.size - 1] = if rng.chance(0.3) {
      at(start.x.nextafter(F64.infinity()), start.y)
    } else {
      start + at(turn.cos(), turn.sin()) * miss
    }
  }

  job
}

pub fn with_forms(take job: Job, seed: Int) -> Job {
  Job { ..job, levels: with_random_forms(job.levels, seed) }
}

// The same map turned a little, so that its level lines slope, with labels set level.
pub fn with_snapping(take job: Job, seed: Int) -> Job {
  var rng = random.new(seed)
  turn = (24.0 * rng.float() - 12.0).to_radians()
  Job {
    ..job,
    lines: turned(job.lines, heading(turn)),
    options: with_random_snap(job.options, seed),
  }
}
