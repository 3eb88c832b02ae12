// The parts that the tests build their maps from.

import contours { Area, Form, Layout, Level, Line, Options, Point, place }
import math { tau }
import random

pub const usual = Options { min_distance: 150.0 }

// With this, a line gets one label at most.
pub const one_each = Options { min_distance: F64.infinity() }

// All that `place` is given.
pub data Job { lines: List<Line>, levels: List<Level>, avoid: List<Area>, options: Options }

pub fn run(job: Job) -> Layout { place(job.lines, job.levels, job.avoid, job.options) }

pub fn at(x: F64, y: F64) -> Point { Point { x, y } }

// A label that's 30 by 10.
pub fn level(value: F64, is_major: Bool = false) -> Level {
  Level { value, width: 30.0, height: 10.0, is_major }
}

// A label that's 30 by 10, 24 by 8, or 18 by 6.
pub fn three_forms(value: F64, is_major: Bool = false) -> Level {
  smaller_forms: List<Form> = [Form { width: 24.0, height: 8.0 }, Form { width: 18.0, height: 6.0 }]
  Level { ..level(value, is_major), smaller_forms }
}

// The same levels, with up to three smaller forms each. A form may be narrower, lower, both or
// neither.
pub fn with_random_forms(levels: [Level], seed: Int) -> List<Level> {
  var rng = random.new(seed)
  levels.map(full => {
    var size = Form { width: full.width, height: full.height }
    smaller_forms = List.filled_by(rng.below(4), _ => {
      if rng.chance(0.8) { size.width *= 0.6 + 0.4 * rng.float() }
      if rng.chance(0.8) { size.height *= 0.6 + 0.4 * rng.float() }
      size
    })

    Level { ..full, smaller_forms }
  })
}

// The same options, with labels set level within some angle.
pub fn with_random_snap(options: Options, seed: Int) -> Options {
  Options { ..options, snap_angle: [2.0, 5.0, 10.0, 10.0][seed.floor_mod(4)] }
}

// A line that runs along the x axis.
pub fn across(value: F64, y: F64, from: F64 = 0.0, to: F64 = 200.0) -> Line {
  Line { value, points: [at(from, y), at(to, y)] }
}

pub fn circle(value: F64, radius: F64) -> Line {
  Line {
    value,
    points: List.filled_by(91, index => {
      turn = tau * F64(index % 90) / 90.0
      at(turn.cos(), turn.sin()) * radius
    }),
  }
}

// The unit vector that's some radians from the x axis, toward the y axis.
pub fn heading(radians: F64) -> Point { at(radians.cos(), radians.sin()) }

// The same lines, turned about the origin so that the x axis goes along the unit vector `way`.
pub fn turned(lines: [Line], way: Point) -> List<Line> {
  lines.map(line => Line { ..line, points: line.points.map(point => point.rotate(way)) })
}

// Areas that block some stretches of the row at `y`, and go `reach` above and below it.
pub fn walls(y: F64, stretches: [(F64, F64)], reach: F64 = 1.0) -> List<Area> {
  stretches.map(((from, to)) => Area.rectangle(at(from, y - reach), at(to, y + reach)))
}
