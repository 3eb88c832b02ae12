import contours { Area, Frame, Label, Layout, Level, Line, Options, Point }
import math { tau }
import random { Rng }
import ./maps {
  Job, across, at, heading, level, run, turned, usual, with_random_forms, with_random_snap,
}
import ./rules { faults, length }

// Nested rings, as round a hill.
fn hill(edit rng: Rng) -> List<Line> {
  (spacing, lobes, depth) = (7.0 + 20.0 * rng.float(), F64(rng.below(5)), 0.2 * rng.float())
  corners = rng.between(3, 50)
  List.filled_by(rng.between(1, 6), ring => Line {
    value: F64(5 - ring),
    points: List.filled_by(corners + 1, index => {
      turn = tau * F64(index % corners) / F64(corners)
      radius = (20.0 + spacing * F64(ring)) * (1.0 + depth * (lobes * turn).sin())
      at(turn.cos(), turn.sin()) * radius
    }),
  })
}

// Waves side by side, as on a slope.
fn slope(edit rng: Rng) -> List<Line> {
  (spacing, swell) = (6.0 + 14.0 * rng.float(), 30.0 * rng.float())
  List.filled_by(rng.between(1, 7), row => Line {
    value: F64(row),
    points: List.filled_by(rng.between(4, 25), index => {
      at(F64(index) * 14.0 - 150.0, F64(row) * spacing + swell * (F64(index) / 4.0).sin())
    }),
  })
}

// Lines that no terrain has. They cross, double back and repeat points, and since their corners
// are on a coarse grid, they often tie.
fn scribbles(edit rng: Rng) -> List<Line> {
  List.filled_by(rng.below(6), _ => {
    var points = List.filled_by(rng.below(7), _ => grid_point(edit rng))
    if rng.chance(0.4) and points.size > 0 { points.push(points[0]) }
    Line { value: F64(rng.below(4)), points }
  })
}

fn grid_point(edit rng: Rng) -> Point {
  at(F64(rng.between(-2, 2)), F64(rng.between(-2, 2))) * 50.0
}

fn pick(edit rng: Rng, choices: [F64]) -> F64 { choices[rng.below(choices.size)] }

fn random_job(seed: Int) -> Job {
  var rng = random.new(seed)
  var lines = match rng.below(4) {
    0 => hill(edit rng)
    1 => slope(edit rng)
    2 => scribbles(edit rng)
    else => slope(edit rng) + hill(edit rng)
  }

  for edit line in lines {
    if rng.chance(0.5) { line.points.reverse() }
  }

  rng.shuffle(edit lines)
  var levels = List.filled_by(7, value => Level {
    value: F64(value),
    width: 4.0 + 36.0 * rng.float(),
    height: pick(edit rng, [6.0, 10.0, 10.0, 14.0]),
    is_major: rng.chance(0.3),
  })

  levels.retain(_ => rng.chance(0.9))
  avoid = List.filled_by(rng.below(3), _ => Area {
    corners: List.filled_by(rng.below(6), _ => grid_point(edit rng)),
  })

  options = Options {
    min_distance: pick(edit rng, [0.0, 20.0, 100.0, 100.0, F64.infinity()]),
    frame: if rng.chance(0.3) { Frame { from: at(90, -70), to: at(-80, 100) } } else { none },
    y_axis: if rng.chance(0.5) { :down } else { :up },
    max_tilt: pick(edit rng, [90.0, 100.0, 180.0]),
    clearance: pick(edit rng, [0.0, 0.15, 0.6]),
    padding: pick(edit rng, [0.0, 0.3, 2.0]),
    max_bend: pick(edit rng, [0.0, 0.3, 0.5, 0.5]),
    ladder_reach: pick(edit rng, [0.0, 3.0, 10.0, F64.infinity()]),
  }

  Job { lines, levels, avoid, options }
}

// The same map in other units, far from the origin.
fn moved(take job: Job, scale: F64, shift: F64) -> Job {
  for edit line in job.lines {
    line.points = line.points.map(point => (point + at(shift, shift)) * scale)
  }

  for edit each in job.levels {
    each = Level { ..each, width: each.width * scale, height: each.height * scale }
  }

  Job {
    ..job,
    avoid: [],
    options: Options { ..job.options, frame: none, min_distance: job.options.min_distance * scale },
  }
}

test "the rules hold on any map" (seed: Int) {
  job = random_job(seed)
  expect faults(job, run(job)) == []
}

test "the rules hold on six hundred fixed maps, which do get labels" {
  var labels = 0
  for seed in 0..600 {
    job = random_job(seed)
    layout = run(job)
    expect faults(job, layout) == []
    labels += layout.labels.size
  }

  expect labels > 1500
}

test "the rules hold in huge and tiny units, and where rounding is coarse" {
  (scale, shift) = each((1e-95, 0.0), (1e95, 0.0), (1.0, 3e9))
  var labels = 0
  for seed in 0..100 {
    job = moved(random_job(seed), scale, shift)
    layout = run(job)
    expect faults(job, layout) == []
    labels += layout.labels.size
  }

  expect labels > 200
}

// The same map, where each ring's last point misses its first: by as little as a float can, or in
// any direction by up to just under a millionth of the ring's length.
fn unclosed(take job: Job, seed: Int) -> Job {
  var rng = random.new(seed)
  for edit line in job.lines {
    if line.points.size < 2 or line.points.first() != line.points.last() { continue }
    (start, turn) = (line.points[0], tau * rng.float())
    miss = length(line.points) * pick(edit rng, [1e-12, 1e-8, 0.999e-6])
    line.points[line.points.size - 1] = if rng.chance(0.3) {
      at(start.x.nextafter(F64.infinity()), start.y)
    } else {
      start + at(turn.cos(), turn.sin()) * miss
    }
  }

  job
}

test "the rules hold on any map whose rings don't quite close" (seed: Int) {
  job = unclosed(random_job(seed), seed)
  expect faults(job, run(job)) == []
}

test "they hold on fixed maps of that kind in any units, where such rings do get repeats" {
  scale = each(1.0, 1e-95, 1e95)
  var repeating = 0
  for seed in 0..200 {
    job = unclosed(moved(random_job(seed), scale, 0.0), seed)
    layout = run(job)
    expect (seed, faults(job, layout)) == (seed, [])
    for index, line in job.lines {
      if layout.lines[index].gaps.size < 2 { continue }
      if length([line.points[0], line.points[line.points.size - 1]]) < scale { repeating += 1 }
    }
  }

  expect repeating > 50
}

fn with_forms(take job: Job, seed: Int) -> Job {
  Job { ..job, levels: with_random_forms(job.levels, seed) }
}

test "the rules hold on any map with smaller forms" (seed: Int) {
  job = with_forms(unclosed(random_job(seed), seed), seed)
  expect faults(job, run(job)) == []
}

test "they hold on fixed maps with smaller forms in any units, which do use those forms" {
  (scale, shift, count) =
    each((1.0, 0.0, 500), (1e-95, 0.0, 100), (1e95, 0.0, 100), (1.0, 1e9, 100))
  var smaller = 0
  for seed in 0..count {
    job = with_forms(moved(random_job(seed), scale, shift), seed)
    layout = run(job)
    expect (seed, faults(job, layout)) == (seed, [])
    smaller += layout.labels.count(label => label.form > 0)
  }

  expect smaller > count / 4
}

// The same map turned a little, so that its level lines slope, with labels set level.
fn with_snapping(take job: Job, seed: Int) -> Job {
  var rng = random.new(seed)
  turn = (24.0 * rng.float() - 12.0).to_radians()
  Job {
    ..job,
    lines: turned(job.lines, heading(turn)),
    options: with_random_snap(job.options, seed),
  }
}

test "the rules hold on any map with labels set level" (seed: Int) {
  job = with_forms(unclosed(with_snapping(random_job(seed), seed), seed), seed)
  expect faults(job, run(job)) == []
}

test "they hold on fixed maps of that kind in any units, which get level and turned labels" {
  (scale, shift, count) =
    each((1.0, 0.0, 800), (1e-95, 0.0, 100), (1e95, 0.0, 100), (1.0, 1e9, 100))
  var labels = List<Label>()
  for seed in 0..count {
    snapped = with_snapping(random_job(seed), seed)
    job = if count == 800 { snapped } else { with_forms(moved(snapped, scale, shift), seed) }
    layout = run(job)
    expect (seed, faults(job, layout)) == (seed, [])
    labels.append(layout.labels)
  }

  expect count / 2 < labels.count(label => label.angle == 0.0) < labels.size - count / 2
}

// Short lines, packed so that labels on neighbors would touch.
fn cramped_job(seed: Int) -> Job {
  var rng = random.new(seed)
  lines = List.filled_by(rng.between(2, 9), row => {
    from = F64(rng.below(50))
    across(
      F64(rng.below(5)),
      8.0 * F64(row),
      from,
      from + pick(edit rng, [57.0, 57.0, 75.0, 160.0]),
    )
  })

  levels = List.filled_by(5, value => level(F64(value), is_major: rng.chance(0.5)))
  Job { lines, levels, avoid: [], options: Options { min_distance: 10.0 } }
}

// These lines all have room at their middles, so only other labels can keep one off. Returns the
// labels that are in the way there.
fn rivals_of(job: Job, layout: Layout, line: Int) -> List<Label> {
  middle = (job.lines[line].points[0] + job.lines[line].points[1]) / 2
  layout.labels.filter(label => {
    (label.center.x - middle.x).abs() < 33.01 and (label.center.y - middle.y).abs() < 13.01
  })
}

test "a line goes without only for labels that matter at least as much" {
  var crowded = 0
  for seed in 0..2000 {
    job = cramped_job(seed)
    layout = run(job)
    expect faults(job, layout) == []
    for bare in layout.unlabeled {
      crowded += 1
      value = job.lines[bare.line].value
      is_major = job.levels.any(each => each.value == value and each.is_major)
      is_level_bare = layout.labels.all(label => label.value != value)
      rivals = rivals_of(job, layout, bare.line)
      others = layout.labels.filter(label => not rivals.has(label))
      expect bare.reason == :crowded
      expect rivals.any(rival => {
        others.all(other => other.line != rival.line)
          and (not is_major or job.levels[rival.level].is_major)
          and (not (is_major and is_level_bare) or others.all(other => other.value != rival.value))
      })
    }
  }

  expect crowded > 1000
}

// Short lines that lean and bunch up, so that ladders lose rungs, and steps and turns come near
// their limits.
fn uneven_job(seed: Int) -> Job {
  var rng = random.new(seed), lines = List<Line>(), y = 0.0, lean = 0.0
  for row in 0..rng.between(3, 10) {
    spacing = pick(edit rng, [9.0, 12.0, 28.0, 48.0, 95.0])
    y += spacing
    lean += min(spacing, 28.0) * pick(edit rng, [-1.0, 0.0, 0.0, 1.0])
    middle = at(F64(rng.between(-8, 8)), y)
    half = at(lean.to_radians().cos(), lean.to_radians().sin()) * pick(edit rng, [33.0, 60.0])
    lines.push(Line { value: F64(row), points: [middle - half, middle + half] })
  }

  levels = lines.map(line => Level {
    ..level(line.value, is_major: rng.chance(0.4)),
    height: pick(edit rng, [8.0, 10.0]),
  })

  ladder_reach = pick(edit rng, [3.0, 5.0, 10.0, F64.infinity()])
  Job { lines, levels, avoid: [], options: Options { min_distance: 10.0, ladder_reach } }
}

test "the rules hold on uneven slopes, which do get ladders" {
  var ladders = 0
  for seed in 0..2000 {
    job = uneven_job(seed)
    layout = run(job)
    expect faults(job, layout) == []
    ladders += layout.ladders.size
  }

  expect ladders > 1500
}

test "and they hold there when some rungs are set level" {
  var mixed = 0
  for seed in 0..1000 {
    job = with_snapping(uneven_job(seed), seed)
    layout = run(job)
    expect (seed, faults(job, layout)) == (seed, [])
    mixed += layout.ladders.count(ladder => {
      0 < ladder.count(rung => layout.labels[rung].angle == 0.0) < ladder.size
    })
  }

  expect mixed > 100
}

test "the checker notices each kind of fault" {
  job = Job {
    lines: [across(1, 0, to: 600), across(2, 20)],
    levels: [level(1)],
    avoid: [],
    options: usual,
  }

  good = run(job)
  expect faults(job, good) == [] and good.labels.size >= 2
  center = good.labels[0].center

  var bad = copy good
  bad.labels[0].center.y += 0.1
  expect faults(job, bad) == ["label 0 is off its line"]
  bad = copy good
  bad.labels[0].center.x += 2.0
  expect faults(job, bad) == ["label 0 touches line 0"]
  bad = copy good
  bad.labels[1].center.x = center.x + 69.0
  bad.lines[0].gaps[1] = good.lines[0].gaps[0].map(point => point + at(69, 0))
  bad.lines[0].pieces[1] = []
  expect faults(job, bad).has("label 1 crowds another repeat")
  bad = copy good
  bad.lines[0].pieces[0][0].x += 1.0
  expect faults(job, bad) == ["line 0 isn't made up by its pieces and gaps"]
  expect faults(job, Layout { ..good, unlabeled: [] }) == ["line 1 is listed wrongly"]
  expect faults(Job { ..job, avoid: [Area { corners: [center] }] }, good)
    == ["label 0 touches an area"]
  expect faults(Job { ..job, options: Options { min_distance: 600.0 } }, good)
    == ["line 0 repeats too soon"]
  expect faults(Job { ..job, lines: [job.lines[0], across(2, 6, to: 600)] }, good)
    .has("label 0 touches line 1")
}

test "the checker notices repeats that are too near round a seam" {
  square: List<Point> = [at(0, 0), at(400, 0), at(400, 400), at(0, 400)]
  job = Job {
    lines: [Line { value: 1, points: square + [at(0, 0.002)] }],
    levels: [level(1)],
    avoid: [],
    options: Options { min_distance: 300.0 },
  }

  var layout = run(job)
  expect faults(job, layout) == []

  points = square + [at(0, 0.001)]
  edit last = layout.lines[0].pieces[layout.labels.size]
  last[last.size - 1] = points[4]
  expect faults(Job { ..job, lines: [Line { value: 1, points }] }, layout)
    == ["line 0 repeats too soon round its seam"]
}

test "the checker notices each kind of fault in a gap" {
  job = Job { lines: [across(1, 0, to: 60)], levels: [level(1)], avoid: [], options: usual }
  good = run(job)
  expect faults(job, good) == []
  expect faults(Job { ..job, options: Options { ..usual, padding: each(0.29, 0.31) } }, good)
    == ["label 0 has the wrong padding"]

  var bad = copy good
  bad.lines[0].gaps[0].insert(1, at(40, 0))
  bad.lines[0].gaps[0].insert(2, at(44, 3.1))
  expect faults(job, bad).has("label 0 is on a bend")
  bad = copy good
  bad.lines[0].pieces[0][0].x = 2.1
  expect faults(job, bad) == ["line 0 is labeled too near its end"]
}

test "the checker notices each kind of fault in a ladder" {
  job = Job {
    lines: [across(1, 0), across(2, 50)],
    levels: [level(1), level(2)],
    avoid: [],
    options: usual,
  }

  good = run(job)
  expect faults(job, good) == [] and good.ladders == [[0, 1]]
  expect faults(job, Layout { ..good, ladders: [[0]] }) == ["ladder 0 is too short"]
  expect faults(job, Layout { ..good, ladders: [[1, 0]] }) == ["ladder 0 doesn't climb"]
  expect faults(job, Layout { ..good, ladders: [[0, 1], [0, 1]] }) == ["a label is in two ladders"]
  expect faults(Job { ..job, options: Options { ..usual, ladder_reach: 4.9 } }, good)
    == ["ladder 0 steps too far"]

  var bad = copy good
  bad.labels[1].angle = 31.0
  expect faults(job, bad).has("ladder 0 turns too far")
}

test "the checker notices each kind of fault in a level label" {
  unsnapped = Job {
    lines: [Line { value: 1, points: [at(0, 0), at(60, 3)] }],
    levels: [level(1)],
    avoid: [],
    options: usual,
  }

  job = Job { ..unsnapped, options: Options { ..usual, snap_angle: 5.0 } }
  good = run(job)
  expect faults(job, good) == []
  expect faults(job, run(unsnapped)) == ["label 0 is nearly level"]
  expect faults(unsnapped, good) == ["label 0 isn't along its line"]
  expect faults(Job { ..job, options: Options { ..usual, snap_angle: 2.8 } }, good)
    == ["label 0 is level on a steep line"]

  var bad = run(unsnapped)
  bad.labels[0].angle = 0.0
  expect faults(job, bad) == ["label 0 has the wrong padding"]
  bad = copy good
  bad.lines[0].gaps[0].insert(1, at(40, 2))
  bad.lines[0].gaps[0].insert(2, at(42, 5.4))
  bad.lines[0].gaps[0].insert(3, at(44, 2.2))
  expect faults(job, bad).has("label 0 is on a bend")
  bad = copy good
  bad.lines[0].gaps[0].insert(1, at(47.99, 2.3995))
  bad.lines[0].gaps[0].insert(2, at(47.99, 12))
  expect faults(job, bad).has("label 0 hides a turn")
}
