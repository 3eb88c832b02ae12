// The slow checker's rules, on random maps of each kind.

import contours { Area, Label, Layout, Line, Options, Point }
import ./crowded_maps { cramped_job }
import ./map_makers { moved, random_job, unclosed, uneven_job, with_forms, with_snapping }
import ./maps { Job, across, at, level, run, usual }
import ./rules { faults, length }

test "the rules hold on any map" (seed: Int) {
  job = random_job(seed)
  expect faults(job, run(job)) == []
}

test "the rules hold on six hundred fixed maps, which do get labels" {
  var labels = 0
  for seed in 0..600 {
    job = random_job(seed)
    layout = run(job)
    expect faults(job, layout) == []
    labels += layout.labels.size
  }

  expect labels > 1500
}

test "the rules hold in huge and tiny units, and where rounding is coarse" {
  (scale, shift) = each((1e-95, 0.0), (1e95, 0.0), (1.0, 3e9))
  var labels = 0
  for seed in 0..100 {
    job = moved(random_job(seed), scale, shift)
    layout = run(job)
    expect faults(job, layout) == []
    labels += layout.labels.size
  }

  expect labels > 200
}

test "the rules hold on any map whose rings don't quite close" (seed: Int) {
  job = unclosed(random_job(seed), seed)
  expect faults(job, run(job)) == []
}

test "they hold on fixed maps of that kind in any units, where such rings do get repeats" {
  scale = each(1.0, 1e-95, 1e95)
  var repeating = 0
  for seed in 0..200 {
    job = unclosed(moved(random_job(seed), scale, 0.0), seed)
    layout = run(job)
    expect (seed, faults(job, layout)) == (seed, [])
    for index, line in job.lines {
      if layout.lines[index].gaps.size < 2 { continue }
      if length([line.points[0], line.points[line.points.size - 1]]) < scale { repeating += 1 }
    }
  }

  expect repeating > 50
}

test "the rules hold on any map with smaller forms" (seed: Int) {
  job = with_forms(unclosed(random_job(seed), seed), seed)
  expect faults(job, run(job)) == []
}

test "they hold on fixed maps with smaller forms in any units, which do use those forms" {
  (scale, shift, count) =
    each((1.0, 0.0, 500), (1e-95, 0.0, 100), (1e95, 0.0, 100), (1.0, 1e9, 100))
  var smaller = 0
  for seed in 0..count {
    job = with_forms(moved(random_job(seed), scale, shift), seed)
    layout = run(job)
    expect (seed, faults(job, layout)) == (seed, [])
    smaller += layout.labels.count(label => label.form > 0)
  }

  expect smaller > count / 4
}

test "the rules hold on any map with labels set level" (seed: Int) {
  job = with_forms(unclosed(with_snapping(random_job(seed), seed), seed), seed)
  expect faults(job, run(job)) == []
}

test "they hold on fixed maps of that kind in any units, which get level and turned labels" {
  (scale, shift, count) =
    each((1.0, 0.0, 800), (1e-95, 0.0, 100), (1e95, 0.0, 100), (1.0, 1e9, 100))
  var labels = List<Label>()
  for seed in 0..count {
    snapped = with_snapping(random_job(seed), seed)
    job = if count == 800 { snapped } else { with_forms(moved(snapped, scale, shift), seed) }
    layout = run(job)
    expect (seed, faults(job, layout)) == (seed, [])
    labels.append(layout.labels)
  }

  expect count / 2 < labels.count(label => label.angle == 0.0) < labels.size - count / 2
}

// These lines all have room at their middles, so only other labels can keep one off. Returns the
// labels that are in the way there.
fn rivals_of(job: Job, layout: Layout, line: Int) -> List<Label> {
  middle = (job.lines[line].points[0] + job.lines[line].points[1]) / 2
  layout.labels.filter(label => {
    (label.center.x - middle.x).abs() < 33.01 and (label.center.y - middle.y).abs() < 13.01
  })
}

test "a line goes without only for labels that matter at least as much" {
  var crowded = 0
  for seed in 0..2000 {
    job = cramped_job(seed)
    layout = run(job)
    expect faults(job, layout) == []
    for bare in layout.unlabeled {
      crowded += 1
      value = job.lines[bare.line].value
      is_major = job.levels.any(each => each.value == value and each.is_major)
      is_level_bare = layout.labels.all(label => label.value != value)
      rivals = rivals_of(job, layout, bare.line)
      others = layout.labels.filter(label => not rivals.has(label))
      expect bare.reason == :crowded
      expect rivals.any(rival => {
        others.all(other => other.line != rival.line)
          and (not is_major or job.levels[rival.level].is_major)
          and (not (is_major and is_level_bare) or others.all(other => other.value != rival.value))
      })
    }
  }

  expect crowded > 1000
}

test "the rules hold on uneven slopes, which do get ladders" {
  var ladders = 0
  for seed in 0..2000 {
    job = uneven_job(seed)
    layout = run(job)
    expect faults(job, layout) == []
    ladders += layout.ladders.size
  }

  expect ladders > 1500
}

test "and they hold there when some rungs are set level" {
  var mixed = 0
  for seed in 0..1000 {
    job = with_snapping(uneven_job(seed), seed)
    layout = run(job)
    expect (seed, faults(job, layout)) == (seed, [])
    mixed += layout.ladders.count(ladder => {
      0 < ladder.count(rung => layout.labels[rung].angle == 0.0) < ladder.size
    })
  }

  expect mixed > 100
}

test "the checker notices each kind of fault" {
  job = Job {
    lines: [across(1, 0, to: 600), across(2, 20)],
    levels: [level(1)],
    avoid: [],
    options: usual,
  }

  good = run(job)
  expect faults(job, good) == [] and good.labels.size >= 2
  center = good.labels[0].center

  var bad = copy good
  bad.labels[0].center.y += 0.1
  expect faults(job, bad) == ["label 0 is off its line"]
  bad = copy good
  bad.labels[0].center.x += 2.0
  expect faults(job, bad) == ["label 0 touches line 0"]
  bad = copy good
  bad.labels[1].center.x = center.x + 69.0
  bad.lines[0].gaps[1] = good.lines[0].gaps[0].map(point => point + at(69, 0))
  bad.lines[0].pieces[1] = []
  expect faults(job, bad).has("label 1 crowds another repeat")
  bad = copy good
  bad.lines[0].pieces[0][0].x += 1.0
  expect faults(job, bad) == ["line 0 isn't made up by its pieces and gaps"]
  expect faults(job, Layout { ..good, unlabeled: [] }) == ["line 1 is listed wrongly"]
  expect faults(Job { ..job, avoid: [Area { corners: [center] }] }, good)
    == ["label 0 touches an area"]
  expect faults(Job { ..job, options: Options { min_distance: 600.0 } }, good)
    == ["line 0 repeats too soon"]
  expect faults(Job { ..job, lines: [job.lines[0], across(2, 6, to: 600)] }, good)
    .has("label 0 touches line 1")
}

test "the checker notices repeats that are too near round a seam" {
  square: List<Point> = [at(0, 0), at(400, 0), at(400, 400), at(0, 400)]
  job = Job {
    lines: [Line { value: 1, points: square + [at(0, 0.002)] }],
    levels: [level(1)],
    avoid: [],
    options: Options { min_distance: 300.0 },
  }

  var layout = run(job)
  expect faults(job, layout) == []

  points = square + [at(0, 0.001)]
  edit last = layout.lines[0].pieces[layout.labels.size]
  last[last.size - 1] = points[4]
  expect faults(Job { ..job, lines: [Line { value: 1, points }] }, layout)
    == ["line 0 repeats too soon round its seam"]
}

test "the checker notices each kind of fault in a gap" {
  job = Job { lines: [across(1, 0, to: 60)], levels: [level(1)], avoid: [], options: usual }
  good = run(job)
  expect faults(job, good) == []
  expect faults(Job { ..job, options: Options { ..usual, padding: each(0.29, 0.31) } }, good)
    == ["label 0 has the wrong padding"]

  var bad = copy good
  bad.lines[0].gaps[0].insert(1, at(40, 0))
  bad.lines[0].gaps[0].insert(2, at(44, 3.1))
  expect faults(job, bad).has("label 0 is on a bend")
  bad = copy good
  bad.lines[0].pieces[0][0].x = 2.1
  expect faults(job, bad) == ["line 0 is labeled too near its end"]
}

test "the checker notices each kind of fault in a ladder" {
  job = Job {
    lines: [across(1, 0), across(2, 50)],
    levels: [level(1), level(2)],
    avoid: [],
    options: usual,
  }

  good = run(job)
  expect faults(job, good) == [] and good.ladders == [[0, 1]]
  expect faults(job, Layout { ..good, ladders: [[0]] }) == ["ladder 0 is too short"]
  expect faults(job, Layout { ..good, ladders: [[1, 0]] }) == ["ladder 0 doesn't climb"]
  expect faults(job, Layout { ..good, ladders: [[0, 1], [0, 1]] }) == ["a label is in two ladders"]
  expect faults(Job { ..job, options: Options { ..usual, ladder_reach: 4.9 } }, good)
    == ["ladder 0 steps too far"]

  var bad = copy good
  bad.labels[1].angle = 31.0
  expect faults(job, bad).has("ladder 0 turns too far")
}

test "the checker notices each kind of fault in a level label" {
  unsnapped = Job {
    lines: [Line { value: 1, points: [at(0, 0), at(60, 3)] }],
    levels: [level(1)],
    avoid: [],
    options: usual,
  }

  job = Job { ..unsnapped, options: Options { ..usual, snap_angle: 5.0 } }
  good = run(job)
  expect faults(job, good) == []
  expect faults(job, run(unsnapped)) == ["label 0 is nearly level"]
  expect faults(unsnapped, good) == ["label 0 isn't along its line"]
  expect faults(Job { ..job, options: Options { ..usual, snap_angle: 2.8 } }, good)
    == ["label 0 is level on a steep line"]

  var bad = run(unsnapped)
  bad.labels[0].angle = 0.0
  expect faults(job, bad) == ["label 0 has the wrong padding"]
  bad = copy good
  bad.lines[0].gaps[0].insert(1, at(40, 2))
  bad.lines[0].gaps[0].insert(2, at(42, 5.4))
  bad.lines[0].gaps[0].insert(3, at(44, 2.2))
  expect faults(job, bad).has("label 0 is on a bend")
  bad = copy good
  bad.lines[0].gaps[0].insert(1, at(47.99, 2.3995))
  bad.lines[0].gaps[0].insert(2, at(47.99, 12))
  expect faults(job, bad).has("label 0 hides a turn")
}
