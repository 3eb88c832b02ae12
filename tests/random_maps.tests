// The slow checker's rules, on random maps of each kind.

import contours { Label }
import ./map_makers { moved, random_job, unclosed, uneven_job, with_forms, with_snapping }
import ./maps { run }
import ./rules { faults, length }

test "the rules hold on any map" (seed: Int) {
  job = random_job(seed)
  expect faults(job, run(job)) == []
}

test "the rules hold on six hundred fixed maps, which do get labels" {
  var labels = 0
  for seed in 0..600 {
    job = random_job(seed)
    layout = run(job)
    expect faults(job, layout) == []
    labels += layout.labels.size
  }

  expect labels > 1500
}

test "the rules hold in huge and tiny units, and where rounding is coarse" {
  (scale, shift) = each((1e-95, 0.0), (1e95, 0.0), (1.0, 3e9))
  var labels = 0
  for seed in 0..100 {
    job = moved(random_job(seed), scale, shift)
    layout = run(job)
    expect faults(job, layout) == []
    labels += layout.labels.size
  }

  expect labels > 200
}

test "the rules hold on any map whose rings don't quite close" (seed: Int) {
  job = unclosed(random_job(seed), seed)
  expect faults(job, run(job)) == []
}

test "the rules hold on fixed maps in any units, whose rings don't quite close and get repeats" {
  scale = each(1.0, 1e-95, 1e95)
  var repeating = 0
  for seed in 0..200 {
    job = unclosed(moved(random_job(seed), scale, 0.0), seed)
    layout = run(job)
    expect (seed, faults(job, layout)) == (seed, [])
    for index, line in job.lines {
      if layout.lines[index].gaps.size < 2 { continue }
      if length([line.points[0], line.points[line.points.size - 1]]) < scale { repeating += 1 }
    }
  }

  expect repeating > 50
}

test "the rules hold on any map with smaller forms" (seed: Int) {
  job = with_forms(unclosed(random_job(seed), seed), seed)
  expect faults(job, run(job)) == []
}

test "the rules hold on fixed maps with smaller forms in any units, which do use those forms" {
  (scale, shift, count) =
    each((1.0, 0.0, 500), (1e-95, 0.0, 100), (1e95, 0.0, 100), (1.0, 1e9, 100))
  var smaller = 0
  for seed in 0..count {
    job = with_forms(moved(random_job(seed), scale, shift), seed)
    layout = run(job)
    expect (seed, faults(job, layout)) == (seed, [])
    smaller += layout.labels.count(label => label.form > 0)
  }

  expect smaller > count / 4
}

test "the rules hold on any map with labels set level" (seed: Int) {
  job = with_forms(unclosed(with_snapping(random_job(seed), seed), seed), seed)
  expect faults(job, run(job)) == []
}

test "the rules hold on fixed maps in any units, which get both level and turned labels" {
  (scale, shift, count) =
    each((1.0, 0.0, 800), (1e-95, 0.0, 100), (1e95, 0.0, 100), (1.0, 1e9, 100))
  var labels = List<Label>()
  for seed in 0..count {
    snapped = with_snapping(random_job(seed), seed)
    job = if count == 800 { snapped } else { with_forms(moved(snapped, scale, shift), seed) }
    layout = run(job)
    expect (seed, faults(job, layout)) == (seed, [])
    labels.append(layout.labels)
  }

  expect count / 2 < labels.count(label => label.angle == 0.0) < labels.size - count / 2
}

test "the rules hold on uneven slopes, which do get ladders" {
  var ladders = 0
  for seed in 0..2000 {
    job = uneven_job(seed)
    layout = run(job)
    expect faults(job, layout) == []
    ladders += layout.ladders.size
  }

  expect ladders > 1500
}

test "the rules hold on uneven slopes where some rungs are set level" {
  var mixed = 0
  for seed in 0..1000 {
    job = with_snapping(uneven_job(seed), seed)
    layout = run(job)
    expect (seed, faults(job, layout)) == (seed, [])
    mixed += layout.ladders.count(ladder => {
      0 < ladder.count(rung => layout.labels[rung].angle == 0.0) < ladder.size
    })
  }

  expect mixed > 100
}
