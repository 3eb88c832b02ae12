// Who gets a label when there isn't room for all, on curved and leaning lines with labels of many
// sizes. The slow searches try every spot of every line.

import ../tests/crowded_maps {
  crowded_job, crowded_job_with_forms, crowded_job_with_snapping, wavy_job, windowed_job,
  with_a_level_each,
}
import ../tests/maps { run }
import ../tests/rules { faults }
import ./charts { chart_of }
import ./slow_searches {
  largest, missed_chance, missed_move, needlessly_bare_level, needlessly_small, rank,
}

test "no line goes without for lesser labels, or for one that could move aside" (seed: Int) {
  job = crowded_job(seed)
  expect missed_chance(job, run(job)) is none
}

test "no line goes without needlessly on fixed maps, where many lines and some major levels do" {
  var crowded = 0, bare_major_levels = 0
  for seed in 0..2000 {
    job = crowded_job(seed)
    layout = run(job)
    expect faults(job, layout) == [] and missed_chance(job, layout) is none

    labeled = layout.labels.map(label => label.line)
    for bare in layout.unlabeled.filter(each => each.reason == :crowded) {
      crowded += 1
      if rank(job, labeled, bare.line) == 0 { bare_major_levels += 1 }
    }
  }

  expect crowded > 600 and bare_major_levels > 20
}

test "no line goes without where two lines of a major level are in its way, and one can move" {
  job = crowded_job(each(8283, 14944, 19490))
  expect missed_chance(job, run(job)) is none
}

test "a major level goes without only if no arrangement has room for it too" (seed: Int) {
  job = if each(false, true) { with_a_level_each(crowded_job(seed)) } else { crowded_job(seed) }
  expect needlessly_bare_level(job, run(job)) is none
}

test "on fixed maps, a major level goes without only if no arrangement has room for it too" {
  has_a_level_each = each(false, true)
  for seed in List.filled_by(2000, seed => seed) + [10814, 21047] {
    job = if has_a_level_each { with_a_level_each(crowded_job(seed)) } else { crowded_job(seed) }
    layout = run(job)
    expect (seed, needlessly_bare_level(job, layout)) == (seed, none)
    expect faults(job, layout) == [] and missed_chance(job, layout) is none
  }
}

test "with smaller forms, no line or major level has less than it could" (seed: Int) {
  job = crowded_job_with_forms(seed)
  layout = run(job)
  expect needlessly_small(job, layout) is none and missed_chance(job, layout) is none
  expect needlessly_bare_level(job, layout) is none
}

test "no line has less than it could on fixed maps with forms, where many get less than fits" {
  set_time_limit(120s)
  var shrunk = 0, crowded = 0
  for seed in 0..1500 {
    job = crowded_job_with_forms(seed)
    layout = run(job)
    expect (seed, faults(job, layout)) == (seed, [])
    expect (seed, needlessly_small(job, layout), missed_chance(job, layout)) == (seed, none, none)
    expect (seed, needlessly_bare_level(job, layout)) == (seed, none)

    chart = chart_of(job)
    crowded += layout.unlabeled.count(bare => bare.reason == :crowded)
    shrunk += chart.lines_of
      .flat_map(lines => lines)
      .count(line => chart.first_fit[line] < largest(layout.labels, line) < Int.max_value())
  }

  expect shrunk > 300 and crowded > 200
}

test "no line has less than it could on long lines with repeats in several forms" {
  set_time_limit(120s)
  for seed in 0..600 {
    job = wavy_job(seed)
    layout = run(job)
    expect (seed, needlessly_small(job, layout), missed_chance(job, layout)) == (seed, none, none)
  }
}

test "no line or major level has less than it could where labels are set level" {
  set_time_limit(120s)
  var level = 0, crowded = 0
  for seed in 0..800 {
    job = crowded_job_with_snapping(seed)
    layout = run(job)
    expect (seed, faults(job, layout)) == (seed, [])
    expect (seed, needlessly_small(job, layout), missed_chance(job, layout)) == (seed, none, none)
    expect (seed, needlessly_bare_level(job, layout)) == (seed, none)
    level += layout.labels.count(label => label.angle == 0.0)
    crowded += layout.unlabeled.count(bare => bare.reason == :crowded)
  }

  expect level > 1000 and crowded > 100
}

test "no line has less than it could if one label moved aside, onto ones that matter less" (
  seed: Int,
) {
  expect missed_move(each(crowded_job(seed), crowded_job_with_forms(seed), windowed_job(seed)))
    is none
}

test "no move aside is missed on fixed crowded maps, with and without smaller forms" {
  set_time_limit(120s)
  has_forms = each(false, true)
  for seed in 0..1500 {
    job = if has_forms { crowded_job_with_forms(seed) } else { crowded_job(seed) }
    expect (seed, missed_move(job)) == (seed, none)
  }
}

test "no move aside is missed, and no rule is broken, on rows with few places to move to" {
  set_time_limit(120s)
  for seed in 0..500 {
    job = windowed_job(seed)
    layout = run(job)
    expect (seed, missed_move(job), faults(job, layout)) == (seed, none, [])
    expect (seed, needlessly_small(job, layout), missed_chance(job, layout)) == (seed, none, none)
  }
}

test "no move aside is missed on long lines with repeats" {
  set_time_limit(120s)
  for seed in 0..300 { expect (seed, missed_move(wavy_job(seed))) == (seed, none) }
}
