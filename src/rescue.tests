// Who gets a label when there isn't room for all, on curved and leaning lines with labels of many
// sizes. Every spot of every bare line is judged by the labels that the caller is left with.

import random
import ../contours { Area, Label, Layout, Level, Line, Options }
import ../tests/crowded_maps {
  crowded_job, crowded_job_with_forms, crowded_job_with_snapping, wavy_job, windowed_job,
  with_a_level_each,
}
import ../tests/maps { Job, across, level, run, three_forms, walls }
import ../tests/rules { faults, size_of }
import ./charts { chart_of, spots_in }
import ./geometry { Rectangle, point }
import ./placing { arrange }
import ./spots { slack, spot_at }

fn box_of(job: Job, label: Label) -> Rectangle {
  size = size_of(job, label)
  margin = (job.options.clearance + slack) * size.height
  Rectangle {
    center: label.center,
    axis: point(label.angle.to_radians().cos(), label.angle.to_radians().sin()),
    half_width: size.width / 2.0 + margin,
    half_height: size.height / 2.0 + margin,
  }
}

// How many major levels, major lines and minor lines have a label. More is better, in that order.
fn standing(job: Job, labeled: [Int]) -> (Int, Int, Int) {
  lines = Set.of(labeled).keys()
  major_levels = lines.filter_map(line => {
    job.levels.find_where(level => level.is_major and level.value == job.lines[line].value)
  })

  (Set.of(major_levels).size, major_levels.size, lines.size - major_levels.size)
}

// Which of those three counts a bare line would add to first.
fn rank(job: Job, labeled: [Int], line: Int) -> Int {
  (before, after) = (standing(job, labeled), standing(job, labeled + [line]))
  if after.0 > before.0 { 0 } else if after.1 > before.1 { 1 } else { 2 }
}

// Whether `after` is ahead in the count of that rank, and behind in none that comes before it.
fn is_gain(before: (Int, Int, Int), after: (Int, Int, Int), rank: Int) -> Bool {
  gains = [after.0 - before.0, after.1 - before.1, after.2 - before.2]
  gains[rank] > 0 and gains[..rank].all(gain => gain >= 0)
}

// The largest form that some labels give a line, or the greatest Int if it's bare.
fn largest(labels: [Label], line: Int) -> Int {
  labels.filter(label => label.line == line).map(label => label.form).min() else Int.max_value()
}

fn is_major(job: Job, line: Int) -> Bool {
  job.levels.any(level => level.is_major and level.value == job.lines[line].value)
}

// The lines that lose their largest form if only some of the labels are kept.
fn losers(layout: Layout, kept: [Label]) -> List<Int> {
  Set.of(layout.labels.map(label => label.line))
    .keys()
    .filter(line => largest(kept, line) > largest(layout.labels, line))
}

// Describes a way to label a bare line at the cost of lesser labels, if there is one. It may move
// one of the labels in the way to a free spot in any form, or for a major level's sake, onto lesser
// labels. A major line keeps its size for a minor one.
fn missed_chance(job: Job, layout: Layout) -> Text? {
  chart = chart_of(job)
  labeled = layout.labels.map(label => label.line)
  before = standing(job, labeled)
  for bare in layout.unlabeled {
    spots = spots_on(chart, bare.line)
    if spots.is_empty() != (bare.reason == :no_room) {
      return "line {bare.line} has the wrong reason"
    }

    need = rank(job, labeled, bare.line)
    for spot in spots {
      kept = layout.labels.filter(label => not box_of(job, label).touches(spot.box))
      lines = kept.map(label => label.line) + [bare.line]
      wronged = losers(layout, kept).filter(line => need == 2 and is_major(job, line))
      if wronged.is_empty() and is_gain(before, standing(job, lines), need) {
        return "line {bare.line} could push in"
      }

      for rival in losers(layout, kept) {
        if wronged.any(line => line != rival) { continue }
        if not is_gain(before, standing(job, lines + [rival]), need) { continue }
        can_move = spots_on(chart, rival).any(other => {
          left = kept.filter(label => not box_of(job, label).touches(other.box))
          after = standing(job, left.map(label => label.line) + [bare.line, rival])
          not other.box.touches(spot.box)
            and (wronged.is_empty() or other.form <= largest(layout.labels, rival))
            and (left.size == kept.size or (need == 0 and is_gain(before, after, need)))
        })

        if can_move { return "line {rival} could move aside for line {bare.line}" }
      }
    }
  }

  none
}

test "no line goes without for lesser labels, or for one that could move aside" (seed: Int) {
  job = crowded_job(seed)
  expect missed_chance(job, run(job)) is none
}

test "nor on fixed maps, where many lines and some major levels do go without" {
  var crowded = 0, bare_major_levels = 0
  for seed in 0..2000 {
    job = crowded_job(seed)
    layout = run(job)
    expect faults(job, layout) == [] and missed_chance(job, layout) is none

    labeled = layout.labels.map(label => label.line)
    for bare in layout.unlabeled.filter(each => each.reason == :crowded) {
      crowded += 1
      if rank(job, labeled, bare.line) == 0 { bare_major_levels += 1 }
    }
  }

  expect crowded > 600 and bare_major_levels > 20
}

test "nor where two lines of one major level are in the way, and only one can move" {
  job = crowded_job(each(8283, 14944, 19490))
  expect missed_chance(job, run(job)) is none
}

// Whether a box can be taken from each list, so that none touches another or one that's `taken`.
fn can_all_fit(choices: [List<Rectangle>], taken: [Rectangle]) -> Bool {
  [first, ..] = choices else return true
  first.any(box => {
    not taken.any(other => other.touches(box)) and can_all_fit(choices[1..], taken + [box])
  })
}

// Returns a major level that has no label, though on an empty map it could have one together with
// all those that do. This tries every arrangement, and knows nothing of how labels are moved.
fn needlessly_bare_level(job: Job, layout: Layout) -> Int? {
  chart = chart_of(job)
  var boxes = List.filled(job.levels.size, List<Rectangle>())
  for line in 0..job.lines.size {
    for spot in spots_on(chart, line) { boxes[chart.level_index(line)].push(spot.box) }
  }

  majors =
    List.filled_by(job.levels.size, level => level).filter(level => job.levels[level].is_major)
  labeled = majors.filter(level => layout.labels.any(label => label.level == level))
  majors.filter(level => not labeled.has(level)).first_where(bare => {
    can_all_fit((labeled + [bare]).map(level => boxes[level]).sorted_by(list => list.size), [])
  })
}

test "a major level goes without only if no arrangement has room for it too" (seed: Int) {
  job = if each(false, true) { with_a_level_each(crowded_job(seed)) } else { crowded_job(seed) }
  expect needlessly_bare_level(job, run(job)) is none
}

test "that holds on fixed maps too, and so do the other rules" {
  has_a_level_each = each(false, true)
  for seed in List.filled_by(2000, seed => seed) + [10814, 21047] {
    job = if has_a_level_each { with_a_level_each(crowded_job(seed)) } else { crowded_job(seed) }
    layout = run(job)
    expect (seed, needlessly_bare_level(job, layout)) == (seed, none)
    expect faults(job, layout) == [] and missed_chance(job, layout) is none
  }
}

test "with no smaller forms, labels go just where they did when this total was taken" {
  var total = 0.0
  for seed in 0..2000 {
    total += run(with_a_level_each(crowded_job(seed))).labels
      .sum(label => label.center.x + label.center.y)
  }

  expect total.is_near(-29134.052, 0.01)
}

// Returns a line that can have a larger form than any that it got, and that form.
fn needlessly_small(job: Job, layout: Layout) -> (Int, Int)? {
  chart = chart_of(job)
  boxes = layout.labels.map(label => (label, box_of(job, label)))
  for line in 0..job.lines.size {
    got = largest(layout.labels, line)
    for spot in spots_on(chart, line).filter(each => each.form < got) {
      kept = boxes.filter(((_, box)) => not box.touches(spot.box)).map(((label, _)) => label)
      can_have = losers(layout, kept).all(other => {
        other == line or (is_major(job, line) and not is_major(job, other))
      })

      if can_have { return (line, spot.form) }
    }
  }

  none
}

test "with smaller forms, no line or major level has less than it could" (seed: Int) {
  job = crowded_job_with_forms(seed)
  layout = run(job)
  expect needlessly_small(job, layout) is none and missed_chance(job, layout) is none
  expect needlessly_bare_level(job, layout) is none
}

test "nor on fixed maps, where many lines do get less than fits on them" {
  set_time_limit(120s)
  var shrunk = 0, crowded = 0
  for seed in 0..1500 {
    job = crowded_job_with_forms(seed)
    layout = run(job)
    expect (seed, faults(job, layout)) == (seed, [])
    expect (seed, needlessly_small(job, layout), missed_chance(job, layout)) == (seed, none, none)
    expect (seed, needlessly_bare_level(job, layout)) == (seed, none)

    chart = chart_of(job)
    crowded += layout.unlabeled.count(bare => bare.reason == :crowded)
    shrunk += chart.lines_of
      .flat_map(lines => lines)
      .count(line => chart.first_fit[line] < largest(layout.labels, line) < Int.max_value())
  }

  expect shrunk > 300 and crowded > 200
}

test "nor on long lines with repeats in several forms" {
  set_time_limit(120s)
  for seed in 0..600 {
    job = wavy_job(seed)
    layout = run(job)
    expect (seed, needlessly_small(job, layout), missed_chance(job, layout)) == (seed, none, none)
  }
}

test "nor where labels are set level" {
  set_time_limit(120s)
  var level = 0, crowded = 0
  for seed in 0..800 {
    job = crowded_job_with_snapping(seed)
    layout = run(job)
    expect (seed, faults(job, layout)) == (seed, [])
    expect (seed, needlessly_small(job, layout), missed_chance(job, layout)) == (seed, none, none)
    expect (seed, needlessly_bare_level(job, layout)) == (seed, none)
    level += layout.labels.count(label => label.angle == 0.0)
    crowded += layout.unlabeled.count(bare => bare.reason == :crowded)
  }

  expect level > 1000 and crowded > 100
}

// The first thing in README.md's list that some labels have and the others lack, from 1 for a major
// level's only label to 6 for repeats or nothing.
fn most_missed(job: Job, labels: [Spot], others: [Spot]) -> Int {
  places = labels.map(spot => {
    on_level = others.filter(other => job.lines[other.line].value == job.lines[spot.line].value)
    on_line = on_level.filter(other => other.line == spot.line)
    if on_line.any(other => other.form <= spot.form) { return 6 }
    if not is_major(job, spot.line) {
      return if on_line.is_empty() { 4 } else { 5 }
    }

    if on_level.is_empty() { 1 } else if on_line.is_empty() { 2 } else { 3 }
  })

  places.min() else 6
}

// The labels that there are once a spot has been made its line's only one.
fn pushed_in(spots: [Spot], spot: Spot) -> List<Spot> {
  spots.filter(other => other.line != spot.line and not other.box.touches(spot.box)) + [spot]
}

// Returns a line that could have a label, or a larger one, if one other moved aside, and all that
// was lost came later in README.md's list.
fn missed_move(job: Job) -> Int? {
  chart = chart_of(job)
  now = spots_in(arrange(chart))
  choices = List.filled_by(job.lines.size, line => spots_on(chart, line))
  for spot in choices.flat_map(spots => spots) {
    gain = most_missed(job, [spot], now)
    if gain == 6 { continue }
    for rival in now.filter(other => other.line != spot.line and other.box.touches(spot.box)) {
      can_move = choices[rival.line].any(moved => {
        not moved.box.touches(spot.box)
          and most_missed(job, now, pushed_in(pushed_in(now, spot), moved)) > gain
      })

      if can_move { return spot.line }
    }
  }

  none
}

test "no line has less than it could if one label moved aside, onto ones that matter less" (
  seed: Int,
) {
  expect missed_move(each(crowded_job(seed), crowded_job_with_forms(seed), windowed_job(seed)))
    is none
}

test "that holds on fixed maps too, with and without smaller forms" {
  set_time_limit(120s)
  has_forms = each(false, true)
  for seed in 0..1500 {
    job = if has_forms { crowded_job_with_forms(seed) } else { crowded_job(seed) }
    expect (seed, missed_move(job)) == (seed, none)
  }
}

test "and on rows with few places to move to, where the other rules hold too" {
  set_time_limit(120s)
  for seed in 0..500 {
    job = windowed_job(seed)
    layout = run(job)
    expect (seed, missed_move(job), faults(job, layout)) == (seed, none, [])
    expect (seed, needlessly_small(job, layout), missed_chance(job, layout)) == (seed, none, none)
  }
}

test "and on long lines with repeats" {
  set_time_limit(120s)
  for seed in 0..300 { expect (seed, missed_move(wavy_job(seed))) == (seed, none) }
}

test "a rescue costs only what matters less than it gains, wherever the labels were" {
  set_time_limit(120s)
  var rescues = 0
  for seed in 0..1500 {
    job = if seed % 3 == 0 { windowed_job(seed) } else { crowded_job_with_forms(seed) }
    chart = chart_of(job)
    var board = Board(chart), rng = random.new(seed)
    spots = List.filled_by(job.lines.size, line => spots_on(chart, line)).flat_map(each => each)
    for spot in rng.sample(spots, min(spots.size, 30)) { _ = board.add_ladder([spot]) }

    for line in 0..job.lines.size {
      need = need_of(chart, board, line) else continue
      before = spots_in(board)
      if not rescue(chart, edit board, line, need) { continue }
      after = spots_in(board)
      gain = most_missed(job, after.filter(spot => spot.line == line), before)
      expect (seed, most_missed(job, before, after) > gain) == (seed, true)
      rescues += 1
    }
  }

  expect rescues > 1500
}

// Starts with labels that each have a line, an x and a form. Returns each line's forms once the
// lines have been rescued.
fn rescued(
  lines: [Line],
  levels: [Level],
  avoid: [Area],
  labels: [(Int, F64, Int)],
) -> List<List<Int>> {
  chart = Chart(lines, levels, avoid, Options { min_distance: 50.0 })
  var board = Board(chart)
  for (line, x, form) in labels {
    spot = spot_at(chart, line, x - lines[line].points[0].x, form) else panic("it fits")
    expect board.add_ladder([spot])
  }

  rescue_lines(chart, edit board)
  List.filled_by(
    lines.size,
    line => spots_in(board).filter(spot => spot.line == line).map(spot => spot.form),
  )
}

test "a bare line takes the place of two repeats before it makes a label shrink" {
  // Line 0 has room at 50, between the repeats, and at 150, beside line 3's only label.
  lines = [
    across(0, 0, to: 260),
    across(1, 9, from: -300, to: 80),
    across(1, -9, from: -300, to: 80),
    across(1, 10.5, from: 120, to: 180),
  ]
  levels = [Level { ..three_forms(0), smaller_forms: [] }, three_forms(1)]
  avoid = walls(0, [(0, 33), (67, 133), (167, 260)])
  labels: List<(Int, F64, Int)> = [(1, -200, 0), (1, 50, 0), (2, -200, 0), (2, 50, 0), (3, 150, 0)]
  expect rescued(lines, levels, avoid, labels) == [[0], [0], [0], [0]]
}

test "a major line's largest label may move onto its own small repeat, for a minor line's sake" {
  lines = [across(0, 0, from: -300, to: 60), across(1, 9, to: 60)]
  levels = [three_forms(0, is_major: true), three_forms(1)]
  avoid = walls(0, [(-300, -217), (-183, 13)])
  expect rescued(lines, levels, avoid, [(0, -200, 2), (0, 30, 0)]) == [[0], [0]]
}
