// Searches every spot for something that a layout could have had, and missed. The spots come from
// the package, but what a label is worth is judged here from README.md's list of priorities. Keep
// this apart from losses.stet and moves.stet, or one slip would change both.

import ../contours { Label, Layout }
import ../tests/maps { Job }
import ../tests/rules { size_of }
import ./charts { chart_of, spots_in }
import ./geometry { Rectangle, point }
import ./placing { arrange }
import ./spots { Spot, slack, spots_on }

fn box_of(job: Job, label: Label) -> Rectangle {
  size = size_of(job, label)
  margin = (job.options.clearance + slack) * size.height
  Rectangle {
    center: label.center,
    axis: point(label.angle.to_radians().cos(), label.angle.to_radians().sin()),
    half_width: size.width / 2.0 + margin,
    half_height: size.height / 2.0 + margin,
  }
}

// How many major levels, major lines and minor lines have a label. More is better, in that order.
fn standing(job: Job, labeled: [Int]) -> (Int, Int, Int) {
  lines = Set.of(labeled).keys()
  major_levels = lines.filter_map(line => {
    job.levels.find_where(level => level.is_major and level.value == job.lines[line].value)
  })

  (Set.of(major_levels).size, major_levels.size, lines.size - major_levels.size)
}

// Which of those three counts a bare line would add to first.
pub fn rank(job: Job, labeled: [Int], line: Int) -> Int {
  (before, after) = (standing(job, labeled), standing(job, labeled + [line]))
  if after.0 > before.0 { 0 } else if after.1 > before.1 { 1 } else { 2 }
}

// Whether `after` is ahead in the count of that rank, and behind in none that comes before it.
fn is_gain(before: (Int, Int, Int), after: (Int, Int, Int), rank: Int) -> Bool {
  gains = [after.0 - before.0, after.1 - before.1, after.2 - before.2]
  gains[rank] > 0 and gains[..rank].all(gain => gain >= 0)
}

// The largest form that some labels give a line, or the greatest Int if it's bare.
pub fn largest(labels: [Label], line: Int) -> Int {
  labels.filter(label => label.line == line).map(label => label.form).min() else Int.max_value()
}

fn is_major(job: Job, line: Int) -> Bool {
  job.levels.any(level => level.is_major and level.value == job.lines[line].value)
}

// The lines that lose their largest form if only some of the labels are kept.
fn losers(layout: Layout, kept: [Label]) -> List<Int> {
  Set.of(layout.labels.map(label => label.line))
    .keys()
    .filter(line => largest(kept, line) > largest(layout.labels, line))
}

// Describes a way to label a bare line at the cost of lesser labels, if there is one. It may move
// one of the labels in the way to a free spot in any form, or for a major level's sake, onto lesser
// labels. A major line keeps its size for a minor one.
pub fn missed_chance(job: Job, layout: Layout) -> Text? {
  chart = chart_of(job)
  labeled = layout.labels.map(label => label.line)
  before = standing(job, labeled)
  for bare in layout.unlabeled {
    spots = spots_on(chart, bare.line)
    if spots.is_empty() != (bare.reason == :no_room) {
      return "line {bare.line} has the wrong reason"
    }

    need = rank(job, labeled, bare.line)
    for spot in spots {
      kept = layout.labels.filter(label => not box_of(job, label).touches(spot.box))
      lines = kept.map(label => label.line) + [bare.line]
      wronged = losers(layout, kept).filter(line => need == 2 and is_major(job, line))
      if wronged.is_empty() and is_gain(before, standing(job, lines), need) {
        return "line {bare.line} could push in"
      }

      for rival in losers(layout, kept) {
        if wronged.any(line => line != rival) { continue }
        if not is_gain(before, standing(job, lines + [rival]), need) { continue }
        can_move = spots_on(chart, rival).any(other => {
          left = kept.filter(label => not box_of(job, label).touches(other.box))
          after = standing(job, left.map(label => label.line) + [bare.line, rival])
          not other.box.touches(spot.box)
            and (wronged.is_empty() or other.form <= largest(layout.labels, rival))
            and (left.size == kept.size or (need == 0 and is_gain(before, after, need)))
        })

        if can_move { return "line {rival} could move aside for line {bare.line}" }
      }
    }
  }

  none
}

// Whether a box can be taken from each list, so that none touches another or one that's `taken`.
fn can_all_fit(choices: [List<Rectangle>], taken: [Rectangle]) -> Bool {
  [first, ..] = choices else return true
  first.any(box => {
    not taken.any(other => other.touches(box)) and can_all_fit(choices[1..], taken + [box])
  })
}

// Returns a major level that has no label, though on an empty map it could have one together with
// all those that do. This tries every arrangement, and knows nothing of how labels are moved.
pub fn needlessly_bare_level(job: Job, layout: Layout) -> Int? {
  chart = chart_of(job)
  var boxes = List.filled(job.levels.size, List<Rectangle>())
  for line in 0..job.lines.size {
    for spot in spots_on(chart, line) { boxes[chart.level_index(line)].push(spot.box) }
  }

  majors =
    List.filled_by(job.levels.size, level => level).filter(level => job.levels[level].is_major)
  labeled = majors.filter(level => layout.labels.any(label => label.level == level))
  majors.filter(level => not labeled.has(level)).first_where(bare => {
    can_all_fit((labeled + [bare]).map(level => boxes[level]).sorted_by(list => list.size), [])
  })
}

// Returns a line that can have a larger form than any that it got, and that form.
pub fn needlessly_small(job: Job, layout: Layout) -> (Int, Int)? {
  chart = chart_of(job)
  boxes = layout.labels.map(label => (label, box_of(job, label)))
  for line in 0..job.lines.size {
    got = largest(layout.labels, line)
    for spot in spots_on(chart, line).filter(each => each.form < got) {
      kept = boxes.filter(((_, box)) => not box.touches(spot.box)).map(((label, _)) => label)
      can_have = losers(layout, kept).all(other => {
        other == line or (is_major(job, line) and not is_major(job, other))
      })

      if can_have { return (line, spot.form) }
    }
  }

  none
}

// The first thing in README.md's list that some labels have and the others lack, from 1 for a major
// level's only label to 6 for repeats or nothing.
pub fn most_missed(job: Job, labels: [Spot], others: [Spot]) -> Int {
  places = labels.map(spot => {
    on_level = others.filter(other => job.lines[other.line].value == job.lines[spot.line].value)
    on_line = on_level.filter(other => other.line == spot.line)
    if on_line.any(other => other.form <= spot.form) { return 6 }
    if not is_major(job, spot.line) {
      return if on_line.is_empty() { 4 } else { 5 }
    }

    if on_level.is_empty() { 1 } else if on_line.is_empty() { 2 } else { 3 }
  })

  places.min() else 6
}

// The labels that there are once a spot has been made its line's only one.
fn pushed_in(spots: [Spot], spot: Spot) -> List<Spot> {
  spots.filter(other => other.line != spot.line and not other.box.touches(spot.box)) + [spot]
}

// Returns a line that could have a label, or a larger one, if one other moved aside, and all that
// was lost came later in README.md's list.
pub fn missed_move(job: Job) -> Int? {
  chart = chart_of(job)
  now = spots_in(arrange(chart))
  choices = List.filled_by(job.lines.size, line => spots_on(chart, line))
  for spot in choices.flat_map(spots => spots) {
    gain = most_missed(job, [spot], now)
    if gain == 6 { continue }
    for rival in now.filter(other => other.line != spot.line and other.box.touches(spot.box)) {
      can_move = choices[rival.line].any(moved => {
        not moved.box.touches(spot.box)
          and most_missed(job, now, pushed_in(pushed_in(now, spot), moved)) > gain
      })

      if can_move { return spot.line }
    }
  }

  none
}
