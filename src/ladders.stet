// Lines labels up across neighboring contours, by walking straight up and down the slope from one.

import ../contours { Label, Level }
import ./board { Board }
import ./chart { Chart }
import ./elbow_room { has_elbow_room }
import ./facing { facing_at }
import ./geometry { Point, perpendicular }
import ./obstacles { Crossing, Ray }
import ./slope { runs_together }
import ./spots { Spot, are_on, spot_at }

// The most degrees by which a rung's text turns from the one before. Text that flips over has
// turned too, however straight the lines are.
const max_turn = 30.0

// Where a rung is tried, in label heights along its line from where the ladder crosses it.
const shifts = [0.0, 0.5, -0.5]

// Meeting a line again within this many label heights is a wiggle in it, and not a turn of the
// slope.
const wiggle = 0.5

// Whether two labels may be neighbors in a ladder. `reach` is in heights of the taller label.
fn are_lined_up(a: Label, b: Label, levels: [Level], reach: F64) -> Bool {
  height = max(levels[a.level].form(a.form).height, levels[b.level].form(b.form).height)
  (b.center - a.center).length() <= reach * height and turn_between(a.angle, b.angle) <= max_turn
}

// Whether there are two or more rungs, and each is lined up with the one before. `rungs` are
// positions in `labels`.
pub spec fn is_ladder(rungs: [Int], labels: [Label], levels: [Level], reach: F64) -> Bool {
  rungs.size >= 2
    and (every rung in rungs {
      0 <= rung < labels.size and 0 <= labels[rung].level < levels.size
    })
    and every next in 1..rungs.size {
      are_lined_up(labels[rungs[next - 1]], labels[rungs[next]], levels, reach)
    }
}

// Splits a ladder between any neighbors that aren't lined up, and leaves out the labels that are
// then alone. `rungs` are positions in `labels`.
pub fn lined_up_parts(
  rungs: [Int],
  labels: [Label],
  levels: [Level],
  reach: F64,
) -> List<List<Int>> {
  claim every part in result { is_ladder(part, labels, levels, reach) }

  // Neighbors that are lined up stay together.
  claim every at in 1..rungs.size {
    if are_lined_up(labels[rungs[at - 1]], labels[rungs[at]], levels, reach) {
      any part in result { part.has(rungs[at - 1]) and part.has(rungs[at]) }
    }
  }

  var parts = List<List<Int>>(), start = 0
  for next in 1..rungs.size + 1 {
    invariant 0 <= start < next
    invariant every at in 1..min(start + 1, rungs.size) {
      if are_lined_up(labels[rungs[at - 1]], labels[rungs[at]], levels, reach) {
        any part in parts { part.has(rungs[at - 1]) and part.has(rungs[at]) }
      }
    }

    invariant if next - start >= 2 {
      next <= rungs.size and is_ladder(rungs[start..next], labels, levels, reach)
    }

    if next < rungs.size
        and are_lined_up(labels[rungs[next - 1]], labels[rungs[next]], levels, reach) {
      continue
    }

    if next - start >= 2 { parts.push(rungs[start..next]) }
    start = next
  }

  parts
}

// The smaller angle between two directions, which are in degrees from -180 to 180.
fn turn_between(a: F64, b: F64) -> F64 {
  turn = (a - b).abs()
  min(turn, 360.0 - turn)
}

// Returns the ladder through `seed`, from its lowest rung to its highest, with at most `max_steps`
// on each side of the seed. It's empty if the seed itself has no room. A rung is smaller than the
// seed only on a line where nothing larger fits, so that it takes no room from a larger label.
pub fn ladder_through(chart: Chart, board: Board, seed: Spot, max_steps: Int) -> List<Spot> {
  claim if seed.is_on(chart) { are_on(result, chart) }

  if not is_free(chart, board, seed) { return [] }
  side = chart.uphill[seed.line] else return [seed]
  uphill = chart.toward(side, seed.direction)
  below = climb(chart, board, seed, -uphill, -1.0, max_steps)
  below.reversed() + [seed] + climb(chart, board, seed, uphill, 1.0, max_steps)
}

// `rise` is 1 on the way up and -1 on the way down.
fn climb(
  chart: Chart,
  board: Board,
  seed: Spot,
  first_direction: Point,
  rise: F64,
  max_steps: Int,
) -> List<Spot> {
  claim are_on(result, chart)

  var rungs = List<Spot>(), last = seed, direction = first_direction
  while rungs.size < max_steps {
    may_replace = not rungs.is_empty()
    rung = next_rung(chart, board, last, direction, rise, seed.form, may_replace) else break
    if rung.box.touches(last.box) { _ = rungs.pop() }
    rungs.push(rung)

    // Leaving each line at right angles bends the ladder with the slope.
    across = perpendicular(rung.direction)
    direction = if across.dot(direction) > 0.0 { across } else { -across }
    last = rung
  }

  rungs
}

type Step = rung(Spot) | end

// Steps over lines that have no room, and stops where the slope turns. Where lines are too close
// for a label on each, a major rung may touch a minor `last`, and then takes its place.
fn next_rung(
  chart: Chart,
  board: Board,
  last: Spot,
  direction: Point,
  rise: F64,
  seed_form: Int,
  may_replace: Bool,
) -> Spot? {
  claim if result is some(rung) { rung.is_on(chart) }

  height = last.height(chart)
  ray = Ray { origin: last.box.center, direction, reach: chart.options.ladder_reach * height }
  var passed = last.line, passed_at = 0.0
  step = try chart.lines.first_along<Step>(ray, crossing => {
    if crossing.line == passed and crossing.range - passed_at <= wiggle * height { return none }
    if (chart.values[crossing.line] - chart.values[passed]) * rise <= 0.0 {
      // Lines that run together are crossed in no sure order, so they don't show a turn.
      position = chart.paths[crossing.line].on_segment(crossing.segment, crossing.fraction)
      full_height = chart.form(last.line, 0).height
      return if runs_together(chart, crossing.line, position, full_height) { none } else { :end }
    }

    (passed, passed_at) = (crossing.line, crossing.range)

    outranks = may_replace and chart.is_major(crossing.line) and not chart.is_major(last.line)
    last_form = max(seed_form, chart.first_fit[crossing.line])
    for form in 0..min(last_form + 1, chart.form_count(crossing.line)) {
      rung = rung_at(chart, board, crossing, form, last) else continue
      if outranks or not rung.box.touches(last.box) { return :rung(rung) }
    }

    none
  })

  if step is :rung(rung) { rung } else { none }
}

fn rung_at(chart: Chart, board: Board, crossing: Crossing, form: Int, last: Spot) -> Spot? {
  claim if result is some(rung) { rung.is_on(chart) }

  height = chart.form(crossing.line, form).height
  distance = chart.paths[crossing.line].on_segment(crossing.segment, crossing.fraction).distance
  for shift in shifts {
    rung = spot_at(chart, crossing.line, distance + shift * height, form) else continue
    turn = turn_between(facing_at(chart, rung).angle, facing_at(chart, last).angle)
    if turn <= max_turn and is_free(chart, board, rung) { return rung }
  }

  none
}

// Whether a ladder may have a rung at a spot. One that has elbow room touches no label either.
fn is_free(chart: Chart, board: Board, spot: Spot) -> Bool {
  board.keeps_distance(spot) and has_elbow_room(chart, board, spot)
}
