// Lines labels up across neighboring contours, by walking straight up and down the slope from one.
// Once all the labels are placed, it splits each ladder where neighbors aren't lined up after all.

import ../contours { Label, Level }
import ./board { Board }
import ./chart { Chart }
import ./elbow_room { has_elbow_room }
import ./facing { facing_at }
import ./geometry { Point, perpendicular }
import ./obstacles { Crossing, Ray }
import ./slope { runs_together }
import ./spots { Spot, are_on, spot_at }

// The most degrees by which a rung's text turns from the one before. Text that flips over has
// turned too, however straight the lines are.
const max_turn = 30.0

// Where a rung is tried, in label heights along its line from where the ladder crosses it.
const shifts = [0.0, 0.5, -0.5]

// Meeting a line again within this many label heights is a wiggle in it, and not a turn of the
// slope.
const wiggle_size = 0.5

// Whether two labels may be neighbors in a ladder. `reach` is in heights of the taller label.
fn are_lined_up(a: Label, b: Label, levels: [Level], reach: F64) -> Bool {
  height = max(levels[a.level].form(a.form).height, levels[b.level].form(b.form).height)
  (b.center - a.center).length() <= reach * height and turn_between(a.angle, b.angle) <= max_turn
}

// Whether there are two or more rungs, and each is lined up with the one before. `rungs` are
// positions in `labels`.
pub spec fn is_ladder(rungs: [Int], labels: [Label], levels: [Level], reach: F64) -> Bool {
  rungs.size >= 2
    and (every rung in rungs {
      0 <= rung < labels.size and 0 <= labels[rung].level < levels.size
    })
    and every next in 1..rungs.size {
      are_lined_up(labels[rungs[next - 1]], labels[rungs[next]], levels, reach)
    }
}

// Splits a ladder between any neighbors that aren't lined up, and leaves out the labels that are
// then alone. `rungs` are positions in `labels`.
pub fn lined_up_parts(
  rungs: [Int],
  labels: [Label],
  levels: [Level],
  reach: F64,
) -> List<List<Int>> {
  claim every part in result { is_ladder(part, labels, levels, reach) }

  // Neighbors that are lined up stay together.
  claim every at in 1..rungs.size {
    if are_lined_up(labels[rungs[at - 1]], labels[rungs[at]], levels, reach) {
      any part in result { part.has(rungs[at - 1]) and part.has(rungs[at]) }
    }
  }

  var parts = List<List<Int>>(), start = 0
  for next in 1..rungs.size + 1 {
    invariant 0 <= start < next
    invariant every at in 1..min(start + 1, rungs.size) {
      if are_lined_up(labels[rungs[at - 1]], labels[rungs[at]], levels, reach) {
        any part in parts { part.has(rungs[at - 1]) and part.has(rungs[at]) }
      }
    }

    invariant if next - start >= 2 {
      next <= rungs.size and is_ladder(rungs[start..next], labels, levels, reach)
    }

    if next < rungs.size
        and are_lined_up(labels[rungs[next - 1]], labels[rungs[next]], levels, reach) {
      continue
    }

    if next - start >= 2 { parts.push(rungs[start..next]) }
    start = next
  }

  parts
}

// The smaller angle between two directions, which are in degrees from -180 to 180.
fn turn_between(a: F64, b: F64) -> F64 {
  turn = (a - b).abs()
  min(turn, 360.0 - turn)
}

// Returns the ladder through `seed`, from its lowest rung to its highest, with at most `max_steps`
// on each side of the seed. It's empty if the seed itself has no room.
pub fn ladder_through(chart: Chart, board: Board, seed: Spot, max_steps: Int) -> List<Spot> {
  claim if seed.is_on(chart) { are_on(result, chart) }

  if not is_free(chart, board, seed) { return [] }
  side = chart.uphill[seed.line] else return [seed]
  uphill = chart.ground().toward(side, seed.direction)
  up = Climb { rise: 1.0, seed_form: seed.form, last: seed, direction: uphill, is_at_seed: true }
  below = rungs_from(chart, board, Climb { ..up, rise: -1.0, direction: -uphill }, max_steps)
  below.reversed() + [seed] + rungs_from(chart, board, up, max_steps)
}

// One side of a ladder, which goes up or down the slope from its seed.
data Climb {
  // 1 on the way up, and -1 on the way down.
  rise: F64,
  seed_form: Int,
  // The rung that it has got to, and the way on from there.
  last: Spot,
  direction: Point,
  // Whether `last` is still the seed.
  is_at_seed: Bool,
}

// What comes after a ladder's last rung: one more, one that takes its place, or nothing.
type Step = add(Spot) | replace_last(Spot) | end

// Returns the rungs on one side of a seed, going away from it.
fn rungs_from(chart: Chart, board: Board, start: Climb, max_steps: Int) -> List<Spot> {
  claim are_on(result, chart)

  var rungs = List<Spot>(), climb = start
  while rungs.size < max_steps {
    match next_step(chart, board, climb) {
      :add(rung) => rungs.push(rung)
      :replace_last(rung) => rungs[rungs.size - 1] = rung
      :end => break
    }

    climb = climb.onto(rungs[rungs.size - 1])
  }

  rungs
}

// Leaving each line at right angles bends the ladder with the slope.
fn Climb.onto(self, rung: Spot) -> Climb {
  across = perpendicular(rung.direction)
  direction = if across.dot(@direction) > 0.0 { across } else { -across }
  Climb { ..self, last: rung, direction, is_at_seed: false }
}

// Steps over lines that have no room, and ends where the slope turns or the reach runs out.
fn next_step(chart: Chart, board: Board, climb: Climb) -> Step {
  claim if result is :add(rung) | :replace_last(rung) { rung.is_on(chart) }

  reach = chart.options.ladder_reach * climb.last.height(chart)
  ray = Ray { origin: climb.last.box.center, direction: climb.direction, reach }
  var passed = Passed { line: climb.last.line, range: 0.0 }
  chart.lines.first_along<Step>(ray, crossing => match meaning_of(chart, climb, passed, crossing) {
    :wiggle | :cliff => none
    :turn => some(Step.end)
    :next_line => {
      passed = Passed { line: crossing.line, range: crossing.range }
      step_onto(chart, board, climb, crossing)
    }
  }) else :end
}

// The furthest line along the slope that a step has come to, and how far that is from the last
// rung.
data Passed { line: Int, range: F64 }

// What it means for a step to cross a line.
type Meaning =
  // The slope goes on the same way.
  | next_line
  // It's the line that was just passed, again.
  | wiggle
  // Lines run together there. They're crossed in no sure order, so they don't show a turn.
  | cliff
  // The slope has turned, at a ridge or a valley.
  | turn

fn meaning_of(chart: Chart, climb: Climb, passed: Passed, crossing: Crossing) -> Meaning {
  if crossing.line == passed.line
      and crossing.range - passed.range <= wiggle_size * climb.last.height(chart) {
    return :wiggle
  }

  if (chart.values[crossing.line] - chart.values[passed.line]) * climb.rise > 0.0 {
    return :next_line
  }

  position = chart.paths[crossing.line].on_segment(crossing.segment, crossing.fraction)
  full_height = chart.form(climb.last.line, 0).height
  if runs_together(chart.ground(), crossing.line, position, full_height) { :cliff } else { :turn }
}

// A rung on the line that's crossed, in the largest form that will go there. It's smaller than the
// seed only on a line where nothing larger fits, so that it takes no room from a larger label.
fn step_onto(chart: Chart, board: Board, climb: Climb, crossing: Crossing) -> Step? {
  claim if result is some(:add(rung) | :replace_last(rung)) { rung.is_on(chart) }

  last_form = max(climb.seed_form, chart.first_fit[crossing.line])
  for form in 0..min(last_form + 1, chart.form_count(crossing.line)) {
    rung = rung_at(chart, board, crossing, form, climb.last) else continue
    if not rung.box.touches(climb.last.box) { return :add(rung) }
    if may_replace_last(chart, climb, rung) { return :replace_last(rung) }
  }

  none
}

// Where lines are too close for a label on each, a major rung takes the place of a minor one. The
// seed always stays, since the ladder's other side starts from it too.
fn may_replace_last(chart: Chart, climb: Climb, rung: Spot) -> Bool {
  not climb.is_at_seed and chart.is_major(rung.line) and not chart.is_major(climb.last.line)
}

// A free spot at or near a crossing, whose text is turned little enough from `last`.
fn rung_at(chart: Chart, board: Board, crossing: Crossing, form: Int, last: Spot) -> Spot? {
  claim if result is some(rung) { rung.is_on(chart) }

  height = chart.form(crossing.line, form).height
  distance = chart.paths[crossing.line].on_segment(crossing.segment, crossing.fraction).distance
  for shift in shifts {
    rung = spot_at(chart, crossing.line, distance + shift * height, form) else continue
    turn = turn_between(facing_at(chart, rung).angle, facing_at(chart, last).angle)
    if turn <= max_turn and is_free(chart, board, rung) { return rung }
  }

  none
}

// Whether a ladder may have a rung at a spot. One that has elbow room touches no label either.
fn is_free(chart: Chart, board: Board, spot: Spot) -> Bool {
  board.keeps_distance(spot) and has_elbow_room(chart, board, spot)
}
