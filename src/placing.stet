// Chooses which spots get labels. The best ladders go first, in each form from the largest. Then
// the lines that they left bare, or with too small a label, are rescued. Last, on a map with
// smaller forms, the forms and repeats are settled: repeats grow, go or are added until nothing
// changes.

import ./board { Board }
import ./chart { Chart }
import ./ladders { ladder_through }
import ./merit { merit }
import ./repeats { tidy_repeats }
import ./rescue { rescue_each, rescue_lines }
import ./spots { Spot, are_on, spots_for }

// Ladders are tried from the best spot in each stretch of this many label heights.
const seed_stretch = 2.0

// A ladder is judged by this many rungs on each side of its seed, though it's built in full.
const judged_steps = 6

// How many minor rungs a major one is worth.
const major_weight = 3.0

// A spot that a ladder may start from, and that ladder's worth when it was last judged.
data Seed { spot: Spot, worth: F64 }

pub fn arrange(chart: Chart) -> Board {
  proved require chart.options.min_distance >= 0.0,
    every level in chart.levels {
      level.height >= 0.0 and level.smaller_forms.all(form => form.height >= 0.0)
    }

  claim result.is_on(chart)

  var board = Board(chart), small_seeds = List<List<Spot>>()
  for form in 0..chart.most_forms {
    for is_major in [true, false] {
      spots = seed_spots(chart, form, is_major)
      _ = build_ladders(chart, edit board, spots)
      if form > 0 { small_seeds.push(spots) }
    }
  }

  rescue_lines(chart, edit board)
  if chart.most_forms > 1 { settle(chart, edit board, small_seeds) }
  board
}

// A rescue leaves room for repeats to grow, and for new small ones. Those can turn a line's largest
// label into a repeat, which allows another rescue. This ends, since no line loses its largest form
// but to a greater need, and between rescues the map only fills up, once the repeats that a rescue
// jammed are gone.
fn settle(chart: Chart, edit board: Board, small_seeds: [List<Spot>]) {
  proved require board.is_on(chart), every spots in small_seeds { are_on(spots, chart) }

  claim board.is_on(chart)

  loop {
    var has_changed = tidy_repeats(chart, edit board)
    for spots in small_seeds {
      if build_ladders(chart, edit board, spots) { has_changed = true }
    }

    if not has_changed { return }

    // A change in repeats can't help a major level that the search for a chain gave up on.
    rescue_each(chart, edit board)
  }
}

// Builds the ladders that start at some spots, best first, and returns whether any label was added.
// A label with no neighbor is a ladder of one rung.
fn build_ladders(chart: Chart, edit board: Board, spots: [Spot]) -> Bool {
  proved require board.is_on(chart), are_on(spots, chart)

  claim board.is_on(chart)

  var seeds = Heap<Seed>(), has_added = false
  for spot in spots {
    if judge(chart, board, spot) is some(seed) { seeds.push(seed, is_better) }
  }

  // Each new ladder takes room from others, so a seed is judged again when its turn comes.
  while seeds.pop(is_better) is some(stale) {
    invariant board.is_on(chart) and every each in seeds.items() { each.spot.is_on(chart) }

    seed = judge(chart, board, stale.spot) else continue
    if seed.worth < stale.worth {
      seeds.push(seed, is_better)
    } else if board.add_ladder(ladder_through(chart, board, seed.spot, Int.max_value())) {
      has_added = true
    }
  }

  has_added
}

// Where ladders may start in one form, on the major lines or on the minor ones.
fn seed_spots(chart: Chart, form: Int, is_major: Bool) -> List<Spot> {
  claim are_on(result, chart)

  var spots = List<Spot>()
  for line in 0..chart.paths.size {
    if chart.is_major(line) == is_major and chart.first_fit[line] <= form < chart.form_count(line) {
      spots.append(best_of_each_stretch(chart, spots_for(chart, line, form)))
    }
  }

  spots
}

fn best_of_each_stretch(chart: Chart, spots: [Spot]) -> List<Spot> {
  claim if are_on(spots, chart) { are_on(result, chart) }

  spots
    .chunks_by(spot => (spot.distance / (seed_stretch * spot.height(chart))).floor().bits())
    .filter_map(stretch => stretch.max_by(spot => merit(chart, spot)))
}

// Returns none if the spot has no room left.
fn judge(chart: Chart, board: Board, spot: Spot) -> Seed? {
  claim if result is some(seed) { identical(seed.spot, spot) }

  rungs = ladder_through(chart, board, spot, judged_steps)
  if rungs.is_empty() { return none }
  worth = rungs.sum(
    rung => merit(chart, rung) * if chart.is_major(rung.line) { major_weight } else { 1.0 }
  )
  Seed { spot, worth }
}

fn is_better(a: Seed, b: Seed) -> Bool { a.worth > b.worth }
