// Gives a label to each line that the ladders missed, and a larger one to each that can have it.
// Labels in its way are removed if they matter less, and otherwise moved along their own lines if
// they can be. One that's moved may take the place of labels that matter less too.

import ./board { Board }
import ./chains { Choices, find_chain }
import ./chart { Chart }
import ./elbow_room { has_elbow_room }
import ./merit { merit }
import ./spots { Spot, are_on, spots_for, spots_on }

// What the map loses without a label, from least to most. A line loses size if the labels that it
// has left are all smaller.
table Loss    | cost: Int {
  repeat      | 1
  minor_size  | 2
  minor_line  | 2
  major_size  | 3
  major_line  | 3
  major_level | 4
}

// The spots for each line and form, best first.
type Elsewhere = Map<(Int, Int), List<Spot>>

pub fn rescue_lines(chart: Chart, edit board: Board) {
  proved require board.is_on(chart)

  claim board.is_on(chart)

  rescue_each(chart, edit board)

  // No major level ever loses its last label, so one that can't be saved now never can be.
  var choices = Choices(), has_changed = false
  for index, level in chart.levels {
    if not level.is_major or board.count_of_level(index) > 0 { continue }
    chain = find_chain(chart, board, index, edit choices) else continue
    for spot in chain { board.push_in(spot) }
    has_changed = true
  }

  if has_changed { rescue_each(chart, edit board) }
}

// Each rescue mends a greater loss than any that it causes, so this ends.
pub fn rescue_each(chart: Chart, edit board: Board) {
  proved require board.is_on(chart)

  claim board.is_on(chart)

  loop {
    var has_changed = false
    for need in reverse Loss.all[1..] {
      for line in 0..chart.paths.size {
        if need_of(chart, board, line) != need { continue }
        if rescue(chart, edit board, line, need) { has_changed = true }
      }
    }

    if not has_changed { return }
  }
}

// What a line lacks, if anything.
fn need_of(chart: Chart, board: Board, line: Int) -> Loss? {
  level = try chart.level_of[line]
  largest =
    board.largest_form(line) else return loss_if_bare(chart, line, board.count_of_level(level))
  if largest > chart.first_fit[line] { loss_if_smaller(chart, line) } else { none }
}

// Returns whether the line got a label, or a larger one than it had.
fn rescue(chart: Chart, edit board: Board, line: Int, need: Loss) -> Bool {
  proved require board.is_on(chart)

  claim board.is_on(chart)

  spots = better_spots(chart, board, line)
  var elsewhere = Elsewhere()

  // At first a label that moves has to spare even repeats, and then less and less.
  for spared in Loss.all[..=Int(need)] {
    for spot in spots {
      added = plan_moves(chart, board, spot, need, spared, edit elsewhere) else continue
      for each in added { board.push_in(each) }
      return true
    }
  }

  false
}

// The spots that would improve on what a line has, in the order that they're tried.
fn better_spots(chart: Chart, board: Board, line: Int) -> List<Spot> {
  claim are_on(result, chart)

  largest = board.largest_form(line) else return cheapest_first(chart, board, spots_on(chart, line))
  var spots = List<Spot>()
  for form in chart.first_fit[line]..largest {
    spots.append(cheapest_first(chart, board, spots_for(chart, line, form)))
  }

  spots
}

// Returns `spot`, and new spots for the lines that it would cost as much as `need`. They all fit
// once the labels in their way are gone, and the new spots cost any other line less than `spared`.
// It's none if there's no such plan. `elsewhere` remembers each line's spots from one call to the
// next.
fn plan_moves(
  chart: Chart,
  board: Board,
  spot: Spot,
  need: Loss,
  spared: Loss,
  edit elsewhere: Elsewhere,
) -> List<Spot>? {
  proved require spot.is_on(chart), every _, choices in elsewhere { are_on(choices, chart) }

  claim if result is some(added) { are_on(added, chart) }
  claim every _, choices in elsewhere { are_on(choices, chart) }

  lines = losses(chart, board, spot).filter_map(((line, loss)) => {
    if Int(loss) >= Int(need) { some(line) } else { none }
  })

  served = lines + [spot.line]
  var added: List<Spot> = [spot], leaving = board.in_the_way(spot)
  for index, line in lines {
    found = new_spot(chart, board, line, need, edit elsewhere, choice => {
      not added.any(other => other.box.touches(choice.box))
        and can_displace(chart, board, choice, spared, leaving, served)
    })

    if found is some(moved) {
      added.push(moved)
      for id in board.in_the_way(moved) { leaving.push_unique(id) }
      continue
    }

    // A level that has several lines in the way is saved by moving any one of them, before this or
    // after it.
    others = (added.map(each => each.line) + lines[index + 1..]).count(
      other => chart.level_of[other] == chart.level_of[line]
    )
    if Int(loss_if_bare(chart, line, others)) >= Int(need) { return none }
  }

  added
}

// Whether a label that's moved to `spot` would cost each line under it less than `spared`. The
// labels in `leaving` are going anyway. The lines in `served` are getting new ones, so those that
// they have are only repeats.
fn can_displace(
  chart: Chart,
  board: Board,
  spot: Spot,
  spared: Loss,
  leaving: [Int],
  served: [Int],
) -> Bool {
  var ids = board.touching(spot.box)
  ids.retain(id => not leaving.has(id) and board.spot(id).line != spot.line)
  if spared == :repeat { return ids.is_empty() }

  gone = ids + leaving
  ids.all(id => {
    line = board.spot(id).line
    served.has(line) or Int(loss_on(chart, board, line, gone)) < Int(spared)
  })
}

// Where a line's label could move to, in the largest form that has a place. It shrinks only for a
// need that's greater than its size.
fn new_spot(
  chart: Chart,
  board: Board,
  line: Int,
  need: Loss,
  edit elsewhere: Elsewhere,
  is_allowed: fn(Spot) -> Bool,
) -> Spot? {
  proved require every _, choices in elsewhere { are_on(choices, chart) }

  claim if result is some(spot) { spot.is_on(chart) }
  claim every _, choices in elsewhere { are_on(choices, chart) }

  last_form = if Int(loss_if_smaller(chart, line)) < Int(need) {
    chart.form_count(line) - 1
  } else {
    board.largest_form(line) else panic("a line that's in the way has a label")
  }

  for form in chart.first_fit[line]..last_form + 1 {
    choices = elsewhere.get_or_insert_by(
      (line, form),
      () => best_first(chart, board, spots_for(chart, line, form)),
    )
    if choices.first_where(is_allowed) is some(spot) { return spot }
  }

  none
}

// Sorts spots, starting with those where a label would cost the others least. Where labels can
// shrink, the worst loss comes before the total, so that no size is given up to spare some repeats.
// Of equals, the smallest form is first, since it leaves most room, and can be enlarged later.
pub fn cheapest_first(chart: Chart, board: Board, spots: [Spot]) -> List<Spot> {
  claim if are_on(spots, chart) { are_on(result, chart) }

  best_first(chart, board, spots).sorted_by(spot => {
    lost = losses(chart, board, spot)
    worst = if chart.most_forms > 1 { lost.map(((_, loss)) => Int(loss)).max() else 0 } else { 0 }
    (worst, lost.sum(((_, loss)) => loss.cost), -spot.form)
  })
}

fn best_first(chart: Chart, board: Board, spots: [Spot]) -> List<Spot> {
  claim if are_on(spots, chart) { are_on(result, chart) }

  spots.sorted_by(spot => (not has_elbow_room(chart, board, spot), -merit(chart, spot)))
}

// Each line that has a label under a spot, and what it would lose if all those were removed. A
// smaller label on the spot's own line is no loss.
fn losses(chart: Chart, board: Board, spot: Spot) -> List<(Int, Loss)> {
  var ids = board.touching(spot.box)
  ids.retain(id => board.spot(id).line != spot.line or board.spot(id).form <= spot.form)
  lines = Set.of(ids.map(id => board.spot(id).line)).keys()
  lines.map(line => (line, loss_on(chart, board, line, ids)))
}

// What a line would lose if the labels in `ids` were all removed.
fn loss_on(chart: Chart, board: Board, line: Int, ids: [Int]) -> Loss {
  level = chart.level_index(line)
  left_on_line = board.count_on(line) - ids.count(id => board.spot(id).line == line)
  left_on_level = board.count_of_level(level) - ids.count(id => board.spot(id).level == level)
  if left_on_line == 0 { return loss_if_bare(chart, line, left_on_level) }
  keeps_size = ids.all(id => board.spot(id).line != line or board.is_repeat(id, ids))
  if keeps_size { :repeat } else { loss_if_smaller(chart, line) }
}

fn loss_if_smaller(chart: Chart, line: Int) -> Loss {
  if chart.is_major(line) { :major_size } else { :minor_size }
}

// What's lost if a line has no label, while other lines of its level have `others` between them.
fn loss_if_bare(chart: Chart, line: Int, others: Int) -> Loss {
  if not chart.is_major(line) {
    :minor_line
  } else if others > 0 {
    :major_line
  } else {
    :major_level
  }
}
