// Gives a label to each line that the ladders missed, and a larger one to each that can have it.
// Labels in its way are removed if they matter less, and otherwise moved along their own lines if
// they can be. One that's moved may take the place of labels that matter less too.

import ./board { Board }
import ./chains { Choices, find_chain }
import ./chart { Chart }
import ./losses { Loss, loss_if_bare, loss_if_smaller, loss_on, losses, need_of }
import ./ordering { best_first, cheapest_first }
import ./spots { Spot, are_on, spots_for, spots_on }

// The spots for each line and form, best first.
type Elsewhere = Map<(Int, Int), List<Spot>>

pub fn rescue_lines(chart: Chart, edit board: Board) {
  proved require board.is_on(chart)

  claim board.is_on(chart)

  rescue_each(chart, edit board)

  // No major level ever loses its last label, so one that can't be saved now never can be.
  var choices = Choices(), has_changed = false
  for index, level in chart.levels {
    if not level.is_major or board.count_of_level(index) > 0 { continue }
    chain = find_chain(chart, board, index, edit choices) else continue
    for spot in chain { board.push_in(spot) }
    has_changed = true
  }

  if has_changed { rescue_each(chart, edit board) }
}

// Each rescue mends a greater loss than any that it causes, so this ends.
pub fn rescue_each(chart: Chart, edit board: Board) {
  proved require board.is_on(chart)

  claim board.is_on(chart)

  loop {
    var has_changed = false
    for need in reverse Loss.all[1..] {
      for line in 0..chart.paths.size {
        if need_of(chart, board, line) != need { continue }
        if rescue(chart, edit board, line, need) { has_changed = true }
      }
    }

    if not has_changed { return }
  }
}

// Returns whether the line got a label, or a larger one than it had.
fn rescue(chart: Chart, edit board: Board, line: Int, need: Loss) -> Bool {
  proved require board.is_on(chart)

  claim board.is_on(chart)

  spots = better_spots(chart, board, line)
  var elsewhere = Elsewhere()

  // At first a label that moves has to spare even repeats, and then less and less.
  for spared in Loss.all[..=need.rank()] {
    for spot in spots {
      added = plan_moves(chart, board, spot, need, spared, edit elsewhere) else continue
      for each in added { board.push_in(each) }
      return true
    }
  }

  false
}

// The spots that would improve on what a line has, in the order that they're tried.
fn better_spots(chart: Chart, board: Board, line: Int) -> List<Spot> {
  claim are_on(result, chart)

  largest = board.largest_form(line) else return cheapest_first(chart, board, spots_on(chart, line))
  var spots = List<Spot>()
  for form in chart.first_fit[line]..largest {
    spots.append(cheapest_first(chart, board, spots_for(chart, line, form)))
  }

  spots
}

// Returns `spot`, and new spots for the lines that it would cost as much as `need`. They all fit
// once the labels in their way are gone, and the new spots cost any other line less than `spared`.
// It's none if there's no such plan. `elsewhere` remembers each line's spots from one call to the
// next.
fn plan_moves(
  chart: Chart,
  board: Board,
  spot: Spot,
  need: Loss,
  spared: Loss,
  edit elsewhere: Elsewhere,
) -> List<Spot>? {
  proved require spot.is_on(chart), every _, choices in elsewhere { are_on(choices, chart) }

  claim if result is some(added) { are_on(added, chart) }
  claim every _, choices in elsewhere { are_on(choices, chart) }

  lines = losses(chart, board, spot).filter_map(((line, loss)) => {
    if loss.is_less_than(need) { none } else { some(line) }
  })

  served = lines + [spot.line]
  var added: List<Spot> = [spot], leaving = board.in_the_way(spot)
  for index, line in lines {
    found = new_spot(chart, board, line, need, edit elsewhere, choice => {
      not added.any(other => other.box.touches(choice.box))
        and can_displace(chart, board, choice, spared, leaving, served)
    })

    if found is some(moved) {
      added.push(moved)
      for id in board.in_the_way(moved) { leaving.push_unique(id) }
      continue
    }

    // A level that has several lines in the way is saved by moving any one of them, before this or
    // after it.
    others = (added.map(each => each.line) + lines[index + 1..]).count(
      other => chart.level_of[other] == chart.level_of[line]
    )
    if not loss_if_bare(chart, line, others).is_less_than(need) { return none }
  }

  added
}

// Whether a label that's moved to `spot` would cost each line under it less than `spared`. The
// labels in `leaving` are going anyway. The lines in `served` are getting new ones, so those that
// they have are only repeats.
fn can_displace(
  chart: Chart,
  board: Board,
  spot: Spot,
  spared: Loss,
  leaving: [Int],
  served: [Int],
) -> Bool {
  var ids = board.touching(spot.box)
  ids.retain(id => not leaving.has(id) and board.spot(id).line != spot.line)
  if spared == :repeat { return ids.is_empty() }

  gone = ids + leaving
  ids.all(id => {
    line = board.spot(id).line
    served.has(line) or loss_on(chart, board, line, gone).is_less_than(spared)
  })
}

// Where a line's label could move to, in the largest form that has a place. It shrinks only for a
// need that's greater than its size.
fn new_spot(
  chart: Chart,
  board: Board,
  line: Int,
  need: Loss,
  edit elsewhere: Elsewhere,
  is_allowed: fn(Spot) -> Bool,
) -> Spot? {
  proved require every _, choices in elsewhere { are_on(choices, chart) }

  claim if result is some(spot) { spot.is_on(chart) }
  claim every _, choices in elsewhere { are_on(choices, chart) }

  last_form = if loss_if_smaller(chart, line).is_less_than(need) {
    chart.form_count(line) - 1
  } else {
    board.largest_form(line) else panic("a line that's in the way has a label")
  }

  for form in chart.first_fit[line]..last_form + 1 {
    choices = elsewhere.get_or_insert_by(
      (line, form),
      () => best_first(chart, board, spots_for(chart, line, form)),
    )
    if choices.first_where(is_allowed) is some(spot) { return spot }
  }

  none
}
