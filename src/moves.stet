// Makes room for one label, as rule 7 in NOTES.md says. Labels in its way are dropped if they
// matter less, and otherwise moved along their own lines. One that's moved may take the place of
// labels that matter less too. This only plans, and doesn't change the board.

import ./board { Board }
import ./chart { Chart }
import ./losses { Loss, loss_if_bare, loss_if_smaller, loss_on, losses }
import ./ordering { best_first }
import ./spots { Spot, are_on, spots_for }

// What a plan is for, and what it may cost.
data Terms {
  // The loss that it mends. A line that the new label would cost this much has to move instead.
  need: Loss,
  // A label that moves has to cost each line under it less than this.
  least_forbidden: Loss,
}

data Plan {
  terms: Terms,
  // The new label, and then those that have been moved so far.
  added: List<Spot>,
  // The ids of the labels that those displace.
  leaving: List<Int>,
  // The lines that are to get a new label, so that those they have now are only repeats.
  served: List<Int>,
}

// The spots for each line and form, best first, kept from one plan to the next.
type Elsewhere = Map<(Int, Int), List<Spot>>

// Returns one of `spots`, and then new spots for the labels that have to move aside for it. They
// all fit once the labels in their way are gone. It's none if there's no room to be had at any of
// them.
pub fn find_room(chart: Chart, board: Board, spots: [Spot], need: Loss) -> List<Spot>? {
  proved require are_on(spots, chart)

  claim if result is some(added) { are_on(added, chart) }

  // At first a label that moves may not displace even a repeat, and then it may cost more and more.
  var elsewhere = Elsewhere()
  for least_forbidden in Loss.all[..=need.rank()] {
    terms = Terms { need, least_forbidden }
    for spot in spots {
      if plan_moves(chart, board, spot, terms, edit elsewhere) is some(added) { return added }
    }
  }

  none
}

// Returns `spot` and the moves that it takes, or none if they can't be made on these terms.
fn plan_moves(
  chart: Chart,
  board: Board,
  spot: Spot,
  terms: Terms,
  edit elsewhere: Elsewhere,
) -> List<Spot>? {
  proved require spot.is_on(chart), every _, choices in elsewhere { are_on(choices, chart) }

  claim if result is some(added) { are_on(added, chart) }
  claim every _, choices in elsewhere { are_on(choices, chart) }

  moving = losses(chart, board, spot).filter_map(((line, loss)) => {
    if loss.is_less_than(terms.need) { none } else { some(line) }
  })

  var plan = Plan {
    terms,
    added: [spot],
    leaving: board.in_the_way(spot),
    served: moving + [spot.line],
  }

  for index, line in moving {
    if new_spot(chart, board, plan, line, edit elsewhere) is some(moved) {
      plan.added.push(moved)
      for id in board.in_the_way(moved) { plan.leaving.push_unique(id) }
      continue
    }

    // A level that has several lines in the way is saved by moving any one of them, before this or
    // after it.
    others = (plan.added.map(each => each.line) + moving[index + 1..]).count(
      other => chart.level_of[other] == chart.level_of[line]
    )
    if not loss_if_bare(chart, line, others).is_less_than(terms.need) { return none }
  }

  plan.added
}

// Where a line's label could move to, in the largest form that has a place. It shrinks only for a
// need that's greater than its size.
fn new_spot(chart: Chart, board: Board, plan: Plan, line: Int, edit elsewhere: Elsewhere) -> Spot? {
  proved require every _, choices in elsewhere { are_on(choices, chart) }

  claim if result is some(spot) { spot.is_on(chart) }
  claim every _, choices in elsewhere { are_on(choices, chart) }

  last_form = if loss_if_smaller(chart, line).is_less_than(plan.terms.need) {
    chart.form_count(line) - 1
  } else {
    board.largest_form(line) else panic("a line that's in the way has a label")
  }

  for form in chart.first_fit[line]..last_form + 1 {
    choices = elsewhere.get_or_insert_by(
      (line, form),
      () => best_first(chart, board, spots_for(chart, line, form)),
    )
    if choices.first_where(choice => can_move_to(chart, board, plan, choice)) is some(spot) {
      return spot
    }
  }

  none
}

// Whether a spot is clear of the plan's new labels, and displaces only what its terms allow.
fn can_move_to(chart: Chart, board: Board, plan: Plan, spot: Spot) -> Bool {
  if plan.added.any(other => other.box.touches(spot.box)) { return false }

  var ids = board.touching(spot.box)
  ids.retain(id => not plan.leaving.has(id) and board.spot(id).line != spot.line)
  least_forbidden = plan.terms.least_forbidden
  if least_forbidden == :repeat { return ids.is_empty() }

  gone = ids + plan.leaving
  ids.all(id => {
    line = board.spot(id).line
    plan.served.has(line) or loss_on(chart, board, line, gone).is_less_than(least_forbidden)
  })
}
