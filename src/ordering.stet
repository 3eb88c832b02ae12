// The order in which a rescue tries spots. It decides which of several allowed spots is taken, and
// never whether one is allowed.

import ./board { Board }
import ./chart { Chart }
import ./elbow_room { has_elbow_room }
import ./losses { Loss, losses }
import ./merit { merit }
import ./spots { Spot, are_on }

// A rank compares one loss with another, but a spot may disturb several lines. So each loss also
// has a cost, which can be added up: a spot that takes two repeats costs more than one that takes
// just one. A line's size costs as much as its only label, since either way it's the line's largest
// label that has to move or go.
table cost(loss: Loss) -> Int {
  :repeat                    => 1
  :minor_size or :minor_line => 2
  :major_size or :major_line => 3
  :major_level               => 4
}

// Sorts spots, starting with those where a label would cost the others least. Of equals, the
// smallest form is first, since it leaves most room, and can be enlarged later.
pub fn cheapest_first(chart: Chart, board: Board, spots: [Spot]) -> List<Spot> {
  claim if are_on(spots, chart) { are_on(result, chart) }

  // A few repeats cost as much as a line's largest label, and a label that's moved aside may
  // shrink. So once any level has smaller forms, the worst loss comes before the total, or a line
  // would give up size to spare repeats. Otherwise no label can shrink, and the total decides by
  // itself. Using one order for both would move a few labels on maps that have no smaller forms.
  can_shrink = chart.most_forms > 1
  best_first(chart, board, spots).sorted_by(spot => {
    lost = losses(chart, board, spot)
    worst = if can_shrink { lost.map(((_, loss)) => loss.rank()).max() else 0 } else { 0 }
    (worst, lost.sum(((_, loss)) => cost(loss)), -spot.form)
  })
}

// Sorts spots by their merit, with those that have elbow room before the rest.
pub fn best_first(chart: Chart, board: Board, spots: [Spot]) -> List<Spot> {
  claim if are_on(spots, chart) { are_on(result, chart) }

  spots.sorted_by(spot => (not has_elbow_room(chart, board, spot), -merit(chart, spot)))
}
