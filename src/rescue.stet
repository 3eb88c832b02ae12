// Gives a label to each line that the ladders missed, and takes the room for it from labels that
// matter less.

import ./board { Board }
import ./chart { Chart }
import ./merit { has_elbow_room, merit }
import ./spots { Spot, spots_on }

// What the map loses without a label, from least to most.
type Loss = nothing | repeat | minor_line | major_line | major_level

// Each rescue mends a greater loss than any that it causes, so this ends.
pub fn rescue_lines(chart: Chart, edit board: Board) {
  // How many labels each level has.
  var counts = List.filled(chart.levels.size, 0)
  for line, level in chart.level_of {
    if level is some(index) { counts[index] += board.count_on(line) }
  }

  loop {
    var has_changed = false
    for need in [Loss.major_level, Loss.major_line, Loss.minor_line] {
      for line in 0..chart.paths.size {
        if chart.level_of[line] is none or board.count_on(line) > 0 { continue }
        if loss_if_bare(chart, line, counts[chart.level_index(line)]) != need { continue }
        if rescue(chart, edit board, edit counts, line, need) { has_changed = true }
      }
    }

    if not has_changed { return }
  }
}

// Returns whether the line got a label.
fn rescue(chart: Chart, edit board: Board, edit counts: List<Int>, line: Int, need: Loss) -> Bool {
  offers = spots_on(chart, line).map(spot => (spot, cost(chart, board, counts, spot)))
  (spot, loss) = offers.min_by(((each, its_loss)) => {
    (Int(its_loss), not has_elbow_room(chart, board, each), -merit(chart, each))
  }) else return false

  if Int(loss) >= Int(need) { return false }
  for id in board.touching(spot.box) {
    counts[chart.level_index(board.spots[id].line)] -= 1
    board.remove(id)
  }

  _ = board.try_add(spot) else panic("the labels that were in the way are gone")
  counts[chart.level_index(line)] += 1
  true
}

// The worst loss from removing all the labels that are in a spot's way.
fn cost(chart: Chart, board: Board, counts: [Int], spot: Spot) -> Loss {
  lines = board.touching(spot.box).map(id => board.spots[id].line)
  var worst = Loss.nothing
  for line in lines {
    level = chart.level_index(line)
    left_on_line = board.count_on(line) - lines.count(other => other == line)
    left_on_level = counts[level] - lines.count(other => chart.level_index(other) == level)
    loss = if left_on_line > 0 { Loss.repeat } else { loss_if_bare(chart, line, left_on_level) }
    if Int(loss) > Int(worst) { worst = loss }
  }

  worst
}

// What's lost if a line has no label, while other lines of its level have `others` between them.
fn loss_if_bare(chart: Chart, line: Int, others: Int) -> Loss {
  if not chart.is_major(line) {
    :minor_line
  } else if others > 0 {
    :major_line
  } else {
    :major_level
  }
}
