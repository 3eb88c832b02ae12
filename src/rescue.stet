// Gives a label to each line that the ladders missed, and a larger one to each that can have it,
// starting with those that matter most. Room is made by moves.stet, and by chains.stet for a major
// level that still has no label.

import ./board { Board }
import ./chains { Choices, find_chain }
import ./chart { Chart }
import ./losses { Loss, need_of }
import ./moves { find_room }
import ./ordering { cheapest_first }
import ./spots { Spot, are_on, spots_for, spots_on }

// Rescues each line that it can, and then searches harder for the major levels that have no label.
pub fn rescue_lines(chart: Chart, edit board: Board) {
  proved require board.is_on(chart)

  claim board.is_on(chart)

  rescue_each(chart, edit board)

  // No major level ever loses its last label, so one that can't be saved now never can be.
  var choices = Choices(), has_changed = false
  for index, level in chart.levels {
    if not level.is_major or board.count_of_level(index) > 0 { continue }
    chain = find_chain(chart, board, index, edit choices) else continue
    for spot in chain { board.push_in(spot) }
    has_changed = true
  }

  if has_changed { rescue_each(chart, edit board) }
}

// Goes through the lines, from the greatest need to the least, until none can be helped. Each
// rescue mends a greater loss than any that it causes, so this ends.
pub fn rescue_each(chart: Chart, edit board: Board) {
  proved require board.is_on(chart)

  claim board.is_on(chart)

  loop {
    var has_changed = false

    // No line needs a repeat, which is the first loss.
    for need in reverse Loss.all[1..] {
      for line in 0..chart.paths.size {
        if need_of(chart, board, line) != need { continue }
        if rescue(chart, edit board, line, need) { has_changed = true }
      }
    }

    if not has_changed { return }
  }
}

// Returns whether the line got a label, or a larger one than it had.
fn rescue(chart: Chart, edit board: Board, line: Int, need: Loss) -> Bool {
  proved require board.is_on(chart)

  claim board.is_on(chart)

  added = find_room(chart, board, better_spots(chart, board, line), need) else return false
  for spot in added { board.push_in(spot) }
  true
}

// The spots that would improve on what a line has, in the order that they're tried.
fn better_spots(chart: Chart, board: Board, line: Int) -> List<Spot> {
  claim are_on(result, chart)

  largest = board.largest_form(line) else return cheapest_first(chart, board, spots_on(chart, line))
  var spots = List<Spot>()
  for form in chart.first_fit[line]..largest {
    spots.append(cheapest_first(chart, board, spots_for(chart, line, form)))
  }

  spots
}
