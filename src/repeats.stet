// Keeps repeats as they should be, on a map where a line's labels can differ in size.

import ./board { Board }
import ./chart { Chart }
import ./merit { in_elbow_room }

// Returns whether any label changed.
pub fn tidy_repeats(chart: Chart, edit board: Board) -> Bool {
  proved require board.is_on(chart)

  claim board.is_on(chart)

  var ladder_of = Map<Int, Int>(), has_changed = false
  for ladder, ids in board.ladders {
    for id in ids { ladder_of[id] = ladder }
  }

  for id in board.spacings.flat_map(spacing => spacing.openings.map(opening => opening.label)) {
    if not is_jammed(chart, board, ladder_of, id) { continue }
    board.remove(id)
    has_changed = true
  }

  has_changed
}

// A label that was rescued is in no ladder, and was placed with no regard for elbow room. That's
// excused for as long as it's its line's only label, and otherwise the repeat has to go.
fn is_jammed(chart: Chart, board: Board, ladder_of: Map<Int, Int>, id: Int) -> Bool {
  in_elbow_room(chart, board, board.spots[id]).any(other => {
    other != id
      and not (ladder_of.has(id) and ladder_of.has(other))
      and board.count_on(board.spots[other].line) > 1
  }) and board.is_repeat(id)
}
