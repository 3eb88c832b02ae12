// Keeps repeats as they should be, on a map where a line's labels can differ in size.

import ./board { Board }
import ./chart { Chart }
import ./elbow_room { in_elbow_room }
import ./spots { Spot, spot_at }

// Drops the repeats that are jammed against a rescued label, and enlarges the labels that have room
// to grow. Returns whether any changed.
pub fn tidy_repeats(chart: Chart, edit board: Board) -> Bool {
  proved require board.is_on(chart)

  claim board.is_on(chart)

  var has_changed = false
  for id in board.labels() {
    if is_jammed(chart, board, id) {
      board.remove(id)
      has_changed = true
    } else if enlarged(chart, board, id) is some(spot) {
      board.replace(id, spot)
      has_changed = true
    }
  }

  has_changed
}

// A rescued label may have been placed with no elbow room. That's excused for as long as it's its
// line's only label, and otherwise the repeat has to go.
fn is_jammed(chart: Chart, board: Board, id: Int) -> Bool {
  in_elbow_room(chart, board, board.spot(id)).any(other => {
    other != id
      and (board.is_rescued(id) or board.is_rescued(other))
      and board.count_on(board.spot(other).line) > 1
  }) and board.is_repeat(id)
}

// The largest form with a label's center that fits, keeps the minimum distance and has elbow room
// from all but its own ladder. It's none if that's no larger than the label.
fn enlarged(chart: Chart, board: Board, id: Int) -> Spot? {
  claim if result is some(spot) { spot.is_on(chart) }

  small = board.spot(id)
  for form in 0..small.form {
    spot = spot_at(chart, small.line, small.distance, form) else continue
    near = in_elbow_room(chart, board, spot)
    is_clear = near.all(other => other == id or board.are_in_one_ladder(id, other))
    if is_clear and board.in_the_way(spot).all(other => other == id) { return spot }
  }

  none
}
