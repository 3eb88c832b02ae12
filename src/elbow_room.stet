// The room that a repeat keeps from other labels, since one that's jammed against the side of a
// ladder makes both hard to read. Rule 8 in NOTES.md, on the size of repeats, rests on this.

import ./board { Board }
import ./chart { Chart }
import ./geometry { Rectangle }
import ./spots { Spot }

// How far the room reaches past a label's clearance, in its heights.
const past_ends = 4.0
const past_sides = 2.0

pub fn has_elbow_room(chart: Chart, board: Board, spot: Spot) -> Bool {
  in_elbow_room(chart, board, spot).is_empty()
}

// The ids of the labels that are in the room round a spot.
pub fn in_elbow_room(chart: Chart, board: Board, spot: Spot) -> List<Int> {
  height = spot.height(chart)
  around = Rectangle {
    ..spot.box,
    half_width: spot.box.half_width + past_ends * height,
    half_height: spot.box.half_height + past_sides * height,
  }

  board.touching(around)
}
