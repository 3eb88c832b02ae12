// What makes one spot look better than another. No rule depends on these.

import ./board { Board }
import ./chart { Chart }
import ./facing { facing_at }
import ./geometry { Rectangle }
import ./spots { Spot }

// How good a label would look at a spot by itself, which is always above zero. A straight, level
// stretch where it can face uphill is best, and the middle of an open line breaks ties.
pub fn merit(chart: Chart, spot: Spot) -> F64 {
  path = chart.paths[spot.line]
  off_middle = if path.is_closed { 0.0 } else { (spot.distance / path.length - 0.5).abs() }
  uphill = if facing_at(chart, spot).is_uphill { 0.6 } else { 0.0 }
  2.0 + uphill - 2.0 * spot.bend - 0.5 * spot.direction.y.abs() - 0.4 * off_middle
}

// A label that's jammed against the side of a ladder makes both hard to read.
pub fn has_elbow_room(chart: Chart, board: Board, spot: Spot) -> Bool {
  in_elbow_room(chart, board, spot).is_empty()
}

// The ids of the labels that are in the room round a spot.
pub fn in_elbow_room(chart: Chart, board: Board, spot: Spot) -> List<Int> {
  height = spot.height(chart)
  around = Rectangle {
    ..spot.box,
    half_width: spot.box.half_width + 4.0 * height,
    half_height: spot.box.half_height + 2.0 * height,
  }

  board.touching(around)
}
