// Chooses which spots get labels.

import ./board { Board }
import ./chart { Chart }
import ./facing { facing_at }
import ./spots { Spot, spots_on }

pub fn arrange(chart: Chart) -> Board {
  var spots = List<Spot>()
  for line in 0..chart.paths.size { spots.append(spots_on(chart, line)) }
  spots.sort_by(spot => -merit(chart, spot))

  var board = Board(chart)
  for spot in spots { _ = board.try_add(spot) }
  board
}

// How good a label would look at a spot by itself. A straight, level stretch where it can face
// uphill is best, and the middle of an open line breaks ties.
fn merit(chart: Chart, spot: Spot) -> F64 {
  path = chart.paths[spot.line]
  off_middle = if path.is_closed { 0.0 } else { (spot.distance / path.length - 0.5).abs() }
  uphill = if facing_at(chart, spot).is_uphill { 0.6 } else { 0.0 }
  2.0 + uphill - 2.0 * spot.bend - 0.5 * spot.box.axis.y.abs() - 0.4 * off_middle
}
