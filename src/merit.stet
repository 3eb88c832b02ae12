// What makes one spot look better than another. It only chooses among spots that the rules allow.

import ./chart { Chart }
import ./facing { facing_at }
import ./spots { Spot }

// How good a label would look at a spot by itself, which is always above zero. A straight, level
// stretch where it can face uphill is best, and the middle of an open line breaks ties.
pub fn merit(chart: Chart, spot: Spot) -> F64 {
  path = chart.paths[spot.line]
  off_middle = if path.is_closed { 0.0 } else { (spot.distance / path.length - 0.5).abs() }
  uphill = if facing_at(chart, spot).is_uphill { 0.6 } else { 0.0 }
  2.0 + uphill - 2.0 * spot.bend - 0.5 * spot.direction.y.abs() - 0.4 * off_middle
}
