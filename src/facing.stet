// Chooses which of the two ways along its line a label reads, and whether it's set level.

import ../contours { Options, Side }
import ./chart { Chart }
import ./geometry { Point }
import ./spots { Spot }

pub data Facing { angle: F64, is_uphill: Bool }

pub fn facing_at(chart: Chart, spot: Spot) -> Facing {
  claim if chart.options.max_tilt >= 90.0 { result.angle.abs() <= chart.options.max_tilt }
  claim result.is_uphill or result.angle.abs() <= 90.0
  claim if chart.options.snap_angle > 0.0 {
    identical(result.angle, 0.0) or result.angle.abs() > chart.options.snap_angle
  }

  facing_along(spot.direction, chart.uphill[spot.line], chart.options)
}

// Whether a label is set level where its line runs in `direction`.
pub fn is_set_level(direction: Point, uphill: Side?, options: Options) -> Bool {
  options.snap_angle > 0.0 and facing_along(direction, uphill, options).angle == 0.0
}

fn facing_along(direction: Point, uphill: Side?, options: Options) -> Facing {
  heading = direction.y.atan2(direction.x).to_degrees()
  turned = facing(heading, uphill, options.max_tilt)
  limit = options.snap_angle
  if limit > 0.0 and turned.angle.abs() <= limit { Facing { ..turned, angle: 0.0 } } else { turned }
}

// `heading` is the angle at which the line runs. The top of a text is on its left as it's read, so
// it faces uphill if it reads along a line whose left side is uphill, or against one whose right
// is.
fn facing(heading: F64, uphill: Side?, max_tilt: F64) -> Facing {
  // `atan2` promises this, but the prover can't follow it there.
  require heading.abs() <= 180.0

  claim if max_tilt >= 90.0 { result.angle.abs() <= max_tilt }

  // The text runs along its line, one way or the other.
  claim result.angle == heading
    or result.angle == heading - 180.0
    or result.angle == heading + 180.0

  claim result.is_uphill or result.angle.abs() <= 90.0

  against = if heading > 0.0 { heading - 180.0 } else { heading + 180.0 }
  if uphill is some(side) {
    angle = if side == :left { heading } else { against }
    if angle.abs() <= max_tilt { return Facing { angle, is_uphill: true } }
  }

  Facing { angle: if heading.abs() <= 90.0 { heading } else { against }, is_uphill: false }
}
