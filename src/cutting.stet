// Cuts a line open at its labels.

import ./geometry { Point }
import ./path { Path, Position }

// The stretch of a line that's cut out for one label.
pub data Gap { from: Position, to: Position }

// An open line is pieces[0], gaps[0], pieces[1] and so on, and ends with a piece. A closed line
// that has been cut is gaps[0], pieces[0], gaps[1] and so on, and its last piece leads back to
// gaps[0]. A line with no label is one piece.
pub data CutLine { pieces: List<List<Point>>, gaps: List<List<Point>> }

// The gaps have to be in order along the path.
pub fn cut_open(path: Path, gaps: [Gap]) -> CutLine {
  if gaps.is_empty() { return CutLine { pieces: [path.points], gaps: [] } }

  var cuts = List<Cut>()
  for gap in gaps {
    cuts.push(Cut { after: gap.from.segment, point: gap.from.point })
    cuts.push(Cut { after: gap.to.segment, point: gap.to.point })
  }

  if not path.is_closed {
    (pieces, cut_out) = alternate(split(path.points, cuts))
    return CutLine { pieces, gaps: cut_out }
  }

  // A ring is opened at its first cut, so that the piece across its seam stays whole.
  first = cuts[0]
  lap = List.filled_by(path.segment_count(), index => path.vertex(first.after + 1 + index))
  others = cuts[1..].map(cut => Cut { ..cut, after: cut.after - first.after })
  (cut_out, pieces) = alternate(split([first.point] + lap + [first.point], others))
  CutLine { pieces, gaps: cut_out }
}

// A cut at `point`, between vertex `after` and the next one.
data Cut { after: Int, point: Point }

// Returns the stretches before, between and after the cuts.
fn split(points: [Point], cuts: [Cut]) -> List<List<Point>> {
  require points.size >= 2, cuts.all(cut => cut.after < points.size - 1)

  // The stretches meet at the cuts, and between them they pass through each point once, in order.
  claim result.size == cuts.size + 1 and every stretch in result { stretch.size >= 2 }
  claim identical(result[0][0], points[0]) and identical(result[cuts.size].last(), points.last())
  claim every index, cut in cuts {
    identical(result[index].last(), some(cut.point)) and identical(result[index + 1][0], cut.point)
  }

  claim identical(inner_points(result), points[1..points.size - 1])

  var stretches = List<List<Point>>(), start = points[0], next = 1
  for done, cut in cuts {
    invariant stretches.size == done and 1 <= next < points.size

    stretches.push([start] + points[next..cut.after + 1] + [cut.point])
    start = cut.point
    next = cut.after + 1
  }

  stretches.push([start] + points[next..])
  stretches
}

// The points of all the stretches, without the two ends of each.
spec fn inner_points(stretches: [List<Point>]) -> [Point] {
  last = stretches.last() else return []
  inner_points(stretches[..stretches.size - 1])
    + if last.size < 2 { [] } else { last[1..last.size - 1] }
}

// Deals the stretches out into two lists.
fn alternate(take stretches: List<List<Point>>) -> (List<List<Point>>, List<List<Point>>) {
  var even = List<List<Point>>(), odd = List<List<Point>>()
  for index, stretch in take stretches {
    if index % 2 == 0 { even.push(stretch) } else { odd.push(stretch) }
  }

  (even, odd)
}
