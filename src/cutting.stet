// Cuts a line open at its labels.

import ./geometry { Point }
import ./path { Path, Position }

// The stretch of a line that's cut out for one label.
pub data Gap { from: Position, to: Position }

// An open line is pieces[0], gaps[0], pieces[1] and so on, and ends with a piece. A closed line
// that has been cut is gaps[0], pieces[0], gaps[1] and so on, and its last piece leads back to
// gaps[0]. A line with no label is one piece.
pub data CutLine { pieces: List<List<Point>>, gaps: List<List<Point>> }

// Whether the pieces and gaps, put end to end, are the line through `points`.
pub spec fn makes_up(cut: CutLine, points: [Point]) -> Bool {
  opaque

  if cut.gaps.is_empty() {
    cut.pieces.size == 1 and identical(cut.pieces[0][..], points)
  } else if cut.pieces.size == cut.gaps.size {
    goes_round(in_turn(cut.gaps, cut.pieces), points)
  } else {
    cut.pieces.size == cut.gaps.size + 1 and goes_along(in_turn(cut.pieces, cut.gaps), points)
  }
}

// Whether the stretches lead from a line's first point to its last, through each of the others.
spec fn goes_along(stretches: [List<Point>], points: [Point]) -> Bool {
  points.size >= 2
    and are_joined(stretches)
    and identical(stretches[0][0], points[0])
    and identical(stretches[stretches.size - 1].last(), points.last())
    and identical(inner_points(stretches), points[1..points.size - 1])
}

// Whether the stretches lead once round a closed line, through each of its points.
spec fn goes_round(stretches: [List<Point>], points: [Point]) -> Bool {
  points.size >= 2
    and points[0] == points[points.size - 1]
    and are_joined(stretches)
    and identical(stretches[stretches.size - 1].last(), some(stretches[0][0]))
    and any start: Int { is_lap(inner_points(stretches), points, start) }
}

spec fn are_joined(stretches: [List<Point>]) -> Bool {
  stretches.size >= 1
    and (every stretch in stretches { stretch.size >= 2 })
    and every next in 1..stretches.size {
      identical(stretches[next - 1].last(), some(stretches[next][0]))
    }
}

// Whether `lap` is a closed line's points from number `start` on. Either end stands for the seam.
spec fn is_lap(lap: [Point], points: [Point], start: Int) -> Bool {
  lap.size == points.size - 1 and every index, point in lap {
    at = (start + index).floor_mod(lap.size)
    identical(point, points[at]) or (at == 0 and identical(point, points[lap.size]))
  }
}

// first[0], second[0], first[1] and so on.
spec fn in_turn(first: [List<Point>], second: [List<Point>]) -> [List<Point>] {
  range_list(0, first.size + second.size)
    .map(index => (if index % 2 == 0 { first } else { second }).get(index / 2) else [])
}

// Whether each gap, and the piece after it, is the part of the path that `gaps` says it is.
pub spec fn is_cut_at(cut: CutLine, gaps: [Gap], path: Path) -> Bool {
  opaque

  cut.gaps.size == gaps.size
    and (gaps.is_empty() or cut.pieces.size == gaps.size + Int(not path.is_closed))
    and every index, gap in gaps {
      follows(cut.gaps[index], path, gap.from, gap.to.segment)
        and follows(
          cut.pieces[index + Int(not path.is_closed)],
          path,
          gap.to,
          end_of_piece(gaps, index, path),
        )
    }
}

// The segment where the piece after a gap ends.
spec fn end_of_piece(gaps: [Gap], index: Int, path: Path) -> Int {
  if gaps.get(index + 1) is some(next) { return next.from.segment }
  if path.is_closed and gaps.first() is some(first) {
    return first.from.segment + path.points.size - 1
  }

  path.points.size - 2
}

// Whether a stretch starts at a position, and goes by the path's vertices as far as a segment.
spec fn follows(stretch: [Point], path: Path, from: Position, last_segment: Int) -> Bool {
  stretch.size >= 2
    and stretch.size == last_segment - from.segment + 2
    and last_segment <= Int.max_value()
    and identical(stretch[0], from.point)
    and every step in 1..stretch.size - 1 {
      path.has_vertex(from.segment + step)
        and identical(stretch[step], path.vertex(from.segment + step))
    }
}

// The gaps have to be in order along the path.
pub fn cut_open(path: Path, gaps: [Gap]) -> CutLine {
  claim makes_up(result, path.points)
  claim result.gaps.size == gaps.size and is_cut_at(result, gaps, path)

  if gaps.is_empty() { return CutLine { pieces: [path.points], gaps: [] } }

  var cuts = List<Cut>()
  for done, gap in gaps {
    invariant cuts.size == 2 * done
    invariant every at in 0..done {
      (cuts[2 * at].after == gaps[at].from.segment
          and cuts[2 * at + 1].after == gaps[at].to.segment)
        and identical(cuts[2 * at].point, gaps[at].from.point)
        and identical(cuts[2 * at + 1].point, gaps[at].to.point)
    }

    cuts.push(Cut { after: gap.from.segment, point: gap.from.point })
    cuts.push(Cut { after: gap.to.segment, point: gap.to.point })
  }

  if not path.is_closed {
    (pieces, cut_out) = alternate(split(path.points, cuts))
    return CutLine { pieces, gaps: cut_out }
  }

  // A ring is opened at its first cut, so that the piece across its seam stays whole.
  first = cuts[0]
  lap = List.filled_by(path.segment_count(), index => path.vertex(first.after + 1 + index))
  others = cuts[1..].map(cut => Cut { ..cut, after: cut.after - first.after })
  ring = [first.point] + lap + [first.point]
  prove is_lap(ring[1..ring.size - 1], path.points, first.after + 1)
  (cut_out, pieces) = alternate(split(ring, others))
  prove is_lap(inner_points(in_turn(cut_out, pieces)), path.points, first.after + 1)
  CutLine { pieces, gaps: cut_out }
}

// A cut at `point`, between vertex `after` and the next one.
data Cut { after: Int, point: Point }

// Returns the stretches before, between and after the cuts.
fn split(points: [Point], cuts: [Cut]) -> List<List<Point>> {
  require points.size >= 2, cuts.all(cut => cut.after < points.size - 1)

  // The stretches meet at the cuts, and between them they pass through each point once, in order.
  claim result.size == cuts.size + 1 and every stretch in result { stretch.size >= 2 }
  claim identical(result[0][0], points[0]) and identical(result[cuts.size].last(), points.last())
  claim every index, cut in cuts {
    identical(result[index].last(), some(cut.point)) and identical(result[index + 1][0], cut.point)
  }

  claim identical(inner_points(result), points[1..points.size - 1])

  // Each cut falls after the point that it names.
  claim every index, stretch in result {
    has_between(
      stretch,
      points,
      after_cut(cuts, index - 1, 0),
      after_cut(cuts, index, points.size - 2),
    )
  }

  var stretches = List<List<Point>>(), start = points[0], next = 1
  for done, cut in cuts {
    invariant stretches.size == done and 1 <= next < points.size
    invariant next == after_cut(cuts, done - 1, 0) + 1

    stretches.push([start] + points[next..cut.after + 1] + [cut.point])
    start = cut.point
    next = cut.after + 1
  }

  stretches.push([start] + points[next..])
  stretches
}

// The point that a cut comes after, or `otherwise` if there's no such cut.
spec fn after_cut(cuts: [Cut], index: Int, otherwise: Int) -> Int {
  cuts.get(index)?.after else otherwise
}

// Whether what's between a stretch's two ends is the points after `from`, up to and including `to`.
spec fn has_between(stretch: [Point], points: [Point], from: Int, to: Int) -> Bool {
  0 <= from <= to < points.size
    and stretch.size == to - from + 2
    and every step in 1..stretch.size - 1 { identical(stretch[step], points[from + step]) }
}

// The points of all the stretches, without the two ends of each.
spec fn inner_points(stretches: [List<Point>]) -> [Point] {
  last = stretches.last() else return []
  inner_points(stretches[..stretches.size - 1])
    + if last.size < 2 { [] } else { last[1..last.size - 1] }
}

// Deals the stretches out into two lists.
fn alternate(take stretches: List<List<Point>>) -> (List<List<Point>>, List<List<Point>>) {
  claim result.0.size == (old stretches.size + 1) / 2 and result.1.size == old stretches.size / 2
  claim every index, stretch in result.0 { identical(stretch, (old stretches)[2 * index]) }
  claim every index, stretch in result.1 { identical(stretch, (old stretches)[2 * index + 1]) }
  claim identical(in_turn(result.0, result.1), old stretches[..])

  var even = List<List<Point>>(), odd = List<List<Point>>()
  for index, stretch in take stretches {
    invariant even.size == (index + 1) / 2 and odd.size == index / 2

    if index % 2 == 0 { even.push(stretch) } else { odd.push(stretch) }
  }

  (even, odd)
}
