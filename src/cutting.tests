import ./geometry { point }

fn points(pairs: [(F64, F64)]) -> List<Point> { pairs.map(((x, y)) => point(x, y)) }

fn gap(path: Path, from: (Int, F64), to: (Int, F64)) -> Gap {
  Gap { from: path.on_segment(from.0, from.1), to: path.on_segment(to.0, to.1) }
}

test "an open line is cut within a segment and round a corner" {
  path = Path(points([(0, 0), (8, 0), (8, 8)]))
  cut = cut_open(path, [gap(path, (0, 0.25), (0, 0.5)), gap(path, (0, 0.75), (1, 0.25))])
  expect cut.pieces
    == [points([(0, 0), (2, 0)]), points([(4, 0), (6, 0)]), points([(8, 2), (8, 8)])]
  expect cut.gaps == [points([(2, 0), (4, 0)]), points([(6, 0), (8, 0), (8, 2)])]
}

test "a ring with one gap is left in one piece" {
  path = Path(points([(0, 0), (8, 0), (8, 8), (0, 0)]))
  cut = cut_open(path, [gap(path, (1, 0.25), (1, 0.5))])
  expect cut.gaps == [points([(8, 2), (8, 4)])]
  expect cut.pieces == [points([(8, 4), (8, 8), (0, 0), (8, 0), (8, 2)])]
}

test "a gap can lie across a ring's seam" {
  path = Path(points([(0, 0), (8, 0), (8, 8), (0, 0)]))
  lap = each(0, 3)
  cut = cut_open(path, [gap(path, (lap - 1, 0.75), (lap, 0.25))])
  expect cut.gaps == [points([(2, 2), (0, 0), (2, 0)])]
  expect cut.pieces == [points([(2, 0), (8, 0), (8, 8), (2, 2)])]
}

test "a line with no gaps comes back as it was" {
  given = List.filled_by(each(0..4), index => point(F64(index), 0))
  expect cut_open(Path(given), []) == CutLine { pieces: [given], gaps: [] }
}
