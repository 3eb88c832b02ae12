import ./geometry { point }

fn square() -> Path {
  Path([point(0, 0), point(10, 0), point(10, 10), point(0, 10), point(0, 0)])
}

test "an open path has positions from one end to the other, and none beyond" {
  path = Path([point(0, 0), point(3, 4), point(3, 14)])
  expect path.length == 15.0 and not path.is_closed
  expect path.at(0.0)?.point == point(0, 0)
  expect path.at(10.0) == Position { segment: 1, fraction: 0.5, distance: 10.0, point: point(3, 9) }
  expect path.at(15.0)?.point == point(3, 14)
  expect path.at(each(-0.1, 15.1)) is none
}

test "a closed path goes round and round" {
  path = square()
  expect path.is_closed
  expect path.at(each(-5.0, 35.0, 75.0))
    == Position { segment: 3, fraction: 0.5, distance: 35.0, point: point(0, 5) }
  expect path.vertex(-1) == point(0, 10) and path.distance_to(-1) == -10.0
  expect path.vertex(5) == point(10, 0) and path.distance_to(5) == 50.0
}

test "repeated points are stepped over" {
  path = Path([point(0, 0), point(0, 0), point(4, 0), point(4, 0), point(8, 0), point(8, 0)])
  x = each(0.0, 2.0, 4.0, 6.0, 8.0)
  expect path.at(x)?.point == point(x, 0)
}

test "a path with no length has no positions" {
  path = Path(List.filled(each(0..4), point(1, 1)))
  expect path.at(0.0) is none and not path.is_closed
}
