// It's 10 by 2, and leans along (0.8, 0.6).
fn leaning(center: Point) -> Rectangle {
  Rectangle { center, axis: point(0.8, 0.6), half_width: 5.0, half_height: 1.0 }
}

test "a segment touches a rectangle that it crosses, ends in or lies in" {
  rectangle = leaning(point(0, 0))
  expect rectangle.touches_segment(point(0, -50), point(0, 50))
  expect rectangle.touches_segment(point(3, 2), point(50, 0))
  expect rectangle.touches_segment(point(1, 1), point(1, 1))
}

test "a segment misses a rectangle that it passes beside, short of or round the corner of" {
  rectangle = leaning(point(0, 0))
  expect not rectangle.touches_segment(point(-4, -1), point(4, 5))
  expect not rectangle.touches_segment(point(4.4, 3.3), point(8, 6))
  expect not rectangle.touches_segment(point(4.7, -50), point(4.7, 50))
  expect rectangle.touches_segment(point(4.5, -50), point(4.5, 50))
}

test "a segment that points at the long side of a rectangle misses it unless it gets there" {
  across = perpendicular(point(0.8, 0.6)) * each(1.0, -1.0)
  expect not leaning(point(0, 0)).touches_segment(across * 1.01, across * 9.0)
  expect leaning(point(0, 0)).touches_segment(across * 0.99, across * 9.0)
}

test "leaning rectangles can be apart though their bounds overlap" {
  (first, second) = (leaning(point(0, 0)), leaning(point(0, 2.6)))
  expect first.bounds().overlaps(second.bounds()) and not first.touches(second)
  expect first.touches(leaning(point(0, 2.4)))
}

test "a side of either rectangle can be what parts them" {
  level = Rectangle { center: point(0, 4.9), axis: point(1, 0), half_width: 9.0, half_height: 1.0 }
  expect not level.touches(leaning(point(0, 0))) and not leaning(point(0, 0)).touches(level)
  expect level.touches(leaning(point(0, 0.2))) and leaning(point(0, 0.2)).touches(level)
}
