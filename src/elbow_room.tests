import ../contours { Level, Line, Options }
import ./geometry { Point, perpendicular, point }
import ./spots { spot_at }

// Whether a label that's 30 by `height` has elbow room from one that's 30 by 10, with `between` of
// empty space between them. Both read along `reading`, and the space is beside them or beyond them.
fn has_elbow_room_at(height: F64, reading: Point, is_beside: Bool, between: F64) -> Bool {
  offset = if is_beside {
    perpendicular(reading) * (5.0 + between + height / 2.0)
  } else {
    reading * (30.0 + between)
  }

  line = [-reading * 26.0, reading * 26.0]
  chart = Chart(
    [Line { value: 0.0, points: line }, Line { value: 1.0, points: line.map(end => end + offset) }],
    [Level { value: 0.0, width: 30.0, height: 10.0 }, Level { value: 1.0, width: 30.0, height }],
    [],
    Options { min_distance: 0.0, clearance: 0.0, padding: 0.0 },
  )

  var board = Board(chart)
  expect board.add_ladder([spot_at(chart, 0, 26.0) else panic("it fits")])
  has_elbow_room(chart, board, spot_at(chart, 1, 26.0) else panic("it fits"))
}

test "elbow room is four of a label's heights at its ends, and two at its sides" {
  (height, reading) = (each(6.0, 9.0), each(point(1, 0), point(0, -1), point(-0.6, 0.8)))
  (is_beside, heights) = each((false, 4.0), (true, 2.0))
  expect has_elbow_room_at(height, reading, is_beside, heights * height + 0.01)
  expect not has_elbow_room_at(height, reading, is_beside, heights * height - 0.01)
}
