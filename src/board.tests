import ../contours { Level, Line, Options }
import ./spots { spot_at }

// Two level lines, near enough that labels on both would touch. They cross the grid's origin.
fn close_pair() -> Chart {
  Chart(
    [-4.0, 4.0].map(y => Line { value: 1.0, points: [point(-300, y), point(300, y)] }),
    [Level { value: 1.0, width: 30.0, height: 10.0 }],
    [],
    Options { min_distance: 100.0 },
  )
}

fn spot(chart: Chart, line: Int, x: Int) -> Spot {
  spot_at(chart, line, 300.0 + F64(x)) else panic("it fits")
}

test "labels on neighboring lines are refused just when they'd touch, wherever the cells fall" {
  chart = close_pair()
  for x in -100..100 {
    for apart in [-34, -33, 0, 33, 34] {
      var board = Board(chart)
      expect board.try_add(spot(chart, 0, x)) == 0
      expect board.has_room(spot(chart, 1, x + apart)) == (apart.abs() == 34)
      expect (board.try_add(spot(chart, 1, x + apart)) is not none) == (apart.abs() == 34)
    }
  }
}

test "a repeat is refused until the minimum distance of line is left between the gaps" {
  chart = close_pair()
  var board = Board(chart)
  expect board.try_add(spot(chart, 0, 0)) == 0
  expect not board.has_room(spot(chart, 0, 135)) and board.try_add(spot(chart, 0, 135)) is none
  expect board.try_add(spot(chart, 0, 137)) == 1
  expect board.count_on(0) == 2 and board.count_on(1) == 0
}
