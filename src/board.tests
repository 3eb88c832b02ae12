import math { tau }
import random
import ../contours { Level, Line, Options }
import ./spots { spot_at }

// Two level lines, near enough that labels on both would touch. They cross the grid's origin.
fn close_pair() -> Chart {
  Chart(
    [-4.0, 4.0].map(y => Line { value: 1.0, points: [point(-300, y), point(300, y)] }),
    [Level { value: 1.0, width: 30.0, height: 10.0 }],
    [],
    Options { min_distance: 100.0 },
  )
}

fn spot(chart: Chart, line: Int, x: Int) -> Spot {
  spot_at(chart, line, 300.0 + F64(x)) else panic("it fits")
}

// Whether nothing is in a spot's way. The questions that a ladder asks have to agree.
fn is_clear(board: Board, spot: Spot) -> Bool {
  is_free = board.keeps_distance(spot) and board.touching(spot.box).is_empty()
  expect board.in_the_way(spot).is_empty() == is_free
  is_free
}

test "labels on neighboring lines are refused just when they'd touch, wherever the cells fall" {
  chart = close_pair()
  for x in -100..100 {
    for apart in [-34, -33, 0, 33, 34] {
      var board = Board(chart)
      expect board.try_add(spot(chart, 0, x), :rescue) == 0
      expect is_clear(board, spot(chart, 1, x + apart)) == (apart.abs() == 34)
      expect (board.try_add(spot(chart, 1, x + apart), :rescue) is not none) == (apart.abs() == 34)
    }
  }
}

test "a repeat is refused until the minimum distance of line is left between the gaps" {
  chart = close_pair()
  var board = Board(chart)
  expect board.try_add(spot(chart, 0, 0), :rescue) == 0
  expect not is_clear(board, spot(chart, 0, 135))
    and board.try_add(spot(chart, 0, 135), :rescue) is none
  expect board.try_add(spot(chart, 0, 137), :rescue) == 1
  expect board.count_on(0) == 2 and board.count_on(1) == 0
}

test "the grid finds the labels that a plain search does, whatever their shape, angle and margin" {
  (width, height) = each((30.0, 10.0), (2.0, 30.0), (10.0, 10.0))
  options = Options { min_distance: 0.0, clearance: each(0.0, 0.15, 8.0) }
  size = width + height + 2.0 * options.clearance * height
  var rng = random.new(1), touches = 0
  for _ in 0..300 {
    center = point(rng.float() - 0.5, rng.float() - 0.5) * 4.0 * size
    turn = tau * rng.float()
    half = point(turn.cos(), turn.sin()) * 2.0 * size
    line = Line { value: 1.0, points: [center - half, center + half] }
    chart = Chart([line], [Level { value: 1.0, width, height }], [], options)
    placed = spot_at(chart, 0, 2.0 * size) else panic("it fits")
    var board = Board(chart)
    expect board.try_add(placed, :rescue) == 0

    for _ in 0..60 {
      near = center + point(rng.float() - 0.5, rng.float() - 0.5) * 1.5 * size
      probe = Rectangle { center: near, axis: point(1, 0), half_width: 0.5, half_height: 0.5 }
      expect board.touching(probe) == if placed.box.touches(probe) { [0] } else { [] }
      if placed.box.touches(probe) { touches += 1 }
    }
  }

  expect touches > 500
}

test "a label that's replaced keeps its id, and takes its room with it" {
  chart = close_pair()
  var board = Board(chart)
  expect board.try_add(spot(chart, 0, 0), :rescue) == 0
  board.replace(0, spot(chart, 0, 200))
  expect board.in_the_way(spot(chart, 1, 200)) == [0]
    and board.in_the_way(spot(chart, 0, 100)) == [0]
  expect is_clear(board, spot(chart, 0, 0)) and board.count_on(0) == 1
}

test "a label that's removed gives back its room, on its own line and beside it" {
  chart = close_pair()
  var board = Board(chart)
  expect board.try_add(spot(chart, 0, 0), :rescue) == 0
    and board.try_add(spot(chart, 0, 200), :rescue) == 1
  board.remove(0)
  expect is_clear(board, spot(chart, 0, 10)) and is_clear(board, spot(chart, 1, 10))
  expect not is_clear(board, spot(chart, 1, 200)) and board.count_on(0) == 1
}

test "the board lists just the labels that are left, and knows how each was placed" {
  chart = close_pair()
  var board = Board(chart)
  expect board.add_ladder([spot(chart, 1, 200), spot(chart, 0, 0)])
  expect not board.add_ladder([spot(chart, 1, 0)])
  expect board.add_ladder([spot(chart, 0, -200), spot(chart, 1, -100)])
  expect board.labels() == [2, 1, 3, 0] and board.ladders() == [[0, 1], [2, 3]]
  expect board.are_in_one_ladder(0, 1) and not board.are_in_one_ladder(1, 2)

  board.push_in(spot(chart, 0, 200))
  board.push_in(spot(chart, 1, 100))
  expect board.labels() == [2, 1, 4, 3, 5] and board.ladders() == [[1], [2, 3]]
  expect board.labels().filter(id => board.is_rescued(id)) == [4, 5]
  expect not board.are_in_one_ladder(4, 5)
}

// Each step names a line, and an x from -250 to 250 by fifties.
data Step { action: Action, line: Row, column: Column }
type Action = add | push_in | remove | replace
type Row = Int where 0 <= it <= 2
type Column = Int where -5 <= it <= 5

test "a level's count is that of its lines' labels, whatever comes and goes" (steps: List<Step>) {
  lines = [(1.0, -8.0), (2.0, 0.0), (1.0, 8.0)].map(((value, y)) => {
    Line { value, points: [point(-300, y), point(300, y)] }
  })

  levels = [1.0, 2.0].map(value => Level { value, width: 30.0, height: 10.0 })
  chart = Chart(lines, levels, [], Options { min_distance: 50.0 })
  var board = Board(chart)
  for step in steps {
    next = spot(chart, step.line, 50 * step.column)
    in_the_way = board.in_the_way(next)
    match step.action {
      :add => { _ = board.try_add(next, :rescue) }
      :push_in => board.push_in(next)
      :remove => for id in in_the_way { board.remove(id) }
      :replace => if in_the_way is [id] and board.spot(id).line == next.line {
        board.replace(id, next)
      }
    }

    expect board.count_of_level(0) == board.count_on(0) + board.count_on(2)
    expect board.count_of_level(1) == board.count_on(1)
  }
}
