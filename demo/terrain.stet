// Makes up a landscape and traces its contours. A real program would have its own.

import contours { Line, Point }

// Heights at the corners of a grid of square cells, row by row.
pub data Terrain { columns: Int, rows: Int, cell_size: F64, heights: List<F64> }

// Rolling hills from about 0 to 1000 high, which go on as far as you like.
pub fn hills(columns: Int, rows: Int, cell_size: F64) -> Terrain {
  heights = List.filled_by(columns * rows, index => {
    (x, y) = (F64(index % columns) * cell_size / 100.0, F64(index / columns) * cell_size / 100.0)
    (u, v) = (x + 0.45 * (y * 1.1 + 0.5).sin(), y + 0.4 * (x * 0.9 + 2.0).sin())
    500.0
      + 260.0 * (u * 0.62 - 0.2).sin() * (v * 0.66 - 0.3).sin()
      + 120.0 * (u * 0.37 + v * 0.81 + 4.0).cos()
      + 45.0 * (u * 1.7 - v * 0.9).sin()
      + 12.0 * (u * 2.3 + v * 3.1).sin()
  })

  Terrain { columns, rows, cell_size, heights }
}

// The side of a cell, as the numbers of its lower corner and its higher one.
type Edge = (Int, Int)

// Returns the lines at one height, by marching squares.
pub fn Terrain.trace(self, value: F64) -> List<Line> {
  var next = @links(value), lines = List<Line>()

  // Open lines go first, from the edges that nothing leads to. What's left is rings.
  entered = Set.of(next.values())
  for start in next.keys().sorted_by(edge => entered.has(edge)) {
    var edge = start, points: List<Point> = [@crossing(start, value)]
    while next.swap_remove(edge) is some(following) {
      edge = following
      points.push(@crossing(edge, value))
    }

    if points.size > 1 { lines.push(Line { value, points }) }
  }

  lines
}

// For each edge by which a line enters a cell, the edge by which it leaves.
fn Terrain.links(self, value: F64) -> Map<Edge, Edge> {
  var next = Map<Edge, Edge>()
  for row in 0..@rows - 1 {
    for column in 0..@columns - 1 {
      first = row * @columns + column
      corners = [first, first + 1, first + @columns + 1, first + @columns]
      for side in 0..4 {
        (low, high) = (corners[side], corners[(side + 1) % 4])
        if not @heights[low] < value <= @heights[high] { continue }
        var last_high = side + 1
        while @heights[corners[(last_high + 1) % 4]] >= value { last_high += 1 }
        next[(low, high)] = (corners[(last_high + 1) % 4], corners[last_high % 4])
      }
    }
  }

  next
}

fn Terrain.crossing(self, edge: Edge, value: F64) -> Point {
  (low, high) = edge
  share = (value - @heights[low]) / (@heights[high] - @heights[low])
  @corner(low) + (@corner(high) - @corner(low)) * share
}

fn Terrain.corner(self, index: Int) -> Point {
  Point { x: F64(index % @columns), y: F64(index / @columns) } * @cell_size
}
