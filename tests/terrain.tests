import contours { Level, Options, Point }
import ../demo/terrain { Terrain, hills }
import ./maps { at }
import ./rules { checked }

// The way that the ground rises in the grid cell that holds a point.
fn gradient(terrain: Terrain, point: Point) -> Point {
  column = (point.x / terrain.cell_size).to_int_clamped(0, terrain.columns - 2)
  row = (point.y / terrain.cell_size).to_int_clamped(0, terrain.rows - 2)
  corner = row * terrain.columns + column
  own = terrain.heights[corner]
  at(terrain.heights[corner + 1] - own, terrain.heights[corner + terrain.columns] - own)
}

test "on traced hills the rules hold, labels face the real slope, and most are in ladders" {
  terrain = hills(200, 150, 6.0)
  lines = List.filled_by(41, step => terrain.trace(25.0 * F64(step))).flat_map(traced => traced)
  levels = List.filled_by(41, step => {
    Level { value: 25.0 * F64(step), width: 20.0, height: 8.0, is_major: step % 4 == 0 }
  })

  options = Options { min_distance: 250.0, max_tilt: 180.0 }
  layout = checked(lines, levels, options)
  for label in layout.labels {
    top = at(label.angle.to_radians().sin(), -label.angle.to_radians().cos())
    expect label.faces_uphill and top.dot(gradient(terrain, label.center)) > 0.0
  }

  expect layout.labels.size > 150 and layout.unlabeled.all(bare => bare.reason == :no_room)
  expect layout.ladders.sum(ladder => ladder.size) > layout.labels.size * 8 / 10
}

test "the rules hold on steep hills, where labels compete and ladders lose rungs" {
  terrain = hills(120, 90, 8.0)
  interval = each(8.0, 12.0, 16.0)
  levels = List.filled_by(60, step => {
    is_major = step % 5 == 0
    height = if is_major { 10.0 } else { 8.0 }
    Level { value: 200.0 + interval * F64(step), width: 24.0, height, is_major }
  })

  lines = levels.flat_map(level => terrain.trace(level.value))
  options = Options { min_distance: 150.0, ladder_reach: each(3.0, 10.0) }
  layout = checked(lines, levels, options)
  expect layout.ladders.sum(ladder => ladder.size) > layout.labels.size / 2
}
