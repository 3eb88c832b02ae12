// Fails if `place` takes much longer than the size of its input explains. It compares two times on
// the same machine, and takes the best of a few runs of each, so that a busy machine passes.

import contours { Level, Line, Options }
import random
import ../demo/terrain { Terrain }

fn main() -> u8 {
  // These have the same points, and the small one's lines are shorter.
  ratio = seconds_for(rough_ground(150, 60.0)) / seconds_for(rough_ground(150, 600.0))
  Console.print("a map at a tenth of the size takes {ratio.to_fixed(1)} times as long")
  if ratio <= 3.0 { 0 } else { 1 }
}

// The contours of random heights, on a grid with `corners` to a side that's drawn `size` wide.
fn rough_ground(corners: Int, size: F64) -> List<Line> {
  var rng = random.new(1)
  heights = List.filled_by(corners * corners, _ => 5.0 * rng.float())
  terrain = Terrain { columns: corners, rows: corners, cell_size: size / F64(corners), heights }
  List.filled_by(5, value => terrain.trace(F64(value))).flat_map(lines => lines)
}

fn seconds_for(lines: [Line]) -> F64 {
  levels = List.filled_by(5, value => Level { value: F64(value), width: 22.0, height: 9.0 })
  var best = F64.infinity()
  for _ in 0..3 {
    start = Clock.monotonic()
    _ = contours.place(lines, levels, [], Options { min_distance: 280.0 })
    best = min(best, (Clock.monotonic() - start).float_seconds())
  }

  best
}
