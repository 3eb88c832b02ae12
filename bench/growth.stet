// Fails if `place` takes much longer than the size of its input explains. It compares two times on
// the same machine, and takes the best of a few runs of each, so that a busy machine passes.

import contours { Level, Line, Options, Point }
import math { tau }
import random
import ../demo/terrain { Terrain }

fn main() -> u8 {
  // Sixteen times the input may take up to 64 times as long. Its square would be 256.
  results = [
    compare("zoomed out", rough_ground(150, 600.0), rough_ground(150, 60.0), most: 3.0),
    compare("16 times the detail", rough_ground(40, 60.0), rough_ground(160, 60.0), most: 64.0),
    compare("16 times the map", rough_ground(40, 400.0), rough_ground(160, 1600.0), most: 64.0),
    compare("16 times the plain", wide_plain(12_500), wide_plain(200_000), most: 64.0),
  ]

  if results.all(is_in_time => is_in_time) { 0 } else { 1 }
}

fn compare(name: Str, first: [Line], second: [Line], most: F64) -> Bool {
  ratio = seconds_for(second) / seconds_for(first)
  Console.print("{name}: {ratio.to_fixed(1)} times as long, and the most allowed is {most}")
  ratio <= most
}

// Two rings with this many points each, and a long way between them.
fn wide_plain(count: Int) -> List<Line> {
  List.filled_by(2, ring => Line {
    value: F64(ring),
    points: List.filled_by(count + 1, index => {
      turn = tau * F64(index % count) / F64(count)
      Point { x: turn.cos(), y: turn.sin() } * F64(count * (ring + 1)) / 10.0
    }),
  })
}

// The contours of random heights, on a grid with `corners` to a side that's drawn `size` wide.
fn rough_ground(corners: Int, size: F64) -> List<Line> {
  var rng = random.new(1)
  heights = List.filled_by(corners * corners, _ => 5.0 * rng.float())
  terrain = Terrain { columns: corners, rows: corners, cell_size: size / F64(corners), heights }
  List.filled_by(5, value => terrain.trace(F64(value))).flat_map(lines => lines)
}

fn seconds_for(lines: [Line]) -> F64 {
  levels = List.filled_by(5, value => Level { value: F64(value), width: 22.0, height: 9.0 })
  var best = F64.infinity()
  for _ in 0..3 {
    start = Clock.monotonic()
    _ = contours.place(lines, levels, [], Options {
      min_distance: 280.0,
      ladder_reach: F64.infinity(),
    })

    best = min(best, (Clock.monotonic() - start).float_seconds())
  }

  best
}
