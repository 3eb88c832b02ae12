// Refuses input that would make the geometry give wrong answers.

import ../contours { Area, InputError, Level, Line, Options }
import ./geometry { Point }
import ./path { Path }

// Between these, the product of two lengths neither overflows nor vanishes.
const largest = 1e100
const smallest = 1e-100

// Floats have 16 digits. A label that's at least this share of the map's size is placed to within a
// millionth of its own size, which the slack that's kept around it covers.
const smallest_share = 1e-9

pub fn check_input(lines: [Line], levels: [Level], avoid: [Area], options: Options) {
  claim if succeeds {
    every line in lines { not line.value.is_nan() }
  }

  claim if succeeds { options.max_tilt >= 90.0 and options.min_distance >= 0.0 }

  claim if succeeds {
    every level in levels { level.height >= 0.0 }
  }

  check_options(options)

  // The largest coordinate or length of a line.
  var map_size = 0.0
  for index, line in lines {
    if not is_usable(line.value) or not line.points.all(is_usable_point) {
      fail InputError.bad_line(index)
    }

    map_size = max(map_size, max(largest_coordinate(line.points), Path(line.points).length))
  }

  for index, area in avoid {
    if not area.corners.all(is_usable_point) { fail InputError.bad_area(index) }
    map_size = max(map_size, largest_coordinate(area.corners))
  }

  var values = Set<u64>()
  for index, level in levels {
    if not (is_usable(level.value) and is_size(level.width) and is_size(level.height)) {
      fail InputError.bad_level(index)
    }

    if values.has(value_key(level.value)) { fail InputError.repeated_level(index) }
    values.add(value_key(level.value))
    if min(level.width, level.height) < map_size * smallest_share {
      fail InputError.label_too_small(index)
    }
  }
}

// Two values have the same key exactly when they're equal. Tracers often give -0 for 0.
pub fn value_key(value: F64) -> u64 {
  if value == 0.0 { 0 } else { value.bits() }
}

pub proof fn keys_match(a: F64, b: F64) {
  claim if not a.is_nan() { (value_key(a) == value_key(b)) == (a == b) }
}

fn check_options(options: Options) {
  // The margins are multiplied by a label's height, so they're kept far from `largest`.
  check_option("clearance", 0.0 <= options.clearance <= largest.sqrt())
  check_option("padding", 0.0 <= options.padding <= largest.sqrt())
  check_option("max_bend", 0.0 <= options.max_bend <= 0.5)
  check_option("max_tilt", 90.0 <= options.max_tilt <= 180.0)

  // These may be infinite.
  check_option("min_distance", options.min_distance >= 0.0)
  check_option("ladder_reach", options.ladder_reach >= 0.0)

  if options.frame is some(frame) {
    check_option("frame", is_usable_point(frame.from) and is_usable_point(frame.to))
  }
}

fn check_option(name: Str, is_in_range: Bool) {
  if not is_in_range { fail InputError.bad_option(name) }
}

fn is_usable(number: F64) -> Bool { number.abs() <= largest }

fn is_usable_point(place: Point) -> Bool { is_usable(place.x) and is_usable(place.y) }

fn is_size(number: F64) -> Bool { smallest <= number <= largest }

fn largest_coordinate(points: [Point]) -> F64 {
  var found = 0.0
  for place in points { found = max(found, max(place.x.abs(), place.y.abs())) }
  found
}
