// Refuses input that would make the geometry give wrong answers.

import ../contours { Area, Form, InputError, Level, Line, Options }
import ./geometry { Point }
import ./path { Path }

// Between these, the product of two lengths neither overflows nor vanishes.
const largest = 1e100
const smallest = 1e-100

// Floats have 16 digits. A label that's at least this share of the map's size is placed to within a
// millionth of its own size, which the slack that's kept around it covers.
const smallest_share = 1e-9

// What NOTES.md and the options' comments ask of the input, apart from the labels' share of the
// map.
pub spec fn is_in_range(lines: [Line], levels: [Level], avoid: [Area], options: Options) -> Bool {
  (every line in lines { line.value.abs() <= 1e100 and are_within(line.points, 1e100) })
    and (every area in avoid { are_within(area.corners, 1e100) })
    and (every index, level in levels {
      level.value.abs() <= 1e100
        and 1e-100 <= level.width <= 1e100
        and 1e-100 <= level.height <= 1e100
        and has_shrinking_forms(level)
        and every earlier in 0..index { levels[earlier].value != level.value }
    })
    and options.min_distance >= 0.0
    and options.ladder_reach >= 0.0
    and 90.0 <= options.max_tilt <= 180.0
    and 0.0 <= options.snap_angle <= 10.0
    and 0.0 <= options.clearance <= 1e50
    and 0.0 <= options.padding <= 1e50
    and 0.0 <= options.max_bend <= 0.5
    and (options.frame is not some(frame) or are_within([frame.from, frame.to], 1e100))
}

spec fn has_shrinking_forms(level: Level) -> Bool {
  every index, form in level.smaller_forms {
    if index == 0 {
      1e-100 <= form.width <= level.width and 1e-100 <= form.height <= level.height
    } else {
      1e-100 <= form.width <= level.smaller_forms[index - 1].width
        and 1e-100 <= form.height <= level.smaller_forms[index - 1].height
    }
  }
}

spec fn are_within(points: [Point], limit: F64) -> Bool {
  every point in points { point.x.abs() <= limit and point.y.abs() <= limit }
}

// Whether a side of some form is under a billionth of a coordinate, or of a line's length.
pub spec fn has_tiny_label(lines: [Line], levels: [Level], avoid: [Area]) -> Bool {
  any size: F64 {
    is_measure(size, lines, avoid) and any level in levels {
      level.width < size * 1e-9
        or level.height < size * 1e-9
        or any form in level.smaller_forms { form.width < size * 1e-9 or form.height < size * 1e-9 }
    }
  }
}

spec fn is_measure(size: F64, lines: [Line], avoid: [Area]) -> Bool {
  (any line in lines {
    has_coordinate(line.points, size) or size == Path(line.points).length
  }) or any area in avoid { has_coordinate(area.corners, size) }
}

spec fn has_coordinate(points: [Point], size: F64) -> Bool {
  any point in points { point.x.abs() == size or point.y.abs() == size }
}

pub fn check_input(lines: [Line], levels: [Level], avoid: [Area], options: Options) {
  claim if succeeds { is_in_range(lines, levels, avoid, options) }
  claim if fails {
    not is_in_range(lines, levels, avoid, options) or has_tiny_label(lines, levels, avoid)
  }

  check_options(options)

  // The largest coordinate or length of a line.
  var map_size = 0.0
  for index, line in lines {
    if not is_usable(line.value) or not line.points.all(is_usable_point) {
      fail InputError.bad_line(index)
    }

    map_size = max(map_size, max(largest_coordinate(line.points), Path(line.points).length))
  }

  for index, area in avoid {
    invariant if map_size > 0.0 { is_measure(map_size, lines, avoid) }

    if not area.corners.all(is_usable_point) { fail InputError.bad_area(index) }
    map_size = max(map_size, largest_coordinate(area.corners))
  }

  var values = Set<u64>()
  for index, level in levels {
    invariant every at in 0..index { values.has(value_key(levels[at].value)) }
    invariant every key in values {
      any at in 0..index { value_key(levels[at].value) == key }
    }

    if not (is_usable(level.value) and is_size(level.width) and is_size(level.height)) {
      fail InputError.bad_level(index)
    }

    if not has_usable_forms(level) { fail InputError.bad_level(index) }
    if values.has(value_key(level.value)) { fail InputError.repeated_level(index) }
    values.add(value_key(level.value))
    least = level.form(level.form_count() - 1)
    if min(least.width, least.height) < map_size * smallest_share {
      fail InputError.label_too_small(index)
    }
  }
}

fn has_usable_forms(level: Level) -> Bool {
  for index, form in level.smaller_forms {
    if not may_follow(form, level.form(index)) { return false }
  }

  true
}

fn may_follow(form: Form, before: Form) -> Bool {
  smallest <= form.width <= before.width and smallest <= form.height <= before.height
}

// Two values have the same key exactly when they're equal. Tracers often give -0 for 0.
pub fn value_key(value: F64) -> u64 {
  if value == 0.0 { 0 } else { value.bits() }
}

pub proof fn keys_match(a: F64, b: F64) {
  claim if not a.is_nan() { (value_key(a) == value_key(b)) == (a == b) }
}

fn check_options(options: Options) {
  // The margins are multiplied by a label's height, so they're kept far from `largest`.
  check_option("clearance", 0.0 <= options.clearance <= largest.sqrt())
  check_option("padding", 0.0 <= options.padding <= largest.sqrt())
  check_option("max_bend", 0.0 <= options.max_bend <= 0.5)
  check_option("max_tilt", 90.0 <= options.max_tilt <= 180.0)
  check_option("snap_angle", 0.0 <= options.snap_angle <= 10.0)

  // These may be infinite.
  check_option("min_distance", options.min_distance >= 0.0)
  check_option("ladder_reach", options.ladder_reach >= 0.0)

  if options.frame is some(frame) {
    check_option("frame", is_usable_point(frame.from) and is_usable_point(frame.to))
  }
}

fn check_option(name: Str, is_allowed: Bool) {
  if not is_allowed { fail InputError.bad_option(name) }
}

fn is_usable(number: F64) -> Bool { number.abs() <= largest }

fn is_usable_point(place: Point) -> Bool { is_usable(place.x) and is_usable(place.y) }

fn is_size(number: F64) -> Bool { smallest <= number <= largest }

fn largest_coordinate(points: [Point]) -> F64 {
  claim if result > 0.0 { has_coordinate(points, result) }

  var found = 0.0
  for place in points { found = max(found, max(place.x.abs(), place.y.abs())) }

  found
}
