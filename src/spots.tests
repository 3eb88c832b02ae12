import math { tau }
import ../contours { Area, Form, Frame, Level, Line, Options }
import ./geometry { point }

// With these, a label needs 33 by 13 of clear space, and its gap is 36 long.
const level = Level { value: 1.0, width: 30.0, height: 10.0 }
const defaults = Options { min_distance: 100.0 }

fn line(value: F64, pairs: [(F64, F64)]) -> Line {
  Line { value, points: pairs.map(((x, y)) => point(x, y)) }
}

fn straight() -> Line { line(1, [(0, 0), (200, 0)]) }

fn fits(lines: [Line], distance: F64, avoid: [Area] = [], options: Options = defaults) -> Bool {
  spot_at(Chart(lines, [level], avoid, options), 0, distance) is not none
}

test "a spot is centered on its line, in a gap as long as the label and its padding" {
  spot = spot_at(Chart([straight()], [level], [], defaults), 0, 100.0) else panic("it fits")
  expect spot.box.center == point(100, 0) and spot.box.axis == point(1, 0) and spot.bend == 0.0
  expect spot.gap.from.point.x.is_near(82.0, 1e-9) and spot.gap.to.point.x.is_near(118.0, 1e-9)
}

test "a gap is never shorter than the clearance" {
  options = Options { ..defaults, padding: 0.0, clearance: 1.0 }
  spot = spot_at(Chart([straight()], [level], [], options), 0, 100.0) else panic("it fits")
  expect 125.0 < spot.gap.to.point.x < 125.01
}

test "a label's height of line is left at each end" {
  expect fits([straight()], 28.1) and fits([straight()], 171.9)
  expect not fits([straight()], each(-5.0, 10.0, 27.9, 172.1, 205.0))
  expect spots_on(Chart([line(1, [(0, 0), (56.1, 0)])], [level], [], defaults), 0).size == 1
}

test "a line is tried every quarter of its label's height, both ways from its middle" {
  height = each(4.0, 8.0)
  spots = spots_on(Chart([straight()], [Level { ..level, height }], [], defaults), 0)

  // A center has to be half the label, its padding and a stub from each end.
  steps = if height == 4.0 { 79 } else { 37 }
  expect spots.map(spot => spot.distance.round())
    == List.filled_by(2 * steps + 1, index => 100.0 + F64(index - steps) * height / 4.0)
}

test "a smaller form is tried every quarter of its own height" {
  smaller_forms: List<Form> = [Form { width: 30.0, height: 4.0 }]
  spots = spots_for(Chart([straight()], [Level { ..level, smaller_forms }], [], defaults), 0, 1)
  expect spots.map(spot => spot.distance.round()) == List.filled_by(159, index => F64(21 + index))
}

test "a label goes over a slight bend, but not a corner or a tight zigzag" {
  expect fits([line(1, [(0, 0), (100, 0), (200, 30)])], 100.0)
  expect not fits([line(1, [(0, 0), (100, 0), (200, 40)])], 100.0)
  zigzag = List.filled_by(400, index => point(F64(index) / 2.0, F64(index % 2) * 2.0))
  expect not fits([Line { value: 1.0, points: zigzag }], 400.0)
}

test "the line under a label may stray as far as max_bend, on either side of its center" {
  max_bend = each(0.1, 0.5)
  (x, options) = (each(95.0, 105.0), Options { ..defaults, max_bend })
  for share in [0.99, 1.01] {
    bump = 10.0 * max_bend * share
    bumpy = line(1, [(0, 0), (x - 4.0, 0), (x, bump), (x + 4.0, 0), (200, 0)])
    chart = Chart([bumpy], [level], [], options)
    distance = if x < 100.0 { chart.paths[0].length - 100.0 } else { 100.0 }
    spot = spot_at(chart, 0, distance)
    expect (spot is some(found) and found.bend.is_near(bump / 10.0, 1e-9)) == (share < 1.0)
  }
}

test "the line under a label doesn't double back past the label's other end" {
  for back in [83.0, 81.0] {
    folded = line(1, [(0, 0), (101, 0), (back, 0), (200, 0)])
    expect fits([folded], 100.0) == (back == 83.0)
  }
}

test "the room on each side is just the clearance that was asked for" {
  options = Options { ..defaults, clearance: each(0.0, 1.0) }
  edge = 5.0 + 10.0 * options.clearance
  expect fits([straight(), line(2, [(0, edge + 0.01), (200, edge + 0.01)])], 100.0, [], options)
  expect not fits([straight(), line(2, [(0, edge), (200, edge)])], 100.0, [], options)
}

test "a label needs room on both sides, even from a line that has no label" {
  side = each(-1.0, 1.0)
  expect fits([straight(), line(2, [(0, 6.6 * side), (200, 6.6 * side)])], 100.0)
  expect not fits([straight(), line(2, [(0, 6.5 * side), (200, 6.5 * side)])], 100.0)
}

test "a label keeps off another part of its own line" {
  expect not fits([line(1, [(0, 0), (200, 0), (200, 5), (0, 5)])], 100.0)
  expect not fits([line(1, [(0, 0), (200, 0), (200, 5), (0, 5), (0, 0)])], 100.0)
  expect fits([line(1, [(0, 0), (200, 0), (200, 7), (0, 7)])], 100.0)
}

test "a label can lie across a ring's seam" {
  ring = line(1, [(100, 0), (200, 0), (200, 50), (0, 50), (0, 0), (100, 0)])
  expect fits([ring], each(0.0, 5.0, 495.0))
}

test "a label keeps out of areas and inside the frame" {
  avoid = [Area.rectangle(point(110, -50), point(190, 50))]
  expect fits([straight()], 93.0, avoid) and not fits([straight()], each(94.0, 150.0), avoid)
  options = Options { ..defaults, frame: Frame { from: point(110, 50), to: point(0, -50) } }
  expect fits([straight()], 93.0, [], options) and not fits([straight()], 94.0, [], options)
}

test "no step round a ring is over a quarter of a label's height, whatever the ring's length" {
  radius = 100.0 + F64(each(0..40)) / 20.0
  points = List.filled_by(61, index => {
    turn = tau * F64(index % 60) / 60.0
    point(turn.cos(), turn.sin()) * radius
  })

  chart = Chart([Line { value: 1.0, points }], [level], [], defaults)
  distances = spots_on(chart, 0).map(spot => spot.distance)
  lap = distances + [distances[0] + chart.paths[0].length]
  for index in 1..lap.size { expect 0.0 <= lap[index] - lap[index - 1] <= 2.5 + 1e-9 }
}

const snapping = Options { ..defaults, snap_angle: 10.0 }

// It falls 1 in 10, and passes through (0, y) halfway along.
fn sloping(value: F64 = 1.0, y: F64 = 0.0) -> Line {
  line(value, [(-100, y - 10.0), (100, y + 10.0)])
}

const halfway = 10_100.0.sqrt()

test "a level label needs room as it's drawn, and none where it would have been turned" {
  // Each of these is in a corner of one label, and clear of the other.
  (corner, is_level_clear) = each((point(16, -6), false), (point(15, 7.5), true))
  speck = corner * each(1.0, -1.0)
  (lines, avoid): (List<Line>, List<Area>) = each(
    ([sloping(), Line { value: 2.0, points: [speck] }], []),
    ([sloping()], [Area { corners: [speck] }]),
  )

  expect fits(lines, halfway, avoid, snapping) == is_level_clear
  expect fits(lines, halfway, avoid, defaults) != is_level_clear
}

test "a level label stays in the frame as it's drawn" {
  frame = Frame { from: point(-16.6, -6.6), to: point(16.6, 6.6) }
  expect fits([sloping()], halfway, [], Options { ..snapping, frame })
  expect not fits([sloping()], halfway, [], Options { ..defaults, frame })
}

test "a level label leaves a label's height of line beyond its own gap" {
  // Its gap reaches 18.09 along the line, where a turned label's reaches 18.
  expect fits([sloping()], 28.05) and not fits([sloping()], 28.05, [], snapping)
  expect fits([sloping()], 28.1, [], snapping)
}

test "a line may turn just past a turned label's gap, if it soon clears the level one" {
  // A turned label's gap ends at an x of 17.91, and a level one's at 18.
  (drop, is_allowed) = each((2.0, true), (20.0, false))
  stepped = line(1, [(-100, -10), (17.95, 1.795), (17.95, 1.795 + drop), (100, 1.795 + drop)])
  expect fits([stepped], halfway, [], Options { ..defaults, max_bend: 0.0 })
  expect fits([stepped], halfway, [], Options { ..snapping, max_bend: 0.0 }) == is_allowed
}

test "a stretch is just as straight whether or not its label is level" {
  options = Options { ..defaults, max_bend: each(0.02, 0.1, 0.3, 0.5) }
  points = List.filled_by(400, index => {
    x = 3.0 * F64(index)
    point(x, 0.08 * x + x / 150.0 * (x / 12.0).sin())
  })

  [turned, snapped] = [0.0, 10.0].map(snap_angle => {
    spots_on(
      Chart([Line { value: 1.0, points }], [level], [], Options { ..options, snap_angle }),
      0,
    )
  }) else panic("there are two")

  expect snapped.any(spot => spot.box.axis != spot.direction) and turned.size < 450
  expect snapped.map(spot => (spot.distance, spot.bend))
    == turned.map(spot => (spot.distance, spot.bend))
}
