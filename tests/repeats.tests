import contours { Line, Options, place }
import ./maps { across, at, level }
import ./rules { checked }

const packed = Options { min_distance: 0.0, clearance: 0.0, ladder_reach: 0.0 }

test "with no minimum distance, repeats fill a line but keep four heights from each other's ends" {
  layout = place([across(1, 0, to: 2000)], [level(1)], [], packed)
  spaces = List.filled_by(layout.labels.size - 1, index => {
    layout.labels[index + 1].center.x - layout.labels[index].center.x - 30.0
  })

  expect spaces.size >= 20 and spaces.all(space => 40.0 < space < 62.0)
}

test "repeats on neighboring lines are side by side only if two heights are left between them" {
  (y, is_side_by_side) = each((30.1, true), (29.9, false))
  layout = place([across(1, 0, to: 2000), across(1, y, to: 2000)], [level(1)], [], packed)
  repeats = layout.labels.filter(label => layout.lines[label.line].gaps.size > 1)
  expect repeats.size >= 20
  expect is_side_by_side == repeats.any(a => {
    repeats.any(b => a.line != b.line and (a.center.x - b.center.x).abs() < 70.0)
  })
}

test "a line's only label may come closer than a repeat" {
  layout = place([across(1, 0, to: 60), across(1, 11, to: 60)], [level(1)], [], packed)
  expect layout.unlabeled.is_empty()
}

test "the minimum distance doesn't carry on from one line to another that continues it" {
  options = Options { min_distance: 500.0 }
  halves = place([across(1, 0, to: 60), across(1, 0, from: 60, to: 120)], [level(1)], [], options)
  expect halves.labels.map(label => label.center) == [at(30, 0), at(90, 0)]
  whole = place([across(1, 0, to: 120)], [level(1)], [], options)
  expect whole.labels.map(label => label.center) == [at(60, 0)]
}

test "rounding never leaves less than the minimum distance, where that's just what spots allow" {
  // Spots are 2.5 apart and a gap is 36 long, so two can have exactly 64 between them.
  turn = F64(each(1..40))
  line = Line { value: 1.0, points: [at(0, 0), at(turn.cos(), turn.sin()) * 2000.0] }
  expect checked([line], [level(1)], Options { min_distance: 64.0 }).labels.size >= 12
}
