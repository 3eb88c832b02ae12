import ./geometry { point }
import ./path { Position }

fn at(distance: Int) -> Position {
  Position { segment: 0, fraction: 0.0, distance: F64(distance), point: point(0, 0) }
}

fn opening(from: Int, to: Int) -> Opening {
  Opening { gap: Gap { from: at(from), to: at(to) }, label: from }
}

test "gaps may be exactly the minimum distance apart, and no less" {
  var spacing = Spacing(50.0, none)
  expect spacing.try_add(opening(100, 110))
  expect not spacing.try_add(opening(159, 169)) and not spacing.try_add(opening(41, 51))
  expect spacing.try_add(opening(160, 170)) and spacing.try_add(opening(40, 50))
  expect spacing.openings.map(each => each.label) == [40, 100, 160]
}

test "a ring shorter than the minimum distance still gets one gap" {
  var spacing = Spacing(each(500.0, F64.infinity()), 100.0)
  expect spacing.try_add(opening(-5, 5)) and not spacing.try_add(opening(45, 55))
}

test "a spacing agrees with measuring to every other gap, both ways round a ring" (
  centers: List<u8>,
) {
  is_ring = each(false, true)
  var spacing = Spacing(20.0, if is_ring { 255.0 } else { none }), taken = List<Int>()
  for center in centers.map(each => Int(each)) {
    near = taken.sorted().filter(other => {
      apart = (other - center).abs()
      apart < 30 or (is_ring and 255 - apart < 30)
    })

    is_free = near.is_empty()
    expect spacing.too_near(opening(center - 5, center + 5).gap) == near.map(other => other - 5)
    expect spacing.is_far_enough(opening(center - 5, center + 5).gap) == is_free
    expect spacing.try_add(opening(center - 5, center + 5)) == is_free
    if is_free { taken.push(center) }
  }
}
