import random

fn small_box(x: F64, y: F64) -> Rectangle {
  Rectangle { center: point(x, y), axis: point(1, 0), half_width: 2.0, half_height: 1.0 }
}

test "a long diagonal is found all along its length, and only there" {
  lines = Lines([Path([point(0, 0), point(1000, 1000)])], 10.0)
  for at in 0..=1000 {
    expect lines.touch(small_box(F64(at), F64(at)), _ => false)
    expect not lines.touch(small_box(F64(at), F64(at) + 3.1), _ => false)
  }

  expect not lines.touch(small_box(5, 5), segment => segment.line == 0)
}

test "a line of one point is an obstacle, and one of none isn't" {
  lines = Lines([Path([]), Path([point(5, 5)])], each(0.0, 10.0))
  expect lines.touch(small_box(4, 5), _ => false) and not lines.touch(small_box(0, 0), _ => false)
}

test "a ray crosses a segment that reaches it, and not one that only points at it" {
  lines = Lines([Path([point(4, 0), point(4, 3)]), Path([point(8, 6), point(8, 16)])], 100.0)
  ray = Ray { origin: point(0, 0), direction: point(0.6, 0.8), reach: 100.0 }
  expect lines.first_along(ray, crossing => some(crossing.line)) == 1
}

test "an area covers its inside and its edge, but not its bay" {
  // A U, with its bay between x = 10 and x = 20.
  var corners = [(0, 0), (30, 0), (30, 30), (20, 30), (20, 10), (10, 10), (10, 30), (0, 30)].map(
    ((x, y)) => point(F64(x), F64(y))
  )

  if each(false, true) { corners.reverse() }
  areas = Areas([Area { corners: [] }, Area { corners }])
  expect areas.touch(small_box(5, 10)) and areas.touch(small_box(25, 20))
  expect areas.touch(small_box(-2, 15))
  expect not areas.touch(small_box(15, 20)) and not areas.touch(small_box(15, 30))
}

test "overlapping areas don't cancel, and a tiny one under a box counts" {
  square = Area.rectangle(point(0, 0), point(20, 20))
  expect Areas([square, square]).touch(small_box(10, 10))
  expect Areas([Area { corners: [point(10.5, 10)] }]).touch(small_box(10, 10))
}

test "an area that goes out along a line and back covers just what the line does" (seed: Int) {
  // Points are on a grid, so the line often closes, crosses itself or is level with a box's center.
  var rng = random.new(seed)
  points = List.filled_by(rng.below(12), _ => point(F64(rng.below(5)), F64(rng.below(5))) * 10.0)
  (areas, lines) =
    (Areas([Area { corners: points + points.reversed() }]), Lines([Path(points)], 100.0))
  for x in -5..=45 by 5 {
    for y in -5..=45 by 5 {
      box = small_box(F64(x), F64(y))
      expect areas.touch(box) == lines.touch(box, _ => false)
    }
  }
}

test "a ray offers just the crossings that a look at every segment finds, nearest first" (
  seed: Int,
) {
  // Points are on a grid, so rays along the axes often pass through vertices and the ends of parts.
  var rng = random.new(seed)
  paths = List.filled_by(rng.between(1, 12), _ => {
    Path(
      List.filled_by(rng.between(2, 6), _ => point(F64(rng.below(21)), F64(rng.below(21))) * 0.1)
    )
  })

  directions = [point(1, 0), point(0, -1), point(0.6, 0.8), point(-0.28, 0.96)]
  ray = Ray {
    origin: paths[0].points[0],
    direction: directions[rng.below(4)],
    reach: each(0.7, F64.infinity()),
  }

  var expected = List<Crossing>(), offered = List<Crossing>()
  for line, path in paths {
    for index in 0..path.segment_count() {
      segment = Segment { line, index, start: path.points[index], end: path.points[index + 1] }
      if ray.crossing(segment) is some(crossing) { expected.push(crossing) }
    }
  }

  _ = Lines(paths, each(0.1, 9.0)).first_along<Int>(ray, crossing => {
    offered.push(crossing)
    none
  })

  expect offered.all(each => expected.has(each)) and expected.all(each => offered.has(each))
  expect offered.map(each => each.range).is_sorted()
}
