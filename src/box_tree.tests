import random
import ./geometry { point }

fn random_box(edit rng: random.Rng) -> Bounds {
  low = point(F64(rng.below(100)), F64(rng.below(100)))
  Bounds { low, high: low + point(F64(rng.below(20)), F64(rng.below(20))) }
}

test "a tree finds just what a look at every box finds, at sizes around a full layer" {
  count = each(0, 1, 2, 7, 8, 9, 63, 64, 65, 700)
  var rng = random.new(count)
  boxes = List.filled_by(count, _ => random_box(edit rng))
  tree = BoxTree<Int>.new(List.filled_by(count, index => (boxes[index], index)))
  for _ in 0..100 {
    query = random_box(edit rng)
    var found = List<Int>(), expected = List<Int>()
    tree.each_near(query, index => found.push(index))
    for index, box in boxes {
      if box.overlaps(query) { expected.push(index) }
    }

    expect found.sorted() == expected
    expect tree.any_near(query, index => index % 5 == 0) == expected.any(index => index % 5 == 0)
  }
}

test "boxes that are all one point are all found" {
  dot = Bounds.between(point(3, 3), point(3, 3))
  var found = 0
  BoxTree<Int>.new(List.filled(20, (dot, 1))).each_near(dot, one => { found += one })
  expect found == 20
}
