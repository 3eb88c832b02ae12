// Finds the items near a place, among many that never move.

import ./geometry { Bounds }

const fan_out = 8
const curve_bits = 24

// The items are sorted along a Hilbert curve, so that neighbors in the list are neighbors on the
// map. layers[0] has each item's bounds, and each later layer has the bounds of each group of
// `fan_out` in the layer before. The last layer has just one, unless there are no items.
pub type BoxTree<T: Owned + Copy> { items: List<T>, layers: List<List<Bounds>> }

pub fn BoxTree.new(entries: [(Bounds, T)]) -> BoxTree<T> {
  if entries.is_empty() { return BoxTree { items: [], layers: [] } }

  var boxes = entries.map(entry => entry.0)
  whole = join_all(boxes)
  var order = List.filled_by(entries.size, index => (curve_position(boxes[index], whole), index))
  order.sort_by_int(pair => pair.0)

  var layers = List<List<Bounds>>()
  boxes = order.map(pair => entries[pair.1].0)
  while boxes.size > 1 {
    groups = boxes.chunks(fan_out).map(group => join_all(group))
    layers.push(replace(edit boxes, groups))
  }

  layers.push(boxes)
  BoxTree { items: order.map(pair => entries[pair.1].1), layers }
}

// Returns none if there are no items.
pub fn BoxTree.bounds(self) -> Bounds? { (try @layers.last())[0] }

// Whether any item whose bounds overlap `query` passes the test. It stops at the first that does.
pub fn BoxTree.any_near(self, query: Bounds, passes: fn(T) -> Bool) -> Bool {
  if @items.is_empty() { return false }

  top = @layers.size - 1
  var layer = top, index = 0
  loop {
    if @layers[layer][index].overlaps(query) {
      if layer > 0 {
        layer -= 1
        index *= fan_out
        continue
      }

      if passes(@items[index]) { return true }
    }

    // After the last box of a group, go on from the box that holds the group.
    while (index + 1) % fan_out == 0 or index + 1 == @layers[layer].size {
      if layer == top { return false }
      layer += 1
      index /= fan_out
    }

    index += 1
  }
}

// Visits each item whose bounds overlap `query`.
pub fn BoxTree.each_near(self, query: Bounds, visit: fn(T)) {
  _ = @any_near(query, item => {
    visit(item)
    false
  })
}

// A box or an item that's still to be looked at. An item's layer is -1.
data Pending { range: F64, layer: Int, index: Int }

// Offers items to `pick` in the order of `range_of`, and returns its first answer. It opens no box
// that's further off than that answer. `least_range` is a lower limit for what's in a box, and an
// item that's nearer than that is skipped. Either returns none for what's to be left out.
// It's `simd` for the copy that uses newer instructions, which the compiler doesn't always make.
pub simd fn BoxTree.first_by_range<T: Owned + Copy, Answer: Owned>(
  self,
  least_range: fn(Bounds) -> F64?,
  range_of: fn(T) -> F64?,
  pick: fn(T) -> Answer?,
) -> Answer? {
  var queue = Heap<Pending>()
  queue.push(
    Pending { range: try least_range(try @bounds()), layer: @layers.size - 1, index: 0 },
    is_nearer,
  )
  while queue.pop(is_nearer) is some(next) {
    if next.layer < 0 {
      if pick(@items[next.index]) is some(answer) { return answer }
    } else if next.layer == 0 {
      range = range_of(@items[next.index]) else continue
      if range >= next.range { queue.push(Pending { ..next, range, layer: -1 }, is_nearer) }
    } else {
      (layer, first) = (next.layer - 1, next.index * fan_out)
      for index in first..min(first + fan_out, @layers[layer].size) {
        range = least_range(@layers[layer][index]) else continue
        queue.push(Pending { range, layer, index }, is_nearer)
      }
    }
  }

  none
}

fn is_nearer(a: Pending, b: Pending) -> Bool { a.range < b.range }

fn join_all(boxes: [Bounds]) -> Bounds {
  var joined = boxes[0]
  for box in boxes { joined = joined.joined(box) }
  joined
}

// How far a box's center is along a Hilbert curve that fills `whole`.
fn curve_position(box: Bounds, whole: Bounds) -> Int {
  size = max(whole.high.x - whole.low.x, whole.high.y - whole.low.y)
  if size == 0.0 { return 0 }

  last_cell = (1 << curve_bits) - 1
  cell = (box.center() - whole.low) / size * F64(last_cell)
  var x = cell.x.to_int_clamped(0, last_cell), y = cell.y.to_int_clamped(0, last_cell), position = 0
  for bit in reverse 0..curve_bits {
    (right, up) = ((x >> bit) & 1, (y >> bit) & 1)
    position = position * 4 + ((3 * right) ^ up)
    if up == 0 {
      (x, y) = if right == 1 { (last_cell - y, last_cell - x) } else { (y, x) }
    }
  }

  position
}
