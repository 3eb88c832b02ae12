// Judges what a label is worth, by what the map would lose without it.

import ./board { Board }
import ./chart { Chart }
import ./spots { Spot }

// From least to most, which is README.md's list of priorities read upward. This order alone decides
// what a label may displace. A line loses size if the labels that it has left are all smaller.
pub type Loss = repeat | minor_size | minor_line | major_size | major_line | major_level

pub fn Loss.rank(self) -> Int { Int(self) }

pub fn Loss.is_less_than(self, other: Loss) -> Bool { @rank() < other.rank() }

// A line's need is the loss that it has now, if any: it's bare, or its largest label is smaller
// than the largest form that fits on it.
pub fn need_of(chart: Chart, board: Board, line: Int) -> Loss? {
  level = try chart.level_of[line]
  largest =
    board.largest_form(line) else return loss_if_bare(chart, line, board.count_of_level(level))
  if largest > chart.first_fit[line] { loss_if_smaller(chart, line) } else { none }
}

// Each line that has a label under a spot, and what it would lose if all those were removed. A
// smaller label on the spot's own line is no loss.
pub fn losses(chart: Chart, board: Board, spot: Spot) -> List<(Int, Loss)> {
  var ids = board.touching(spot.box)
  ids.retain(id => board.spot(id).line != spot.line or board.spot(id).form <= spot.form)
  lines = Set.of(ids.map(id => board.spot(id).line)).keys()
  lines.map(line => (line, loss_on(chart, board, line, ids)))
}

// What a line would lose if the labels in `ids` were all removed.
pub fn loss_on(chart: Chart, board: Board, line: Int, ids: [Int]) -> Loss {
  level = chart.level_index(line)
  left_on_line = board.count_on(line) - ids.count(id => board.spot(id).line == line)
  left_on_level = board.count_of_level(level) - ids.count(id => board.spot(id).level == level)
  if left_on_line == 0 { return loss_if_bare(chart, line, left_on_level) }
  keeps_size = ids.all(id => board.spot(id).line != line or board.is_repeat(id, ids))
  if keeps_size { :repeat } else { loss_if_smaller(chart, line) }
}

pub fn loss_if_smaller(chart: Chart, line: Int) -> Loss {
  if chart.is_major(line) { :major_size } else { :minor_size }
}

// What's lost if a line has no label, while other lines of its level have `others` between them.
pub fn loss_if_bare(chart: Chart, line: Int, others: Int) -> Loss {
  if not chart.is_major(line) {
    :minor_line
  } else if others > 0 {
    :major_line
  } else {
    :major_level
  }
}
