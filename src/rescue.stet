// Gives a label to each line that the ladders missed. Labels in its way are removed if they matter
// less, and otherwise moved along their own lines if they can be, in a smaller form if need be.

import ./board { Board }
import ./chains { Choices, find_chain }
import ./chart { Chart }
import ./merit { has_elbow_room, merit }
import ./spots { Spot, are_on, spots_on }

// What the map loses without a label, from least to most.
type Loss = repeat | minor_line | major_line | major_level

pub fn rescue_lines(chart: Chart, edit board: Board) {
  proved require board.is_on(chart)

  claim board.is_on(chart)

  // How many labels each level has.
  var counts = List.filled(chart.levels.size, 0)
  for line, level in chart.level_of {
    if level is some(index) { counts[index] += board.count_on(line) }
  }

  rescue_each(chart, edit board, edit counts)

  // No major level ever loses its last label, so one that can't be saved now never can be.
  var choices = Choices(), has_changed = false
  for index, level in chart.levels {
    if not level.is_major or counts[index] > 0 { continue }
    chain = find_chain(chart, board, counts, index, edit choices) else continue
    push_in(chart, edit board, edit counts, chain)
    has_changed = true
  }

  if has_changed { rescue_each(chart, edit board, edit counts) }
}

// Each rescue mends a greater loss than any that it causes, so this ends.
fn rescue_each(chart: Chart, edit board: Board, edit counts: List<Int>) {
  proved require board.is_on(chart)

  claim board.is_on(chart)

  loop {
    var has_changed = false
    for need in [Loss.major_level, Loss.major_line, Loss.minor_line] {
      for line in 0..chart.paths.size {
        if chart.level_of[line] is none or board.count_on(line) > 0 { continue }
        if loss_if_bare(chart, line, counts[chart.level_index(line)]) != need { continue }
        if rescue(chart, edit board, edit counts, line, need) { has_changed = true }
      }
    }

    if not has_changed { return }
  }
}

// Returns whether the line got a label.
fn rescue(chart: Chart, edit board: Board, edit counts: List<Int>, line: Int, need: Loss) -> Bool {
  proved require board.is_on(chart)

  claim board.is_on(chart)

  var elsewhere = Map<Int, List<Spot>>()
  for spot in cheapest_first(chart, board, counts, [line]) {
    to_move = losses(chart, board, counts, board.touching(spot.box)).filter_map(((other, loss)) => {
      if Int(loss) >= Int(need) { some(other) } else { none }
    })

    added = plan_moves(chart, board, spot, need, to_move, edit elsewhere) else continue
    push_in(chart, edit board, edit counts, added)
    return true
  }

  false
}

// Adds labels, and removes those that they touch.
fn push_in(chart: Chart, edit board: Board, edit counts: List<Int>, added: [Spot]) {
  proved require board.is_on(chart), are_on(added, chart)

  claim board.is_on(chart)

  for each in added {
    for id in board.touching(each.box) {
      counts[chart.level_index(board.spots[id].line)] -= 1
      board.remove(id)
    }

    _ = board.try_add(each) else panic("the labels that were in the way are gone")
    counts[chart.level_index(each.line)] += 1
  }
}

// Returns `spot` and new spots for `lines`, which all fit once the labels in their way are gone.
// It's none if a line that can't be moved would lose as much as `need`. `elsewhere` remembers each
// line's spots from one call to the next.
fn plan_moves(
  chart: Chart,
  board: Board,
  spot: Spot,
  need: Loss,
  lines: [Int],
  edit elsewhere: Map<Int, List<Spot>>,
) -> List<Spot>? {
  proved require spot.is_on(chart), every _, choices in elsewhere { are_on(choices, chart) }

  claim if result is some(added) { are_on(added, chart) }
  claim every _, choices in elsewhere { are_on(choices, chart) }

  leaving = board.touching(spot.box)
  var added: List<Spot> = [spot]
  for index, line in lines {
    choices = elsewhere.get_or_insert_by(line, () => best_first(chart, board, [line]))
    least = least_form(chart, board, line, need)
    free = choices.first_where(choice => {
      choice.form <= least
        and not added.any(other => other.box.touches(choice.box))
        and board.touching(choice.box).all(id => leaving.has(id))
    })

    if free is some(moved) {
      added.push(moved)
      continue
    }

    // A level that has several lines in the way is saved by moving any one of them, before this or
    // after it.
    others = (added.map(each => each.line) + lines[index + 1..]).count(
      other => chart.level_of[other] == chart.level_of[line]
    )
    if Int(loss_if_bare(chart, line, others)) >= Int(need) { return none }
  }

  added
}

// The smallest form that a line's label may take when it's moved aside for `need`.
fn least_form(chart: Chart, board: Board, line: Int, need: Loss) -> Int {
  if need != :minor_line or not chart.is_major(line) { return chart.form_count(line) - 1 }
  board.largest_form(line) else panic("a line that's in the way has a label")
}

// The spots on some lines, starting with those where a label would cost the others least.
pub fn cheapest_first(chart: Chart, board: Board, counts: [Int], lines: [Int]) -> List<Spot> {
  claim are_on(result, chart)

  best_first(chart, board, lines).sorted_by(spot => {
    losses(chart, board, counts, board.touching(spot.box)).sum(((_, loss)) => 1 + Int(loss))
  })
}

fn best_first(chart: Chart, board: Board, lines: [Int]) -> List<Spot> {
  claim are_on(result, chart)

  lines
    .flat_map(line => spots_on(chart, line))
    .sorted_by(spot => (spot.form, not has_elbow_room(chart, board, spot), -merit(chart, spot)))
}

// Each line that has one of these labels, and what it would lose if all of them were removed.
fn losses(chart: Chart, board: Board, counts: [Int], ids: [Int]) -> List<(Int, Loss)> {
  lines = ids.map(id => board.spots[id].line)
  Set.of(lines).keys().map(line => {
    level = chart.level_index(line)
    left_on_line = board.count_on(line) - lines.count(other => other == line)
    left_on_level = counts[level] - lines.count(other => chart.level_index(other) == level)
    (line, if left_on_line > 0 { Loss.repeat } else { loss_if_bare(chart, line, left_on_level) })
  })
}

// What's lost if a line has no label, while other lines of its level have `others` between them.
fn loss_if_bare(chart: Chart, line: Int, others: Int) -> Loss {
  if not chart.is_major(line) {
    :minor_line
  } else if others > 0 {
    :major_line
  } else {
    :major_level
  }
}
