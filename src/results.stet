// Turns the finished board into what the caller gets.

import ../contours { Label, Layout, Reason, Unlabeled }
import ./board { Board }
import ./chart { Chart }
import ./cutting { CutLine, Gap, cut_open, is_cut_at, makes_up }
import ./facing { facing_at }
import ./ladders { is_ladder, lined_up_parts }
import ./path { Path }
import ./spacing { are_apart }
import ./spots { Spot, spots_on }

pub fn layout_of(chart: Chart, board: Board) -> Layout {
  require board.spacings.size == chart.paths.size == chart.level_of.size == chart.values.size

  proved require board.is_on(chart)

  // Each line has a label or is listed, and never both.
  claim result.lines.size == board.spacings.size
  claim every line in 0..result.lines.size {
    result.unlabeled.any(each => each.line == line)
      != result.labels.any(label => label.line == line)
  }

  claim every label in result.labels {
    0 <= label.line < result.lines.size
      and chart.level_of[label.line] == label.level
      and identical(label.value, chart.values[label.line])
  }

  claim every label in result.labels { chart.has_form(label.line, label.form) }

  claim if chart.options.max_tilt >= 90.0 {
    every label in result.labels {
      label.angle.abs() <= chart.options.max_tilt
        and (label.faces_uphill or label.angle.abs() <= 90.0)
    }
  }

  claim if chart.options.snap_angle > 0.0 {
    every label in result.labels {
      identical(label.angle, 0.0) or label.angle.abs() > chart.options.snap_angle
    }
  }

  claim every each in result.unlabeled {
    0 <= each.line < result.lines.size
      and (each.reason == :no_level) == (chart.level_of[each.line] is none)
  }

  claim every line, cut in result.lines {
    makes_up(cut, chart.paths[line].points) and cut.gaps.size == labels_on(result.labels, line).size
  }

  claim every line, cut in result.lines {
    is_well_cut(cut, chart.paths[line], chart.options.min_distance)
  }

  claim every label in result.labels { chart.paths[label.line].passes_through(label.center) }
  claim every ladder in result.ladders {
    is_ladder(ladder, result.labels, chart.levels, chart.options.ladder_reach)
  }

  var labels = List<Label>(), lines = List<CutLine>(), unlabeled = List<Unlabeled>()
  var position_of = Map<Int, Int>()
  for line, spacing in board.spacings {
    invariant lines.size == line
    invariant labels.all(label => label.line < line) and unlabeled.all(each => each.line < line)

    invariant every done, cut in lines { makes_up(cut, chart.paths[done].points) }
    invariant every done, cut in lines { cut.gaps.size == labels_on(labels, done).size }

    invariant every label in labels { chart.has_form(label.line, label.form) }
    invariant every label in labels { chart.paths[label.line].passes_through(label.center) }
    invariant every done, cut in lines {
      is_well_cut(cut, chart.paths[done], chart.options.min_distance)
    }

    invariant every done in 0..line {
      unlabeled.any(each => each.line == done) != labels.any(label => label.line == done)
    }

    for index, opening in spacing.openings { position_of[opening.label] = labels.size + index }
    added = spacing.openings.map(opening => label_at(chart, line, board.spot(opening.label)))
    proof adding_a_line(labels, added, line)
    labels.append(added)

    path = chart.paths[line]
    gaps = spacing.openings.map(opening => opening.gap)
    cut = cut_open(path, gaps)
    prove every gap in gaps { path.has(gap.from) and path.has(gap.to) }
    proof spacing.keeps_any_less(chart.options.min_distance)
    prove are_spaced(gaps, path, chart.options.min_distance)
    prove is_well_cut(cut, path, chart.options.min_distance)
    lines.push(cut)
    if spacing.openings.is_empty() {
      unlabeled.push(Unlabeled { line, reason: why_unlabeled(chart, line) })
    }
  }

  // Rungs may have been shifted, replaced or removed since they were found, so only now is it known
  // which labels are neighbors.
  ladders = board.ladders().flat_map(ids => {
    rungs = ids.map(id => position_of[id])
    lined_up_parts(rungs, labels, chart.levels, chart.options.ladder_reach)
  })

  Layout { labels, lines, ladders, unlabeled }
}

pub spec fn labels_on(labels: [Label], line: Int) -> [Label] {
  labels.filter(label => label.line == line)
}

// Whether a line was cut at gaps that are on its path, and `min_distance` apart along it.
pub spec fn is_well_cut(cut: CutLine, path: Path, min_distance: F64) -> Bool {
  opaque

  any gaps: List<Gap> {
    is_cut_at(cut, gaps, path) and are_spaced(gaps, path, min_distance)
  }
}

spec fn are_spaced(gaps: [Gap], path: Path, min_distance: F64) -> Bool {
  every later, gap in gaps {
    path.has(gap.from)
      and path.has(gap.to)
      and gap.from.distance <= gap.to.distance
      and every earlier in 0..later { are_apart(gaps[earlier], gap, min_distance, path.lap()) }
  }
}

proof fn adding_a_line(labels: [Label], added: [Label], line: Int) {
  require labels.all(label => label.line < line), added.all(label => label.line == line)

  claim identical(labels_on(labels + added, line), added)
  claim every done in 0..line {
    identical(labels_on(labels + added, done), labels_on(labels, done))
  }
}

fn label_at(chart: Chart, line: Int, spot: Spot) -> Label {
  facing = facing_at(chart, spot)
  Label {
    line,
    level: chart.level_index(line),
    value: chart.values[line],
    center: spot.box.center,
    angle: facing.angle,
    faces_uphill: facing.is_uphill,
    form: spot.form,
  }
}

fn why_unlabeled(chart: Chart, line: Int) -> Reason {
  if chart.level_of[line] is none { return :no_level }
  if spots_on(chart, line).is_empty() { :no_room } else { :crowded }
}
