// The labels that have been placed so far. It refuses one that would touch another, or come too
// soon after another on its line.

import ./chart { Chart }
import ./geometry { Point, Rectangle, point }
import ./spacing { Opening, Spacing }
import ./spots { Spot, are_on, slack }

// How a label came to be placed. A ladder is named by the id of its first rung.
type Origin = ladder(Int) | rescue

pub type Board {
  // A label's id is its position in these two. One that's removed stays in both, so that no other
  // id changes.
  spots: List<Spot>,
  origins: List<Origin>,
  // The gaps in each line, in order, which is where the line is cut in the end.
  pub readonly spacings: List<Spacing>,
  // How many labels each level has.
  level_counts: List<Int>,
  // The ids of the labels whose centers are in each cell of a grid. No label reaches as far as half
  // a cell from its center.
  cells: Map<(Int, Int), List<Int>>,
  cell_size: F64,
}
  // Each gap in a line was cut for a label on that line.
  claim every line, spacing in @spacings {
    every opening in spacing.openings {
      0 <= opening.label < @spots.size
        and @spots[opening.label].line == line
        and identical(@spots[opening.label].gap, opening.gap)
    }
  }

// Whether this is a board for the chart, with its minimum distance and each label on its own line.
pub spec fn Board.is_on(self, chart: Chart) -> Bool {
  @spacings.size == chart.paths.size
    and (every line, spacing in @spacings {
      spacing.min_distance >= chart.options.min_distance >= 0.0
        and identical(spacing.lap, chart.paths[line].lap())
    })
    and every spot in @spots { spot.is_on(chart) }
}

pub fn Board.new(chart: Chart) -> Board {
  proved require chart.options.min_distance >= 0.0,
    every level in chart.levels {
      level.height >= 0.0 and level.smaller_forms.all(form => form.height >= 0.0)
    }

  claim result.is_on(chart)

  spacings = List.filled_by(chart.paths.size, line => {
    path = chart.paths[line]
    rounding =
      slack * (chart.level(line).map(level => level.form(level.form_count() - 1).height) else 0.0)
    lap = if path.ends_meet() { some(path.length) } else { none }
    Spacing(chart.options.min_distance + rounding, lap)
  })

  var cell_size = 0.0
  for level in chart.levels {
    margins = 4.0 * (chart.options.clearance + slack) * level.height
    cell_size = max(cell_size, level.width + level.height + margins)
  }

  level_counts = List.filled(chart.levels.size, 0)
  Board { spots: [], origins: [], spacings, level_counts, cells: Map(), cell_size }
}

pub fn Board.spot(self, id: Int) -> read Spot { @spots[id] }

// The ids of the labels that are on the board, in the order of their lines and then along each.
pub fn Board.labels(self) -> List<Int> {
  @spacings.flat_map(spacing => spacing.openings.map(opening => opening.label))
}

// The ids of the labels that are left of each ladder, from the lowest value to the highest.
pub fn Board.ladders(self) -> List<List<Int>> {
  rungs = @labels().filter(id => not @is_rescued(id)).sorted()
  rungs.chunks_by(id => @origins[id]).map(ladder => copy ladder)
}

// Whether a label was pushed in by a rescue, for its own line's sake or to make way for another.
pub fn Board.is_rescued(self, id: Int) -> Bool { @origins[id] == :rescue }

pub fn Board.are_in_one_ladder(self, a: Int, b: Int) -> Bool {
  @origins[a] is :ladder(_) and @origins[a] == @origins[b]
}

pub fn Board.count_on(self, line: Int) -> Int { @spacings[line].openings.size }

pub fn Board.count_of_level(self, level: Int) -> Int { @level_counts[level] }

// The form of a line's largest label, or none if it's bare.
pub fn Board.largest_form(self, line: Int) -> Int? {
  @spacings[line].openings.map(opening => @spots[opening.label].form).min()
}

// Whether a label's line would still have one as large, without it and the labels in `leaving`.
pub fn Board.is_repeat(self, id: Int, leaving: [Int] = []) -> Bool {
  @spacings[@spots[id].line].openings.any(other => {
    other.label != id
      and not leaving.has(other.label)
      and @spots[other.label].form <= @spots[id].form
  })
}

// Returns the ids of the labels that a box touches.
pub fn Board.touching(self, box: Rectangle) -> List<Int> {
  (bounds, reach) = (box.bounds(), point(@cell_size, @cell_size) / 2)
  (low, high) = (@cell_of(bounds.low - reach), @cell_of(bounds.high + reach))
  var found = List<Int>()
  for x in low.0..=high.0 {
    for y in low.1..=high.1 {
      ids = @cells.get((x, y)) else continue
      for id in ids {
        if @spots[id].box.touches(box) { found.push(id) }
      }
    }
  }

  found
}

// The ids of the labels that a spot touches, or is too near along its line.
pub fn Board.in_the_way(self, spot: Spot) -> List<Int> {
  var ids = @touching(spot.box)
  for id in @spacings[spot.line].too_near(spot.gap) { ids.push_unique(id) }
  ids
}

// Whether a spot is the minimum distance from each label on its own line.
pub fn Board.keeps_distance(self, spot: Spot) -> Bool {
  @spacings[spot.line].is_far_enough(spot.gap)
}

// Adds those of the rungs that there's room for, and returns whether there were any. They go from
// the lowest value to the highest.
pub fn Board.add_ladder(edit self, rungs: [Spot]) -> Bool {
  claim every chart: Chart {
    if (old self).is_on(chart) and are_on(rungs, chart) { @is_on(chart) }
  }

  first = @spots.size
  for rung in rungs { _ = @try_add(rung, :ladder(first)) }
  @spots.size > first
}

// Adds a rescued label, and removes those in its way.
pub fn Board.push_in(edit self, spot: Spot) {
  claim every chart: Chart {
    if (old self).is_on(chart) and spot.is_on(chart) { @is_on(chart) }
  }

  for id in @in_the_way(spot) { @remove(id) }
  _ = @try_add(spot, :rescue) else panic("the labels that were in the way are gone")
}

pub fn Board.remove(edit self, id: Int) {
  claim every chart: Chart {
    if (old self).is_on(chart) { @is_on(chart) }
  }

  spot = @spots[id]
  @spacings[spot.line].remove(id)
  edit cell = @cells.get_or_insert(@cell_of(spot.box.center), [])
  cell.remove(cell.find(id) else panic("only a label that's on the board is removed"))
  @level_counts[spot.level] -= 1
}

// Puts a spot on the same line in a label's place, under its id, so that it stays in its ladder. No
// other label may be in the way.
pub fn Board.replace(edit self, id: Int, spot: Spot) {
  require spot.line == @spots[id].line

  claim every chart: Chart {
    if (old self).is_on(chart) and spot.is_on(chart) { @is_on(chart) }
  }

  @remove(id)
  if not @touching(spot.box).is_empty() { panic("no other label is in the way") }
  @spots[id] = spot
  if not @spacings[spot.line].try_add(Opening { gap: spot.gap, label: id }) {
    panic("no other label is in the way")
  }

  @record(id)
}

// Returns the new label's id, or none if there's no room for it.
fn Board.try_add(edit self, spot: Spot, origin: Origin) -> Int? {
  claim every chart: Chart {
    if (old self).is_on(chart) and spot.is_on(chart) { @is_on(chart) }
  }

  id = @spots.size
  if not @touching(spot.box).is_empty() { return none }
  if not @spacings[spot.line].try_add(Opening { gap: spot.gap, label: id }) { return none }
  @spots.push(spot)
  @origins.push(origin)
  @record(id)
  id
}

// Enters a new label in the grid and in its level's count. `remove` undoes this.
fn Board.record(edit self, id: Int) {
  spot = @spots[id]
  @cells.get_or_insert(@cell_of(spot.box.center), []).push(id)
  @level_counts[spot.level] += 1
}

fn Board.cell_of(self, place: Point) -> (Int, Int) {
  (cell_number(place.x, @cell_size), cell_number(place.y, @cell_size))
}

fn cell_number(coordinate: F64, cell_size: F64) -> Int {
  (coordinate / cell_size).floor().to_int()
    else panic("a label is at least a billionth of the map's size")
}
