// The sizes of repeats, on long waves that run close together in places.

import ../contours { Layout }
import ../tests/crowded_maps { wavy_job }
import ../tests/maps { Job, with_random_snap }
import ../tests/rules { faults, is_repeat }
import ./charts { chart_of, spots_in }
import ./geometry { Rectangle }
import ./placing { arrange }
import ./results { layout_of }
import ./spots { spots_for }

// A layout, and the spot of each of its labels.
data Finished { chart: Chart, layout: Layout, spots: List<Spot> }

fn finish(job: Job) -> Finished {
  chart = chart_of(job)
  board = arrange(chart)
  Finished { layout: layout_of(chart, board), chart, spots: spots_in(board) }
}

// Whether a repeat at `spot` would be far enough from a label, on a line that's open.
fn Finished.is_clear_of(self, spot: Spot, label: Int, is_in_its_ladder: Bool) -> Bool {
  (other, height) = (@spots[label], @chart.form(spot.line, spot.form).height)
  room = Rectangle {
    ..spot.box,
    half_width: spot.box.half_width + 4.0 * height,
    half_height: spot.box.half_height + 2.0 * height,
  }

  between = max(
    other.gap.from.distance - spot.gap.to.distance,
    spot.gap.from.distance - other.gap.to.distance,
  )
  not other.box.touches(if is_in_its_ladder { spot.box } else { room })
    and (other.line != spot.line or between >= @chart.options.min_distance + 0.002)
}

// Returns a repeat that could be larger where it is.
fn Finished.needlessly_small(self) -> Int? {
  for index, small in @spots {
    if not is_repeat(@layout, @layout.labels[index]) { continue }
    ladder = @layout.ladders.filter(rungs => rungs.has(index)).flat_map(rungs => rungs)
    others = List.filled_by(@spots.size, other => other).filter(other => other != index)
    for form in 0..small.form {
      larger = spot_at(@chart, small.line, small.distance, form) else continue
      if others.all(other => @is_clear_of(larger, other, ladder.has(other))) { return index }
    }
  }

  none
}

test "a repeat is smaller only where a larger one won't go" (seed: Int) {
  job = wavy_job(seed)
  finished = finish(job)
  expect faults(job, finished.layout) == [] and finished.needlessly_small() is none
}

test "no repeat could be larger on fixed maps, which do get small repeats" {
  var small_repeats = 0
  for seed in 0..400 {
    job = wavy_job(seed)
    finished = finish(job)
    expect (seed, faults(job, finished.layout), finished.needlessly_small()) == (seed, [], none)
    small_repeats += finished.layout.labels.count(
      label => label.form > 0 and is_repeat(finished.layout, label)
    )
  }

  expect small_repeats > 400
}

// Returns a line that has a stretch of four label heights, all along which a smaller form could be
// added as a repeat.
fn Finished.unfilled(self) -> Int? {
  for line in 0..@chart.paths.size {
    for form in 1..@chart.form_count(line) {
      free = spots_for(@chart, line, form).filter(spot => {
        List.filled_by(@spots.size, label => label).all(label => @is_clear_of(spot, label, false))
      })

      // Spots are a quarter of a height apart.
      height = @chart.form(line, form).height
      for last in 16..free.size {
        if free[last].distance - free[last - 16].distance < 4.01 * height { return line }
      }
    }
  }

  none
}

test "smaller repeats fill the stretches that are left, even by labels that were dropped" {
  for seed in 0..400 {
    expect (seed, finish(wavy_job(seed)).unfilled()) == (seed, none)
  }
}

test "repeats that are set level are as large as they can be too, and fill what's left" {
  for seed in 0..200 {
    waves = wavy_job(seed)
    job = Job { ..waves, options: with_random_snap(waves.options, seed) }
    finished = finish(job)
    expect (seed, faults(job, finished.layout)) == (seed, [])
    expect (seed, finished.needlessly_small(), finished.unfilled()) == (seed, none, none)
  }
}
