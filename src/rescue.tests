// Rescues from boards that are set up by hand or at random, and not by ladders.

import random
import ../contours { Area, Level, Line, Options }
import ../tests/crowded_maps { crowded_job_with_forms, windowed_job }
import ../tests/maps { across, level, three_forms, walls }
import ./charts { chart_of, spots_in }
import ./slow_searches { most_missed }
import ./spots { spot_at }

test "a rescue costs only what matters less than it gains, wherever the labels were" {
  set_time_limit(120s)
  var rescues = 0
  for seed in 0..1500 {
    job = if seed % 3 == 0 { windowed_job(seed) } else { crowded_job_with_forms(seed) }
    chart = chart_of(job)
    var board = Board(chart), rng = random.new(seed)
    spots = List.filled_by(job.lines.size, line => spots_on(chart, line)).flat_map(each => each)
    for spot in rng.sample(spots, min(spots.size, 30)) { _ = board.add_ladder([spot]) }

    for line in 0..job.lines.size {
      need = need_of(chart, board, line) else continue
      before = spots_in(board)
      if not rescue(chart, edit board, line, need) { continue }
      after = spots_in(board)
      gain = most_missed(job, after.filter(spot => spot.line == line), before)
      expect (seed, most_missed(job, before, after) > gain) == (seed, true)
      rescues += 1
    }
  }

  expect rescues > 1500
}

// Starts with labels that each have a line, an x and a form. Returns each line's forms once the
// lines have been rescued.
fn rescued(
  lines: [Line],
  levels: [Level],
  avoid: [Area],
  labels: [(Int, F64, Int)],
) -> List<List<Int>> {
  chart = Chart(lines, levels, avoid, Options { min_distance: 50.0 })
  var board = Board(chart)
  for (line, x, form) in labels {
    spot = spot_at(chart, line, x - lines[line].points[0].x, form) else panic("it fits")
    expect board.add_ladder([spot])
  }

  rescue_lines(chart, edit board)
  List.filled_by(
    lines.size,
    line => spots_in(board).filter(spot => spot.line == line).map(spot => spot.form),
  )
}

test "a bare line takes the place of two repeats before it makes a label shrink" {
  // Line 0 has room at 50, between the repeats, and at 150, beside line 3's only label.
  lines = [
    across(0, 0, to: 260),
    across(1, 9, from: -300, to: 80),
    across(1, -9, from: -300, to: 80),
    across(1, 10.5, from: 120, to: 180),
  ]
  levels = [Level { ..three_forms(0), smaller_forms: [] }, three_forms(1)]
  avoid = walls(0, [(0, 33), (67, 133), (167, 260)])
  labels: List<(Int, F64, Int)> = [(1, -200, 0), (1, 50, 0), (2, -200, 0), (2, 50, 0), (3, 150, 0)]
  expect rescued(lines, levels, avoid, labels) == [[0], [0], [0], [0]]
}

test "with no smaller forms on the map, moving one label costs no more than dropping two repeats" {
  // Line 0 has room at 50, between the repeats, and at 150, beside line 3's label, which can move.
  // The two cost the same, so the one that's nearer the line's middle is taken.
  lines = [
    across(0, 0, to: 340),
    across(1, 9, from: -300, to: 80),
    across(1, -9, from: -300, to: 80),
    across(1, 10.5, from: 120, to: 400),
  ]
  avoid = walls(0, [(0, 33), (67, 133), (167, 340)])
  labels: List<(Int, F64, Int)> = [(1, -200, 0), (1, 50, 0), (2, -200, 0), (2, 50, 0), (3, 150, 0)]
  expect rescued(lines, [level(0), level(1)], avoid, labels) == [[0], [0, 0], [0, 0], [0]]
  expect rescued(lines, [level(0), three_forms(1)], avoid, labels) == [[0], [0], [0], [0]]
}

test "a major line's largest label may move onto its own small repeat, for a minor line's sake" {
  lines = [across(0, 0, from: -300, to: 60), across(1, 9, to: 60)]
  levels = [three_forms(0, is_major: true), three_forms(1)]
  avoid = walls(0, [(-300, -217), (-183, 13)])
  expect rescued(lines, levels, avoid, [(0, -200, 2), (0, 30, 0)]) == [[0], [0]]
}
