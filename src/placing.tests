import ../contours { Options }
import ../tests/maps { across, three_forms, walls }
import ./spots { spot_at }

test "a repeat that grows lets its line spare a full-size label for a bare line" {
  // The full size fits at 30, beside line 1, and at -201, which is between two points that are
  // tried.
  lines = [across(0, 0, from: -300, to: 60), across(1, 9, to: 60)]
  avoid = walls(0, [(-300, -217.6), (-184.4, 13)])
  levels = [three_forms(0, is_major: true), three_forms(1)]
  chart = Chart(lines, levels, avoid, Options { min_distance: 50.0 })
  var board = Board(chart)
  for (distance, form) in [(99.0, 2), (330.0, 0)] {
    expect board.add_ladder([spot_at(chart, 0, distance, form) else panic("it fits")])
  }

  rescue_lines(chart, edit board)
  expect board.largest_form(1) is none
  settle(chart, edit board, [])
  expect board.largest_form(0) == 0 and board.largest_form(1) == 0
}
