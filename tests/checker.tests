// The slow checker in rules.tests has to notice a layout that's wrong, or its passes mean nothing.

import contours { Area, Layout, Line, Options, Point }
import ./maps { Job, across, at, level, run, usual }
import ./rules { faults }

test "the checker notices each kind of fault" {
  job = Job {
    lines: [across(1, 0, to: 600), across(2, 20)],
    levels: [level(1)],
    avoid: [],
    options: usual,
  }

  good = run(job)
  expect faults(job, good) == [] and good.labels.size >= 2
  center = good.labels[0].center

  var bad = copy good
  bad.labels[0].center.y += 0.1
  expect faults(job, bad) == ["label 0 is off its line"]
  bad = copy good
  bad.labels[0].center.x += 2.0
  expect faults(job, bad) == ["label 0 touches line 0"]
  bad = copy good
  bad.labels[1].center.x = center.x + 69.0
  bad.lines[0].gaps[1] = good.lines[0].gaps[0].map(point => point + at(69, 0))
  bad.lines[0].pieces[1] = []
  expect faults(job, bad).has("label 1 crowds another repeat")
  bad = copy good
  bad.lines[0].pieces[0][0].x += 1.0
  expect faults(job, bad) == ["line 0 isn't made up by its pieces and gaps"]
  expect faults(job, Layout { ..good, unlabeled: [] }) == ["line 1 is listed wrongly"]
  expect faults(Job { ..job, avoid: [Area { corners: [center] }] }, good)
    == ["label 0 touches an area"]
  expect faults(Job { ..job, options: Options { min_distance: 600.0 } }, good)
    == ["line 0 repeats too soon"]
  expect faults(Job { ..job, lines: [job.lines[0], across(2, 6, to: 600)] }, good)
    .has("label 0 touches line 1")
}

test "the checker notices repeats that are too near round a seam" {
  square: List<Point> = [at(0, 0), at(400, 0), at(400, 400), at(0, 400)]
  job = Job {
    lines: [Line { value: 1, points: square + [at(0, 0.002)] }],
    levels: [level(1)],
    avoid: [],
    options: Options { min_distance: 300.0 },
  }

  var layout = run(job)
  expect faults(job, layout) == []

  points = square + [at(0, 0.001)]
  edit last = layout.lines[0].pieces[layout.labels.size]
  last[last.size - 1] = points[4]
  expect faults(Job { ..job, lines: [Line { value: 1, points }] }, layout)
    == ["line 0 repeats too soon round its seam"]
}

test "the checker notices each kind of fault in a gap" {
  job = Job { lines: [across(1, 0, to: 60)], levels: [level(1)], avoid: [], options: usual }
  good = run(job)
  expect faults(job, good) == []
  expect faults(Job { ..job, options: Options { ..usual, padding: each(0.29, 0.31) } }, good)
    == ["label 0 has the wrong padding"]

  var bad = copy good
  bad.lines[0].gaps[0].insert(1, at(40, 0))
  bad.lines[0].gaps[0].insert(2, at(44, 3.1))
  expect faults(job, bad).has("label 0 is on a bend")
  bad = copy good
  bad.lines[0].pieces[0][0].x = 2.1
  expect faults(job, bad) == ["line 0 is labeled too near its end"]
}

test "the checker notices each kind of fault in a ladder" {
  job = Job {
    lines: [across(1, 0), across(2, 50)],
    levels: [level(1), level(2)],
    avoid: [],
    options: usual,
  }

  good = run(job)
  expect faults(job, good) == [] and good.ladders == [[0, 1]]
  expect faults(job, Layout { ..good, ladders: [[0]] }) == ["ladder 0 is too short"]
  expect faults(job, Layout { ..good, ladders: [[1, 0]] }) == ["ladder 0 doesn't climb"]
  expect faults(job, Layout { ..good, ladders: [[0, 1], [0, 1]] }) == ["a label is in two ladders"]
  expect faults(Job { ..job, options: Options { ..usual, ladder_reach: 4.9 } }, good)
    == ["ladder 0 steps too far"]

  var bad = copy good
  bad.labels[1].angle = 31.0
  expect faults(job, bad).has("ladder 0 turns too far")
}

test "the checker notices each kind of fault in a level label" {
  unsnapped = Job {
    lines: [Line { value: 1, points: [at(0, 0), at(60, 3)] }],
    levels: [level(1)],
    avoid: [],
    options: usual,
  }

  job = Job { ..unsnapped, options: Options { ..usual, snap_angle: 5.0 } }
  good = run(job)
  expect faults(job, good) == []
  expect faults(job, run(unsnapped)) == ["label 0 is nearly level"]
  expect faults(unsnapped, good) == ["label 0 isn't along its line"]
  expect faults(Job { ..job, options: Options { ..usual, snap_angle: 2.8 } }, good)
    == ["label 0 is level on a steep line"]

  var bad = run(unsnapped)
  bad.labels[0].angle = 0.0
  expect faults(job, bad) == ["label 0 has the wrong padding"]
  bad = copy good
  bad.lines[0].gaps[0].insert(1, at(40, 2))
  bad.lines[0].gaps[0].insert(2, at(42, 5.4))
  bad.lines[0].gaps[0].insert(3, at(44, 2.2))
  expect faults(job, bad).has("label 0 is on a bend")
  bad = copy good
  bad.lines[0].gaps[0].insert(1, at(47.99, 2.3995))
  bad.lines[0].gaps[0].insert(2, at(47.99, 12))
  expect faults(job, bad).has("label 0 hides a turn")
}
