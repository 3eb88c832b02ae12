// Who gets a label when there isn't room for all: major levels, major lines, minor lines and
// repeats.

import contours { Label, Layout, Level, Line, Options, Unlabeled, place }
import ./crowded_maps { cramped_job }
import ./maps { Job, across, at, level, one_each, run, usual }
import ./rules { faults }

test "where there's room for one of two labels, the major one gets it" {
  major = each(0, 1)
  levels = [level(0, is_major: major == 0), level(1, is_major: major == 1)]
  layout = place([across(0, 0, to: 60), across(1, 8, to: 60)], levels, [], usual)
  expect layout.unlabeled == [Unlabeled { line: 1 - major, reason: :crowded }]
}

test "a major level's only label goes before a second line of another major level" {
  var lines: List<Line> = [across(0, 0, to: 60), across(1, 8, to: 60)]
  twice = each(0.0, 1.0)
  lines.push(across(twice, 500, to: 60))
  layout = place(lines, [level(0, is_major: true), level(1, is_major: true)], [], usual)
  expect layout.unlabeled.map(each => lines[each.line].value) == [twice]
}

test "a repeat gives way to a line's only label, even a minor one" {
  from = F64(each(0..20)) * 10.0
  lines = [across(0, 0, to: 600), across(1, 8, from, from + 57.0)]
  layout = place(lines, [level(0, is_major: true), level(1)], [], Options { min_distance: 0.0 })
  expect layout.unlabeled.is_empty() and layout.lines[0].gaps.size >= 4
}

test "a major level doesn't go without so that another can keep two lines' labels" {
  // The leaning line comes last. Both neighbors are in its way, and the short one can't move.
  lines = [
    across(0, -7.5, from: 10, to: 50),
    Line { value: 1, points: [at(0, -0.1), at(60, 0.1)], uphill: :right },
    across(0, 7.5, from: -70, to: 130),
  ]

  levels = [Level { ..level(0, is_major: true), height: 3.0 }, level(1, is_major: true)]
  layout = place(lines, levels, [], Options { ..one_each, ladder_reach: 0.0 })
  expect layout.unlabeled == [Unlabeled { line: 0, reason: :crowded }]
}

test "a major level gives up one line's label for another level, but not its last" {
  // The leaning lines come last, and each has one of level 0's labels in its way.
  lines = [
    across(0, 0, to: 60),
    across(0, 500, to: 60),
    Line { value: 1, points: [at(0, 7.9), at(60, 8.1)] },
    Line { value: 2, points: [at(0, 507.9), at(60, 508.1)] },
  ].map(line => Line { ..line, uphill: :left })

  levels = List.filled_by(3, value => level(F64(value), is_major: true))
  layout = place(lines, levels, [], usual)
  expect layout.labels.count(label => label.value == 0.0) == 1 and layout.labels.size == 2
}

test "a major line chooses its spot before a long ladder of minor labels does" {
  // The slope turns at the major line, so it isn't a rung of that ladder.
  minors = List.filled_by(6, row => across(F64(row), 20.0 * F64(row + 1), from: 170, to: 230))
  lines = minors.map(line => Line { ..line, uphill: :right }) + [across(9, 0, to: 400)]
  levels = minors.map(line => level(line.value)) + [level(9, is_major: true)]
  layout = place(lines, levels, [], one_each)
  expect layout.unlabeled.is_empty() and layout.labels[6].center == at(200, 0)
}

// A cramped job's lines all have room at their middles, so only other labels can keep one off.
// Returns the labels that are in the way there.
fn rivals_of(job: Job, layout: Layout, line: Int) -> List<Label> {
  middle = (job.lines[line].points[0] + job.lines[line].points[1]) / 2
  layout.labels.filter(label => {
    (label.center.x - middle.x).abs() < 33.01 and (label.center.y - middle.y).abs() < 13.01
  })
}

test "a line goes without only for labels that matter at least as much" {
  var crowded = 0
  for seed in 0..2000 {
    job = cramped_job(seed)
    layout = run(job)
    expect faults(job, layout) == []
    for bare in layout.unlabeled {
      crowded += 1
      value = job.lines[bare.line].value
      is_major = job.levels.any(each => each.value == value and each.is_major)
      is_level_bare = layout.labels.all(label => label.value != value)
      rivals = rivals_of(job, layout, bare.line)
      others = layout.labels.filter(label => not rivals.has(label))
      expect bare.reason == :crowded
      expect rivals.any(rival => {
        others.all(other => other.line != rival.line)
          and (not is_major or job.levels[rival.level].is_major)
          and (not (is_major and is_level_bare) or others.all(other => other.value != rival.value))
      })
    }
  }

  expect crowded > 1000
}
