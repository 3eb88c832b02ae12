// Which way labels face on random ground, compared with the way that the ground really slopes.

import contours { Label, Layout, Level, Line, Options, Side, place }
import math { tau }
import random { Rng }
import ../demo/terrain { Terrain }
import ./maps { across, at, heading, level, one_each, three_forms, turned }

// Smooth ground from about -6 to 6 high.
fn random_ground(edit rng: Rng) -> Terrain {
  (columns, rows) = (rng.between(15, 45), rng.between(15, 45))
  waves = List.filled_by(4, _ => (at(rng.normal(), rng.normal()) * 0.08, tau * rng.float()))
  heights = List.filled_by(columns * rows, index => {
    corner = at(F64(index % columns), F64(index / columns))
    waves.sum(((way, phase)) => 1.5 * (way.dot(corner) + phase).sin())
  })

  Terrain { columns, rows, cell_size: 12.0, heights }
}

// The same ground in a pit so deep that every line is closed along the edge, as for filling.
fn in_a_pit(ground: Terrain) -> Terrain {
  (columns, rows) = (ground.columns + 2, ground.rows + 2)
  var heights = List.filled(columns * rows, -1e30)
  for index, height in ground.heights {
    heights[(index / ground.columns + 1) * columns + index % ground.columns + 1] = height
  }

  Terrain { ..ground, columns, rows, heights }
}

// Lines in any order and direction, and the side of each where the ground is higher.
data Traced { lines: List<Line>, high_sides: List<Side> }

fn traced(ground: Terrain, edit rng: Rng) -> Traced {
  var lines = List.filled_by(13, step => ground.trace(F64(step - 6))).flat_map(each => each)
  rng.shuffle(edit lines)

  // The tracer keeps the high ground on its left.
  high_sides = lines.map(_ => if rng.chance(0.5) { Side.left } else { :right })
  for index, edit line in lines {
    if high_sides[index] == :right { line.points.reverse() }
  }

  Traced { lines, high_sides }
}

// Every label whose line has an uphill side is turned to face it.
fn laid_out(lines: [Line]) -> Layout {
  levels = List.filled_by(13, step => level(F64(step - 6)))
  place(lines, levels, [], Options { ..one_each, max_tilt: 180.0 })
}

// The side of its line that the top of a line's only label is toward.
fn top_side(layout: Layout, label: Label) -> Side {
  gap = layout.lines[label.line].gaps[0]
  reading = at(label.angle.to_radians().cos(), label.angle.to_radians().sin())
  if reading.dot(gap[gap.size - 1] - gap[0]) > 0.0 { :left } else { :right }
}

// The lines whose label says that it faces uphill, and doesn't face the side that's listed.
fn misleading(layout: Layout, high_sides: [Side]) -> List<Int> {
  layout.labels
    .filter(label => label.faces_uphill and top_side(layout, label) != high_sides[label.line])
    .map(label => label.line)
}

fn random_map(seed: Int, is_closed: Bool) -> Traced {
  var rng = random.new(seed)
  ground = random_ground(edit rng)
  traced(if is_closed { in_a_pit(ground) } else { ground }, edit rng)
}

test "on smooth ground, a label that says it faces uphill does" (seed: Int) {
  map = random_map(seed, is_closed: each(false, true))
  expect misleading(laid_out(map.lines), map.high_sides) == []
}

test "on fixed smooth ground, open or closed, nearly all labels say they face uphill, and do" {
  is_closed = each(false, true)
  var labels = List<Label>()
  for seed in 0..100 {
    map = random_map(seed, is_closed)
    layout = laid_out(map.lines)
    expect (seed, misleading(layout, map.high_sides)) == (seed, [])
    labels.append(layout.labels)
  }

  expect labels.size > 400 and labels.count(label => not label.faces_uphill) <= labels.size / 100
}

test "a side that's given is believed, whatever the ground does" (seed: Int) {
  map = random_map(seed, is_closed: each(false, true))
  var rng = random.new(seed)
  given = map.lines.map(_ => if rng.chance(0.5) { rng.choice(Side.all) } else { none })
  layout =
    laid_out(List.filled_by(given.size, line => Line { ..map.lines[line], uphill: given[line] }))
  for label in layout.labels {
    if given[label.line] is some(side) {
      expect label.faces_uphill and top_side(layout, label) == side
    }
  }
}

// A line 1,600 long with dashes scattered on both sides of it, each in view of one of its 16
// points. Returns them, and how far the ground at larger y is ahead, by the rule in README.md.
fn among_dashes(height: F64, edit rng: Rng) -> (List<Line>, F64) {
  var lines: List<Line> = [across(1, 0, to: 1600)], lead = 0.0
  share_seen = rng.float().powi(2)
  distances = rng.sample([2.0, 4.0, 5.0, 8.0, 16.0, 500.0], rng.between(1, 4))
  for middle in 50..1600 by 100 {
    for way in [1.0, -1.0] {
      if not rng.chance(share_seen) { continue }
      heights = distances[rng.below(distances.size)]
      dash = across(F64(rng.below(3)), way * heights * height, F64(middle - 5), F64(middle + 5))

      // A dash of the line's own value has the ground between them as its uphill side.
      lines.push(Line { ..dash, uphill: if way > 0.0 { :left } else { :right } })
      weight = if heights <= 4.0 { 1.0 } else { 16.0 / (heights * heights) }
      lead += weight * if dash.value == 0.0 { -way } else { way }
    }
  }

  (lines, lead)
}

test "each sighting counts by its distance, and a line whose sides balance has no uphill side" {
  var balanced = 0
  for seed in 0..300 {
    var rng = random.new(seed)
    (height, turn) = (10.0 + 10.0 * rng.float(), tau * rng.float())
    (lines, lead) = among_dashes(height, edit rng)
    layout = place(turned(lines, heading(turn)), [Level { ..three_forms(1), height }], [], Options {
      ..one_each,
      max_tilt: 180.0,
    })

    label = layout.labels[0]
    found = if label.faces_uphill { some(top_side(layout, label)) } else { none }
    expected: Side? = if lead > 1e-9 { :right } else if lead < -1e-9 { :left } else { none }
    expect (seed, found) == (seed, expected)
    if expected is none and lines.size > 1 { balanced += 1 }
  }

  expect balanced > 3
}
