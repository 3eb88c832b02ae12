# contours
Sets height labels into gaps cut in contour lines. It finds straight stretches with room on both sides, favors the major levels, lines labels up in ladders that climb the slope, and faces them uphill where that reads well. You trace the lines, measure the text and do the drawing.

## Using it
Add the package with `stet add PATH/TO/THIS/FOLDER local/contours`, and then:

```stet
import local/contours { Area, Level, Line, Options, Point }

fn row(value: F64, y: F64) -> Line { Line { value, points: [Point { x: 0, y }, Point { x: 200, y }] } }

fn main() {
  lines = [row(100, 80), row(120, 60), row(140, 40), row(160, 20)]
  levels = [
    Level { value: 100, width: 24, height: 10, is_major: true },
    Level { value: 120, width: 20, height: 8 },
    Level { value: 140, width: 20, height: 8 },
  ]

  legend = Area.rectangle(Point { x: 0, y: 0 }, Point { x: 50, y: 90 })
  layout = contours.place(lines, levels, [legend], Options { min_distance: 150 })

  for label in layout.labels {
    Console.print("{label.value} at {label.center.x}, {label.center.y}, turned {label.angle}")
  }

  Console.print("line 0 is drawn in {layout.lines[0].pieces.size} pieces")
  for each in layout.unlabeled { Console.print("line {each.line} has no label: {each.reason}") }
}
```
```text
100 at 100, 80, turned 0
120 at 100, 60, turned 0
140 at 100, 40, turned 0
line 0 is drawn in 2 pieces
line 3 has no label: no_level
```

Give everything in the units that you draw in. A line is closed if its last point equals its first. A `Level` is the measured label for the lines with exactly its value, so leave out the levels that you don't want numbered. An `Area` is any polygon.

| `place` returns | |
|-|-|
| `labels` | Draw each text centered on `center`, and turned by `angle` degrees from the x axis toward the y axis. |
| `lines` | For each line, the `pieces` to draw and the `gaps` that were cut out. |
| `ladders` | The labels that were lined up, two or more to a ladder, from low to high. Neighbors are within `ladder_reach` and 30 degrees of each other. |
| `unlabeled` | Each line with no label, and why: `no_level`, `no_room` or `crowded`. |

| Option | Default | |
|-|-|-|
| `min_distance` | required | The least length of line between two labels on it. Infinity gives each line at most one. |
| `frame` | none | A rectangle that labels stay inside. |
| `y_axis` | `:down` | Use `:up` for PDF or map coordinates. |
| `max_tilt` | 100 | Degrees that a label may turn to face uphill. 90 is never upside down, and 180 is always uphill. |
| `clearance` | 0.15 | The empty margin round a label. Raise it for thick lines. |
| `padding` | 0.3 | How far a gap reaches past each end of its label. |
| `max_bend` | 0.3 | How far the line under a label may stray from straight, up to 0.5. |
| `ladder_reach` | 10 | The longest step in a ladder, from center to center, by the taller of the two labels. 0 turns ladders off. |

The last four are multiples of the label's height. Uphill is worked out from the neighboring lines, unless you set a line's `uphill`. `place` fails with an `InputError` for a number that's out of range, two levels with one value, or a label under a billionth of the map's size. contours.stet describes every field.

demo/main.stet traces some hills and draws them:

    stet build demo/main.stet -o tmp/demo && tmp/demo > tmp/map.svg

The work grows with the number of points, and with the lines' length in label heights. In bench/main.stet, a map of 8,000 by 8,000 pixels with 1.2 million points gets 9,000 labels in about 6 seconds.

## What's proved
- Every line either has a label or is listed as unlabeled, and never both.
- Any two gaps that are accepted for a line are the minimum distance apart, both ways round a closed line. Measuring where along the line a gap lies is only tested.
- Splitting a list of points at its cuts gives stretches that meet at those cuts, and that pass through each point once, in order. Finding the cuts, opening a ring at the first one, and sorting the stretches into pieces and gaps are only tested.
- Given the angle of its line, a label reads along it one way or the other, turns no more than `max_tilt`, and is upright unless it's marked as facing uphill. Finding that angle and the uphill side is only tested.
- Every ladder that's returned has two or more labels, and every two neighbors in it pass the check of their step and their turn. Splitting a ladder never parts neighbors that pass it. That check's arithmetic, and finding the ladders, are only tested.

## What's only tested
A slow checker with its own geometry (tests/rules.tests) looks at the layouts of thousands of random maps, and of traced hills. It checks that each label sits on a line of its own value and touches no line, label or area, that it stays in the frame, that repeats keep their distance, and that pieces and gaps make up each line. It measures each ladder's steps and turns, and checks that ladders go from low to high and share no label. Other tests cover where ladders go, the priority of major levels, and facing uphill.
