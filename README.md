# contours
Sets height labels into gaps cut in contour lines. It finds straight stretches with room on both sides, favors the major levels, lines labels up in ladders that climb the slope, and faces them uphill where that reads well. You trace the lines, measure the text and do the drawing.

## Using it
Add the package with `stet add PATH/TO/THIS/FOLDER local/contours`, and then:

```stet
import local/contours { Area, Level, Line, Options, Point }

fn row(value: F64, y: F64) -> Line { Line { value, points: [Point { x: 0, y }, Point { x: 200, y }] } }

fn main() {
  lines = [row(100, 80), row(120, 60), row(140, 40), row(160, 20)]
  levels = [
    Level { value: 100, width: 24, height: 10, is_major: true },
    Level { value: 120, width: 20, height: 8 },
    Level { value: 140, width: 20, height: 8 },
  ]

  legend = Area.rectangle(Point { x: 0, y: 0 }, Point { x: 50, y: 90 })
  layout = contours.place(lines, levels, [legend], Options { min_distance: 150 })

  for label in layout.labels {
    Console.print("{label.value} at {label.center.x}, {label.center.y}, turned {label.angle}")
  }

  Console.print("line 0 is drawn in {layout.lines[0].pieces.size} pieces")
  for each in layout.unlabeled { Console.print("line {each.line} has no label: {each.reason}") }
}
```
```text
100 at 100, 80, turned 0
120 at 100, 60, turned 0
140 at 100, 40, turned 0
line 0 is drawn in 2 pieces
line 3 has no label: no_level
```

Give everything in the units that you draw in. A `Level` is the measured label for the lines with exactly its value, so leave out the levels that you don't want numbered. You mark the major levels with `is_major`. The package doesn't count off every fifth one, since it can't know the map's interval or datum. An `Area` is any polygon.

**All the lines have to be of one quantity,** with a level or without, since each one's value says which way the ground slopes. To keep labels off a line of another kind, such as an isotherm among isobars or a coast, give it as an area that goes out along its points and back again:

```stet
isotherm = Area { corners: points + points.reversed() }
```

That covers only the line, however many points it has. Without the way back, the area would also cover the inside of each bend.

A line is closed if its last point equals its first exactly. If the two differ, but are no further apart than a millionth of the line's length, its ends meet, and repeats keep `min_distance` across the seam too. In every other way that line is open: its pieces run from its first point to its last, no point is added or moved, and no gap crosses the seam.

| `place` returns | |
|-|-|
| `labels` | Draw each text in its `form`, centered on `center`, and turned by `angle` degrees from the x axis toward the y axis. |
| `lines` | For each line, the `pieces` to draw and the `gaps` that were cut out. |
| `ladders` | The labels that were lined up, two or more to a ladder, from low to high. Neighbors are within `ladder_reach` and 30 degrees of each other. |
| `unlabeled` | Each line with no label, and why: `no_level`, `no_room` or `crowded`. |

| Option | Default | |
|-|-|-|
| `min_distance` | required | The least length of line between two labels on it. Infinity gives each line at most one. |
| `frame` | none | A rectangle that labels stay inside. |
| `y_axis` | `:down` | Use `:up` for PDF or map coordinates. |
| `max_tilt` | 100 | Degrees that a label may turn to face uphill. 90 is never upside down, and 180 is always uphill. |
| `snap_angle` | 0 | A label that would be turned no more than this many degrees from horizontal is set exactly level. Up to 10. |
| `clearance` | 0.15 | The empty margin round a label. Raise it for thick lines. |
| `padding` | 0.3 | How far a gap reaches past each end of its label. |
| `max_bend` | 0.3 | How far the line under a label may stray from straight, up to 0.5. |
| `ladder_reach` | 10 | The longest step in a ladder, from center to center, by the taller of the two labels. 0 turns ladders off. |

The last four are multiples of the label's height, in the form that it has. `place` fails with an `InputError` for a number that's out of range, two levels with one value, a form that's wider or taller than the one before it, or a form under a billionth of the map's size. contours.stet describes every field.

### Which side is uphill
If you set a line's `uphill`, it's always believed. Otherwise the line looks out to both sides at its neighbors. Each sighting counts fully within four heights of the line's full-size label, and beyond that by the inverse square of its distance: a quarter at eight heights. If the two sides balance, the line has no uphill side, and its labels are just upright.

**Across blank ground, the side can still be wrong.** Where a patch has no data, a line may see one that isn't really its neighbor. Giving `uphill` makes sure.

Lines may be left open at the map's edge, or closed along it. Where lines of different values run together, within a thousandth of a label's height, that stretch says nothing about the slope.

### Level labels
Text that's turned only a little looks jagged on a screen. With `snap_angle: 5`, a label that would be turned by 5 degrees or less, either way, gets an angle of exactly 0. It's still centered on its line, and still says whether it faces uphill. No other label is straightened, even one that's nearly vertical or upside down.

The bend is still judged along the line, but the gap and the clearance go by the label as it's drawn. A level label needs a little more room on a sloping line, so where lines are close it may move, take a smaller form, or have no room. It's never turned to make it fit.

### Smaller forms
Steep or rough ground has little room for numbers. So a level may list smaller forms, such as smaller type, or "24" for 1024, and the package uses them only where they're needed.

```stet
import local/contours { Form, Level, Line, Options, Point }

fn row(y: F64, length: F64) -> Line {
  Line { value: 1024, points: [Point { x: 0, y }, Point { x: length, y }] }
}

fn main() {
  texts = ["1024", "1024 in small type", "24"]
  level = Level {
    value: 1024,
    width: 30,
    height: 10,
    smaller_forms: [Form { width: 24, height: 8 }, Form { width: 12, height: 8 }],
  }

  lines = [row(0, 60), row(200, 50), row(400, 40)]
  for label in contours.place(lines, [level], [], Options { min_distance: 150 }).labels {
    Console.print("line {label.line}: {texts[label.form]}")
  }
}
```
```text
line 0: 1024
line 1: 1024 in small type
line 2: 24
```

The full size is form 0, and the listed ones are 1, 2 and so on. Each may be no wider and no taller than the one before, or the call fails with `bad_level`. `level.form(label.form)` gives a label's size. Its clearance, gap, bend and ladder reach all go by that size, and one line or ladder may have several forms.

When labels compete, this is what matters, from most to least:
1. a major level's only label
2. a major line's only label
3. the size of a major line's largest label
4. a minor line's only label
5. the size of a minor line's largest label
6. repeats, which are labels that a line can lose and still keep one as large.

A label moves aside to make room for another if it can. It may then take the place of labels that matter less than the one that it makes room for, and their lines get new ones if they have room. A label may also shrink to let a bare line have one, but a major line never shrinks for a minor one. Smaller repeats fill the stretches where larger ones won't go. A line has `no_room` only if no form fits at any point that's tried on it. NOTES.md has the exact rules.

### Tight fits
A line is tried at points a quarter of a form's height apart. Where a major level has no room at any of those, in any form on any of its lines, its lines are tried at points a twentieth of the height apart. Priorities and the reasons in `unlabeled` then go by those points. **A tighter fit can still be missed,** and is listed as `no_room`.

### The demo, and speed
demo/main.stet traces some hills and draws them, with three sizes of type and a `snap_angle` of 5:

    stet build demo/main.stet -o tmp/demo && tmp/demo > tmp/map.svg

The work grows with the number of points, and with the lines' length in label heights, for each form. In bench/main.stet, a map of 8,000 by 8,000 pixels with 1.2 million points gets 9,000 labels in about 6 seconds. With two smaller forms it takes about twice as long, and steep ground takes three times as long. The lines of a major level that needs the closer points are tried at five times as many.

## What's proved
These are claims on `place` itself, in contours.stet. They cover every call that returns or fails, and don't rule out a panic. None says that a line gets a label or that a ladder is found: those are only tested.

| Proved | Only tested |
|-|-|
| A number that's out of range, two levels with one value, or a form that's wider or taller than the one before, is refused. Other input is accepted, unless a form is under a billionth of the map's size. | That so small a form is always refused, and which error is given. |
| Every line either has a label or is listed as unlabeled, and never both. Its reason is `no_level` just when no level has its value. | The choice between `no_room` and `crowded`. |
| A label has its line's value, names the level with that value and one of that level's forms, and is centered on that line. | Which form it gets. |
| A line has as many gaps as labels. | That each label sits in its gap, and that the gap is long enough for it. |
| A line's pieces and gaps join end to end, and pass through each of its points once, in order. Every cut is on the line. This holds for closed lines too. | That the pieces and gaps add up to the line's length when you measure them. |
| Any two gaps in a line are at least `min_distance` apart along it, both ways round a line that's closed or whose ends meet. This goes by the package's running total of the segments' lengths. | That the piece between them is no shorter when you measure it. |
| No label turns further than `max_tilt`, and none turns past 90 degrees unless it's marked `faces_uphill`. | That a label with that mark really faces uphill, even where you give the line's `uphill`. |
| With a `snap_angle` above 0, every label is either exactly level or turned by more than `snap_angle`. | That a label is set level only where its line slopes that little, and otherwise reads along its line. That a `snap_angle` of 0 changes nothing. |
| Every ladder lists two or more labels. Neighbors in it are within `ladder_reach` and 30 degrees of each other, as the package measures them. | That it measures them correctly, that a ladder goes from low to high, and that no label is listed twice. |

"On a line" means as nearly as floats allow. The claims share the code that looks up a line's points and distances, and that lookup is only tested across a closed line's seam.

A ladder is split where two neighbors turn out too far apart or too differently turned. It's also proved, in src/ladders.stet, that it's split nowhere else.

## What's checked at run time
The proofs rely on a few facts that are checked on every call, which would panic if one were false: a center or a cut lies between the two ends of its segment, a line's cuts are in order, and a line's heading is within 180 degrees.

## What's only tested
**That a label touches no line, label or area isn't proved.** A slow checker with its own geometry (tests/rules.tests) looks for that in the layouts of thousands of random maps, with and without smaller forms and level labels, and of traced hills. It also checks that each label stays in the frame and reads along its line, or is level just where it should be, that its gap has the right padding and bend and leaves a stub of line, and that repeats keep their distance, also on rings that don't quite close. It checks the room between repeats that can't have been in one ladder. It measures each ladder's steps and turns, and checks that ladders go from low to high and share no label.

**The priority of major levels isn't proved.** On thousands of crowded maps, with curved lines and labels of many sizes, src/rescue.tests tries every spot of every unlabeled line. It checks that none could be had by dropping lesser labels, or by moving one label aside, even onto lesser labels, and that making room never costs a label that matters as much. For a major level with no label, it tries every arrangement, and checks that none has room for it as well as the other major levels. The package's own search has a limit (rule 6 in NOTES.md), so a very tangled map could still leave one out. tests/majors.tests checks that it goes as far as that limit.

**The choice of forms isn't proved.** Those checks of priority also run on crowded maps with smaller forms. There and on long wavy lines, src/rescue.tests tries every spot of every larger form, and checks that no line can have a larger one than it got. src/repeats.tests checks that no repeat could be larger where it is, and that no long stretch with room for a small repeat is left bare. All of these also run with labels set level.

**Which side is uphill isn't proved.** tests/slopes.tests compares it with the real slope on random smooth ground, with the lines open and closed, and in any order. It also checks what each sighting counts for, and that a side that you give is believed.

Other tests cover where ladders go, each option, how closely a line is searched, and how the time grows with the map.
