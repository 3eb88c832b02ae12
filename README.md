# contours
This Stet package puts the numbers on the contour lines of a terrain map or a weather chart. You give it the lines, the size of each number and any areas to avoid. It tells you where to draw each label and at what angle, and it returns the lines with a gap cut under every label.

It looks for straight stretches with room on both sides, and favors the major levels. It lines labels up across neighboring contours, in ladders that climb the slope, and faces them uphill where that reads well. You trace the lines, measure the text and do the drawing.

## A first map
Make a program, and add the package to it:

    stet new mymap tool empty
    cd mymap
    stet add PATH/TO/THIS/FOLDER local/contours

Put this in its src/main.stet. It labels four lines, and keeps the labels off a legend.

```stet
import local/contours { Area, Level, Line, Options, Point }

fn row(value: F64, y: F64) -> Line { Line { value, points: [Point { x: 0, y }, Point { x: 200, y }] } }

fn main() {
  lines = [row(100, 80), row(120, 60), row(140, 40), row(160, 20)]
  levels = [
    Level { value: 100, width: 24, height: 10, is_major: true },
    Level { value: 120, width: 20, height: 8 },
    Level { value: 140, width: 20, height: 8 },
  ]

  legend = Area.rectangle(Point { x: 0, y: 0 }, Point { x: 50, y: 90 })
  layout = contours.place(lines, levels, [legend], Options { min_distance: 150 })

  for label in layout.labels {
    Console.print("{label.value} at {label.center.x}, {label.center.y}, turned {label.angle}")
  }

  Console.print("line 0 is drawn in {layout.lines[0].pieces.size} pieces")
  for each in layout.unlabeled { Console.print("line {each.line} has no label: {each.reason}") }
}
```

Then `stet run` prints:

```text
100 at 100, 80, turned 0
120 at 100, 60, turned 0
140 at 100, 40, turned 0
line 0 is drawn in 2 pieces
line 3 has no label: no_level
```

For a whole map, see demo/main.stet, which traces some hills and draws them. Run this in the package's folder, and open tmp/map.svg:

    stet build demo/main.stet -o tmp/demo && tmp/demo > tmp/map.svg

## Calling `place`
`place(lines, levels, avoid, options)` does the whole job. Give everything in the units that you draw in. contours.stet describes every field.
- A `Line` is a contour, with its value and its points.
- A `Level` is the measured label for the lines with exactly its value, so 0.3 doesn't match 0.1 + 0.2. Leave out the levels that you don't want numbered. You mark the major ones with `is_major`, since the package can't know the map's interval or datum.
- An `Area` is any polygon that labels have to keep out of.

It returns a `Layout`, which has four lists.

| List | What it holds |
|-|-|
| `labels` | Draw each text in its `form`, centered on `center`, and turned by `angle` degrees from the x axis toward the y axis. |
| `lines` | Each line has the `pieces` to draw, and the `gaps` that were cut out. |
| `ladders` | Each ladder lists two or more labels that were lined up, from low to high. Neighbors are within `ladder_reach` and 30 degrees of each other. |
| `unlabeled` | Each line with no label is listed with a reason. It's `no_level` if no level has its value, `no_room` if no form fits at any point that's tried on it, and `crowded` if other labels are in the way. |

You have to give `min_distance`, and the other options have defaults. The last four are multiples of the label's height, in the form that it has.

| Option | Default | What it does |
|-|-|-|
| `min_distance` | | At least this much line is left between two labels on it. Infinity gives each line at most one. |
| `frame` | none | Labels stay inside this rectangle. |
| `y_axis` | `:down` | This is the way that y grows. Use `:up` for PDF or map coordinates. |
| `max_tilt` | 100 | A label may turn this many degrees from horizontal to face uphill. It can be from 90 to 180. At 90 a label is never upside down, and at 180 it always faces its line's uphill side, if there is one. |
| `snap_angle` | 0 | A label that would be turned no more than this many degrees from horizontal is set exactly level. It can be up to 10. |
| `clearance` | 0.15 | This margin is kept empty round a label. Raise it for thick lines. |
| `padding` | 0.3 | A gap reaches this far past each end of its label. |
| `max_bend` | 0.3 | The line under a label may stray this far from straight. It can be up to 0.5. |
| `ladder_reach` | 10 | This is the longest step in a ladder, from center to center, by the taller of the two labels. 0 turns ladders off. |

`place` fails with an `InputError` for a number that's out of range, two levels with one value, a form that's wider or taller than the one before it, or a form under a billionth of the map's size.

## What to watch for
**All the lines have to be of one quantity,** with a level or without, since each one's value says which way the ground slopes. To keep labels off a line of another kind, such as an isotherm among isobars or a coast, give it as an area that goes out along its points and back again:

```stet
isotherm = Area { corners: points + points.reversed() }
```

That covers only the line, however many points it has. Without the way back, the area would also cover the inside of each bend.

**Across blank ground, the uphill side can be wrong.** Where a patch has no data, a line may see one that isn't really its neighbor. Giving the line's `uphill` makes sure.

**A tight fit can be missed,** and is listed as `no_room`. A line is tried at points a quarter of a form's height apart. Where a major level has no room at any of those, in any form on any of its lines, all its lines are tried at points a twentieth of the height apart instead. Priorities and the reasons in `unlabeled` go by the points that are tried.

**A line with fine wiggles can have no room.** Where it winds for more than twice the straight distance under a label, the label can't go there, even within `max_bend`.

**A line that's given twice gets no label,** since each copy is in the other's way.

**The order of the lines can decide which of them gets a label,** where they compete for room.

**A small `frame` doesn't save the work outside it.** To label a small part of a large map quickly, pass only the lines near that part.

## Finer points
NOTES.md has the exact rules.

### When labels compete
Where there isn't room for every label, this is what matters, from most to least:
1. a major level's only label
2. a major line's only label
3. the size of a major line's largest label
4. a minor line's only label
5. the size of a minor line's largest label
6. repeats, which are labels that a line can lose and still keep one as large.

A label moves aside to make room for another if it can. It may then take the place of labels that matter less than the one that it makes room for, and their lines get new ones if they have room. A label may also shrink to let a bare line have one, but a major line never shrinks for a minor one.

### Smaller forms
Steep or rough ground has little room for numbers. So a level may list smaller forms, such as smaller type, or "24" for 1024, and the package uses them only where they're needed.

```stet
import local/contours { Form, Level, Line, Options, Point }

fn row(y: F64, length: F64) -> Line {
  Line { value: 1024, points: [Point { x: 0, y }, Point { x: length, y }] }
}

fn main() {
  texts = ["1024", "1024 in small type", "24"]
  level = Level {
    value: 1024,
    width: 30,
    height: 10,
    smaller_forms: [Form { width: 24, height: 8 }, Form { width: 12, height: 8 }],
  }

  lines = [row(0, 60), row(200, 50), row(400, 40)]
  for label in contours.place(lines, [level], [], Options { min_distance: 150 }).labels {
    Console.print("line {label.line}: {texts[label.form]}")
  }
}
```
```text
line 0: 1024
line 1: 1024 in small type
line 2: 24
```

The full size is form 0, and the listed ones are 1, 2 and so on. Each may be no wider and no taller than the one before, or the call fails with `bad_level`. `level.form(label.form)` gives a label's size. Its clearance, gap, bend and ladder reach all go by that size, and one line or ladder may have several forms. Smaller repeats fill the stretches where larger ones won't go.

### Which side is uphill
If you set a line's `uphill`, it's always believed. Otherwise the line looks out to both sides at its neighbors. Each sighting counts fully within four heights of the line's full-size label, and beyond that by the inverse square of its distance, so it counts a quarter at eight heights. If the two sides balance, the line has no uphill side, and its labels are just upright.

Lines may be left open at the map's edge, or closed along it. Where lines of different values run together, that stretch says nothing about the slope.

### Level labels
Text that's turned only a little looks jagged on a screen. With `snap_angle: 5`, a label that would be turned by 5 degrees or less, either way, gets an angle of exactly 0. It's still centered on its line, and still says whether it faces uphill. No other label is straightened, even one that's nearly vertical or upside down.

The bend is still judged along the line, but the gap and the clearance go by the label as it's drawn. A level label needs a little more room on a sloping line, so where lines are close it may move, take a smaller form, or have no room. It's never turned to make it fit.

### Closed lines and seams
A line is closed if its last point equals its first exactly. If the two differ, but are no further apart than a millionth of the line's length, its ends meet, and repeats keep `min_distance` across the seam too. In every other way that line is open: its pieces run from its first point to its last, no point is added or moved, and no gap crosses the seam.

### Speed
The work grows with the number of points, and with the lines' length in label heights, for each form. In bench/main.stet, a map of 8,000 by 8,000 pixels with 1.2 million points gets 9,000 labels in about 6 seconds. With two smaller forms it takes about twice as long, and three times as long on steep ground. The lines of a major level that needs the closer points are tried at five times as many.

## What's proved
`stet prove` proves these of `place`, for every call that returns or fails. They don't rule out a panic, and none says that a line gets a label or that a ladder is found.
- **Bad input is refused.** That covers a number that's out of range, two levels with one value, and a form that's wider or taller than the one before. Other input is accepted, unless a form is under a billionth of the map's size. It's only tested that so small a form is always refused, and which error is given.
- **Every line either has a label or is listed as unlabeled,** and never both. Its reason is `no_level` just when no level has its value. The choice between `no_room` and `crowded` is only tested.
- **A label is centered on a line of its own value.** It names the level with that value, and one of that level's forms. Which form it gets is only tested.
- **A line has as many gaps as labels.** It's only tested that each label sits in its gap, and that the gap is long enough for it.
- **A line's pieces and gaps make up that line,** even a closed one. They join end to end and pass through each of its points once, in order, and every cut is on the line. It's only tested that they add up to the line's length when you measure them.
- **Any two gaps in a line are at least `min_distance` apart along it,** both ways round a line that's closed or whose ends meet. This goes by the package's running total of the segments' lengths. It's only tested that the piece between them is no shorter when you measure it.
- **No label turns further than `max_tilt`,** and none turns past 90 degrees unless it's marked `faces_uphill`. It's only tested that a label with that mark really faces uphill, even where you give the line's `uphill`.
- **With a `snap_angle` above 0, every label is either exactly level or turned by more than that.** It's only tested that a label is set level just where its line slopes that little, that it otherwise reads along its line, and that a `snap_angle` of 0 sets none level.
- **Every ladder has two or more labels, and its neighbors are within `ladder_reach` and 30 degrees of each other,** as the package measures them. It's only tested that it measures them correctly, that a ladder goes from low to high, and that no label is listed twice.

It's also proved, of the function that splits a ladder, that it never parts two neighbors that are within those limits.

"On a line" means as nearly as floats allow. The claims share the code that looks up a line's points and distances, and that lookup is only tested across a closed line's seam.

The proofs rely on three facts that are checked on every call, which would panic if one were false. A center or a cut lies between the two ends of its segment, a line's cuts are in order, and a line's heading is within 180 degrees.

## What's only tested
`stet test --scripts` tests these, mostly on thousands of random maps. None of them is proved.
- **A label touches no line, label or area.** A slow checker with its own geometry looks for that. It also checks that labels stay in the frame, that gaps have the right padding and bend, and that repeats which can't have been in one ladder keep their room.
- **Labels that matter more win.** A slow search tries every spot of every bare line, and finds none that could be had by dropping lesser labels or moving one aside. For a major level with no label, it tries every arrangement. The package's own search has a limit (rule 6 in NOTES.md), so a very tangled map could still leave a major level out.
- **A label is small only where it has to be.** No line could have had a larger form, no repeat could be larger where it is, and no long stretch with room for a small repeat is left bare.
- **A label that says it faces uphill does,** on smooth ground with no blanks, and a side that you give is believed.
- **Ladders climb the slope and end at ridges,** and the time grows with the map as described above.
