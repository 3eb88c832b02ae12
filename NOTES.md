# Notes
A label's height or size, here, is that of the form that it has. An earlier form counts as larger, even if it's the same size. A repeat is a label that its line can lose and still keep one as large.

## Rules that must always hold
1. **Gaps.** A label sits on a line of its own value, in a gap that was cut to the size of its form.
2. **Touching.** In whatever form, and at the angle that it's returned with, a label touches no other contour, no other label, no area to avoid, and nothing that's left of its own line.
3. **Pieces.** A line's pieces and gaps, put end to end, are the line that was given.
4. **Distance.** Between any two gaps in one line, at least the minimum distance of line is left, either way round a line that's closed or whose ends meet. Ends meet if they're no further apart than a millionth of the line's length, and exactly that much counts. The way round such a seam is the first and last pieces added up, without the space between the ends. A single label needs no such room.
5. **Bare lines.** Every line has a label or is listed as unlabeled, and never both.
6. **Priority.** When labels compete, what matters more wins, in the order that README.md lists. This goes by the points that are tried on each line.
   - No line can have a larger form than the largest that it got, and a line that can have any form has a label. A line "can have" a form if that form fits at one of its points, and dropping the labels in its way would leave every other line's largest form as it was. A major line needn't spare minor lines.
   - A major level never goes without a label, in some form, to leave room for a minor one or for a repeat, unless the search for its label reaches its limit. That search may displace any labels, so long as every other major level keeps one or gets a new one, on any of its lines.
   - The search tries 20,000 spots for a chain that moves up to 2 labels, and then 20,000 more for one that moves up to 31. It covers every form of every label, and a spot counts once for each form that's tried there, so more forms can reach the limit sooner. If it gives up, the level's lines that have room are listed as `crowded`.
7. **Moving aside.** A label that can't be dropped is moved along its line if that makes room for a bare line, or for a larger form. So no major line goes bare where moving one label aside, and dropping only minor labels or repeats, would make room for it.
   - The label takes a free spot if that will do, and otherwise the place of labels that matter as little as it can. They always matter less than the label that it makes room for. A line that loses its label that way gets another if it has room.
   - It may shrink for a bare line, but not for another line's larger form, and a major line never gives up size for a minor one.
   - Moves go only one step deep, and if several labels have to move, each in turn takes its best spot. So a line can stay `crowded` where two labels are in its way, and the first to move takes the second one's only spot. Only the search of rule 6 goes further.
8. **The size of repeats.** A repeat is in a smaller form only where each larger one, with the same center, wouldn't fit, keep the minimum distance, or have a repeat's room, which is described below.
9. **Ladders.** A ladder has two or more labels, from low values to high, and no label is in two ladders. Its neighbors, as it's returned, are within the reach and within 30 degrees of each other. A step is the straight distance between their centers, and is at most the ladder reach times the taller label's height. A turn is the smaller angle between the ways that their texts read. Exactly the limit is allowed.
10. **Angles.** No label is turned further from horizontal than the caller allows. One whose text would be turned no more than `snap_angle` from horizontal, either way, is set level: its angle is exactly 0, and it's still centered on its line. Exactly the limit counts, but with `snap_angle` at 0 no label is set level. Any other label reads along its line, even one that's nearly vertical or upside down.
11. **Uphill.** A side that the caller gives is always believed. Otherwise, on smooth ground with no blanks, a label that says it faces uphill does, whether the lines are open or closed along the map's edge, and in any order.

## Other rules

### Input and cuts
- Coordinates and values have to be within 1e100 of zero, and the sides of each form from 1e-100 to 1e100, since products of larger or smaller lengths don't fit in a float. For the same reason, the clearance and the padding are at most 1e50.
- At least a label's height of an open line is left beyond each gap.
- A label also keeps off the parts of other lines that were cut out.
- A cut that falls exactly on one of a line's points repeats that point.

### Repeats
- Repeats are optional. Each keeps a repeat's room, even if the minimum distance is 0: about four label heights from the ends of labels outside its ladder, and two from their sides. A line's only label may come closer, and so may the parts of a ladder that was split. Two labels may also be closer if neither is a repeat. The room is measured by the later of two labels, so a small repeat can be within four heights of a large one.
- The minimum distance applies along one line. Two lines of the same value don't limit each other, even where one carries on from the other.

### Ladders
- Ladders are built from full-size labels first, and then from each smaller form in turn, where there's still room. So a ladder of larger labels takes a smaller rung only on a line where nothing larger fits anywhere.
- A ladder leaves each line at right angles to the line, even from a level label. It steps over lines that have no room or no level, or whose text would turn by more than 30 degrees. It ends where the slope turns, or where no next label is found within reach. Crossing one line again within half a label's height isn't a turn, and nor is crossing lines that run together.
- The search for a ladder's next label goes the reach times the height of the label that it starts from. So a taller label beyond that can be missed, though the step would be allowed: a ladder from a label 10 high doesn't find one 20 high that's 150 away.
- Where two neighbors in a finished ladder are too far apart or too differently turned for rule 9, it's split between them, and both stay on the map. Each part with two or more labels is a ladder of its own, and a label left alone is in none. The returned centers and angles decide this, with no allowance for rounding. So setting a label level can part it from a neighbor, or join it to one.

### Level labels
- Which way a label reads, and whether it faces uphill, are settled before it's set level.
- A level label's gap reaches the padding past its ends, measured horizontally, so it's a little longer on a sloping line. The bend is judged over the stretch that a turned label would have cut. Beyond that stretch the line only has to reach the gap's end, without getting further above or below the label's clearance than its slope accounts for.

### Finding the uphill side
- A line looks straight out to both sides from 16 points, so it can miss a small neighbor: a line 3,200 long, whose only neighbor is a summit 60 wide, can get no uphill side.
- A neighbor of a line's own value counts too. It goes by that neighbor's side, since the ground between them is uphill from both or from neither. It counts if that side was given, or has a greater lead from other values than the looking line has. A line that still has no side counts all such neighbors that have one.
- Two sides balance if their weights differ by no more than a billionth of their sum, which allows for rounding.
- Where lines of different values run together, that stretch says nothing about the slope, to them or to a line that sees it, and it hides what's behind it. They run together within a thousandth of the height of the looking line's full-size label. If any of a line's 16 points falls on such a stretch, they're spread over the rest of the line.
- Where just one ring runs along the map's edge, that stretch is like any other, and the ring's high side is uphill there. So it can get a label, unless a `frame` keeps labels off the edge.
