# Notes

## Open questions about the spec
- Should a neighbor of a line's own value count as a sighting, beside those of other values? It does today, as "Other rules" says. If it counted only for a line that sees no other value, a far line would still outweigh a near one across a ridge or a valley.

## Rules that must always hold
1. A label sits on a line of its own value, in a gap that was cut to the size of its form.
2. In whatever form, and at the angle that it's returned with, a label touches no other contour, no other label, no area to avoid, and nothing that's left of its own line.
3. A line's pieces and gaps, put end to end, are the line that was given.
4. Two labels on one line are never closer than the minimum distance, either way round a line that's closed or whose ends meet. Ends meet if they're no further apart than a millionth of the line's length, and exactly that much counts.
5. Every line has a label or is listed as unlabeled, and never both.
6. A major level never goes without a label, in some form, to leave room for a minor one or for a repeat, unless the search for its label reaches its limit. That search tries 20,000 spots for a chain that moves up to 2 labels, and then 20,000 more for one that moves up to 31. It covers every form of every label, and a spot counts once for each form that's tried there, so more forms can reach the limit sooner. If it gives up, the level's lines that have room are listed as `crowded`.
7. No label is turned further from horizontal than the caller allows.
8. Neighbors in a ladder, as it's returned, are within the reach and within 30 degrees of each other. A step is the straight distance between their centers, and is at most the ladder reach times the taller label's height, each in the form that it has. A turn is the smaller angle between the ways that their texts read. Exactly the limit is allowed.
9. A ladder has two or more labels, from low values to high, and no label is in two ladders.
10. No line can have a larger form than the largest that it got, and a line that can have any form has a label. A line "can have" a form if that form fits at a spot that's tried on it, and dropping the labels in its way would leave every other line's largest form as it was. A major line needn't spare minor lines.
11. A repeat is in a smaller form only where each larger one, with the same center, wouldn't fit, keep the minimum distance, or have a repeat's room. A repeat is a label that its line can lose and still keep one as large.
12. A label whose text would be turned no more than `snap_angle` from horizontal, either way, is set level: its angle is exactly 0, and it's still centered on its line. Exactly the limit counts. Any other label reads along its line, even one that's nearly vertical or upside down.
13. With `snap_angle` at 0, no label is set level, and the option changes no layout and costs no time.
14. On smooth ground with no blanks, a label that says it faces uphill does, whether the lines are open or closed along the map's edge, and in any order.
15. A side that the caller gives is always believed.
16. No major line goes bare where moving one label aside, and dropping only minor labels or repeats, would make room for it.
17. A label that moves aside may take the place of labels that matter less than the one that it makes room for, and never of one that matters as much or more. Only the search of rule 6 goes further.

## Other rules
- A label's height or size, here, is always that of the form that it has. An earlier form counts as larger, even if it's the same size.
- The minimum distance is the length of line that's left between two gaps. The labels' centers are then further apart along the line than that too. Round the seam of an open line whose ends meet, it's the first and last pieces added up, without the space between the ends. A single label needs no such room.
- The caller marks the major levels. The package doesn't count off every fifth level, since it can't know the map's interval or datum.
- Uphill is worked out from the values of neighboring lines, unless the caller gives it. A line looks straight out to both sides from 16 points, so it can miss a small neighbor: a line 3,200 long, whose only neighbor is a summit 60 wide, can get no uphill side. A sighting of a line of its own value goes by that line's side, since the ground between them is uphill from both or from neither. It counts if that side was given, or has a greater lead from other values than the looking line has. A line that still has no side counts all such lines that have one.
- Two sides balance if their weights differ by no more than a billionth of their sum, which allows for rounding.
- Where lines of different values run together, that stretch says nothing about the slope, to them or to a line that sees it, and it hides what's behind it. They run together within a thousandth of the height of the looking line's full-size label. If any of a line's 16 points falls on such a stretch, they're spread over the rest of the line.
- Where just one ring runs along the map's edge, that stretch is like any other, and the ring's high side is uphill there. So it can get a label, unless a `frame` keeps labels off the edge.
- Facing uphill reads well when the text turns at most 100 degrees from horizontal. The caller can choose from 90 to 180.
- Which way a label reads, and whether it faces uphill, are settled before it's set level.
- A label that's set level has to fit as it's drawn. Where it would fit only if it were turned, it isn't put there. So on close lines that slope a little, `snap_angle` can move a label, shrink it, or leave its line with `no_room`.
- A level label's gap reaches the padding past its ends, measured horizontally, so it's a little longer on a sloping line. The bend is judged along the line, over the stretch that a turned label would have cut. Beyond that stretch the line only has to reach the gap's end, without getting further above or below the label's clearance than its slope accounts for.
- A ladder leaves each line at right angles to the line, even from a level label. Its turns go by the angles that are returned, so setting a label level can part it from a neighbor, or join it to one.
- A line is tried at points a quarter of its label's height apart, for each form, so a stretch where a form only just fits can be missed. If a major level has no room at those, in any form on any of its lines, all its lines are tried at points a twentieth of the form's height apart instead. The rules on priority go by the points that are tried. A line is `no_room` if no form fits at any of its points.
- When labels compete, a major level's only label comes first, then a major line's only label, the size of a major line's largest label, a minor line's only label, the size of a minor line's largest label, and repeats last. A label that can't be dropped is moved along its line if that makes room, but only one step deep. It takes a free spot if that will do, and otherwise the place of labels that matter as little as it can (rule 17). A line that loses its label that way gets another if it has room. If several have to move, each in turn takes its best spot. So a line can stay `crowded` where two labels are in its way, and the first to move takes the second one's only spot.
- A label that's moved aside for a bare line may shrink, but a major line never gives up size for a minor one. A label is also moved aside so that another line can have a larger form, and then it doesn't shrink.
- A major level that still has no label may take the place of any labels, so long as every other major level keeps one or gets a new one, on any of its lines. So the search of rule 6 may drop lesser labels.
- Repeats are optional. Each keeps about four label heights from the ends of labels outside its ladder, and two from their sides, even if the minimum distance is 0. A line's only label may come closer, and so may the parts of a ladder that was split. Two labels may also be closer if neither is a repeat. The room is measured by the later of two labels, so a small repeat can be within four heights of a large one.
- Ladders are built from full-size labels first, and then from each smaller form in turn, where there's still room. So a ladder of larger labels takes a smaller rung only on a line where nothing larger fits anywhere.
- The minimum distance applies along one line. Two lines of the same value don't limit each other.
- At least a label's height of an open line is left beyond each gap.
- A label also keeps off the parts of other lines that were cut out.
- A ladder steps over lines that have no room or no level, or whose text would turn by more than 30 degrees. It ends where the slope turns, or where no next label is found within reach. Crossing one line again within half a label's height isn't a turn, and nor is crossing lines that run together.
- The search for a ladder's next label goes the reach times the height of the label that it starts from. So a taller label beyond that can be missed, though the step would be allowed: a ladder from a label 10 high doesn't find one 20 high that's 150 away.
- Where two neighbors in a finished ladder would break rule 8, it's split between them, and both stay on the map. Each part with two or more labels is a ladder of its own, and a label left alone is in none. The returned centers and angles decide this, with no allowance for rounding.
- A cut that falls exactly on one of a line's points repeats that point.
- Coordinates and values have to be within 1e100 of zero, and the sides of each form from 1e-100 to 1e100, since products of larger or smaller lengths don't fit in a float. For the same reason, the clearance and the padding are at most 1e50.
