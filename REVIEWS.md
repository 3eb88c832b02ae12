# Reviews

## 2027-01-09, at 7335735
One bug was found. In the examples, levels are minor and 30 by 10, `min_distance` is infinite, and the other options have their defaults, unless it says otherwise.

### Bug: across blank ground, a label faces downhill and says that it faces uphill
This happens on a map with ground that has no data, such as land on a sea chart, or on a page with two maps.

**Input.** Three lines, each with a level:
- 100, from (0, 0) to (200, 0)
- 110, from (20, 20) to (180, 20)
- 120, from (40, 40) to (160, 40)

Add a line of another patch, far away and with no level: 150, from (0, -5000) to (200, -5000).

**Right answer.** What the three lines get without the fourth. The ground rises toward larger y, so each label has an angle of 0 and `faces_uphill` false. With `max_tilt` at 180, each has an angle of 180 and faces uphill, and the three make one ladder. `faces_uphill` says "whether the top of the text is toward higher values", and the 110 line is 20 away along four fifths of the 100 line. NOTES.md warns that a line may get no uphill side, but not that it may get the wrong one.

**What it did.** The 100 label, at (100, 0), has an angle of 0 and `faces_uphill` true, though its top is turned away from the 110 line. The other two rungs of its ladder have the same angle and say false. With `max_tilt` at 180, it stays at 0 while they turn to 180, all three say that they face uphill, and it drops out of the ladder. Nothing warns the caller.

**How often.** On 1,000 traced terrains with blank patches, 45 of the 14,958 labels that were marked as facing uphill faced down the real slope, on 41 of the maps. On the same terrains without the blanks, none of 19,991 did.

### For the owner to decide
README.md or NOTES.md allows each of these, but a user could mind. Each was seen.
1. **A major line can go bare while a minor one keeps its label,** though README.md ranks it higher. Major 0 runs from (-30, -0.1) to (30, 0.1), and has a second line far away. Major 1 runs from (-140, 8) to (140, 8), with areas that leave it room only at x = 0 and x = 100. Minor 2 runs from (70, 16) to (130, 16). The first line is `crowded`. Without level 2, label 1 goes to x = 100 and every major line has a label. Should a label that moves aside for a major line be able to displace a lesser one?
2. **`snap_angle` can cost a major level its only label.** Three lines run from (0, y) to (1000, y + 70), for y of 0, 7.5 and 15, and only the middle one has a level, which is major. It gets a label at 4 degrees with the option at 0, and `no_room` at 5. This is rare: on three traced maps with 1,138 lines, the number of bare lines was the same at 5, and four more at 10. Is no label better than a turned one?
3. **Repeats can be closer than `min_distance` on what looks like one line.** With 450, a ring 1,200 long whose ends are 0.01 apart gets two gaps with 124 of line between them. With 500, a line that's given in two parts, (0, 0) to (60, 0) and on to (120, 0), gets labels 60 apart. Contours that are traced in tiles come like that.
4. **A line that slopes by just the snap angle gets a mix of level and turned labels,** by rounding. From (0, 0) to (1000, 1000 tan 5°), with the option at 5 and a `min_distance` of 50, three labels are level and six are turned by a hair over 5 degrees.
5. **The order of the lines can decide whether one gets a label.** Where two labels had to move aside for a third line, it got a label with those two lines in one order, and was `crowded` in the other.
6. **A small `frame` doesn't save the work outside it.** With a frame of 800 by 600, 500 lines 10,000 long took 0.6 s, and 2,000 lines 40,000 long took 7.5 s, for the same 174 labels.

The other gaps that NOTES.md names behave as it says, and do little harm: a missed small summit, a stretch that only just fits, a taller rung that isn't found, and the limit of 31 moves.

### What was tried
All through a caller of `place`, with a checker that shares no code with the package or its tests. It looked at touching, the frame, gaps, padding, lengths, the minimum distance, level angles and ladders. It didn't judge priorities or the choice of forms, which were only read and tried by hand.
- 4,200 traced terrains with mixed options: plain, rounded to whole pixels, terraced, split into parts, and with blank patches. Facing was compared with the real slope. Only the bug above was found.
- 100,000 small crowded or degenerate maps, with repeated points, crossing lines, rings, smaller forms, units from 1e-90 to 1e90, and far from the origin. No rule was broken, and none panicked or hung.
- The ticket's single-line cases, odd values of `snap_angle`, both examples in README.md, and the demo's angles. All were right.
- Eighteen awkward shapes of map, each at three sizes. None took as long as a minute. The slowest were 4,000 copies of one line (27 s), and a map of 16,000 by 16,000 with 160 long diagonal areas (24 s, against 4 s without them).

## 2027-01-09, at 99acb9e
The code is the same as in the review above, and its bug is still open. This review looked where that one didn't: at priorities, the choice of forms, and other kinds of input. One more bug was found. The examples have the same defaults as above.

### Bug: where contours are closed along the map's edge, a label faces downhill and says that it faces uphill
Tracers that make filled contours close each line along the edge of the map, so that lines of several values run together there. The symptom is that of the bug above, but this map has no blank ground, and no far line is to blame.

**Input.** A map of 400 by 200, which rises from its corner at (0, 0). It has three rings, in this order:
- 90, with no level: (0, 0), (400, 0), (400, 200), (0, 200), (0, 0)
- 100: (0, 80), (80, 0), (400, 0), (400, 200), (0, 200), (0, 80)
- 110: (0, 120), (120, 0), (400, 0), (400, 200), (0, 200), (0, 120)

**Right answer.** The 110 line is 28 from the 100 line, on the side away from the corner, and the 90 line is on the other side. So both labels have an angle of -45 and `faces_uphill` false, or with `max_tilt` at 180, an angle of 135 and true. They make one ladder. That's what the two diagonal segments get when they're given alone. `faces_uphill` says "whether the top of the text is toward higher values", and nothing in README.md or NOTES.md rules out lines that run together.

**What it did.** The 100 label, at (38.2, 41.8), has an angle of -45 and `faces_uphill` true, though its top is toward the 90 line. There's no ladder. It's the same with `max_tilt` at 180, where the 110 label doesn't turn uphill either, and with a `frame` round the map. Nothing warns the caller. The order of the lines decides it: the mark is wrong in two of the six orders.

**How often.** On 300 traced terrains that were closed along the edge, 190 of the 8,633 labels that were marked as facing uphill faced down the real slope, on 117 of the maps. With the same lines left open, none of 8,697 did. Nor did any when each ring's `uphill` was given.

### For the owner to decide
Each was seen.
1. **A line with no level still counts as a height.** contours.stet offers such lines as something that labels keep off, so a caller may pass an isotherm or a coast that way. Isobars 1000 and 1004 run from (0, y) to (200, y), for y of 0 and 60. Add an isotherm of 15, with no level, from (0, 10) to (200, 20). The 1000 label is then marked `faces_uphill` with its top away from 1004, and the ladder is gone. On 100 traced charts with two fields, 91 of 1,251 labels that were marked uphill were wrong. Should README.md say that all the lines have to be of one field?
2. **A major level can lose its only label when a minor level is added,** and is then listed as `no_room`. Major 0 runs from (0, 0) to (60, 0). Major 2 runs from (0, 40) to (102, 40), with areas over it, from y = 38 to 42, except between x = 13 and 47. A line of value 1 runs from (0, 15) to (60, 25). If that has no level, both major levels get labels. If it has a minor one, level 2 gets none, though its place at (30, 40) is still free. NOTES.md allows this, since the label only just fits there. It happened on 2 of 15,000 crowded maps. Is that rare enough?
3. **A line with fine wiggles gets `no_room`, though it's well within `max_bend`.** Take the points (i / 2, i mod 2), for i from 0 to 600. The line is alone, 300 wide, and strays by 1 where 3 is allowed. With the points twice as far apart, it gets a label. A test in src/spots.tests shows that tight zigzags are refused on purpose, but neither README.md nor NOTES.md says so. None of 180 lines that were traced from noisy ground lost its label this way.
4. **A line that's given twice gets no label.** Both copies are `no_room`, since each is in the other's way. So a layer that's passed twice has no labels at all. Should a copy with the same value and points count as another contour?

### What was tried
All through a caller of `place`, with checks that share no code with the package's tests.
- **Priorities and forms,** on 15,000 crowded maps of traced ground, close rows and rings, with up to four forms and mixed options. Each line that was bare or had only smaller labels was offered to `place` again by itself, with the labels that it has to spare as areas. None could have had more (rules 6 and 10), and all 113,662 reasons of `no_room` or `crowded` agreed. This uses the package's own test of a fit, and doesn't try moving a label aside. Each map was also laid out with only its major levels, which found item 2.
- **The size of repeats** (rule 11), with separate geometry, for 126,700 repeats on the same maps. None clearly had room to be larger.
- **Time,** on traced maps of up to 4,000 by 4,000, with 1 to 16 forms and each option at an extreme in turn. It grew about in step with the map and the forms, and the slowest took 31 s, for steep ground with 16 forms. A thousand rival major levels, a long spiral, dashed lines, a cone with no limit on the ladders' reach, a coast of 11,000 corners as an area, and one very wide level each took 6 s or less. Nothing panicked or hung.
