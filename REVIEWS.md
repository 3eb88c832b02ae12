# Reviews

## 2027-01-09, at 7335735
One bug was found. In the examples, levels are minor and 30 by 10, `min_distance` is infinite, and the other options have their defaults, unless it says otherwise.

### Bug: across blank ground, a label faces downhill and says that it faces uphill
This happens on a map with ground that has no data, such as land on a sea chart, or on a page with two maps.

**Input.** Three lines, each with a level:
- 100, from (0, 0) to (200, 0)
- 110, from (20, 20) to (180, 20)
- 120, from (40, 40) to (160, 40)

Add a line of another patch, far away and with no level: 150, from (0, -5000) to (200, -5000).

**Right answer.** What the three lines get without the fourth. The ground rises toward larger y, so each label has an angle of 0 and `faces_uphill` false. With `max_tilt` at 180, each has an angle of 180 and faces uphill, and the three make one ladder. `faces_uphill` says "whether the top of the text is toward higher values", and the 110 line is 20 away along four fifths of the 100 line. NOTES.md warns that a line may get no uphill side, but not that it may get the wrong one.

**What it did.** The 100 label, at (100, 0), has an angle of 0 and `faces_uphill` true, though its top is turned away from the 110 line. The other two rungs of its ladder have the same angle and say false. With `max_tilt` at 180, it stays at 0 while they turn to 180, all three say that they face uphill, and it drops out of the ladder. Nothing warns the caller.

**How often.** On 1,000 traced terrains with blank patches, 45 of the 14,958 labels that were marked as facing uphill faced down the real slope, on 41 of the maps. On the same terrains without the blanks, none of 19,991 did.

### For the owner to decide
README.md or NOTES.md allows each of these, but a user could mind. Each was seen.
1. **A major line can go bare while a minor one keeps its label,** though README.md ranks it higher. Major 0 runs from (-30, -0.1) to (30, 0.1), and has a second line far away. Major 1 runs from (-140, 8) to (140, 8), with areas that leave it room only at x = 0 and x = 100. Minor 2 runs from (70, 16) to (130, 16). The first line is `crowded`. Without level 2, label 1 goes to x = 100 and every major line has a label. Should a label that moves aside for a major line be able to displace a lesser one?
2. **`snap_angle` can cost a major level its only label.** Three lines run from (0, y) to (1000, y + 70), for y of 0, 7.5 and 15, and only the middle one has a level, which is major. It gets a label at 4 degrees with the option at 0, and `no_room` at 5. This is rare: on three traced maps with 1,138 lines, the number of bare lines was the same at 5, and four more at 10. Is no label better than a turned one?
3. **Repeats can be closer than `min_distance` on what looks like one line.** With 450, a ring 1,200 long whose ends are 0.01 apart gets two gaps with 124 of line between them. With 500, a line that's given in two parts, (0, 0) to (60, 0) and on to (120, 0), gets labels 60 apart. Contours that are traced in tiles come like that.
4. **A line that slopes by just the snap angle gets a mix of level and turned labels,** by rounding. From (0, 0) to (1000, 1000 tan 5°), with the option at 5 and a `min_distance` of 50, three labels are level and six are turned by a hair over 5 degrees.
5. **The order of the lines can decide whether one gets a label.** Where two labels had to move aside for a third line, it got a label with those two lines in one order, and was `crowded` in the other.
6. **A small `frame` doesn't save the work outside it.** With a frame of 800 by 600, 500 lines 10,000 long took 0.6 s, and 2,000 lines 40,000 long took 7.5 s, for the same 174 labels.

The other gaps that NOTES.md names behave as it says, and do little harm: a missed small summit, a stretch that only just fits, a taller rung that isn't found, and the limit of 31 moves.

### What was tried
All through a caller of `place`, with a checker that shares no code with the package or its tests. It looked at touching, the frame, gaps, padding, lengths, the minimum distance, level angles and ladders. It didn't judge priorities or the choice of forms, which were only read and tried by hand.
- 4,200 traced terrains with mixed options: plain, rounded to whole pixels, terraced, split into parts, and with blank patches. Facing was compared with the real slope. Only the bug above was found.
- 100,000 small crowded or degenerate maps, with repeated points, crossing lines, rings, smaller forms, units from 1e-90 to 1e90, and far from the origin. No rule was broken, and none panicked or hung.
- The ticket's single-line cases, odd values of `snap_angle`, both examples in README.md, and the demo's angles. All were right.
- Eighteen awkward shapes of map, each at three sizes. None took as long as a minute. The slowest were 4,000 copies of one line (27 s), and a map of 16,000 by 16,000 with 160 long diagonal areas (24 s, against 4 s without them).
