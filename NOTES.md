# Notes

## Open questions about the spec
- **How is the minimum distance measured?** Taken as the length of line that's left between two gaps, both ways round a closed line. The labels' centers are then further apart than that too.
- **Which levels are major?** The caller marks them. The package doesn't count off every fifth level, since it can't know the map's interval or datum.
- **Which way is uphill?** The spec's input doesn't say, so it's worked out from the values of neighboring lines, unless the caller gives it.
- **When does facing uphill read well?** When the text turns at most 100 degrees from horizontal. The caller can choose from 90 to 180.

## Rules that must always hold
1. A label sits on a line of its own value, in a gap that was cut for it.
2. A label touches no other contour, no other label, no area to avoid, and nothing that's left of its own line.
3. A line's pieces and gaps, put end to end, are the line that was given.
4. Two labels on one line are never closer than the minimum distance.
5. Every line has a label or is listed as unlabeled, and never both.
6. A major level never goes without a label to leave room for a minor one or for a repeat.
7. No label is turned further from horizontal than the caller allows.
