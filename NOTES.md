# Notes

## Rules that must always hold
1. Every map that I supplied comes back cell for cell, through any window, and in a zoomed-out
   picture at scale 1.
2. A year between maps shows the latest earlier map, and never a later one.
3. A spot's timeline agrees with the maps, and has no overlaps, gaps or repeated neighbors.
4. Land that I marked as disputed is never shown as one claimant's, at any scale.
5. A zoomed-out pixel never shows a holder who has no land in its block in that year.
6. The changes between two dates cover each cell whose holder differs, once, and no other cell.
7. The index and a saved atlas grow only with what changed, in bytes as well as in entries. Land
   that stays as it was costs nothing more.
8. A map that's refused leaves no trace.
9. Every file that the package has ever saved loads as it was saved, with the same answers: every
   map cell for cell, every year, and every holder, with disputes still disputes.
10. A damaged file is refused, and never shows a wrong border. No file crashes the exhibit, or takes
    much longer to load than reading its bytes and building its atlas would.
11. A program that uses the package as README.md shows can be released.

## Other rules
- Becoming disputed or unclaimed is a change of hands, and so is a change of claimants.
- Each map has to be later than the one before, so a second map for the same year is refused.
- Names are compared exactly. A dispute's claimants come back sorted, with no repeats.
- A dispute that names one claimant, or none, is accepted and stays a dispute.
- A window with no width or no height is allowed, and has no cells.
- `changes` may go backward in time: `before` is always the holder in `start`.
- Transfers of the same area are ordered by their labels. Their rectangles follow the tree's
  squares, halved down to 8 by 8 cells, and aren't the fewest possible.
- A builder can take more maps after `build`, which doesn't affect the atlas that it returned.
- A zoomed-out window's year is checked first, then its place, then its scale. A scale below 1 is
  refused even if the window has no cells.
- In a zoomed-out pixel's count, a dispute's land adds nothing to its claimants' own.
- Bytes that end before the first eight, which mark a saved atlas, aren't one. Any that end later
  are damaged.
- A file is checked for damage before its map's size is, so damage is never reported as too large.
- A forged file that no builder could have taken, such as one with a holder listed twice or its
  years out of order, is refused as damaged.
- So is one that wastes a square, which is a rectangle of 16 cells a side or more: two overlap on one
  map, or one gives the first cell of any 16 by 16 the label that it had on the map before. Smaller
  rectangles may overlap or change nothing, and the last one painted wins.
- Loading has no limit on memory.
