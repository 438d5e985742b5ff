# Notes

## Open questions about the spec
None.

## Rules that must always hold
1. Every map that I supplied comes back cell for cell, through any window.
2. A year between maps shows the latest earlier map, and never a later one.
3. A spot's timeline agrees with the maps, and has no overlaps, gaps or repeated neighbors.
4. Land that I marked as disputed is never shown as one claimant's, at any scale.
5. The changes between two dates cover each cell whose holder differs, once, and no other cell.
6. The index grows only with what changed, in bytes as well as in entries. Land that stays as it was
   costs nothing more.
7. A map that's refused leaves no trace.
8. What I load is what I saved: every map cell for cell, every year, and every holder, with disputes
   still disputes.
9. A damaged file is refused. It never shows a wrong border, and no file crashes the exhibit.
10. A saved atlas grows only with what changed.
11. A zoomed-out pixel never shows a holder who has no land in its block in that year.
12. At scale 1, the zoomed-out picture is the ordinary window, cell for cell.
13. A program that uses the package as README.md shows can be released.
14. No file takes much longer to load than reading its bytes and building its atlas would.
15. Every file that the package has saved still loads, with the same answers.

## Other rules
- Land that was lost and won back between two dates hasn't changed hands: only the two dates' maps
  are compared.
- Becoming disputed or unclaimed is a change of hands, and so is a change of claimants.
- Each map has to be later than the one before, so a second map for the same year is refused.
- Names are compared exactly. A dispute's claimants come back sorted, with no repeats.
- A dispute that names one claimant, or none, is accepted and stays a dispute.
- A window with no width or no height is allowed, and has no cells.
- `changes` may go backward in time: `before` is always the holder in `start`.
- Transfers of the same area are ordered by their labels. Their rectangles follow the tree's
  squares, halved down to 8 by 8 cells, and aren't the fewest possible.
- A builder can take more maps after `build`, which doesn't affect the atlas that it returned.
- Bytes that end before the first eight, which mark a saved atlas, aren't one. Any that end later
  are damaged.
- A file is checked for damage before its map's size is, so damage is never reported as too large.
- A forged file that no builder could have taken, such as one with a holder listed twice or its
  years out of order, is refused as damaged.
- So is one that wastes a square, which is a rectangle of 16 cells a side or more: two overlap on one
  map, or one gives the first cell of any 16 by 16 the label that it had on the map before. Smaller
  rectangles may overlap or change nothing, and the last one painted wins.
- Loading has no limit on the number of maps or on memory, only on a map's cells.
- A zoomed-out pixel shows whoever holds the most cells of its block, and a tie goes to the lowest
  label. Unclaimed land counts like any holder's. So does a dispute's, which adds nothing to its
  claimants' own.
- If that winner is a state which claims disputed land in the block, the pixel shows the dispute
  instead. Of several that name it, that's the one with the most cells there, and then the lowest
  label. A winner who isn't a claimant is shown as usual.
- A zoomed-out window's year is checked first, then its place, then its scale. A scale below 1 is
  refused even if the window has no cells.
