# Notes

## Open questions about the spec
- Has land "changed hands between two dates" if it was lost and won back in between? We say no:
  only the two dates' maps are compared. The timeline shows what happened in between.
- Is it a change of hands when land becomes disputed or unclaimed, or when a dispute gains or loses
  a claimant? We say yes. Each change names both sides, so an exhibit can leave those out.
- What does a year before the first map show? We refuse it, since there's no earlier map to use.
- Will any map be only a few cells high or wide? We assume not. Where a side isn't a multiple of 32,
  a change on that edge costs up to 32 times the usual, so such a map's index can be larger than the
  maps themselves. Not storing what overhangs the edge would cure it, and means reworking the leaves.
- Should `Builder.new` refuse a size that can't fit in memory? We set no limit below 2^56 cells, so a
  damaged size ends the program. It could take a limit, or wait for the first map to allocate.

## Rules that must always hold
1. Every map that I supplied comes back cell for cell, through any window.
2. A year between maps shows the latest earlier map, and never a later one.
3. A spot's timeline agrees with the maps, and has no overlaps, gaps or repeated neighbors.
4. Land that I marked as disputed is never shown as one claimant's.
5. The changes between two dates cover each cell whose holder differs, once, and no other cell.
6. The index grows only with what changed, in bytes as well as in entries. Land that stays as it was
   costs nothing more.
7. A map that's refused leaves no trace.

## Other rules
- Each map has to be later than the one before, so a second map for the same year is refused.
- Names are compared exactly. A dispute's claimants come back sorted, with no repeats.
- A dispute that names one claimant, or none, is accepted and stays a dispute.
- A window with no width or no height is allowed, and has no cells.
- `changes` may go backward in time: `before` is always the holder in `start`.
- Transfers of the same area are ordered by their labels. Their rectangles follow the tree's
  squares, halved down to 8 by 8 cells, and aren't the fewest possible.
- A builder can take more maps after `build`, which doesn't affect the atlas that it returned.
