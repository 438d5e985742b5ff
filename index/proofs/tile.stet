// Why `first_block` finds a rectangle. Each lemma is about a few bit positions, since a proof by
// bits can't follow the multiplication for every set of cells.

part of tile

type Bit = Int where 0 <= it < 64

spec fn from_to(first: Bit, last: Bit) -> Cells {
  (all_cells <<% first) & (all_cells >> (63 - last))
}

spec fn is_run(cells: Cells) -> Bool {
  (first, last) = (cells.trailing_zeros(), 63 - cells.leading_zeros())
  0 <= first <= last < 64 and first / 8 == last / 8 and cells == from_to(first, last)
}

proof fn run_is_above_gap(first: Bit, end: Bit, cells: Cells) {
  require first <= end, first / 8 == end / 8, (from_to(first, end) & ~cells) == 0
  claim ((from_to(first, end) *% first_column) & ~cells).trailing_zeros() / 8 > first / 8 by bits
}

proof fn rows_make_block(first: Bit, end: Bit, last: Bit) {
  require first <= end <= last, first / 8 == end / 8, last % 8 == 7

  spec block = (from_to(first, end) *% first_column) & from_to(0, last)

  claim block.trailing_zeros() == first by bits
  claim is_block(block) by bits
}

proof fn gaps_are_left_out(below: Cells, cells: Cells, kept: Cells) {
  require (kept & (below & ~cells)) == 0
  claim ((below & kept) & ~cells) == 0 by bits
}
