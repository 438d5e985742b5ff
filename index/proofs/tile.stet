// Why `first_box` finds a rectangle. Each lemma is about a few bit positions, since a proof by
// bits can't follow the multiplication for every set of cells.

part of tile

type Bit = Int where 0 <= it < 64

spec fn from_to(first: Bit, last: Bit) -> Cells {
  (all_cells <<% first) & (all_cells >> (63 - last))
}

spec fn is_run(cells: Cells) -> Bool {
  (first, last) = (cells.trailing_zeros(), 63 - cells.leading_zeros())
  0 <= first <= last < 64 and first / 8 == last / 8 and cells == from_to(first, last)
}

proof fn run_is_above_gap(first: Bit, end: Bit, cells: Cells) {
  require first <= end, first / 8 == end / 8, (from_to(first, end) & ~cells) == 0
  claim ((from_to(first, end) *% first_column) & ~cells).trailing_zeros() / 8 > first / 8 by bits
}

proof fn rows_make_box(first: Bit, end: Bit, last: Bit) {
  require first <= end <= last, first / 8 == end / 8, last % 8 == 7

  spec box = (from_to(first, end) *% first_column) & from_to(0, last)

  claim box.trailing_zeros() == first by bits
  claim is_box(box) by bits
}

proof fn gaps_are_left_out(below: Cells, cells: Cells, kept: Cells) {
  require (kept & (below & ~cells)) == 0
  claim ((below & kept) & ~cells) == 0 by bits
}

spec fn byte_of(word: u64, at: Int) -> u8 { u8((word >> (8 * at.floor_mod(8))) & 0xff) }

// Each of a tile's bytes is part of one of a mask's rows.
spec fn is_tile_of(cells: Cells, mask: Mask, tile: Int) -> Bool {
  0 <= tile < 16 and every y in 0..8 {
    byte_of(cells, y) == byte_of(mask.rows[row_of(tile) * 8 + y], column_of(tile))
  }
}

proof fn tile_has_cell(cells: Cells, mask: Mask, x: Int, y: Int) {
  require 0 <= x < side, 0 <= y < side, is_tile_of(cells, mask, tile_at(x, y))
  claim has_bit(cells, y % 8 * 8 + x % 8) == has_bit32(mask.rows[y], x)

  tile_is_at(tile_at(x, y), x, y)
  byte_has_bit(cells, y % 8, x % 8)
  byte_has_bit(mask.rows[y], x / 8, x % 8)
}

pub proof fn tile_is_at(tile: Int, x: Int, y: Int) {
  require 0 <= tile < 16, 0 <= x < side, 0 <= y < side
  claim (tile == tile_at(x, y)) == (column_of(tile) == x / 8 and row_of(tile) == y / 8)
}

proof fn byte_has_bit(word: u64, byte: Int, bit: Int) {
  require 0 <= byte < 8, 0 <= bit < 8
  claim has_bit(word, byte * 8 + bit) == has_bit(byte_of(word, byte), bit) by bits
}
