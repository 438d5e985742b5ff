// Changed land is cut into boxes, which are rectangles within a tile of 8 by 8 cells. A set of a
// tile's cells is one machine word.

part proofs/tile

import masks
import ./sheet { Mask, side }

pub const tile_side = 8

// A set of a tile's cells, in which bit 8 * y + x stands for the cell at (x, y).
pub type Cells = u64

pub const all_cells: Cells = u64.max_value()
const first_column: Cells = 0x0101_0101_0101_0101
const last_column: Cells = first_column << 7

// A leaf's tiles in the tree's order, which is by quadrant and then by quadrant again.
pub data Tiles { cells: [Cells; 16] }

// Whether it has the leaf's cell at (x, y).
pub spec fn Tiles.has(self, x: Int, y: Int) -> Bool {
  0 <= x < side and 0 <= y < side and has_bit(@cells[tile_at(x, y)], y % 8 * 8 + x % 8)
}

pub spec fn tile_at(x: Int, y: Int) -> Int {
  claim 0 <= result < 16

  (column, row) = (x.floor_mod(side) / 8, y.floor_mod(side) / 8)
  row / 2 * 8 + column / 2 * 4 + row % 2 * 2 + column % 2
}

pub inline fn column_of(tile: Int) -> Int { (tile & 1) | ((tile >> 1) & 2) }
pub inline fn row_of(tile: Int) -> Int { ((tile >> 1) & 1) | ((tile >> 2) & 2) }

// For each byte of eight tiles, where it is in sixteen rows of a Mask.
const sources = source_bytes()

fn source_bytes() -> [u8; 64] {
  var bytes = [u8(0); 64]
  for at in 0..64 {
    bytes[at] = u8((row_of(at / 8) * tile_side + at % 8) * 4 + column_of(at / 8))
  }

  bytes
}

pub inline fn Tiles.of(mask: Mask) -> Tiles {
  claim every x in 0..side {
    every y in 0..side { result.has(x, y) == mask.has(y * side + x) }
  }

  var cells = [Cells(0); 16]
  for half in 0..2 {
    invariant every tile in 0..8 * half { is_tile_of(cells[tile], mask, tile) }

    var rows = [u8(0); 64], shuffled = [u8(0); 64]
    for y in 0..16 { rows.store_le32(4 * y, mask.rows[16 * half + y]) }

    for at in 0..64 { shuffled[at] = rows[Int(sources[at] & 63)] }
    for tile in 0..8 { cells[8 * half + tile] = shuffled.load_le64(8 * tile) }
  }

  prove every x in 0..side {
    every y in 0..side { Tiles { cells }.has(x, y) == mask.has(y * side + x) }
  } by {
    tile_has_cell(cells[tile_at(x, y)], mask, x, y)
  }

  Tiles { cells }
}

// These return a bit for each tile.
pub inline fn Tiles.used(self) -> u16 {
  claim every tile in 0..16 { has_bit(result, tile) == (@cells[tile] != 0) }

  masks.bitmask_x16(tile => @cells[tile] != 0)
}

pub inline fn Tiles.full(self) -> u16 {
  claim every tile in 0..16 { has_bit(result, tile) == (@cells[tile] == all_cells) }

  masks.bitmask_x16(tile => @cells[tile] == all_cells)
}

// Returns the rectangle that starts at the first cell, and goes as far right, and then as far down,
// as the set allows.
pub inline fn first_box(cells: Cells) -> Cells {
  require cells != 0
  claim (result & ~cells) == 0
  claim result.trailing_zeros() == cells.trailing_zeros()
  claim is_box(result)

  run = first_run(cells)
  below = run *% first_column
  kept = rows_above(below & ~cells)
  spec (first, end) = (run.trailing_zeros(), 63 - run.leading_zeros())
  proof run_is_above_gap(first, end, cells)
  proof rows_make_box(first, end, (below & ~cells).trailing_zeros() / 8 * 8 - 1)
  proof gaps_are_left_out(below, cells, kept)
  below & kept
}

// Returns the first cell, and those that follow it in its row with no gap.
inline fn first_run(cells: Cells) -> Cells {
  require cells != 0
  claim (result & ~cells) == 0 by bits
  claim result != 0 and result.trailing_zeros() == cells.trailing_zeros() by bits
  claim is_run(result) by bits

  // Adding the first cell carries along its run, and the last column stops that at the row's end.
  inner = cells & ~last_column
  ((inner +% (cells & (0 -% cells))) ^ inner) & cells
}

// Returns the whole of each row that's above all of these cells.
inline fn rows_above(cells: Cells) -> Cells {
  spec end = cells.trailing_zeros() / 8 * 8

  claim (result & cells) == 0 by bits
  claim if end > 0 { result == from_to(0, end - 1) } by bits

  // Bit 7 of each row that has a cell.
  used = (((cells & ~last_column) +% ~last_column) | cells) & last_column
  ((used & (0 -% used)) >> 7) -% 1
}

// The cells are just those of the rectangle that has their first and their last for corners.
pub spec fn is_box(cells: Cells) -> Bool {
  (first, last) = (cells.trailing_zeros(), 63 - cells.leading_zeros())
  cells != 0 and every at in 0..64 {
    has_bit(cells, at) == (first % 8 <= at % 8 <= last % 8 and first / 8 <= at / 8 <= last / 8)
  }
}
