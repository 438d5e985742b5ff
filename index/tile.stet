// Changed land is cut into rectangles within tiles of 8 by 8 cells, whose sets are machine words.

import ./geometry { Rect }

pub const tile_side = 8

// A set of a tile's cells, in which bit 8 * y + x stands for the cell at (x, y).
pub type Cells = u64

pub const all_cells: Cells = u64.max_value()

// Returns the cells of a rectangle that's measured from a tile's corner.
pub inline fn cells_in(block: Rect) -> Cells {
  require 0 <= block.x < 8, 1 <= block.width <= 8 - block.x
  require 0 <= block.y < 8, 1 <= block.height <= 8 - block.y
  claim ((result >> (8 * block.y + block.x)) & 1) == 1 by bits

  one_row = (u64(0xff) >> (8 - block.width)) << block.x
  one_column = (u64(0x0101_0101_0101_0101) >> (64 - 8 * block.height)) << (8 * block.y)
  one_row * one_column
}

// Returns a rectangle of cells that starts at the first one, and goes as far right, and then as far
// down, as the set allows.
pub inline fn first_block(cells: Cells) -> Rect {
  require cells != 0
  claim 0 <= result.x < 8 and 1 <= result.width <= 8 - result.x
  claim 0 <= result.y < 8 and 1 <= result.height <= 8 - result.y
  claim 8 * result.y + result.x == cells.trailing_zeros()
  tested claim (cells_in(result) & ~cells) == 0

  first = cells.trailing_zeros()
  (x, y) = (first % tile_side, first / tile_side)
  width = min((~(cells >> first)).trailing_zeros(), tile_side - x)
  run = (u64(1) << width) - 1
  var height = 1
  while y + height < tile_side and ((cells >> (first + tile_side * height)) & run) == run {
    height += 1
  }

  Rect { x, y, width, height }
}
