expect first_block(all_cells) == Rect { x: 0, y: 0, width: 8, height: 8 }
expect first_block(0x0c_1c_0c_00) == Rect { x: 2, y: 1, width: 2, height: 3 }
expect cells_in(Rect { x: 2, y: 1, width: 2, height: 3 }) == 0x0c_0c_0c_00

test "a set's first block has its first cell, and nothing outside the set" (cells: u64) {
  if cells == 0 { return }
  block = cells_in(first_block(cells))
  expect block.trailing_zeros() == cells.trailing_zeros() and (block & ~cells) == 0
}
