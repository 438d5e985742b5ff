const bounds = Rect { x: 0, y: 0, width: 10, height: 9 }

// Loads from a grid whose cells are numbered in reading order.
fn numbered_tile(x: Int, y: Int) -> Tile {
  Tile.load(Rect { x, y, width: 8, height: 8 }, List.filled_by(90, at => Label(u16(at))), bounds)
}

test "a tile's bits are in reading order" {
  tile = numbered_tile(0, 0)
  expect tile.cells_with(23) == 1 << (2 * 8 + 3)
  expect tile.first_label(0xff00) == 10
  expect tile.sole_label() is none
}

test "an overhang repeats the edge" {
  expect numbered_tile(8, 0).cells_with(19) == 0xfe00
  expect numbered_tile(0, 8).cells_with(80) == 0x0101_0101_0101_0101

  one_cell = Rect { ..bounds, width: 1, height: 1 }
  expect Tile.load(Rect { ..bounds, width: 8, height: 8 }, [7], one_cell).sole_label() == Label(7)
}

test "each changed cell is noticed" {
  at = each(0..64)
  var tile = numbered_tile(0, 0)
  tile.labels[at] = 500
  expect tile.cells_unlike(numbered_tile(0, 0)) == u64(1) << at
}

expect first_block(all_cells) == Rect { x: 0, y: 0, width: 8, height: 8 }
expect first_block(0x0c_1c_0c_00) == Rect { x: 2, y: 1, width: 2, height: 3 }
expect cells_in(Rect { x: 2, y: 1, width: 2, height: 3 }) == 0x0c_0c_0c_00

test "a set's first block has its first cell, and nothing outside the set" (cells: u64) {
  if cells == 0 { return }
  block = cells_in(first_block(cells))
  expect block.trailing_zeros() == cells.trailing_zeros() and (block & ~cells) == 0
}
