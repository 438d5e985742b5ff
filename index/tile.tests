expect first_box(all_cells) == all_cells
expect first_box(0x0c_1c_0c_00) == 0x0c_0c_0c_00
expect first_box(0x01_ff_f0) == 0xf0_f0

fn plain_first_box(cells: Cells) -> Cells {
  first = cells.trailing_zeros()
  var run: Cells = 0, found: Cells = 0
  for at in first..(first / 8 + 1) * 8 {
    if ((cells >> at) & 1) == 0 { break }
    run |= u64(1) << at
  }

  while run != 0 and (cells & run) == run { (found, run) = (found | run, run <<% 8) }
  found
}

test "a set's first box goes right and then down from its first cell" (cells: u64, more: u64) {
  for dense in [cells, cells | more, cells | more | more.rotate_left(17)] {
    if dense != 0 { expect first_box(dense) == plain_first_box(dense) }
  }
}

test "each of a leaf's cells lands in its own tile" {
  (x, y) = (each(0..32), each(0..32))
  tiles = Tiles.of(Mask.of_cell(32 * y + x))
  tile = tiles.used().trailing_zeros()
  expect tiles.used().count_ones() == 1 and (column_of(tile), row_of(tile)) == (x / 8, y / 8)
  expect tiles.cells[tile] == u64(1) << (y % 8 * 8 + x % 8)
}
