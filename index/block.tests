const bounds = Rect { x: 0, y: 0, width: 40, height: 33 }

// Loads from a grid whose cells are numbered in reading order.
fn numbered_block(x: Int, y: Int) -> Block {
  var block = Block.filled(0)
  grid = List.filled_by(40 * 33, at => Label(u16(at)))
  block.load(Rect { x, y, width: side, height: side }, grid, bounds)
  block
}

test "a mask's cells are in reading order" {
  block = numbered_block(0, 0)
  expect block.cells_with(83) == Mask.of(y => if y == 2 { 1 << 3 } else { 0 })
  expect block.cells_with(83).first() == 2 * side + 3
  expect block.cells_with(39).first() is none
  expect block.sole_label() is none
}

test "an overhang repeats the edge" {
  expect numbered_block(32, 0).cells_with(79) == Mask.of(y => if y == 1 { 0xffff_ff80 } else { 0 })
  expect numbered_block(0, 32).cells_with(32 * 40) == Mask.of(_ => 1)

  var block = Block.filled(0)
  block.load(Rect { ..bounds, width: side, height: side }, [7], Rect {
    ..bounds,
    width: 1,
    height: 1,
  })

  expect block.sole_label() == Label(7)
}

test "each changed cell is noticed" {
  at = each(0..cell_count)
  var block = Block.filled(4)
  block.labels[at] = 500
  changed = block.cells_unlike(Block.filled(4))
  expect changed.count() == 1 and changed.first() == at and block.sole_label() is none
}
