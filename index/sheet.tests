const bounds = Rect { x: 0, y: 0, width: 40, height: 33 }

// Loads from a grid whose cells are numbered in reading order.
fn numbered_sheet(x: Int, y: Int) -> Sheet {
  var sheet = Sheet.filled(0)
  grid = List.filled_by(40 * 33, at => Label(u16(at)))
  sheet.load(Rect { x, y, width: side, height: side }, grid, bounds)
  sheet
}

test "a mask's cells are in reading order" {
  sheet = numbered_sheet(0, 0)
  expect sheet.cells_with(83) == Mask.of(y => if y == 2 { 1 << 3 } else { 0 })
  expect sheet.cells_with(83).first() == 2 * side + 3
  expect sheet.cells_with(39).first() is none
  expect sheet.sole_label() is none
}

test "an overhang repeats the edge" {
  expect numbered_sheet(32, 0).cells_with(79) == Mask.of(y => if y == 1 { 0xffff_ff80 } else { 0 })
  expect numbered_sheet(0, 32).cells_with(32 * 40) == Mask.of(_ => 1)

  var sheet = Sheet.filled(0)
  sheet.load(Rect { ..bounds, width: side, height: side }, [7], Rect {
    ..bounds,
    width: 1,
    height: 1,
  })

  expect sheet.sole_label() == Label(7)
}

test "each changed cell is noticed" {
  at = each(0..cell_count)
  var sheet = Sheet.filled(4)
  sheet.labels[at] = 500
  changed = sheet.cells_unlike(Sheet.filled(4))
  expect changed.count() == 1 and changed.first() == at and sheet.sole_label() is none
}
