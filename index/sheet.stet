// A sheet is the cells of one of the quadtree's leaves. A row of 32 labels is one 64-byte vector,
// and a set of a row's cells is one u32.

import masks
import ./geometry { Rect, leaf_side }
import ./legend { Label }

pub const side = leaf_side
pub const cell_count = side * side

// Counts a sheet's cells in reading order.
pub type Cell = Int where 0 <= it < cell_count

// Bit x of row y stands for the cell at (x, y).
pub data Mask { rows: [u32; side] }

pub spec fn Mask.has(self, cell: Cell) -> Bool { has_bit32(@rows[cell / side], cell % side) }

pub inline fn Mask.of(row: fn(Int) -> u32) -> Mask {
  var rows = [u32(0); side]
  for y in 0..side { rows[y] = row(y) }
  Mask { rows }
}

pub inline fn Mask.of_cell(cell: Cell) -> Mask {
  claim every other in 0..cell_count { result.has(other) == (other == cell) }

  Mask.of(y => if y == cell / side { u32(1) << (cell % side) } else { 0 })
}

pub inline fn Mask.count(self) -> Int {
  var count: u32 = 0
  for y in 0..side { count += u32(@rows[y].count_ones()) }
  count
}

// Returns a bit for each row that has a cell.
pub inline fn Mask.used_rows(self) -> u32 {
  claim every y in 0..side { has_bit32(result, y) == (@rows[y] != 0) }
  claim if result == 0 {
    every cell in 0..cell_count { not @has(cell) }
  }

  masks.bitmask_x32(y => @rows[y] != 0)
}

pub inline fn Mask.first(self) -> Cell? {
  claim if result is some(first) { @has(first) }
  claim every cell in 0..(result else cell_count) { not @has(cell) }

  used = @used_rows()
  if used == 0 { return none }
  y = used.trailing_zeros()
  y * side + @rows[y].trailing_zeros()
}

pub inline fn Mask.within(self, other: Mask) -> Mask {
  claim every cell in 0..cell_count { result.has(cell) == (@has(cell) and other.has(cell)) }

  Mask.of(y => @rows[y] & other.rows[y])
}

pub inline fn Mask.without(self, other: Mask) -> Mask {
  claim every cell in 0..cell_count { result.has(cell) == (@has(cell) and not other.has(cell)) }

  Mask.of(y => @rows[y] & ~other.rows[y])
}

// Returns whether the cells include a square of two by two.
pub inline fn Mask.has_area(self) -> Bool {
  var below = [u32(0); side], squares: u32 = 0
  below[..side - 1].copy_from(@rows[1..])
  for y in 0..side {
    squares |= @rows[y] & below[y] & ((@rows[y] & below[y]) >> 1)
  }

  squares != 0
}

pub data Sheet { labels: [Label; cell_count] }

pub inline fn Sheet.filled(label: Label) -> Sheet { Sheet { labels: [label; cell_count] } }

// Copies the square `place` out of a grid. Where it overhangs the grid, it repeats the cells at the
// edge, so that the overhang has no label, and no change, that the real cells don't have.
pub inline fn Sheet.load(edit self, place: Rect, grid: [Label], bounds: Rect) {
  proved require 0 <= place.x < bounds.width, 0 <= place.y < bounds.height
  claim every cell in 0..cell_count {
    @labels[cell] == map_label(grid, bounds, place.x + cell % side, place.y + cell / side)
  }

  width = min(side, bounds.width - place.x)
  for y in 0..side {
    start = min(place.y + y, bounds.height - 1) * bounds.width + place.x
    edit row = @labels[y * side..][..side]
    if width == side {
      row.copy_from(grid[start..][..side])
    } else {
      row.fill(grid[start + width - 1])
      row[..width].copy_from(grid[start..][..width])
    }
  }
}

// Counts the cells before `end` that two sheets give different labels.
pub spec fn unlike_count(a: [Label], b: [Label], end: Int) -> Int {
  claim 0 <= result <= max(0, end) and (a != b or result == 0)

  if end <= 0 {
    0
  } else {
    unlike_count(a, b, end - 1) + Int(a.get(end - 1) != b.get(end - 1))
  }
}

pub proof fn unlike_count_rises(a: [Label], b: [Label], cell: Int, end: Int) {
  require 0 <= cell <= end

  about unlike_count(a, b, cell), unlike_count(a, b, end)
  claim unlike_count(a, b, cell) <= unlike_count(a, b, end)
}

// Going by way of a third sheet changes no fewer cells.
pub proof fn no_detour_is_shorter(a: [Label], way: [Label], b: [Label], end: Int) {
  claim unlike_count(a, b, end) <= unlike_count(a, way, end) + unlike_count(way, b, end)
}

pub inline fn Sheet.count_unlike(self, other: Sheet) -> u16 {
  claim result == unlike_count(@labels, other.labels, cell_count)

  var count: u16 = 0
  for cell in 0..cell_count { count += u16(@labels[cell] != other.labels[cell]) }
  count
}

pub inline fn Sheet.cells_with(self, label: Label) -> Mask {
  claim every cell in 0..cell_count { result.has(cell) == (@labels[cell] == label) }

  Mask.of(y => masks.bitmask_x32(x => @labels[y * side + x] == label))
}

pub inline fn Sheet.cells_unlike(self, other: Sheet) -> Mask {
  claim every cell in 0..cell_count { result.has(cell) == (@labels[cell] != other.labels[cell]) }

  Mask.of(y => masks.bitmask_x32(x => @labels[y * side + x] != other.labels[y * side + x]))
}

// Returns the cells that have the label `before` in this sheet, and `after` in a later one.
pub inline fn Sheet.cells_that_pass(self, before: Label, later: Sheet, after: Label) -> Mask {
  claim every cell in 0..cell_count {
    result.has(cell) == (@labels[cell] == before and later.labels[cell] == after)
  }

  Mask.of(y => masks.bitmask_x32(x => {
    ((@labels[y * side + x] ^ before) | (later.labels[y * side + x] ^ after)) == 0
  }))
}

pub inline fn Sheet.sole_label(self) -> Label? {
  claim if result is some(label) {
    every cell in 0..cell_count { @labels[cell] == label }
  }

  sole_label(@labels, side)
}

// Returns the label that every cell has, if there is one, for rows that begin every `stride` cells.
pub inline fn sole_label(grid: [Label], stride: Size) -> Label? {
  claim if result is some(label) {
    every cell in 0..cell_count { label_in(grid, stride, cell) == label }
  }

  label = grid[0]

  // Opposite corners settle most leaves that a border crosses.
  last_row = grid[(side - 1) * stride..][..side]
  if (last_row[side - 1] != label) | (last_row[0] != grid[side - 1]) { return none }
  for y in 0..side {
    row = grid[y * stride..][..side]
    if masks.bitmask_x32(x => row[x] != label) != 0 { return none }
  }

  label
}

// Gives a label to those of a row's cells whose bits are set.
pub inline fn paint_row(edit row: [Label], cells: u32, label: Label) {
  require row.size == side
  claim every x in 0..side {
    row[x] == if has_bit32(cells, x) { label } else { (old row)[x] }
  }

  for x in 0..side {
    row[x] = if ((cells >> x) & 1) != 0 { label } else { row[x] }
  }
}

// A cell of the sheet that begins a grid, whose rows begin every `stride` cells.
pub spec fn label_in(grid: [Label], stride: Int, cell: Cell) -> Label {
  grid.get(cell / side * stride + cell % side) else 0
}

// A map's cell, or for a place past its right or its bottom edge, the nearest one.
pub spec fn map_label(grid: [Label], bounds: Rect, x: Int, y: Int) -> Label {
  grid.get(min(y, bounds.height - 1) * bounds.width + min(x, bounds.width - 1)) else 0
}

pub fn cell_at(x: Size, y: Size) -> Cell { y % side * side + x % side }

// A grid that a sheet is drawn on. The sheet's corner is at (x, y), which may be outside it.
pub data Canvas { width: Size, height: Size, x: Int = 0, y: Int = 0 }

pub inline fn Canvas.paint(self, cell: Cell, label: Label, edit grid: [Label]) {
  claim every column in 0..@width {
    every row in 0..@height {
      grid_label(grid, @width, column, row)
        == if @cell(column, row) == cell {
          label
        } else {
          grid_label(old grid, @width, column, row)
        }
    }
  }

  (column, row) = (@x + cell % side, @y + cell / side)
  if 0 <= column < @width and 0 <= row < @height { grid[row * @width + column] = label }
}

// Which of the sheet's cells is at a place in the grid, if any is.
pub spec fn Canvas.cell(self, column: Int, row: Int) -> Cell? {
  if 0 <= column - @x < side and 0 <= row - @y < side {
    (row - @y) * side + column - @x
  } else {
    none
  }
}

// A cell of any grid that's listed row by row, such as a map, a window or a zoomed-out picture.
pub spec fn grid_label(grid: [Label], width: Int, column: Int, row: Int) -> Label {
  grid.get(row * width + column) else 0
}
