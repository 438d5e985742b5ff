// What a survey says about a row of leaves.

part of survey

pub spec data Row { leaves: [Leaf], row: Int, grid: [Label], bounds: Rect }

pub spec fn Row.is_valid(self) -> Bool {
  @bounds.width > 0
    and @grid.size == @bounds.width * @bounds.height
    and 0 <= @row * side < @bounds.height
    and @leaves.size == (@bounds.width + side - 1) / side
    and every each_leaf in @leaves { each_leaf.is_valid() }
}

// The cells that a map has in a leaf's square.
pub spec fn sheet_at(grid: [Label], bounds: Rect, column: Int, row: Int) -> [Label] {
  opaque

  claim result.size == cell_count
  claim every cell in 0..cell_count {
    result[cell] == map_label(grid, bounds, column * side + cell % side, row * side + cell / side)
  }

  range_list(0, cell_count)
    .map(cell => map_label(grid, bounds, column * side + cell % side, row * side + cell / side))
}

pub spec fn Row.sheet(self, column: Int) -> [Label] { sheet_at(@grid, @bounds, column, @row) }

spec fn sheet_in(grid: [Label], stride: Int) -> [Label] {
  opaque

  claim result.size == cell_count
    and every cell in 0..cell_count { result[cell] == label_in(grid, stride, cell) }

  range_list(0, cell_count).map(cell => label_in(grid, stride, cell))
}

// Each leaf before `end` is listed once, with what's true of it, or else is unchanged.
pub spec fn Survey.covers(self, line: Row, end: Int) -> Bool {
  0 <= end <= line.leaves.size
    and (every later in 0..@changes.size {
      every earlier in 0..later { @changes[earlier].column < @changes[later].column }
    })
    and (every change in @changes {
      change.column < end
        and @is_right(change, line.leaves[change.column], line.sheet(change.column))
    })
    and every column in 0..end {
      @lists(column) or line.leaves[column].has_cells(line.sheet(column))
    }
}

pub spec fn Survey.lists(self, column: Int) -> Bool {
  any change in @changes { change.column == column }
}

pub spec fn Survey.is_right(self, change: Change, leaf: Leaf, cells: [Label]) -> Bool {
  cells.size == cell_count
    and (every label in cells { label <= @highest })
    and (if change.sole_label is some(sole) {
      every label in cells { label == sole }
    })
    and if change.strays is some((start, end)) {
      start <= end <= @strays.size and describe(@strays[start..end], leaf, cells)
    }
}

pub spec fn describe(strays: [Stray], leaf: Leaf, cells: [Label]) -> Bool {
  are_in_order(strays)
    and every cell in 0..cell_count { cells.get(cell) == leaf.with_strays(strays, cell) }
}

spec fn Survey.has_added(self, earlier: Survey, column: Int, leaf: Leaf, cells: [Label]) -> Bool {
  @highest >= earlier.highest
    and earlier.strays.is_prefix_of(@strays)
    and ((@changes == earlier.changes and leaf.has_cells(cells))
      or (@changes.last() is some(change)
        and @changes == earlier.changes + [change]
        and change.column == column
        and @is_right(change, leaf, cells)))
}

proof fn leaf_is_covered(found: Survey, earlier: Survey, line: Row, column: Int) {
  require earlier.covers(line, column), column < line.leaves.size
  require found.has_added(earlier, column, line.leaves[column], line.sheet(column))
  claim found.covers(line, column + 1)
}

// A cell of the sheet that's `at` sheets along from where a grid begins.
spec fn label_at(grid: [Label], stride: Int, at: Int, cell: Cell) -> Label {
  grid.get(cell / side * stride + at * side + cell % side) else 0
}

proof fn corner_has_sheet(line: Row, first: Int, at: Int) {
  spec width = line.bounds.width
  spec start = line.row * side * width + first * side

  require line.row >= 0,
    first >= 0,
    at >= 0,
    (line.row + 1) * side <= line.bounds.height,
    (first + at + 1) * side <= width,
    line.is_valid()

  claim sheet_in(line.grid[start..][at * side..], width) == line.sheet(first + at)
  claim every cell in 0..cell_count {
    label_in(line.grid[start..][at * side..], width, cell)
      == label_at(line.grid[start..], width, at, cell)
  }
}

// The strips above `number` are done, and that one is too in the leaves before `end`.
spec fn are_compared(
  pictures: [Picture],
  grid: [Label],
  stride: Int,
  unlike: [Mask],
  number: Int,
  end: Int,
) -> Bool {
  every at, picture in pictures {
    every cell in 0..cell_count {
      if cell / side / strip_height < number + Int(at < end) {
        at < unlike.size
          and unlike[at].has(cell) == (label_at(grid, stride, at, cell) != picture.label(cell))
      }
    }
  }
}
