// Why strips of blocks make up a zoomed-out window, and what follows from its pixels' rule.

part of atlas

proof fn row_is_supplied(
  index: Atlas,
  cells: [Label],
  year: Int,
  place: Rect,
  x: Int,
  y: Int,
  width: Int,
) {
  require index.is_window(cells, year, place),
    0 <= x <= x + width <= place.width,
    0 <= y < place.height
  claim cells[y * place.width + x..y * place.width + x + width]
    == index.row_at(year, place.x + x, place.y + y, width)
}

// A strip has `rows` rows of blocks, or as many as are left, and so does its chunk of the pixels.
proof fn strip_has_rows(place: Rect, scale: Int, width: Int, height: Int, rows: Int, number: Int) {
  spec top = number * rows * scale
  spec count = min(rows, height - number * rows)

  require scale >= 1, rows >= 1, width > 0, place.height > 0, height == place.height.ceil_div(scale)
  require 0 <= number < height.ceil_div(rows)

  claim 0 <= number * rows < height and 0 <= top < place.height
  claim min(rows * scale, place.height - top).ceil_div(scale) == count
  claim min(rows * scale, place.height - top) == min(count * scale, place.height - top)
  claim min(rows * width, width * height - number * (rows * width)) == width * count
  claim (number * rows + count) * width <= width * height
  claim number * (rows * width) == number * rows * width
}

// The strip's pixels are added after the window's `first` rows, which are as they were.
proof fn strip_is_joined(
  index: Atlas,
  pixels: [Label],
  earlier: [Label],
  added: [Label],
  year: Int,
  place: Rect,
  strip: Rect,
  scale: Int,
  first: Int,
) {
  spec width = place.width.ceil_div(max(1, scale))
  spec count = strip.height.ceil_div(max(1, scale))

  require scale >= 1, first >= 0, width > 0, count > 0
  require strip.x == place.x, strip.width == place.width, strip.y == place.y + first * scale
  require strip.height == min(count * scale, place.height - first * scale)
  require (first + count) * width <= pixels.size, earlier.size == pixels.size
  require every at in 0..first * width { pixels[at] == earlier[at] }
  require index.has_choices(earlier, year, place, scale, first)
  require index.is_overview(added, year, strip, scale)
  require every at in 0..added.size { pixels.get(first * width + at) == added[at] }

  claim every column in 0..width {
    every row in 0..first + count {
      is_choice(
        grid_label(pixels, width, column, row),
        index.block(year, place, scale, column, row),
        index.holders,
      )
    }
  } by {
    if row >= first {
      prove grid_label(pixels, width, column, row) == grid_label(added, width, column, row - first)

      // A strip begins on a block's edge, so its blocks are the window's own.
      prove index.block(year, place, scale, column, row)
        == index.block(year, strip, scale, column, row - first)
    }
  }
}

proof fn choices_have_land(index: Atlas, pixels: [Label], year: Int, place: Rect, scale: Int) {
  require index.is_overview(pixels, year, place, scale), index.has_window(place)
  claim every column in 0..place.width.ceil_div(scale) {
    every row in 0..place.height.ceil_div(scale) {
      index.has_land(
        grid_label(pixels, place.width.ceil_div(scale), column, row),
        year,
        place,
        scale,
        column,
        row,
      )
    }
  } by {
    label_has_land(
      index,
      grid_label(pixels, place.width.ceil_div(scale), column, row),
      year,
      place,
      scale,
      column,
      row,
    )
  }
}

proof fn label_has_land(
  index: Atlas,
  label: Label,
  year: Int,
  place: Rect,
  scale: Int,
  column: Int,
  row: Int,
) {
  require scale >= 1,
    0 <= column < place.width.ceil_div(scale),
    0 <= row < place.height.ceil_div(scale)
  require index.has_window(place), index.block(year, place, scale, column, row).has(label)
  claim index.has_land(label, year, place, scale, column, row)

  (x, y) = (column * scale, row * scale)
  (width, height) = (min(scale, place.width - x), min(scale, place.height - y))
  cell_is_supplied(index, label, year, place.x + x, place.y + y, width, height)
}

proof fn cell_is_supplied(
  index: Atlas,
  label: Label,
  year: Int,
  x: Int,
  y: Int,
  width: Int,
  height: Int,
) {
  require index.cells_in(year, x, y, width, height).has(label)
  claim any row in y..y + height {
    any column in x..x + width { index.supplied(year, column, row) == label }
  }

  if not index.row_at(year, x, y + height - 1, width).has(label) {
    cell_is_supplied(index, label, year, x, y, width, height - 1)
  }
}

proof fn lone_cells_win(index: Atlas, pixels: [Label], year: Int, place: Rect) {
  require index.is_overview(pixels, year, place, 1), index.has_window(place)
  claim every column in 0..place.width {
    every row in 0..place.height {
      pixels.get(row * place.width + column)
        == index.supplied(year, place.x + column, place.y + row)
    }
  } by {
    label_has_land(index, grid_label(pixels, place.width, column, row), year, place, 1, column, row)
  }
}

proof fn block_is_labeled(index: Atlas, year: Int, place: Rect, scale: Int, column: Int, row: Int) {
  require scale >= 1,
    0 <= column < place.width.ceil_div(scale),
    0 <= row < place.height.ceil_div(scale)
  require year >= index.years[0], index.has_window(place)
  claim index.block(year, place, scale, column, row).size > 0
  claim every label in index.block(year, place, scale, column, row) {
    Int(label) < index.holders.size
  } by {
    label_has_land(index, label, year, place, scale, column, row)
  }
}

proof fn disputes_are_kept(index: Atlas, pixels: [Label], year: Int, place: Rect, scale: Int) {
  require index.is_overview(pixels, year, place, scale), index.has_window(place)
  claim every x in 0..place.width {
    every y in 0..place.height {
      not index.gives_away(
        index.supplied(year, place.x + x, place.y + y),
        grid_label(pixels, place.width.ceil_div(scale), x / scale, y / scale),
      )
    }
  } by {
    cell_is_in_block(index, year, place, scale, x, y)
    choice_is_no_claimant(
      index,
      grid_label(pixels, place.width.ceil_div(scale), x / scale, y / scale),
      index.supplied(year, place.x + x, place.y + y),
      index.block(year, place, scale, x / scale, y / scale),
    )
  }
}

proof fn choice_is_no_claimant(index: Atlas, shown: Label, cell: Label, cells: [Label]) {
  require is_choice(shown, cells, index.holders), cells.has(cell)
  claim not index.gives_away(cell, shown)
}

proof fn cell_is_in_block(index: Atlas, year: Int, place: Rect, scale: Int, x: Int, y: Int) {
  require scale >= 1, 0 <= x < place.width, 0 <= y < place.height
  claim x / scale < place.width.ceil_div(scale) and y / scale < place.height.ceil_div(scale)
  claim index.block(year, place, scale, x / scale, y / scale)
    .has(index.supplied(year, place.x + x, place.y + y))

  (left, top) = (x / scale * scale, y / scale * scale)
  (width, height) = (min(scale, place.width - left), min(scale, place.height - top))
  cell_is_listed(
    index,
    year,
    place.x + left,
    place.y + top,
    width,
    height,
    place.x + x,
    place.y + y,
  )
}

proof fn cell_is_listed(
  index: Atlas,
  year: Int,
  x: Int,
  y: Int,
  width: Int,
  height: Int,
  column: Int,
  row: Int,
) {
  require x <= column < x + width, y <= row < y + height
  claim index.cells_in(year, x, y, width, height).has(index.supplied(year, column, row))

  if row < y + height - 1 {
    cell_is_listed(index, year, x, y, width, height - 1, column, row)
  } else {
    prove index.row_at(year, x, row, width)[column - x] == index.supplied(year, column, row)
  }
}
