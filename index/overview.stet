// Shrinks a window, to one pixel for each block of cells. The cores share out strips of whole
// blocks, and each strip is drawn and then counted while it's still in that core's cache.

part of atlas

import parallel
import ./geometry { leaf_side }
import ./tally { Tally, is_choice }

// A strip has about this many cells, unless one row of blocks or of leaves has more.
const strip_cells = 1 << 17

// Returns a label for each block of `scale` by `scale` cells in a window, row by row: the one with
// the most cells there, or the lowest of those that tie. The last blocks stop at the window's edge,
// so the picture is `place.width.ceil_div(scale)` wide and `place.height.ceil_div(scale)` high.
//
// If the label's holder is a claimant of disputed land in the block, the pixel shows that dispute.
pub fn Atlas.overview(self, year: Year, place: Rect, scale: Int) -> List<Label> fails QueryError {
  claim never panics except ["deep recursion"]
  claim terminates
  claim succeeds == (year >= @years[0] and @has_window(place) and scale >= 1)
  claim if fails problem {
    if problem is :scale_below_one { scale < 1 } else { @is_excuse(problem, year, place) }
  }

  claim if succeeds { @is_overview(result, year, place, scale) }

  // No pixel shows a holder who has no land in its block, and scale 1 gives the ordinary window.
  claim if succeeds { @shows_landholders(result, year, place, scale) } by {
    choices_have_land(self, result, year, place, scale)
  }

  claim if succeeds and scale == 1 { @is_window(result, year, place) } by {
    lone_cells_win(self, result, year, place)
  }

  claim if succeeds { @keeps_disputes(result, year, place, scale) } by {
    disputes_are_kept(self, result, year, place, scale)
  }

  // The strips can't fail, and an empty picture has none, so everything is checked here.
  @check_year(year)
  @check_place(place)
  if scale < 1 { fail :scale_below_one }
  (width, height) = (place.width.ceil_div(scale), place.height.ceil_div(scale))
  prove width * height <= place.width * place.height <= @bounds.width * @bounds.height
  var pixels = List.filled(width * height, Label(0))
  if pixels.is_empty() { return pixels }

  rows = max(leaf_side, strip_cells / place.width).ceil_div(scale)
  prove rows <= max(leaf_side, strip_cells / place.width) and width <= place.width
  prove rows * width <= max(leaf_side * place.width, strip_cells)
  parallel.each_index(height.ceil_div(rows), number => {
    invariant @has_choices(pixels, year, place, scale, min(height, number * rows))

    spec earlier = pixels
    proof strip_has_rows(place, scale, width, height, rows, number)
    top = number * rows * scale
    strip = Rect { ..place, y: place.y + top, height: min(rows * scale, place.height - top) }
    @shrink(year, strip, scale, edit pixels.chunk_up_to(number, rows * width))
    spec added = pixels.chunk_up_to(number, rows * width)
    proof strip_is_joined(self, pixels, earlier, added, year, place, strip, scale, number * rows)
  })

  pixels
}

fn Atlas.shrink(self, year: Year, strip: Rect, scale: Int, edit pixels: [Label]) {
  proved require year >= @years[0], @has_window(strip), scale >= 1
  proved require pixels.size == strip.width.ceil_div(scale) * strip.height.ceil_div(scale)
  claim never panics except ["deep recursion"]
  claim @is_overview(pixels, year, strip, scale)

  cells = @window(year, strip) catch _ { panic("the year and the place have been checked") }
  width = strip.width.ceil_div(scale)
  var tally = Tally.new()
  for row in 0..strip.height.ceil_div(scale) {
    invariant tally.seen.is_empty() and @has_choices(pixels, year, strip, scale, row)

    for column in 0..width {
      invariant tally.seen.is_empty() and @has_choices(pixels, year, strip, scale, row)
      invariant every done in 0..column {
        is_choice(
          grid_label(pixels, width, done, row),
          @block(year, strip, scale, done, row),
          @holders,
        )
      }

      (x, y) = (column * scale, row * scale)
      across = min(scale, strip.width - x)
      for down in 0..min(scale, strip.height - y) {
        invariant tally.seen == @cells_in(year, strip.x + x, strip.y + y, across, down)

        proof row_is_supplied(self, cells, year, strip, x, y + down, across)
        tally.add(cells.chunk(y + down, strip.width)[x..][..across])
      }

      proof block_is_labeled(self, year, strip, scale, column, row)
      pixels[row * width + column] = tally.choice(@holders)
      tally.clear()
    }
  }
}

// There's a pixel for each block, row by row, which has the label that's chosen from its cells.
pub spec fn Atlas.is_overview(self, pixels: [Label], year: Int, place: Rect, scale: Int) -> Bool {
  scale >= 1
    and pixels.size == place.width.ceil_div(scale) * place.height.ceil_div(scale)
    and @has_choices(pixels, year, place, scale, place.height.ceil_div(scale))
}

// The first `count` rows of pixels are right.
spec fn Atlas.has_choices(
  self,
  pixels: [Label],
  year: Int,
  place: Rect,
  scale: Int,
  count: Int,
) -> Bool {
  scale >= 1 and every column in 0..place.width.ceil_div(scale) {
    every row in 0..count {
      is_choice(
        grid_label(pixels, place.width.ceil_div(scale), column, row),
        @block(year, place, scale, column, row),
        @holders,
      )
    }
  }
}

// The supplied cells of one of a window's blocks.
spec fn Atlas.block(self, year: Int, place: Rect, scale: Int, column: Int, row: Int) -> [Label] {
  (x, y) = (column * scale, row * scale)
  (width, height) = (min(scale, place.width - x), min(scale, place.height - y))
  @cells_in(year, place.x + x, place.y + y, width, height)
}

spec fn Atlas.cells_in(self, year: Int, x: Int, y: Int, width: Int, height: Int) -> [Label] {
  claim result.size == max(0, width) * max(0, height)

  if height <= 0 { return [] }
  @cells_in(year, x, y, width, height - 1) + @row_at(year, x, y + height - 1, width)
}

spec fn Atlas.row_at(self, year: Int, x: Int, y: Int, width: Int) -> [Label] {
  range_list(x, x + width).map(column => @supplied(year, column, y))
}

// Each pixel's label is on at least one cell of its block.
spec fn Atlas.shows_landholders(self, pixels: [Label], year: Int, place: Rect, scale: Int) -> Bool {
  scale >= 1 and every column in 0..place.width.ceil_div(scale) {
    every row in 0..place.height.ceil_div(scale) {
      @has_land(
        grid_label(pixels, place.width.ceil_div(scale), column, row),
        year,
        place,
        scale,
        column,
        row,
      )
    }
  }
}

// The label is on a cell that's both in the window and in that square of its grid.
spec fn Atlas.has_land(
  self,
  label: Label,
  year: Int,
  place: Rect,
  scale: Int,
  column: Int,
  row: Int,
) -> Bool {
  any y in place.y + row * scale..place.y + (row + 1) * scale {
    any x in place.x + column * scale..place.x + (column + 1) * scale {
      place.covers(x, y) and @supplied(year, x, y) == label
    }
  }
}

// The pixel that covers a disputed cell never shows one of its claimants.
spec fn Atlas.keeps_disputes(self, pixels: [Label], year: Int, place: Rect, scale: Int) -> Bool {
  scale >= 1 and every x in 0..place.width {
    every y in 0..place.height {
      not @gives_away(
        @supplied(year, place.x + x, place.y + y),
        grid_label(pixels, place.width.ceil_div(scale), x / scale, y / scale),
      )
    }
  }
}

spec fn Atlas.gives_away(self, cell: Label, shown: Label) -> Bool {
  @holders.get(Int(cell)) is some(:disputed(claimants))
    and any name in claimants { @holders.get(Int(shown)) == :state(name) }
}
