// Shrinks a window, to one pixel for each block of cells. The cores share out strips of whole
// blocks, and each strip is drawn and then counted while it's still in that core's cache.

part of atlas

import parallel
import ./geometry { leaf_side }
import ./tally { Tally }

// A strip has about this many cells, unless one row of blocks or of leaves has more.
const strip_cells = 1 << 17

// Returns a label for each block of `scale` by `scale` cells in a window, row by row: the one with
// the most cells there, or the lowest of those that tie. The last blocks stop at the window's edge,
// so the picture is `place.width.ceil_div(scale)` wide and `place.height.ceil_div(scale)` high.
pub fn Atlas.overview(self, year: Year, place: Rect, scale: Int) -> List<Label> fails QueryError {
  map = @map_in(year)
  @check_place(place)
  if scale < 1 { fail :scale_below_one }
  (width, height) = (place.width.ceil_div(scale), place.height.ceil_div(scale))
  var pixels = List.filled(width * height, Label(0))
  if pixels.is_empty() { return pixels }

  rows = max(leaf_side, strip_cells / place.width).ceil_div(scale)
  parallel.each_index(height.ceil_div(rows), number => {
    top = number * rows * scale
    strip = Rect { ..place, y: place.y + top, height: min(rows * scale, place.height - top) }
    @shrink(map, strip, scale, edit pixels.chunk_up_to(number, rows * width))
  })

  pixels
}

fn Atlas.shrink(self, map: MapNumber, strip: Rect, scale: Int, edit pixels: [Label]) {
  var cells = List.filled(strip.width * strip.height, Label(0)), tally = Tally.new()
  drawing.draw(@tree, @root, map, strip, edit cells)
  width = strip.width.ceil_div(scale)
  for row in 0..strip.height.ceil_div(scale) {
    for column in 0..width {
      (x, y) = (column * scale, row * scale)
      for down in 0..min(scale, strip.height - y) {
        tally.add(cells.chunk(y + down, strip.width)[x..][..min(scale, strip.width - x)])
      }

      pixels[row * width + column] = tally.take_winner()
    }
  }
}
