// The quadtree's leaves. A tile has 8 by 8 cells, so a set of them is one machine word.

import masks
import ./geometry { Rect, tile_side }
import ./legend { Label }

// A set of a tile's cells, in which bit 8 * y + x stands for the cell at (x, y).
pub type Cells = u64

pub const all_cells: Cells = u64.max_value()

pub data Tile { labels: [Label; 64] }

// Copies the square `place` out of a grid. Where it overhangs the grid, it repeats the cells at the
// edge, so that the overhang has no label, and no change, that the real cells don't have.
pub inline fn Tile.load(place: Rect, grid: [Label], bounds: Rect) -> Tile {
  var labels = [Label(0); 64]
  width = min(tile_side, bounds.width - place.x)
  for y in 0..tile_side {
    start = min(place.y + y, bounds.height - 1) * bounds.width + place.x
    row = grid[start..start + width]
    if row.size == tile_side {
      for x in 0..tile_side { labels[y * tile_side + x] = row[x] }
    } else {
      for x in 0..tile_side { labels[y * tile_side + x] = row[min(x, width - 1)] }
    }
  }

  Tile { labels }
}

pub inline fn Tile.cells_with(self, label: Label) -> Cells {
  masks.bitmask_x64(at => @labels[at] == label)
}

pub inline fn Tile.cells_unlike(self, other: Tile) -> Cells {
  masks.bitmask_x64(at => @labels[at] != other.labels[at])
}

pub inline fn Tile.first_label(self, among: Cells) -> Label {
  require among != 0

  @labels[among.trailing_zeros()]
}

// Returns the label that every cell has, if there is one.
pub inline fn Tile.sole_label(self) -> Label? {
  if @cells_with(@labels[0]) == all_cells { @labels[0] } else { none }
}

pub inline fn Tile.paint(edit self, cells: Cells, label: Label) {
  for at in 0..64 {
    @labels[at] = if ((cells >> at) & 1) != 0 { label } else { @labels[at] }
  }
}

// Copies the tile, which is at `place`, into the cells of a window, as far as it shows there.
pub inline fn Tile.store(self, place: Rect, edit out: [Label], window: Rect) {
  visible = window.overlap(place) else return
  corner = (visible.y - window.y) * window.width + visible.x - window.x
  if visible == place {
    // Most tiles are whole, and with fixed sizes each row is one instruction.
    for y in 0..tile_side {
      edit row = out[corner + y * window.width..][..tile_side]
      for x in 0..tile_side { row[x] = @labels[y * tile_side + x] }
    }
  } else {
    skipped = (visible.y - place.y) * tile_side + visible.x - place.x
    for y in 0..visible.height {
      edit row = out[corner + y * window.width..][..visible.width]
      row.copy_from(@labels[skipped + y * tile_side..][..visible.width])
    }
  }
}

// Returns the cells of a rectangle that's measured from a tile's corner.
pub inline fn cells_in(block: Rect) -> Cells {
  require 0 <= block.x < 8, 1 <= block.width <= 8 - block.x
  require 0 <= block.y < 8, 1 <= block.height <= 8 - block.y
  claim ((result >> (8 * block.y + block.x)) & 1) == 1 by bits

  one_row = (u64(0xff) >> (8 - block.width)) << block.x
  one_column = (u64(0x0101_0101_0101_0101) >> (64 - 8 * block.height)) << (8 * block.y)
  one_row * one_column
}

// Returns a rectangle of cells that starts at the first one, and goes as far right, and then as far
// down, as the set allows.
pub inline fn first_block(cells: Cells) -> Rect {
  require cells != 0
  claim 0 <= result.x < 8 and 1 <= result.width <= 8 - result.x
  claim 0 <= result.y < 8 and 1 <= result.height <= 8 - result.y
  claim 8 * result.y + result.x == cells.trailing_zeros()
  tested claim (cells_in(result) & ~cells) == 0

  first = cells.trailing_zeros()
  (x, y) = (first % tile_side, first / tile_side)
  width = min((~(cells >> first)).trailing_zeros(), tile_side - x)
  run = (u64(1) << width) - 1
  var height = 1
  while y + height < tile_side and ((cells >> (first + tile_side * height)) & run) == run {
    height += 1
  }

  Rect { x, y, width, height }
}
