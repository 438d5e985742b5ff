// Questions about one cell, each answered along the one path from the root down to it.

import ./geometry { Level, Quadrant, Square, tile_side }
import ./legend { Label }
import ./tile { Cells }
import ./timeline { Year }
import ./tree { Tree }

pub fn label_at(packed: Tree, root: Square, year: Year, x: Size, y: Size) -> Label {
  var view = packed.root_view(year)
  for level in reverse 1..root.level { view = packed.child_view(view, quadrant_at(level, x, y)) }

  cell = cell_at(x, y)
  patches = packed.patches_over(view, quadrant_at(0, x, y))
  patches.last_where(patch => (patch.cells & cell) != 0)?.label else view.entry.label
}

// Returns which quadrant of its parent is the square of this level that has the cell.
fn quadrant_at(level: Level, x: Size, y: Size) -> Quadrant {
  ((x / tile_side) >> level) % 2 + ((y / tile_side) >> level) % 2 * 2
}

fn cell_at(x: Size, y: Size) -> Cells { u64(1) << (y % tile_side * tile_side + x % tile_side) }
