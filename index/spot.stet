// Questions about one cell, each answered along the one path from the root down to it.

import ./geometry { Level, Quadrant, Square, tile_side }
import ./legend { Label }
import ./tile { Cells }
import ./timeline { Mark, Year }
import ./tree { Tree, backdrop }

pub fn label_at(packed: Tree, root: Square, year: Year, x: Size, y: Size) -> Label {
  var view = packed.root_view(year)
  for level in reverse 1..root.level { view = packed.child_view(view, quadrant_at(level, x, y)) }

  cell = cell_at(x, y)
  patches = packed.patches_over(view, quadrant_at(0, x, y))
  patches.last_where(patch => (patch.cells & cell) != 0)?.label else view.entry.label
}

// Returns each label that the cell was given, oldest first. No year has two, since nothing is
// recorded below a square in a year that gives the whole of it one label.
pub fn marks_at(packed: Tree, root: Square, first_year: Year, x: Size, y: Size) -> List<Mark> {
  claim result.first()?.year == first_year

  var marks = List<Mark>(), node = packed.nodes[0]
  for level in reverse 0..root.level {
    for entry in packed.entries[node.start..node.end] {
      if not entry.is_divided { marks.push(Mark { year: entry.year, label: entry.label }) }
    }

    node = packed.child(node, quadrant_at(level, x, y))
  }

  cell = cell_at(x, y)
  for patch in packed.patches[node.start..node.end] {
    if (patch.cells & cell) != 0 { marks.push(Mark { year: patch.year, label: patch.label }) }
  }

  marks.sort_by(mark => mark.year)
  if marks.first()?.year != first_year {
    marks.insert(0, Mark { year: first_year, label: backdrop.label })
  }

  marks
}

// Returns which quadrant of its parent is the square of this level that has the cell.
fn quadrant_at(level: Level, x: Size, y: Size) -> Quadrant {
  ((x / tile_side) >> level) % 2 + ((y / tile_side) >> level) % 2 * 2
}

fn cell_at(x: Size, y: Size) -> Cells { u64(1) << (y % tile_side * tile_side + x % tile_side) }
