// Finds the land that changed hands, by going down the tree in two years at once. It passes over
// each square that has no entry between them, so the work follows how much changed.

import ./geometry { Rect, Square }
import ./legend { Label }
import ./tile { Cells, Tile, cells_in, first_block }
import ./timeline { Year }
import ./tree { Tree, View, patched_tile }

// The rectangles don't overlap, and `area` counts their cells.
pub data Transfer { before: Label, after: Label, area: Int = 0, land: List<Rect> = [] }

type Search { window: Rect, transfers: Map<(Label, Label), Transfer> = Map() }

pub fn between(packed: Tree, root: Square, start: Year, end: Year, window: Rect) -> List<Transfer> {
  var search = Search { window }
  search.compare_squares(packed, root, packed.root_view(start), packed.root_view(end))

  var transfers = List<Transfer>()
  for _, transfer in take search.transfers { transfers.push(transfer) }
  transfers.sort_by(transfer => (-transfer.area, transfer.before, transfer.after))
  transfers
}

simd fn Search.compare_squares(edit self, packed: Tree, square: Square, before: View, after: View) {
  decreases square.level

  if before.entry == after.entry { return }
  visible = @window.overlap(square.rect()) else return
  (was, now) = (before.entry.label, after.entry.label)
  if not before.entry.is_divided and not after.entry.is_divided {
    if was != now { @transfer(was, now).add(visible) }
    return
  }

  for quadrant in 0..4 {
    child = square.child(quadrant)
    if child.level > 0 {
      views = (packed.child_view(before, quadrant), packed.child_view(after, quadrant))
      @compare_squares(packed, child, views.0, views.1)
    } else {
      old_tile = patched_tile(was, packed.patches_over(before, quadrant))
      new_tile = patched_tile(now, packed.patches_over(after, quadrant))
      @compare_tiles(child.rect(), old_tile, new_tile)
    }
  }
}

inline fn Search.compare_tiles(edit self, place: Rect, before: Tile, after: Tile) {
  visible = @window.overlap(place) else return
  in_window = cells_in(Rect { ..visible, x: visible.x - place.x, y: visible.y - place.y })
  var changed = before.cells_unlike(after) & in_window
  while changed != 0 {
    decreases changed

    (was, now) = (before.first_label(changed), after.first_label(changed))
    cells = changed & before.cells_with(was) & after.cells_with(now)
    @transfer(was, now).add_cells(place, cells)
    changed &= ~cells
  }
}

fn Search.transfer(edit self, before: Label, after: Label) -> edit Transfer {
  @transfers.get_or_insert((before, after), Transfer { before, after })
}

fn Transfer.add(edit self, place: Rect) {
  @area += place.width * place.height
  @land.push(place)
}

fn Transfer.add_cells(edit self, tile_place: Rect, cells: Cells) {
  var left = cells
  while left != 0 {
    decreases left

    block = first_block(left)
    @add(Rect { ..block, x: tile_place.x + block.x, y: tile_place.y + block.y })
    left &= ~cells_in(block)
  }
}
