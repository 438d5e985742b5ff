// Finds the land that changed hands, by going down the tree on two maps at once.

import ./block { Block, Mask, side }
import ./era { MapNumber }
import ./geometry { Quadrant, Rect, Square }
import ./legend { Label }
import ./tile { Cells, all_cells, cells_in, first_block, tile_side }
import ./tree { Tree, View }

// The rectangles don't overlap, and `area` counts their cells.
pub data Transfer { before: Label, after: Label, area: Int = 0, land: List<Rect> = [] }

type Search { window: Rect, transfers: Map<(Label, Label), Transfer> = Map() }

pub fn between(
  packed: Tree,
  root: Square,
  start: MapNumber,
  end: MapNumber,
  window: Rect,
) -> List<Transfer> {
  var search = Search { window }
  search.compare_squares(packed, root, packed.root_view(start), packed.root_view(end))

  var transfers = List<Transfer>()
  for _, transfer in take search.transfers { transfers.push(transfer) }
  transfers.sort_by(transfer => (-transfer.area, transfer.before, transfer.after))
  transfers
}

simd fn Search.compare_squares(edit self, packed: Tree, square: Square, before: View, after: View) {
  decreases square.level

  visible = @window.overlap(square.rect()) else return
  (was, now) = (before.entry.label, after.entry.label)
  if not before.entry.is_divided and not after.entry.is_divided {
    if was != now { @transfer(was, now).add(visible) }
    return
  }

  for quadrant in 0..4 {
    child = square.child(quadrant)
    if child.level > 0 {
      views = (packed.child_view(before, quadrant), packed.child_view(after, quadrant))
      @compare_squares(packed, child, views.0, views.1)
    } else if @window.overlap(child.rect()) is not none {
      @compare_leaves(child.rect(), drawn(packed, before, quadrant), drawn(packed, after, quadrant))
    }
  }
}

inline fn drawn(packed: Tree, parent: View, quadrant: Quadrant) -> Block {
  var cells = Block.filled(parent.entry.label)
  if packed.leaf(parent, quadrant) is some(leaf) { leaf.draw(packed.words, edit cells) }

  cells
}

inline fn Search.compare_leaves(edit self, place: Rect, before: Block, after: Block) {
  visible = @window.overlap(place) else return
  columns = (u32.max_value() >> (side - visible.width)) << (visible.x - place.x)
  in_window = Mask.of(y => if 0 <= place.y + y - visible.y < visible.height { columns } else { 0 })
  var changed = before.cells_unlike(after).within(in_window)
  while changed.first() is some(cell) {
    (was, now) = (before.labels[cell], after.labels[cell])
    passed = before.cells_with(was).within(after.cells_with(now))
    @transfer(was, now).add_square(place, passed, visible)
    changed = changed.without(passed)
  }
}

fn Search.transfer(edit self, before: Label, after: Label) -> edit Transfer {
  @transfers.get_or_insert((before, after), Transfer { before, after })
}

fn Transfer.add(edit self, place: Rect) {
  @area += place.width * place.height
  @land.push(place)
}

// Adds what the window shows of a leaf's cells, within a square that's at least a tile.
fn Transfer.add_square(edit self, square: Rect, passed: Mask, window: Rect) {
  visible = window.overlap(square) else return
  (left, top) = (square.x % side, square.y % side)
  columns = (u32.max_value() >> (side - square.width)) << left
  rows = passed.rows[top..][..square.height]
  if rows.all(row => (row & columns) == 0) { return }
  if rows.all(row => (row & columns) == columns) { return @add(visible) }
  if square.width == tile_side {
    var cells: Cells = 0
    for y, row in rows { cells |= u64((row & columns) >> left) << (tile_side * y) }
    in_window = cells_in(Rect { ..visible, x: visible.x - square.x, y: visible.y - square.y })
    return @add_cells(square, cells & in_window)
  }

  half = square.width / 2
  for quadrant in 0..4 {
    (x, y) = (square.x + quadrant % 2 * half, square.y + quadrant / 2 * half)
    @add_square(Rect { x, y, width: half, height: half }, passed, window)
  }
}

fn Transfer.add_cells(edit self, tile_place: Rect, cells: Cells) {
  var left = cells
  while left != 0 {
    decreases left

    block = first_block(left)
    @add(Rect { ..block, x: tile_place.x + block.x, y: tile_place.y + block.y })
    left &= ~cells_in(block)
  }
}
