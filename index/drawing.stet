// Draws a window of one year's map. It only goes down into squares that are divided in that year.

import ./geometry { Rect, Square }
import ./legend { Label }
import ./tree { Tree, View, patched_tile }

// Sets each cell of `out`, which are the window's, that's in the square.
pub simd fn draw(packed: Tree, square: Square, view: View, window: Rect, edit out: [Label]) {
  decreases square.level

  visible = window.overlap(square.rect()) else return
  if not view.entry.is_divided { return fill(visible, view.entry.label, window, edit out) }

  for quadrant in 0..4 {
    child = square.child(quadrant)
    if child.level > 0 {
      draw(packed, child, packed.child_view(view, quadrant), window, edit out)
    } else {
      tile = patched_tile(view.entry.label, packed.patches_over(view, quadrant))
      tile.store(child.rect(), edit out, window)
    }
  }
}

inline fn fill(place: Rect, label: Label, window: Rect, edit out: [Label]) {
  corner = (place.y - window.y) * window.width + place.x - window.x
  for y in 0..place.height { out[corner + y * window.width..][..place.width].fill(label) }
}
