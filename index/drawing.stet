// Draws a window of one map. It only goes down into squares that are divided on that map.

import ./block { Block, side }
import ./era { MapNumber, Version }
import ./geometry { Rect, Square }
import ./legend { Label }
import ./tree { Tree, View }

pub fn draw(packed: Tree, root: Square, map: MapNumber, window: Rect, edit out: [Label]) {
  draw_square(packed, root, packed.root_view(map), window, edit out)
}

// Sets each cell of `out`, which are the window's, that's in the square.
simd fn draw_square(packed: Tree, square: Square, view: View, window: Rect, edit out: [Label]) {
  decreases square.level

  visible = window.overlap(square.rect()) else return
  if not view.entry.is_divided { return fill(visible, view.entry.label, window, edit out) }

  for quadrant in 0..4 {
    child = square.child(quadrant)
    part = window.overlap(child.rect()) else continue
    if child.level > 0 {
      draw_square(packed, child, packed.child_view(view, quadrant), window, edit out)
    } else if packed.leaf(view, quadrant) is some(leaf) {
      draw_leaf(leaf, packed.words, part, window, edit out)
    } else {
      fill(part, view.entry.label, window, edit out)
    }
  }
}

inline fn draw_leaf(leaf: Version, words: [u16], part: Rect, window: Rect, edit out: [Label]) {
  corner = (part.y - window.y) * window.width + part.x - window.x
  if part.width == side and part.height == side {
    return leaf.draw(words, edit out[corner..], window.width)
  }

  var cells = Block.filled(0)
  leaf.draw(words, edit cells.labels, side)
  shown = cells.labels[part.y % side * side + part.x % side..]
  for y in 0..part.height {
    out[corner + y * window.width..][..part.width].copy_from(shown[y * side..][..part.width])
  }
}

inline fn fill(place: Rect, label: Label, window: Rect, edit out: [Label]) {
  corner = (place.y - window.y) * window.width + place.x - window.x
  for y in 0..place.height { out[corner + y * window.width..][..place.width].fill(label) }
}
