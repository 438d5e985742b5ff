// Draws a window of one map, with a band for each row of leaves. The cores share out the bands, and
// a screen's worth of them then stays in those cores' own caches from one frame to the next.

import parallel
import ./block { Block, side }
import ./era { MapNumber, Version }
import ./geometry { Level, Rect, Square }
import ./legend { Label }
import ./tree { Tree, View }

// The window's part of one row of leaves. It has the columns left..right of the map.
data Band { left: Size, right: Size, top: Size, height: Size }

pub fn draw(packed: Tree, root: Square, map: MapNumber, window: Rect, edit out: [Label]) {
  if out.is_empty() { return }
  view = packed.root_view(map)
  (top, band_size) = (min(window.y.round_up(side), window.y + window.height), side * window.width)
  out.edit_split((top - window.y) * window.width, (edit first, edit rest) => {
    count = max(1, rest.size.ceil_div(band_size))

    // Unlike `parallel.parts`, this loop gives a core the same passes each time.
    parallel.each_index(count, number => {
      if number == 0 {
        draw_band(packed, root, view, window, window.y, edit first.chunk_up_to(number, first.size))
      }

      edit band = rest.chunk_up_to(number, band_size)
      draw_band(packed, root, view, window, top + number * side, edit band)
    })
  })
}

simd fn draw_band(
  packed: Tree,
  root: Square,
  view: View,
  window: Rect,
  top: Size,
  edit out: [Label],
) {
  if out.is_empty() { return }
  band = Band {
    left: window.x,
    right: window.x + window.width,
    top,
    height: out.size / window.width,
  }

  var scratch = Block.filled(0)
  band.draw_square(packed, root.level, 0, view, edit scratch, edit out)
}

// Draws the band's part of a square, which begins at the map's column `x`.
simd fn Band.draw_square(
  self,
  packed: Tree,
  level: Level,
  x: Size,
  view: View,
  edit scratch: Block,
  edit out: [Label],
) {
  decreases level

  if not view.entry.is_divided { return @fill(x, side << level, view.entry.label, edit out) }
  half = side << (level - 1)
  for column in 0..2 {
    (child_x, quadrant) = (x + column * half, column + if (@top & half) == 0 { 0 } else { 2 })
    if child_x >= @right or child_x + half <= @left { continue }
    if level > 1 {
      child = packed.child_view(view, quadrant)
      @draw_square(packed, level - 1, child_x, child, edit scratch, edit out)
    } else if packed.leaf(view, quadrant) is some(leaf) {
      @draw_leaf(leaf, packed.words, child_x, edit scratch, edit out)
    } else {
      @fill(child_x, side, view.entry.label, edit out)
    }
  }
}

inline fn Band.draw_leaf(
  self,
  leaf: Version,
  words: [u16],
  x: Size,
  edit scratch: Block,
  edit out: [Label],
) {
  stride = @right - @left
  (start, end) = (max(x, @left), min(x + side, @right))
  if end - start == side and @height == side {
    return leaf.draw(words, edit out[start - @left..], stride)
  }

  leaf.draw(words, edit scratch.labels, side)
  shown = scratch.labels[@top % side * side + start - x..]
  for y in 0..@height {
    edit row = out[y * stride + start - @left..]
    if end - start == side {
      row[..side].copy_from(shown[y * side..][..side])
    } else {
      row[..end - start].copy_from(shown[y * side..][..end - start])
    }
  }
}

inline fn Band.fill(self, x: Size, width: Size, label: Label, edit out: [Label]) {
  stride = @right - @left
  (start, end) = (max(x, @left) - @left, min(x + width, @right) - @left)
  labels = [label; side]
  for y in 0..@height {
    edit row = out[y * stride..][start..end]
    if row.size < side {
      row.fill(label)
    } else {
      // The last vector may overlap the one before it.
      var at = 0
      while at < row.size - side {
        row[at..][..side].copy_from(labels)
        at += side
      }

      row[row.size - side..][..side].copy_from(labels)
    }
  }
}
