// Draws a window of one map, with a band for each row of leaves. The cores share out the bands, and
// a screen's worth of them then stays in those cores' own caches from one frame to the next.

import parallel
import ./block { Block, side }
import ./era { MapNumber, Version }
import ./geometry { Level, Rect, Square, quadrant_at }
import ./legend { Label }
import ./tree { LeafView, Tree, View }
import ./zones { Palette, max_zones, strip_height, word_count }

// The window's part of one row of leaves.
data Band { left: Size, width: Size, top: Size, height: Size }

pub fn draw(packed: Tree, root: Square, map: MapNumber, window: Rect, edit out: [Label]) {
  if out.is_empty() { return }
  view = packed.root_view(map)
  (top, band_size) = (min(window.y.round_up(side), window.y + window.height), side * window.width)
  out.edit_split((top - window.y) * window.width, (edit first, edit rest) => {
    count = max(1, rest.size.ceil_div(band_size))

    // Unlike `parallel.parts`, this loop gives a core the same passes each time.
    parallel.each_index(count, number => {
      if number == 0 {
        draw_band(packed, root, view, window, window.y, edit first.chunk_up_to(number, first.size))
      }

      edit band = rest.chunk_up_to(number, band_size)
      draw_band(packed, root, view, window, top + number * side, edit band)
    })
  })
}

// What to draw in a leaf's square. `zones` is a position in the tree's words.
data Stamp { palette: Palette, zones: Size = era.one_zone, leaf: Version? = none }

inline fn Stamp.is_solid(self) -> Bool { @zones == era.one_zone }

// It makes three passes, so that each one's reads from memory overlap.
simd fn draw_band(
  packed: Tree,
  root: Square,
  view: View,
  window: Rect,
  top: Size,
  edit out: [Label],
) {
  claim terminates

  if out.is_empty() { return }
  band = Band { left: window.x, width: window.width, top, height: out.size / window.width }
  var leaves = List<LeafView>(), stamps = List<Stamp>()
  leaves.reserve(band.width / side + 2)
  band.find_leaves(packed, root.level, 0, view, edit leaves)

  stamps.reserve(leaves.size + 1)
  for found in leaves {
    if found.version(packed.words) is some(leaf) {
      stamps.push(Stamp { palette: leaf.palette(packed.words), zones: leaf.zones(), leaf })
    } else {
      stamps.push(Stamp { palette: [found.ground(); max_zones] })
    }
  }

  // The last column may begin in the last leaf, and nothing shows of what it would run into.
  stamps.push(Stamp { palette: [0; max_zones] })
  for number in 0..leaves.size {
    if stamps.get(number + 3) is some(soon) and soon.leaf is some(leaf) {
      leaf.prefetch(packed.words)
    }

    band.draw_column(packed.words, number * side, stamps[number], stamps[number + 1], edit out)

    // A leaf can lie across two columns, and both have now been drawn.
    if stamps[number].leaf is some(leaf) {
      band.touch_up(packed.words, number * side - band.left % side, leaf, edit out)
    }
  }
}

// Adds the band's leaves in a square, from left to right. `column` is the square's first leaf's.
simd fn Band.find_leaves(
  self,
  packed: Tree,
  level: Level,
  column: Size,
  view: View,
  edit leaves: List<LeafView>,
) {
  decreases level

  (first, last) = (@left / side, (@left + @width - 1) / side)
  if not view.entry.is_divided {
    return leaves.grow_by(
      min(last + 1, column + (1 << level)) - max(first, column),
      view.solid_leaf(),
    )
  }

  half = 1 << (level - 1)
  for right in 0..2 {
    start = column + right * half
    if start > last or start + half <= first { continue }
    quadrant = quadrant_at(level - 1, start, @top / side)
    if level > 1 {
      @find_leaves(packed, level - 1, start, packed.child_view(view, quadrant), edit leaves)
    } else {
      leaves.push(packed.leaf_view(view, quadrant))
    }
  }
}

// Draws the 32 columns from `x` on, which are the end of one stamp and the start of the next. Going
// by the window's columns, and not the map's, keeps each store within one cache line.
inline fn Band.draw_column(
  self,
  words: [u16],
  x: Size,
  ending: Stamp,
  starting: Stamp,
  edit out: [Label],
) {
  if x >= @width { return }
  if @height == side and x + side <= @width {
    var start: Int = x
    if ending.is_solid() and starting.is_solid() and ending.palette[0] == starting.palette[0] {
      for _ in 0..side { @put_row([ending.palette[0]; side], edit start, edit out) }
    } else {
      blend(words, ending, starting, @left % side, row => @put_row(row, edit start, edit out))
    }
  } else {
    var start = x - @top % side * @width
    blend(words, ending, starting, @left % side, row => {
      if 0 <= start < out.size {
        if x + side <= @width {
          out[start..start + side].copy_from(row)
        } else {
          out[start..][..@width - x].copy_from(row[..@width - x])
        }
      }

      start += @width
    })
  }
}

// Writes part of a row, and moves `start` down to the next.
inline fn Band.put_row(self, row: [Label; side], edit start: Int, edit out: [Label]) {
  // The processor doesn't follow 32 rows at once by itself.
  out.prefetch(start + side)
  out[start..start + side].copy_from(row)
  start += @width
}

// Calls `put` with each row of a square that begins `skipped` cells into one stamp.
inline fn blend(
  words: [u16],
  ending: Stamp,
  starting: Stamp,
  skipped: Int,
  put: fn([Label; side]),
) {
  var palettes = [Label(0); 2 * max_zones], second = [u16(0); side]
  palettes[..max_zones].copy_from(ending.palette)
  palettes[max_zones..].copy_from(starting.palette)
  for at in 0..side {
    second[at] = if u16(at) + u16(skipped) >= side { max_zones } else { 0 }
  }

  ending_zones = words[ending.zones + skipped..][..word_count]
  starting_zones = words[starting.zones + skipped - side..][..word_count]
  for number in 0..side / strip_height {
    var strip = zones.strip(ending_zones, number)
    next = zones.strip(starting_zones, number)
    for at in 0..side {
      strip[at] = if second[at] != 0 { next[at] } else { strip[at] }
    }

    for y in 0..strip_height {
      var row = [Label(0); side]
      for at in 0..side {
        row[at] = palettes[Int((((strip[at] >> (4 * y)) & 15) | second[at]) & 31)]
      }

      put(row)
    }
  }
}

// Draws what a leaf's stamp leaves out. The leaf begins at the window's column `x`.
inline fn Band.touch_up(self, words: [u16], x: Int, leaf: Version, edit out: [Label]) {
  if not leaf.has_zones() { return @draw_mosaic(words, x, leaf, edit out) }
  leaf.each_stray(words, (cell, label) => {
    (column, row) = (x + cell % side, cell / side - @top % side)
    if 0 <= column < @width and 0 <= row < @height { out[row * @width + column] = label }
  })
}

simd fn Band.draw_mosaic(self, words: [u16], x: Int, leaf: Version, edit out: [Label]) {
  var cells = Block.filled(0)
  leaf.draw(words, edit cells)
  (start, end) = (max(x, 0), min(x + side, @width))
  for y in 0..@height {
    row = cells.labels.chunk(@top % side + y, side)
    out.chunk(y, @width)[start..end].copy_from(row[start - x..end - x])
  }
}
