// Draws a window of one map, with a band for each row of leaves. The cores share out the bands, and
// a screen's worth of them then stays in those cores' own caches from one frame to the next.

part proofs/drawing

import parallel
import ./draft { Draft }
import ./era { MapNumber, Version }
import ./geometry { Level, Rect, Square, quadrant_at }
import ./legend { Label }
import ./sheet { Canvas, Cell, Sheet, cell_count, grid_label, side }
import ./tree { LeafView, Tree, View }
import ./zones { Palette, Strip, max_zones, strip_height, word_count, zone_at }

// The window's part of one row of leaves.
data Band { left: Size, width: Size, top: Size, height: Size }

pub fn draw(packed: Tree, root: Square, map: MapNumber, window: Rect, edit out: [Label]) {
  proved require can_draw(packed, root, window), out.size == window.width * window.height
  claim shows(out, packed.source, map, window)

  if out.is_empty() { return }
  view = packed.root_view(map)
  (top, band_size) = (min(window.y.round_up(side), window.y + window.height), side * window.width)
  (upper, lower) = (
    Rect { ..window, height: top - window.y },
    Rect { ..window, y: top, height: window.y + window.height - top },
  )
  out.edit_split(upper.height * window.width, (edit first, edit rest) => {
    // Unlike `parallel.parts`, this loop gives a core the same passes each time.
    parallel.each_index(max(1, lower.height.ceil_div(side)), number => {
      invariant number == 0 or shows(first, packed.source, map, upper)
      invariant shows(rest, packed.source, map, Rect {
        ..lower,
        height: min(lower.height, number * side),
      })

      if number == 0 {
        draw_band(packed, root, view, upper, edit first.chunk_up_to(number, first.size))
      }

      place = Rect {
        ..window,
        y: top + number * side,
        height: min(side, lower.height - number * side),
      }

      draw_band(packed, root, view, place, edit rest.chunk_up_to(number, band_size))
      proof rows_are_joined(
        rest,
        packed.source,
        map,
        Rect { ..lower, height: number * side + place.height },
        number * side,
      )
    })
  })

  proof rows_are_joined(out, packed.source, map, window, upper.height)
}

// What to draw in a leaf's square. `zones` is a position in the tree's words.
data Stamp { palette: Palette, zones: Size = era.one_zone_at, leaf: Version? = none }

inline fn Stamp.is_solid(self) -> Bool { @zones == era.one_zone_at }

// It makes three passes, so that each one's reads from memory overlap.
simd fn draw_band(packed: Tree, root: Square, view: View, place: Rect, edit out: [Label]) {
  claim never panics except ["deep recursion"]

  spec map = view.map_number()

  proved require can_draw(packed, root, place), packed.has_view(view, root, map)
  proved require out.size == place.width * place.height, place.y % side + place.height <= side
  claim terminates
  claim shows(out, packed.source, map, place)

  if out.is_empty() { return }
  band = Band { left: place.x, width: place.width, top: place.y, height: place.height }
  var leaves = List<LeafView>()
  leaves.reserve(band.width / side + 2)
  proof band_is_in_root(band, packed.source)
  band.find_leaves(packed, root.level, 0, view, edit leaves)
  stamps = stamps_for(leaves, packed.words)
  band.draw_stamps(packed.words, stamps, proof_only(leaves), edit out)
  prove every column in 0..band.width {
    every row in 0..band.height {
      grid_label(out, band.width, column, row)
        == packed.source.label_at(map, band.left + column, band.top + row)
    }
  } by {
    number = (band.left % side + column) / side
    prove band.leaf(number) == geometry.leaf_at(band.left + column, band.top + row)
    prove packed.has_leaf_view(leaves[number], band.leaf(number), map)
  }
}

inline fn stamps_for(leaves: [LeafView], words: [u16]) -> List<Stamp> {
  claim every stamp in result { stamp.has_room(words) }

  proved require era.preamble.is_prefix_of(words), every found in leaves { found.is_in(words) }
  claim result.size == leaves.size + 1
    and every at, found in leaves { result[at].suits(found, words) }

  var stamps = List<Stamp>()
  stamps.reserve(leaves.size + 1)
  for at, found in leaves {
    invariant every stamp in stamps { stamp.has_room(words) }
    invariant stamps.size == at and every done in 0..at { stamps[done].suits(leaves[done], words) }

    stamps.push(Stamp.of(found, words))
  }

  // The last column may begin in the last leaf, and nothing shows of what it would run into.
  stamps.push(Stamp { palette: [0; max_zones] })
  stamps
}

inline fn Stamp.of(found: LeafView, words: [u16]) -> Stamp {
  proved require era.preamble.is_prefix_of(words), found.is_in(words)
  claim result.suits(found, words) and result.has_room(words)

  leaf = found.version(words) else return Stamp { palette: [found.ground(); max_zones] }
  Stamp { palette: leaf.palette(words), zones: leaf.zones(), leaf }
}

inline fn Band.draw_stamps(
  self,
  words: [u16],
  stamps: [Stamp],
  leaves: ProofOnly<List<LeafView>>,
  edit out: [Label],
) {
  proved require @fits(out),
    era.preamble.is_prefix_of(words),
    leaves.size == @leaf_count(),
    stamps.size == leaves.size + 1
  proved require every at, found in leaves { stamps[at].suits(found, words) }
  proved require every stamp in stamps { stamp.has_room(words) }
  claim @has_stamps(out, words, stamps, leaves, leaves.size)

  for number in 0..stamps.size - 1 {
    invariant @has_stamps(out, words, stamps, leaves, number)

    if stamps.get(number + 3) is some(soon) and soon.leaf is some(leaf) { leaf.prefetch(words) }
    @draw_column(words, number * side, stamps[number], stamps[number + 1], edit out)

    // A leaf can lie across two columns, and both have now been drawn.
    if stamps[number].leaf is some(leaf) {
      @touch_up(words, number * side - @left % side, leaf, edit out)
    }
  }
}

// Adds the band's leaves in a square, from left to right. `column` is the square's first leaf's.
simd fn Band.find_leaves(
  self,
  packed: Tree,
  level: Level,
  column: Size,
  view: View,
  edit leaves: List<LeafView>,
) {
  decreases level
  spec square = Square { level, column: column >> level, row: (@top / side) >> level }
  spec map = view.map_number()

  proved require packed.is_valid(),
    @is_on(packed.source),
    packed.has_view(view, square, map),
    column == square.column << level
  proved require @has_leaves(leaves, packed, map, column),
    column <= @last(),
    column + (1 << level) > @first()
  claim @has_leaves(leaves, packed, map, column + (1 << level))

  (first, last) = (@left / side, (@left + @width - 1) / side)
  if not view.entry.is_divided {
    proof solid_has_leaves(self, packed.source, square, map)
    return leaves.grow_by(
      min(last + 1, column + (1 << level)) - max(first, column),
      view.solid_leaf(),
    )
  }

  half = 1 << (level - 1)
  for right in 0..2 {
    invariant @has_leaves(leaves, packed, map, column + right * half)

    start = column + right * half
    if start > last or start + half <= first { continue }
    proof half_is_child(self, packed.source, square, right)
    quadrant = quadrant_at(level - 1, start, @top / side)
    if level > 1 {
      @find_leaves(packed, level - 1, start, packed.child_view(view, quadrant), edit leaves)
    } else {
      leaves.push(packed.leaf_view(view, quadrant))
    }
  }
}

// Draws the 32 columns from `x` on, which are the end of one stamp and the start of the next. Going
// by the window's columns, and not the map's, keeps each store within one cache line.
inline fn Band.draw_column(
  self,
  words: [u16],
  x: Size,
  ending: Stamp,
  starting: Stamp,
  edit out: [Label],
) {
  proved require @fits(out), era.preamble.is_prefix_of(words)
  proved require ending.has_room(words), starting.has_room(words)
  claim @has_column(out, old out, x, @height, Pair { words, ending, starting })

  if x >= @width { return }
  if @height < side or x + side > @width {
    return @blend(words, x, ending, starting, false, edit out)
  }

  if not (ending.is_solid() and starting.is_solid() and ending.palette[0] == starting.palette[0]) {
    return @blend(words, x, ending, starting, true, edit out)
  }

  var pen = Pen { x, y: 0, start: x }
  for y in 0..side {
    invariant @has_pen(pen, x, y)
      and @has_column(out, old out, x, y, Pair { words, ending, starting })

    @put_row([ending.palette[0]; side], true, edit pen, edit out)
  }
}

// The place (x, y) in a band, which is at `start` in its cells. It may be above the band or below.
data Pen { x: Size, y: Int, start: Int }

// Writes what shows of 32 cells, and moves the pen down. `is_whole` says that they all do.
inline fn Band.put_row(self, row: [Label; side], is_whole: Bool, edit pen: Pen, edit out: [Label]) {
  spec was = old pen

  proved require @fits(out), @has_pen(pen, pen.x, pen.y), pen.x < @width
  proved require not is_whole or (pen.x + side <= @width and 0 <= pen.y < @height)
  claim @has_pen(pen, was.x, was.y + 1)
  claim every column in 0..@width {
    every y in 0..@height {
      grid_label(out, @width, column, y)
        == if y == was.y and 0 <= column - was.x < side {
          row[column - was.x]
        } else {
          grid_label(old out, @width, column, y)
        }
    }
  }

  (x, start) = (pen.x, pen.start)
  if is_whole {
    // The processor doesn't follow 32 rows at once by itself.
    out.prefetch(start + side)
    out[start..start + side].copy_from(row)
  } else if 0 <= pen.y < @height {
    if x + side <= @width {
      out[start..start + side].copy_from(row)
    } else {
      out[start..][..@width - x].copy_from(row[..@width - x])
    }
  }

  (pen.y, pen.start) = (pen.y + 1, start + @width)
}

// Draws each row of a square that begins partway into one stamp.
inline fn Band.blend(
  self,
  words: [u16],
  x: Size,
  ending: Stamp,
  starting: Stamp,
  is_whole: Bool,
  edit out: [Label],
) {
  spec pair = Pair { words, ending, starting }

  proved require @fits(out), x < @width, not is_whole or (x + side <= @width and @height == side)
  proved require ending.has_room(words), starting.has_room(words)
  claim @has_column(out, old out, x, @height, pair)

  skipped = @left % side
  var palettes = [Label(0); 2 * max_zones], second = [u16(0); side]
  palettes[..max_zones].copy_from(ending.palette)
  palettes[max_zones..].copy_from(starting.palette)
  for at in 0..side {
    second[at] = if u16(at) + u16(skipped) >= side { max_zones } else { 0 }
  }

  ending_zones = words[ending.zones + skipped..][..word_count]
  starting_zones = words[starting.zones + skipped - side..][..word_count]
  var pen = Pen { x, y: -(@top % side), start: x - @top % side * @width }
  for number in 0..side / strip_height {
    invariant @has_pen(pen, x, number * strip_height - @top % side)
      and @has_column(out, old out, x, pen.y, pair)

    strip = joined(zones.strip(ending_zones, number), zones.strip(starting_zones, number), second)
    for y in 0..strip_height {
      invariant @has_pen(pen, x, number * strip_height + y - @top % side)
        and @has_column(out, old out, x, pen.y, pair)

      row = painted(strip, y, palettes, second)

      @put_row(row, is_whole, edit pen, edit out)
    }
  }
}

// Takes each word from `next` where `second` isn't 0.
inline fn joined(strip: Strip, next: Strip, second: Strip) -> Strip {
  claim every at in 0..side {
    result[at] == if second[at] != 0 { next[at] } else { strip[at] }
  }

  var words = strip
  for at in 0..side {
    words[at] = if second[at] != 0 { next[at] } else { words[at] }
  }

  words
}

// Returns a strip's row. `second` is added to each zone, to choose between two palettes.
inline fn painted(
  strip: Strip,
  y: Int,
  palettes: [Label; 2 * max_zones],
  second: Strip,
) -> [Label; side] {
  require 0 <= y < strip_height
  proved require every added in second { added == 0 or added == max_zones }
  claim every at in 0..side {
    result[at] == palettes[zones.zone_in(strip[at], y) + second[at]]
  }

  var row = [Label(0); side]
  for at in 0..side {
    row[at] = palettes[Int((((strip[at] >> (4 * y)) & 15) | second[at]) & 31)]
  }

  row
}

// Draws what a leaf's stamp leaves out. The leaf begins at the window's column `x`.
inline fn Band.touch_up(self, words: [u16], x: Int, leaf: Version, edit out: [Label]) {
  spec canvas = @canvas(x)

  proved require @fits(out), leaf.is_in(words), era.preamble.is_prefix_of(words)
  proved require not leaf.has_zones() or every column in 0..@width {
    every row in 0..@height {
      if canvas.cell(column, row) is some(cell) {
        grid_label(out, @width, column, row) == leaf.picture(cell)
      }
    }
  }

  claim @has_leaf(out, old out, x, leaf, @height)

  if not leaf.has_zones() { return @draw_mosaic(words, x, leaf, edit out) }
  leaf.paint_strays(words, @canvas(x), edit out)
}

inline fn Band.canvas(self, x: Int) -> Canvas {
  Canvas { width: @width, height: @height, x, y: -(@top % side) }
}

simd fn Band.draw_mosaic(self, words: [u16], x: Int, leaf: Version, edit out: [Label]) {
  proved require @fits(out), leaf.is_in(words), era.preamble.is_prefix_of(words)
  claim @has_leaf(out, old out, x, leaf, @height)

  var cells = Sheet.filled(0)
  leaf.draw(words, edit cells)
  (start, end) = (max(x, 0), min(x + side, @width))
  for y in 0..@height {
    invariant @has_leaf(out, old out, x, leaf, y)

    row = cells.labels.chunk(@top % side + y, side)
    out.chunk(y, @width)[start..end].copy_from(row[start - x..end - x])
  }
}
