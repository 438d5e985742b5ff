// Why a window shows the tree's labels: a band finds its leaves, and draws each one's cells.

part of drawing

pub spec fn shows(out: [Label], source: Draft, map: Int, window: Rect) -> Bool {
  every column in 0..window.width {
    every row in 0..window.height {
      (x, y) = (window.x + column, window.y + row)
      source.bounds.covers(x, y)
        and grid_label(out, window.width, column, row) == source.label_at(map, x, y)
    }
  }
}

pub spec fn can_draw(packed: Tree, root: Square, window: Rect) -> Bool {
  packed.is_valid()
    and era.preamble.is_prefix_of(packed.words)
    and root == packed.source.root
    and packed.source.bounds.contains(window)
}

proof fn rows_are_joined(out: [Label], source: Draft, map: Int, window: Rect, count: Int) {
  require source.bounds.contains(window),
    0 <= count <= window.height,
    window.width * window.height <= out.size
  require shows(out[..count * window.width], source, map, Rect { ..window, height: count })
  require shows(out[count * window.width..window.height * window.width], source, map, Rect {
    ..window,
    y: window.y + count,
    height: window.height - count,
  })

  claim every column in 0..window.width {
    every row in 0..window.height {
      grid_label(out, window.width, column, row)
        == source.label_at(map, window.x + column, window.y + row)
    }
  }
}

spec fn Band.fits(self, out: [Label]) -> Bool {
  out.size == @width * @height and @width > 0 and @top % side + @height <= side
}

spec fn Band.is_on(self, source: Draft) -> Bool {
  @width > 0 and @left + @width <= source.bounds.width and @top < source.bounds.height
}

// The columns of its first leaf and its last.
spec fn Band.first(self) -> Int { @left / side }
spec fn Band.last(self) -> Int { (@left + @width - 1) / side }
spec fn Band.leaf_count(self) -> Int { @last() - @first() + 1 }

spec fn Band.leaf(self, number: Size) -> Square {
  Square { level: 0, column: min(@first() + number, max(0, @last())), row: @top / side }
}

// These are the band's leaves whose columns are before `end`.
spec fn Band.has_leaves(self, leaves: [LeafView], packed: Tree, map: Int, end: Int) -> Bool {
  leaves.size == min(@last() + 1, max(@first(), end)) - @first()
    and every at, found in leaves { packed.has_leaf_view(found, @leaf(at), map) }
}

proof fn band_is_in_root(band: Band, source: Draft) {
  require band.is_on(source)
  claim band.last() < 1 << source.root.level and (band.top / side) >> source.root.level == 0

  last = Square { level: 0, column: band.last(), row: band.top / side }
  draft.ancestor_is_shifted(last, source.root.level)
}

proof fn solid_has_leaves(band: Band, source: Draft, square: Square, map: Int) {
  require band.is_on(source),
    source.covers(square),
    square.level > 0,
    square.row == (band.top / side) >> square.level
  require not source.entry_on(square, map).is_divided
  claim every at in 0..band.leaf_count() {
    if square.column << square.level <= band.first() + at < (square.column + 1) << square.level {
      source.entry_above(band.leaf(at), map) == source.entry_on(square, map)
    }
  } by {
    draft.ancestor_is_shifted(band.leaf(at), square.level)
    draft.solid_covers(source, band.leaf(at), square, map)
  }
}

proof fn half_is_child(band: Band, source: Draft, square: Square, right: Int) {
  spec level = square.level - 1
  spec start = (square.column << square.level) + right * (1 << level)

  require band.is_on(source),
    source.covers(square),
    square.level > 0,
    square.row == (band.top / side) >> square.level
  require 0 <= right < 2, 0 <= start <= band.last()

  claim square.child(quadrant_at(level, start, band.top / side))
    == Square { level, column: start >> level, row: (band.top / side) >> level }
  claim source.covers(Square { level, column: start >> level, row: (band.top / side) >> level })
    and (start >> level) << level == start

  first = Square { level: 0, column: start, row: band.top / side }
  draft.ancestor_is_covered(source, first, level)
  draft.ancestor_is_shifted(first, square.level)
}

spec fn Stamp.word(self, words: [u16], x: Int, strip: Int) -> u16 {
  words.get(@zones + strip * side + x) else 0
}

spec fn Stamp.label(self, words: [u16], x: Int, y: Int) -> Label {
  @palette[zones.zone_in(@word(words, x, y / strip_height), y.floor_mod(strip_height))]
}

// A vector can be read on either side of its zones.
spec fn Stamp.has_room(self, words: [u16]) -> Bool {
  side <= @zones <= words.size - word_count - side
}

// The stamp gives the leaf's labels, once it has been touched up.
spec fn Stamp.suits(self, found: LeafView, words: [u16]) -> Bool {
  if @leaf is some(leaf) {
    leaf.is_in(words) and every cell in 0..cell_count {
      leaf.label(cell) == found.label(cell)
        and (not leaf.has_zones() or @label(words, cell % side, cell / side) == leaf.picture(cell))
    }
  } else {
    every cell in 0..cell_count { @label(words, cell % side, cell / side) == found.label(cell) }
  }
}

// Two stamps, side by side.
spec data Pair { words: [u16], ending: Stamp, starting: Stamp }

spec fn Pair.label(self, x: Int, y: Int) -> Label {
  if x < side { @ending.label(@words, x, y) } else { @starting.label(@words, x - side, y) }
}

spec fn Band.has_pen(self, pen: Pen, x: Int, y: Int) -> Bool {
  pen.x == x and pen.y == y and pen.start == y * @width + x
}

// The 32 columns from `x` on have been drawn in the rows above `end`, and nothing else has.
spec fn Band.has_column(
  self,
  out: [Label],
  earlier: [Label],
  x: Int,
  end: Int,
  pair: Pair,
) -> Bool {
  every column in 0..@width {
    every row in 0..@height {
      grid_label(out, @width, column, row)
        == if row < end and 0 <= column - x < side {
          pair.label(@left % side + column - x, @top % side + row)
        } else {
          grid_label(earlier, @width, column, row)
        }
    }
  }
}

// A leaf that begins at column `x` has been drawn in the rows above `end`, and nothing else has.
spec fn Band.has_leaf(
  self,
  out: [Label],
  earlier: [Label],
  x: Int,
  leaf: Version,
  end: Int,
) -> Bool {
  every column in 0..@width {
    every row in 0..@height {
      grid_label(out, @width, column, row)
        == if row < end and @canvas(x).cell(column, row) is some(cell) {
          leaf.label(cell)
        } else {
          grid_label(earlier, @width, column, row)
        }
    }
  }
}

// The first `count` columns have been drawn, and that many leaves touched up.
spec fn Band.has_stamps(
  self,
  out: [Label],
  words: [u16],
  stamps: [Stamp],
  leaves: [LeafView],
  count: Int,
) -> Bool {
  every column in 0..min(@width, count * side) {
    every row in 0..min(@height, side - @top % side) {
      (number, x, y) = ((@left % side + column) / side, (@left + column) % side, @top % side + row)
      number < min(leaves.size, stamps.size)
        and grid_label(out, @width, column, row)
          == if number < count {
            leaves[number].label(y * side + x)
          } else {
            stamps[number].label(words, x, y)
          }
    }
  }
}
