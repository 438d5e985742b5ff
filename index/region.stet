// Finds what changed hands in one square of the tree that's small enough for a rectangle in it to
// fit four bytes. It goes down the tree on two maps at once.

import ./block { Block, Mask, cell_count, side }
import ./era { Version }
import ./geometry { Rect, Square }
import ./legend { Label }
import ./tile { Tiles, column_of, first_block, row_of, tile_side }
import ./tree { LeafView, Tree, View }

// Squares of this level are 256 cells wide.
pub const level = 3
const region_side = side << level

// From the lowest byte up: x and y within the region, and the width and the height less one.
pub type Code = u32

// The codes start..end are land that passed between one pair of holders.
pub data Piece { before: Label, after: Label, area: u32, start: u32, end: u32 }

// Both lists are in the tree's order.
pub data Found { pieces: List<Piece> = [], codes: List<Code> = [] }

pub inline fn decode(code: Code, x: Int, y: Int) -> Rect {
  Rect {
    x: x + Int(code & 0xff),
    y: y + Int((code >> 8) & 0xff),
    width: Int((code >> 16) & 0xff) + 1,
    height: Int(code >> 24) + 1,
  }
}

inline fn encode(place: Rect) -> Code {
  corner = place.x % region_side + place.y % region_side * 256
  Code(corner + ((place.width - 1) << 16) + ((place.height - 1) << 24))
}

// A leaf's square, and what's in it on each map.
data LeafPair { place: Rect, before: LeafView, after: LeafView }

pub simd fn compare(
  packed: Tree,
  square: Square,
  before: View,
  after: View,
  window: Rect,
) -> Found {
  var pairs = List<LeafPair>(), found = Found {}
  pairs.reserve(1 << (2 * square.level))
  list_pairs(packed, square, before, after, window, edit pairs)

  // The pairs that may differ are picked out first, so that their words can be asked for early.
  var unlike = List<(Version?, Version?, Int)>()
  unlike.reserve(pairs.size)
  for number, pair in pairs {
    (before_leaf, after_leaf) =
      (pair.before.version(packed.words), pair.after.version(packed.words))
    is_same = match (before_leaf, after_leaf) {
      (some(earlier), some(later)) => earlier.is_same_as(later)
      (none, none) => pair.before.ground() == pair.after.ground()
      else => false
    }

    if not is_same { unlike.push((before_leaf, after_leaf, number)) }
  }

  var was = Block.filled(0), now = Block.filled(0)
  found.pieces.reserve(8 * unlike.size)
  found.codes.reserve(96 * unlike.size)
  for at, (before_leaf, after_leaf, number) in unlike {
    if unlike.get(at + 2) is some(soon) {
      if soon.0 is some(leaf) { leaf.prefetch(packed.words) }
      if soon.1 is some(leaf) { leaf.prefetch(packed.words) }
    }

    pair = pairs[number]
    visible = window.overlap(pair.place) else panic("list_pairs left out the others")
    if before_leaf is none and after_leaf is none {
      found.add_whole(pair.before.ground(), pair.after.ground(), visible)
    } else {
      draw(before_leaf, pair.before.ground(), packed.words, edit was)
      draw(after_leaf, pair.after.ground(), packed.words, edit now)
      found.add_leaf(was, now, pair.place, visible)
    }
  }

  found
}

// Lists the leaves that the window shows, with a square that's divided on neither map as one.
fn list_pairs(
  packed: Tree,
  square: Square,
  before: View,
  after: View,
  window: Rect,
  edit pairs: List<LeafPair>,
) {
  decreases square.level

  if not before.entry.is_divided and not after.entry.is_divided {
    return pairs.push(LeafPair {
      place: square.rect(),
      before: before.solid_leaf(),
      after: after.solid_leaf(),
    })
  }

  for quadrant in 0..4 {
    child = square.child(quadrant)
    if window.overlap(child.rect()) is none { continue }
    if child.level > 0 {
      views = (packed.child_view(before, quadrant), packed.child_view(after, quadrant))
      list_pairs(packed, child, views.0, views.1, window, edit pairs)
    } else {
      views = (packed.leaf_view(before, quadrant), packed.leaf_view(after, quadrant))
      pairs.push(LeafPair { place: child.rect(), before: views.0, after: views.1 })
    }
  }
}

inline fn draw(version: Version?, ground: Label, words: [u16], edit cells: Block) {
  if version is some(leaf) { leaf.draw(words, edit cells) } else { cells.labels.fill(ground) }
}

fn Found.add_whole(edit self, before: Label, after: Label, place: Rect) {
  (area, start) = (u32(place.width * place.height), u32(@codes.size))
  @pieces.push(Piece { before, after, area, start, end: start + 1 })
  @codes.push(encode(place))
}

inline fn Found.add_leaf(edit self, was: Block, now: Block, place: Rect, visible: Rect) {
  claim terminates

  columns = (u32.max_value() >> (side - visible.width)) << (visible.x - place.x)
  (top, height) = (i32(visible.y - place.y), i32(visible.height))
  in_window = Mask.of(y => if top <= i32(y) and i32(y) < top + height { columns } else { 0 })
  var left = was.cells_unlike(now).within(in_window)
  while left.first() is some(cell) {
    decreases cell_count - (left.first() else cell_count)

    (before, after) = (was.labels[cell], now.labels[cell])
    passed = was.cells_that_pass(before, now, after)
    shown = passed.within(in_window)
    left = left.without(passed)

    start = u32(@codes.size)
    @cut(Tiles.of(shown), Tiles.of(passed).full(), place, visible)
    @pieces.push(Piece { before, after, area: u32(shown.count()), start, end: u32(@codes.size) })
  }
}

// Adds the rectangles for the cells that a window shows. `full` has the tiles that passed whole,
// whether it shows all of them or not.
inline fn Found.cut(edit self, shown: Tiles, full: u16, place: Rect, visible: Rect) {
  claim terminates

  if full == 0xffff { return @codes.push(encode(visible)) }
  corner = encode(Rect { ..place, width: 1, height: 1 })
  var left = shown.used()
  while left != 0 {
    decreases left

    tile = left.trailing_zeros()
    quadrant = u16(0xf) << (tile & 12)
    if (full & quadrant) == quadrant {
      (x, y) = (place.x + column_of(tile & 12) * tile_side, place.y + row_of(tile & 12) * tile_side)
      part = visible.overlap(Rect { x, y, width: side / 2, height: side / 2 })
      @codes.push(encode(part else panic("one of its tiles shows")))
      left &= ~quadrant
      continue
    }

    tile_corner = corner + tile_corners[tile]
    var cells = shown.cells[tile]
    while cells != 0 {
      decreases cells

      block = first_block(cells)
      cells ^= block

      // The block's first cell, and its last one's offset from that, are each a column and a row.
      first = u32(block.trailing_zeros())
      both = first | ((u32(63 - block.leading_zeros()) - first) << 16)
      @codes.push(tile_corner + ((both | (both << 5)) & 0x0707_0707))
    }

    left &= left - 1
  }
}

const tile_corners = List.filled_by(16, tile => {
  encode(Rect { x: column_of(tile) * tile_side, y: row_of(tile) * tile_side, width: 1, height: 1 })
})
