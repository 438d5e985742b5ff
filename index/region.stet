// Finds what changed hands in one square of the tree that's small enough for a rectangle in it to
// fit four bytes. It goes down the tree on two maps at once.

part proofs/region

import ./draft { Draft }
import ./era { MapNumber, Version }
import ./geometry { Rect, Square }
import ./legend { Label }
import ./sheet { Mask, Sheet, cell_at, cell_count, side }
import ./tile { Cells, Tiles, column_of, first_box, row_of, tile_at, tile_side }
import ./tree { LeafView, Tree, View }

// Squares of this level are 256 cells wide.
pub const level = 3
pub const region_side = side << level

// From the lowest byte up: x and y within the region, and the width and the height less one.
pub type Code = u32

// The codes start..end are land that passed between one pair of holders.
pub data Piece { before: Label, after: Label, area: u32, start: u32, end: u32 }

// Both lists are in the tree's order.
pub data Found { pieces: List<Piece> = [], codes: List<Code> = [] }

pub inline fn decode(code: Code, x: Int, y: Int) -> Rect {
  claim place_of(code, x, y).is_rect(result)

  Rect {
    x: x + Int(code & 0xff),
    y: y + Int((code >> 8) & 0xff),
    width: Int((code >> 16) & 0xff) + 1,
    height: Int(code >> 24) + 1,
  }
}

inline fn encode(place: Rect) -> Code {
  proved require is_in_region(place)
  claim place_of(result, origin(place.x), origin(place.y)).is_rect(place)

  corner = place.x % region_side + place.y % region_side * 256
  Code(corner + ((place.width - 1) << 16) + ((place.height - 1) << 24))
}

// A leaf's square, and what's in it on each map.
data LeafPair { place: Rect, before: LeafView, after: LeafView }

pub simd fn compare(
  packed: Tree,
  square: Square,
  before: View,
  after: View,
  window: Rect,
) -> Found {
  spec query = Query.of(packed, before, after, window)

  proved require query.can_compare(packed, square, before, after), is_region(square)
  claim result.is_valid()
  claim every probe: Probe {
    result.count(square.rect(), probe) == query.count_in(square, probe)
  }

  var pairs = List<LeafPair>(), found = Found {}
  pairs.reserve(1 << (2 * square.level))
  list_pairs(packed, square, before, after, window, proof_only(square.rect()), edit pairs)

  // The pairs that may differ are picked out first, so that their words can be asked for early.
  unlike = unlike_pairs(pairs, packed.words, proof_only(query), proof_only(square.rect()))
  var was = Sheet.filled(0), now = Sheet.filled(0)
  found.pieces.reserve(8 * unlike.size)
  found.codes.reserve(96 * unlike.size)
  for at, (before_leaf, after_leaf, number) in unlike {
    invariant found.is_valid()
    invariant every probe: Probe {
      found.count(square.rect(), probe)
        == unlike[..at].sum(each => query.count_for(pairs, each.2, probe))
    }

    if unlike.get(at + 2) is some(soon) {
      if soon.0 is some(leaf) { leaf.prefetch(packed.words) }
      if soon.1 is some(leaf) { leaf.prefetch(packed.words) }
    }

    pair = pairs[number]
    visible = window.overlap(pair.place) else panic("list_pairs left out the others")
    spec earlier = found
    if before_leaf is none and after_leaf is none {
      found.add_whole(pair.before.ground(), pair.after.ground(), visible)
    } else {
      draw(before_leaf, pair.before.ground(), packed.words, edit was)
      draw(after_leaf, pair.after.ground(), packed.words, edit now)
      found.add_leaf(was, now, pair.place, visible)
    }

    proof counts_are_near(found, earlier, visible, square.rect())
    proof counts_are_near(found, earlier, pair.place, square.rect())
    prove every probe: Probe {
      found.count(square.rect(), probe)
        == earlier.count(square.rect(), probe) + query.count_at(pair.place, probe)
    }
  }

  found
}

// A pair's two versions, and its number.
type Unlike = (Version?, Version?, Int)

inline fn unlike_pairs(
  pairs: [LeafPair],
  words: [u16],
  query: ProofOnly<Query>,
  region: ProofOnly<Rect>,
) -> List<Unlike> {
  proved require every pair in pairs { query.has_pair(pair, words, region) }
  claim every each in result { is_unlike(each, pairs, words) }
  claim every probe: Probe {
    result.sum(each => query.count_for(pairs, each.2, probe))
      == pairs.sum(pair => query.count_at(pair.place, probe))
  }

  var unlike = List<Unlike>()
  unlike.reserve(pairs.size)
  for number, pair in pairs {
    invariant every each in unlike { is_unlike(each, pairs, words) }
    invariant every probe: Probe {
      unlike.sum(each => query.count_for(pairs, each.2, probe))
        == pairs[..number].sum(done => query.count_at(done.place, probe))
    }

    (before_leaf, after_leaf) = (pair.before.version(words), pair.after.version(words))
    is_same = match (before_leaf, after_leaf) {
      (some(earlier), some(later)) => earlier.is_same_as(later)
      (none, none) => pair.before.ground() == pair.after.ground()
      else => false
    }

    prove if is_same {
      every cell in 0..cell_count { pair.before.label(cell) == pair.after.label(cell) }
    }

    prove if is_same {
      every probe: Probe { query.count_at(pair.place, probe) == 0 }
    }

    if not is_same { unlike.push((before_leaf, after_leaf, number)) }
  }

  unlike
}

// Lists the leaves that the window shows, with a square that's divided on neither map as one.
fn list_pairs(
  packed: Tree,
  square: Square,
  before: View,
  after: View,
  window: Rect,
  region: ProofOnly<Rect>,
  edit pairs: List<LeafPair>,
) {
  decreases square.level
  spec query = Query.of(packed, before, after, window)

  proved require query.can_compare(packed, square, before, after), is_in(square, region)
  proved require every pair in pairs { query.has_pair(pair, packed.words, region) }
  claim every pair in pairs { query.has_pair(pair, packed.words, region) }
  claim every probe: Probe {
    query.count_all(pairs, probe)
      == query.count_all(old pairs, probe) + query.count_in(square, probe)
  }

  if not before.entry.is_divided and not after.entry.is_divided {
    proof solid_has_cells(packed.source, square, query.start)
    proof solid_has_cells(packed.source, square, query.end)
    return pairs.push(LeafPair {
      place: square.rect(),
      before: before.solid_leaf(),
      after: after.solid_leaf(),
    })
  }

  for quadrant in 0..4 {
    invariant every pair in pairs { query.has_pair(pair, packed.words, region) }
    invariant every probe: Probe {
      query.count_all(pairs, probe)
        == query.count_all(old pairs, probe) + query.count_in_first(square, quadrant, probe)
    }

    child = square.child(quadrant)
    if window.overlap(child.rect()) is none { continue }
    proof shown_is_covered(packed.source, child, window)
    proof child_is_in(square, quadrant, region)
    if child.level > 0 {
      views = (packed.child_view(before, quadrant), packed.child_view(after, quadrant))
      list_pairs(packed, child, views.0, views.1, window, region, edit pairs)
    } else {
      views = (packed.leaf_view(before, quadrant), packed.leaf_view(after, quadrant))
      proof tree.views_are_kin(packed, child, views.0, query.start, views.1, query.end)
      pairs.push(LeafPair { place: child.rect(), before: views.0, after: views.1 })
    }
  }

  prove every probe: Probe {
    query.count_in_first(square, 4, probe) == query.count_in(square, probe)
  } by {
    children_add_up(query, square, probe)
  }
}

inline fn draw(version: Version?, ground: Label, words: [u16], edit cells: Sheet) {
  proved require era.preamble.is_prefix_of(words), if version is some(leaf) { leaf.is_in(words) }
  claim every cell in 0..cell_count {
    cells.labels[cell] == if version is some(leaf) { leaf.label(cell) } else { ground }
  }

  if version is some(leaf) { leaf.draw(words, edit cells) } else { cells.labels.fill(ground) }
}

fn Found.add_whole(edit self, before: Label, after: Label, place: Rect) {
  proved require @is_valid(), is_in_region(place)
  claim @is_valid()
  claim every probe: Probe {
    @count(place, probe)
      == (old self).count(place, probe)
        + Int(probe.is_pair(before, after) and place.covers(probe.x, probe.y))
  }

  (area, start) = (u32(place.width * place.height), u32(@codes.size))
  @pieces.push(Piece { before, after, area, start, end: start + 1 })
  @codes.push(encode(place))
  proof piece_is_added(self, old self, place)
}

inline fn Found.add_leaf(edit self, was: Sheet, now: Sheet, place: Rect, visible: Rect) {
  proved require @is_valid(), is_leaf(place), is_part(visible, place)
  claim terminates
  claim @is_valid()
  claim every probe: Probe {
    @count(place, probe)
      == (old self).count(place, probe)
        + Int(visible.covers(probe.x, probe.y) and probe.passes(was, now))
  }

  in_window = cells_in(visible, place)
  var left = was.cells_unlike(now).within(in_window)
  while left.first() is some(cell) {
    decreases cell_count - (left.first() else cell_count)
    invariant @is_valid() and has_whole_pairs(left, in_window, was, now)
    invariant every probe: Probe {
      @count(place, probe)
        == (old self).count(place, probe) + Int(
          visible.covers(probe.x, probe.y) and probe.passes(was, now) and not left.has(probe.cell())
        )
    }

    (before, after) = (was.labels[cell], now.labels[cell])
    passed = was.cells_that_pass(before, now, after)
    shown = passed.within(in_window)
    left = left.without(passed)

    spec earlier = self
    start = u32(@codes.size)
    @cut(Tiles.of(shown), Tiles.of(passed).full(), place, visible)
    @pieces.push(Piece { before, after, area: u32(shown.count()), start, end: u32(@codes.size) })
    proof piece_is_added(self, earlier, place)
  }
}

// Returns the cells of a leaf that are in a part of it.
inline fn cells_in(part: Rect, place: Rect) -> Mask {
  proved require is_leaf(place), is_part(part, place)
  claim every cell in 0..cell_count {
    result.has(cell) == part.covers(place.x + cell % side, place.y + cell / side)
  }

  proof columns_are_set(part.x - place.x, part.width)
  columns = (u32.max_value() >> (side - part.width)) << (part.x - place.x)
  (top, height) = (i32(part.y - place.y), i32(part.height))
  Mask.of(y => if top <= i32(y) and i32(y) < top + height { columns } else { 0 })
}

// Adds the rectangles for the cells that a window shows. `full` has the tiles that passed whole,
// whether it shows all of them or not.
inline fn Found.cut(edit self, shown: Tiles, full: u16, place: Rect, visible: Rect) {
  proved require is_leaf(place), is_part(visible, place), suits(shown, full, place, visible)
  claim terminates
  claim @pieces == old @pieces and (old @codes).is_prefix_of(@codes)
  claim have_tiles(@codes[old @codes.size..], shown, 0, place)

  if full == 0xffff { return @codes.push(encode(visible)) }
  corner = encode(Rect { ..place, width: 1, height: 1 })
  var left = shown.used()
  while left != 0 {
    decreases left

    // A full quadrant is taken all at once, or not at all.
    invariant @pieces == old @pieces
      and (old @codes).is_prefix_of(@codes)
      and has_whole_quadrants(left, shown.used(), full)
    invariant have_tiles(@codes[old @codes.size..], shown, left, place)

    tile = left.trailing_zeros()
    quadrant = u16(0xf) << (tile & 12)
    spec (earlier, was_left) = (@codes, left)
    proof first_tile_is_taken(left, shown.used(), full)
    if (full & quadrant) == quadrant {
      @codes.push(quadrant_code(tile, place, visible))
      left &= ~quadrant
    } else {
      proof tile_has_corner(tile, corner, place)
      proof tile_has_cells(shown, tile, corner + tile_corners[tile], place)
      cut_tile(shown.cells[tile], corner + tile_corners[tile], proof_only(place), edit @codes)
      left &= left - 1
    }

    prove every probe: Probe {
      (x, y) = (probe.x - place.x, probe.y - place.y)
      count(@codes[earlier.size..], place, probe) == Int(
        shown.has(x, y) and has_bit(was_left, tile_at(x, y)) and not has_bit(left, tile_at(x, y))
      )
    }

    prove every other in 0..16 { has_bit(was_left, other) or not has_bit(left, other) }
  }
}

// Returns the code for the visible part of the leaf's quadrant that has a tile.
inline fn quadrant_code(tile: Int, place: Rect, visible: Rect) -> Code {
  proved require 0 <= tile < 16, is_leaf(place), is_part(visible, place)
  claim every probe: Probe {
    covers(result, place, probe)
      == (visible.covers(probe.x, probe.y)
        and tile_at(probe.x - place.x, probe.y - place.y) / 4 == tile / 4)
  }

  proof quadrant_has_cells(tile)
  (x, y) = (place.x + column_of(tile & 12) * tile_side, place.y + row_of(tile & 12) * tile_side)
  part = visible.overlap(Rect { x, y, width: side / 2, height: side / 2 })
  encode(part else panic("one of its tiles shows"))
}

// Adds the rectangles for some of a tile's cells. `corner` is the code of its first cell.
inline fn cut_tile(all: Cells, corner: Code, place: ProofOnly<Rect>, edit codes: List<Code>) {
  proved require is_corner(corner)
  claim terminates
  claim (old codes).is_prefix_of(codes)
  claim every probe: Probe {
    count(codes[old codes.size..], place, probe) == Int(tile_has(all, corner, place, probe))
  }

  var cells = all
  while cells != 0 {
    decreases cells
    invariant (old codes).is_prefix_of(codes)
    invariant every probe: Probe {
      count(codes[old codes.size..], place, probe) + Int(tile_has(cells, corner, place, probe))
        == Int(tile_has(all, corner, place, probe))
    }

    box = first_box(cells)
    proof box_is_removed(cells, box)
    cells ^= box
    code = box_code(box, corner)
    prove every probe: Probe {
      covers(code, place, probe) == tile_has(box, corner, place, probe)
    } by {
      code_has_box(code, box, corner, place, probe)
    }

    codes.push(code)
  }
}

inline fn box_code(box: Cells, corner: Code) -> Code {
  spec first = box.trailing_zeros()
  spec last = 63 - box.leading_zeros()

  proved require tile.is_box(box), is_corner(corner)
  claim is_code_for(result, corner, first, last)

  // The box's first cell, and its last one's offset from that, are each a column and a row.
  start = u32(box.trailing_zeros())
  both = start | ((u32(63 - box.leading_zeros()) - start) << 16)
  proof corners_are_spread(start, u32(last))
  corner + ((both | (both << 5)) & 0x0707_0707)
}

const tile_corners =
  List.filled_by(16, tile => Code((column_of(tile) + row_of(tile) * 256) * tile_side))
