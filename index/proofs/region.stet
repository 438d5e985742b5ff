// Why a region's rectangles cover each cell that changed hands once, and no other. The proofs
// count the rectangles that have one cell and one pair of holders, which is a Probe.

part of region

pub data Probe { x: Int, y: Int, before: Label, after: Label }

pub spec fn Probe.is_pair(self, before: Label, after: Label) -> Bool {
  @before == before and @after == after
}

spec fn Probe.cell(self) -> sheet.Cell { @y.floor_mod(side) * side + @x.floor_mod(side) }

spec fn Probe.passes(self, was: Sheet, now: Sheet) -> Bool {
  @before != @after and @is_pair(was.labels[@cell()], now.labels[@cell()])
}

pub spec data Query { source: Draft, start: Int, end: Int, window: Rect }

pub spec fn Query.of(packed: Tree, before: View, after: View, window: Rect) -> Query {
  Query { source: packed.source, start: before.map_number(), end: after.map_number(), window }
}

// Whether the window shows the probe's cell, and that passed between its two holders.
pub spec fn Query.has(self, probe: Probe) -> Bool {
  @window.covers(probe.x, probe.y)
    and @source.bounds.covers(probe.x, probe.y)
    and probe.before != probe.after
    and probe.is_pair(
      @source.label_at(@start, probe.x, probe.y),
      @source.label_at(@end, probe.x, probe.y),
    )
}

pub spec fn Query.count_in(self, square: Square, probe: Probe) -> Int {
  Int(square.covers(probe.x, probe.y) and @has(probe))
}

spec fn Query.count_at(self, place: Rect, probe: Probe) -> Int {
  Int(place.covers(probe.x, probe.y) and @has(probe))
}

spec fn Query.count_for(self, pairs: [LeafPair], number: Int, probe: Probe) -> Int {
  if pairs.get(number) is some(pair) { @count_at(pair.place, probe) } else { 0 }
}

spec fn Query.count_all(self, pairs: [LeafPair], probe: Probe) -> Int {
  pairs.sum(pair => @count_at(pair.place, probe))
}

// The count in a square's first few children.
pub spec fn Query.count_in_first(self, square: Square, end: Int, probe: Probe) -> Int {
  if not @source.covers(square) or square.level == 0 or end <= 0 or end > 4 { return 0 }
  @count_in_first(square, end - 1, probe) + @count_in(square.child(end - 1), probe)
}

pub proof fn children_add_up(query: Query, square: Square, probe: Probe) {
  require query.source.covers(square), square.level > 0
  claim query.count_in_first(square, 4, probe) == query.count_in(square, probe) by {
    unfold query.count_in_first(square, 4, probe) 5
  }

  geometry.children_share_cells(square, probe.x, probe.y)
}

pub spec fn Query.can_compare(
  self,
  packed: Tree,
  square: Square,
  before: View,
  after: View,
) -> Bool {
  packed.is_valid()
    and era.preamble.is_prefix_of(packed.words)
    and packed.source.bounds.contains(@window)
    and packed.has_view(before, square, @start)
    and packed.has_view(after, square, @end)
}

// A square that the window shows is on the map.
pub proof fn shown_is_covered(source: Draft, square: Square, window: Rect) {
  require source.bounds.contains(window), square.level <= source.root.level
  claim if window.overlap(square.rect()) is not none { source.covers(square) }

  if window.overlap(square.rect()) is some(part) {
    draft.cell_is_within(source, square, part.x, part.y)
  }
}

pub proof fn solid_has_cells(source: Draft, square: Square, map: Int) {
  require source.covers(square), square.level > 0, not source.entry_on(square, map).is_divided
  claim every x: Size {
    every y: Size {
      if square.covers(x, y) and source.bounds.covers(x, y) {
        source.label_at(map, x, y) == source.entry_on(square, map).label
      }
    }
  } by {
    draft.cell_is_within(source, square, x, y)
    draft.solid_covers(source, geometry.leaf_at(x, y), square, map)
  }
}

spec fn origin(place: Int) -> Int { place - place.floor_mod(region_side) }

// The rectangle has cells, and they're all in one region.
spec fn is_in_region(place: Rect) -> Bool {
  place.x >= 0
    and place.y >= 0
    and place.width > 0
    and place.height > 0
    and place.x + place.width <= origin(place.x) + region_side
    and place.y + place.height <= origin(place.y) + region_side
}

spec fn is_placed_in(place: Rect, region: Rect) -> Bool {
  is_in_region(place)
    and origin(place.x) == origin(region.x)
    and origin(place.y) == origin(region.y)
}

pub spec fn is_region(square: Square) -> Bool {
  square.level == level or (square.level < level and square.column == 0 and square.row == 0)
}

spec fn is_in(square: Square, region: Rect) -> Bool {
  square.level <= level and is_placed_in(square.rect(), region)
}

proof fn child_is_in(square: Square, quadrant: geometry.Quadrant, region: Rect) {
  require square.level > 0, square.column < 1 << 55, square.row < 1 << 55, is_in(square, region)
  claim is_in(square.child(quadrant), region)

  (outer, inner) = (square.rect(), square.child(quadrant).rect())
  prove inner.y == outer.y + quadrant / 2 * inner.width
}

spec fn is_leaf(place: Rect) -> Bool {
  place.x >= 0
    and place.y >= 0
    and place.x % side == 0
    and place.y % side == 0
    and place.width == side
    and place.height == side
}

spec fn is_part(part: Rect, place: Rect) -> Bool {
  part.width > 0 and part.height > 0 and place.contains(part)
}

// The pair's views have the labels of the cells that are in its place.
spec fn Query.has_pair(self, pair: LeafPair, words: [u16], region: Rect) -> Bool {
  is_placed_in(pair.place, region)
    and pair.before.is_in(words)
    and pair.after.is_in(words)
    and pair.before.is_kin(pair.after)
    and (is_leaf(pair.place)
      or (pair.before.is_solid(pair.before.ground()) and pair.after.is_solid(pair.after.ground())))
    and every x: Size {
      every y: Size {
        if pair.place.covers(x, y) and @source.bounds.covers(x, y) {
          pair.before.label(cell_at(x, y)) == @source.label_at(@start, x, y)
            and pair.after.label(cell_at(x, y)) == @source.label_at(@end, x, y)
        }
      }
    }
}

spec fn is_unlike(each: Unlike, pairs: [LeafPair], words: [u16]) -> Bool {
  (before, after, number) = each
  pair = pairs.get(number) else return false
  pair.before.has_version(before, words)
    and pair.after.has_version(after, words)
    and if before is none and after is none {
      pair.before.ground() != pair.after.ground()
    } else {
      is_leaf(pair.place)
    }
}

// What a code stands for in the region whose corner is at (x, y).
pub spec data Place { x: Int, y: Int, width: Int, height: Int }

pub spec fn place_of(code: Code, x: Int, y: Int) -> Place {
  Place {
    x: x + code % 256,
    y: y + code / 256 % 256,
    width: code / 0x1_0000 % 256 + 1,
    height: code / 0x100_0000 + 1,
  }
}

pub spec fn Place.is_rect(self, rect: Rect) -> Bool {
  @x == rect.x and @y == rect.y and @width == rect.width and @height == rect.height
}

// `near` is any place in the code's region.
pub spec fn covers(code: Code, near: Rect, probe: Probe) -> Bool {
  place = place_of(code, origin(near.x), origin(near.y))
  place.x <= probe.x < place.x + place.width and place.y <= probe.y < place.y + place.height
}

pub spec fn count(codes: [Code], near: Rect, probe: Probe) -> Int {
  codes.count(code => covers(code, near, probe))
}

pub spec fn Piece.count(self, codes: [Code], near: Rect, probe: Probe) -> Int {
  if probe.is_pair(@before, @after) {
    count(codes.slice(@start, @end) else [], near, probe)
  } else {
    0
  }
}

pub spec fn Found.is_valid(self) -> Bool {
  every piece in @pieces { piece.start <= piece.end <= @codes.size }
}

pub spec fn Found.count(self, near: Rect, probe: Probe) -> Int {
  @pieces.sum(piece => piece.count(@codes, near, probe))
}

proof fn counts_are_near(one: Found, other: Found, place: Rect, region: Rect) {
  require is_placed_in(place, region)
  claim every probe: Probe {
    one.count(place, probe) == one.count(region, probe)
      and other.count(place, probe) == other.count(region, probe)
  }
}

proof fn piece_is_added(later: Found, earlier: Found, near: Rect) {
  require earlier.is_valid(),
    earlier.codes.is_prefix_of(later.codes),
    later.pieces.size == earlier.pieces.size + 1

  spec piece = later.pieces[earlier.pieces.size]

  require later.pieces == earlier.pieces + [piece],
    piece.start == earlier.codes.size,
    piece.end == later.codes.size

  claim later.is_valid()
  claim every probe: Probe {
    later.count(near, probe)
      == earlier.count(near, probe)
        + if probe.is_pair(piece.before, piece.after) {
          count(later.codes[earlier.codes.size..], near, probe)
        } else {
          0
        }
  }
}

// The cells that are left changed in the window, and so are all those that passed between the same
// holders.
spec fn has_whole_pairs(left: Mask, in_window: Mask, was: Sheet, now: Sheet) -> Bool {
  every cell in 0..cell_count {
    not left.has(cell)
      or in_window.has(cell)
        and was.labels[cell] != now.labels[cell]
        and every other in 0..cell_count {
          if in_window.has(other)
              and was.labels[other] == was.labels[cell]
              and now.labels[other] == now.labels[cell] {
            left.has(other)
          }
        }
  }
}

proof fn columns_are_set(left: Int, width: Int) {
  require 0 <= left < 32, 0 < width <= 32, left + width <= 32
  claim every x in 0..32 {
    has_bit32((u32.max_value() >> (32 - width)) <<% left, x) == (left <= x < left + width)
  } by bits
}

// The cells that are shown are visible, and so is each visible one in a full tile.
spec fn suits(shown: Tiles, full: u16, place: Rect, visible: Rect) -> Bool {
  every x in 0..side {
    every y in 0..side {
      shown.has(x, y)
        == (visible.covers(place.x + x, place.y + y)
          and (shown.has(x, y) or has_bit(full, tile_at(x, y))))
    }
  }
}

// Of a full quadrant's tiles that are used, either all are left or none is.
spec fn has_whole_quadrants(left: u16, used: u16, full: u16) -> Bool {
  (left & ~used) == 0 and every number in 0..4 {
    quadrant = u16(0xf) << (4 * number)
    (full & quadrant) != quadrant
      or (left & quadrant) == 0
      or (left & quadrant) == (used & quadrant)
  }
}

proof fn first_tile_is_taken(left: u16, used: u16, full: u16) {
  require left != 0, has_whole_quadrants(left, used, full)

  spec tile = left.trailing_zeros()
  spec quadrant = u16(0xf) <<% (tile & 12)
  spec is_full = (full & quadrant) == quadrant

  claim tile < 16 and has_bit(left, tile) and (left & ~quadrant) < left by bits
  claim has_whole_quadrants(
    if is_full { left & ~quadrant } else { left & (left - 1) },
    used,
    full,
  ) by bits
  claim every other in 0..16 {
    has_bit(left & (left - 1), other) == (has_bit(left, other) and other != tile)
  } by bits

  claim every other in 0..16 {
    has_bit(left & ~quadrant, other) == (has_bit(left, other) and other / 4 != tile / 4)
  } by bits

  claim every other in 0..16 {
    if is_full and other / 4 == tile / 4 {
      has_bit(full, other) and has_bit(left, other) == has_bit(used, other)
    }
  } by bits
}

proof fn quadrant_has_cells(tile: Int) {
  require 0 <= tile < 16

  spec left = column_of(tile & 12) * tile_side
  spec top = row_of(tile & 12) * tile_side

  claim (left == 0 or left == 16) and (top == 0 or top == 16) by { cases tile }
  claim every x in 0..side {
    every y in 0..side {
      (tile_at(x, y) / 4 == tile / 4) == (left <= x < left + 16 and top <= y < top + 16)
    }
  }
}

// It's the code of a tile's first cell.
spec fn is_corner(corner: Code) -> Bool {
  corner < 0x1_0000 and corner % 8 == 0 and corner / 256 % 8 == 0
}

spec fn tile_has(cells: Cells, corner: Code, near: Rect, probe: Probe) -> Bool {
  place = place_of(corner, origin(near.x), origin(near.y))
  (x, y) = (probe.x - place.x, probe.y - place.y)
  0 <= x < 8 and 0 <= y < 8 and has_bit(cells, y * 8 + x)
}

// The tile's first cell is where its code says.
proof fn tile_has_corner(number: Int, corner: Code, place: Rect) {
  spec code = corner + tile_corners[number]

  require 0 <= number < 16, is_leaf(place), corner == place.x % 256 + place.y % 256 * 256

  claim code < 0x1_0000
    and is_corner(code)
    and is_at(code, place, place.x + column_of(number) * 8, place.y + row_of(number) * 8)
}

spec fn is_at(code: Code, near: Rect, x: Int, y: Int) -> Bool {
  place = place_of(code, origin(near.x), origin(near.y))
  place.x == x and place.y == y
}

proof fn tile_has_cells(shown: Tiles, number: Int, code: Code, place: Rect) {
  require 0 <= number < 16,
    is_at(code, place, place.x + column_of(number) * 8, place.y + row_of(number) * 8)
  claim every probe: Probe {
    (x, y) = (probe.x - place.x, probe.y - place.y)
    tile_has(shown.cells[number], code, place, probe)
      == (shown.has(x, y) and tile_at(x, y) == number)
  } by {
    if 0 <= probe.x - place.x < side and 0 <= probe.y - place.y < side {
      tile.tile_is_at(number, probe.x - place.x, probe.y - place.y)
    }
  }
}

proof fn code_has_box(code: Code, box: Cells, corner: Code, near: Rect, probe: Probe) {
  spec first = box.trailing_zeros()
  spec last = 63 - box.leading_zeros()

  require tile.is_box(box), is_corner(corner), is_code_for(code, corner, first, last)

  claim covers(code, near, probe) == tile_has(box, corner, near, probe)

  bytes_are_apart(
    code,
    corner % 256 + first % 8,
    corner / 256 + first / 8,
    last % 8 - first % 8,
    last / 8 - first / 8,
  )
}

proof fn bytes_are_apart(code: Code, a: Int, b: Int, c: Int, d: Int) {
  require 0 <= a < 256,
    0 <= b < 256,
    0 <= c < 256,
    0 <= d < 256,
    code == a + b * 0x100 + c * 0x1_0000 + d * 0x100_0000
  claim code % 256 == a
    and code / 256 % 256 == b
    and code / 0x1_0000 % 256 == c
    and code / 0x100_0000 == d
}

// It's the code of a rectangle in a tile, given its first cell and its last.
spec fn is_code_for(code: Code, corner: Code, first: Int, last: Int) -> Bool {
  0 <= first <= last < 64
    and first % 8 <= last % 8
    and code
      == corner
        + first % 8
        + first / 8 * 0x100
        + (last % 8 - first % 8) * 0x1_0000
        + (last / 8 - first / 8) * 0x100_0000
}

// The codes have just the shown cells of the tiles that aren't left.
spec fn have_tiles(codes: [Code], shown: Tiles, left: u16, place: Rect) -> Bool {
  every probe: Probe {
    (x, y) = (probe.x - place.x, probe.y - place.y)
    count(codes, place, probe) == Int(shown.has(x, y) and not has_bit(left, tile_at(x, y)))
  }
}

proof fn box_is_removed(cells: Cells, box: Cells) {
  require (box & ~cells) == 0, box != 0
  claim (cells ^ box) < cells by bits
  claim every at in 0..64 {
    Int(has_bit(cells ^ box, at)) + Int(has_bit(box, at)) == Int(has_bit(cells, at))
  } by bits
}

proof fn corners_are_spread(first: u32, last: u32) {
  require first <= last < 64, first % 8 <= last % 8

  spec both = first | ((last - first) <<% 16)

  claim ((both | (both <<% 5)) & 0x0707_0707)
    == first % 8
      + first / 8 * 0x100
      + (last % 8 - first % 8) * 0x1_0000
      + (last / 8 - first / 8) * 0x100_0000 by bits
}
