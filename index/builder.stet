// Takes maps one at a time, checks them, and finds the tiles that changed.

import ./atlas { Atlas }
import ./draft { Draft, Step }
import ./geometry { Rect, Square, tile_side }
import ./legend { Holder, Label, Legend }
import ./timeline { Year }
import ./tree { backdrop }

pub type BuildError =
  | bad_size
  | too_many_holders
  | out_of_order(Year)
  | wrong_cell_count(Int)
  | unknown_label(Int, Int)
  | no_maps
  | too_large

pub BuildError is Shown {
  fn text(self) -> Text {
    match self {
      :bad_size => "a map's sides must be positive, and its cells must fit in a list"
      :too_many_holders => "all 65,536 labels are in use"
      :out_of_order(latest) => "the next map must be later than {latest}"
      :wrong_cell_count(expected) => "a map must have {expected} cells"
      :unknown_label(x, y) => "the cell at ({x}, {y}) has a label that stands for no holder"
      :no_maps => "an atlas needs at least one map"
      :too_large => "the index would have 2^32 entries or more"
    }
  }
}

// It keeps a copy of the latest map only.
pub type Builder {
  bounds: Rect,
  legend: Legend,
  years: List<Year>,
  latest: List<Label>,
  draft: Draft,
}

// Starts an atlas whose maps all have this many columns and rows.
pub fn Builder.new(width: Int, height: Int) -> Builder fails BuildError {
  if width < 1 or height < 1 or Size.of(i128(width) * height) is none { fail :bad_size }
  bounds = Rect { x: 0, y: 0, width, height }
  latest = List.filled(width * height, backdrop.label)
  Builder { bounds, legend: Legend.new(), years: [], latest, draft: Draft.new(bounds) }
}

// Returns the label that stands for a holder in this builder's maps. Labels count up from 0, and a
// holder always gets the same one, whatever order a dispute's claimants are in.
pub fn Builder.label(edit self, holder: Holder) -> Label fails BuildError {
  @legend.label(holder) else fail :too_many_holders
}

// Adds a map that's later than all those before it. Its cells go row by row, from the top left.
pub fn Builder.add(edit self, year: Year, cells: [Label]) fails BuildError {
  claim if fails { identical(self, old self) }

  if @years.last() is some(last) and year <= last { fail :out_of_order(last) }
  if cells.size != @latest.size { fail :wrong_cell_count(@latest.size) }
  (tiles, highest) = compare(@latest, cells, @bounds)
  if not @legend.has(highest) {
    at = cells.find_where(label => not @legend.has(label)) else panic("a cell has that label")
    fail :unknown_label(at % @bounds.width, at / @bounds.width)
  }

  @years.push(year)
  @draft.add(Step { year, before: @latest, after: cells }, tiles)
  for square in tiles { copy_tile(square, cells, edit @latest, @bounds) }
}

// Returns an atlas of the maps so far. More can be added afterward, for another atlas.
pub fn Builder.build(self) -> Atlas fails BuildError {
  if @years.is_empty() { fail :no_maps }
  packed = @draft.pack() else fail :too_large
  atlas.assemble(@bounds, @years, @legend.holders, packed)
}

// Returns the tiles in which two maps differ, and the later map's highest label. This is the only
// pass over a whole map, so it goes straight through memory, and does both jobs at once.
simd fn compare(before: [Label], after: [Label], bounds: Rect) -> (List<Square>, Label) {
  var tiles = List<Square>(), highest = Label(0)

  // For each column of one row of tiles, the bits that differed in any of its cells.
  var differences = List.filled(bounds.width.round_up(tile_side), u16(0))
  for top in 0..bounds.height by tile_side {
    for y in top..min(top + tile_side, bounds.height) {
      (was, now) = (before.chunk(y, bounds.width), after.chunk(y, bounds.width))
      highest = max(highest, compare_row(was, now, edit differences[..bounds.width]))
    }

    for column in 0..differences.size / tile_side {
      var bits: u16 = 0
      for difference in differences.chunk(column, tile_side) { bits |= difference }
      if bits != 0 {
        tiles.push(Square { level: 0, column, row: top / tile_side })
      }
    }

    differences.fill(0)
  }

  (tiles, highest)
}

inline fn compare_row(was: [Label], now: [Label], edit differences: [u16]) -> Label {
  require was.size == now.size, differences.size == now.size

  var highest = Label(0)
  for x in 0..now.size {
    differences[x] |= u16(was[x] ^ now[x])
    highest = max(highest, now[x])
  }

  highest
}

fn copy_tile(square: Square, source: [Label], edit target: [Label], bounds: Rect) {
  place = bounds.overlap(square.rect()) else panic("a changed tile is on the map")
  for y in place.y..place.y + place.height {
    start = y * bounds.width + place.x
    target[start..start + place.width].copy_from(source[start..start + place.width])
  }
}
