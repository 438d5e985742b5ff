// Compares a new map with the latest one, a row of leaves at a time, without changing anything.
//
// This is the only pass over a whole map. The latest one isn't kept, but drawn from each leaf's
// zones as it's needed, which is far less to read.

part proofs/survey

import masks
import ./geometry { Rect, Square }
import ./leaf { Leaf, Picture }
import ./legend { Label }
import ./overlays { Stray, are_in_order, max_strays }
import ./sheet { Cell, Mask, Sheet, cell_count, label_in, map_label, side }
import ./zones { Palette, strip_height, zone_at, zone_in }
import ./zoning

pub data Change {
  column: Size,

  // The label that all of the leaf has on the new map, if there is one.
  sole_label: Label?,

  // If the leaf's zones and palette still suit it, the range of the survey's strays that's its.
  strays: (u32, u32)?,
}

// No leaf that changed has a label above `highest`.
pub data Survey { changes: List<Change> = [], strays: List<Stray> = [], highest: Label = 0 }

// A row is compared this many leaves at a time, so that their cells are still cached afterward.
const batch_size = 128

pub simd fn of_row(leaves: [Leaf], row: Size, grid: [Label], bounds: Rect) -> Survey {
  spec line = Row { leaves, row, grid, bounds }

  proved require line.is_valid()
  claim result.covers(line, leaves.size)
  claim terminates

  var survey = Survey {}, cells = Sheet.filled(0)
  var unlike = List.filled(min(batch_size, leaves.size), Mask { rows: [0; side] })
  whole_count = if (row + 1) * side <= bounds.height { bounds.width / side } else { 0 }
  for first in 0..whole_count by batch_size {
    batch = leaves[first..min(first + batch_size, whole_count)]
    corner = grid[row * side * bounds.width + first * side..]
    compare(batch, corner, bounds.width, edit unlike)
    for leaf in batch { leaf.prefetch_strays() }
    for at, leaf in batch {
      invariant survey.covers(line, first + at)

      spec earlier = survey
      if leaf.shows_mosaic() {
        cells.load(Square { level: 0, column: first + at, row }.rect(), grid, bounds)
        survey.add_sheet(first + at, leaf, cells)
      } else {
        proof corner_has_sheet(line, first, at)
        survey.add_leaf(first + at, leaf, unlike[at], corner[at * side..], bounds.width)
      }

      proof leaf_is_covered(survey, earlier, line, first + at)
    }
  }

  // These overhang the map.
  for column in whole_count..leaves.size {
    invariant survey.covers(line, column)

    cells.load(Square { level: 0, column, row }.rect(), grid, bounds)
    survey.add_sheet(column, leaves[column], cells)
  }

  survey
}

// Finds the cells that don't have their zone's label. It takes a strip of all the leaves at a time,
// so as to go straight through the map's memory.
inline fn compare(leaves: [Leaf], grid: [Label], stride: Size, edit unlike: [Mask]) {
  claim unlike.size == old unlike.size
  claim every at, leaf in leaves {
    leaf.shows_mosaic()
      or at < unlike.size and every cell in 0..cell_count {
        unlike[at].has(cell) == (label_at(grid, stride, at, cell) != leaf.ground(cell))
      }
  }

  pictures = leaves.map(leaf => leaf.picture())
  for picture in pictures { picture.zones.prefetch(0) }
  for number in 0..side / strip_height {
    for at, picture in pictures {
      invariant are_compared(pictures, grid, stride, unlike, number, at)

      compare_strip(picture, number, grid, stride, at, edit unlike[at])
    }
  }
}

inline fn compare_strip(
  picture: Picture,
  number: Int,
  grid: [Label],
  stride: Size,
  at: Size,
  edit unlike: Mask,
) {
  require 0 <= number < side / strip_height
  claim every cell in 0..cell_count {
    unlike.has(cell)
      == if cell / side / strip_height == number {
        label_at(grid, stride, at, cell) != picture.label(cell)
      } else {
        (old unlike).has(cell)
      }
  }

  rows = grid[number * strip_height * stride..]
  (words, palette) = (zones.strip(picture.zones, number), picture.palette)
  picture.zones.prefetch((number + 1) * side)
  for y in 0..strip_height {
    invariant every cell in 0..cell_count {
      unlike.has(cell)
        == if 0 <= cell / side - number * strip_height < y {
          label_at(grid, stride, at, cell) != picture.label(cell)
        } else {
          (old unlike).has(cell)
        }
    }

    row = rows[y * stride + at * side..][..side]
    var expected = [Label(0); side]
    for x in 0..side { expected[x] = palette[zone_in(words[x], y)] }
    unlike.rows[number * strip_height + y] = masks.bitmask_x32(x => row[x] != expected[x])
  }
}

// `grid` begins at the leaf's corner.
inline fn Survey.add_leaf(
  edit self,
  column: Size,
  leaf: Leaf,
  unlike: Mask,
  grid: [Label],
  stride: Size,
) {
  proved require leaf.is_valid(), not leaf.shows_mosaic()
  proved require every cell in 0..cell_count {
    unlike.has(cell) == (label_in(grid, stride, cell) != leaf.ground(cell))
  }

  claim @has_added(old self, column, leaf, sheet_in(grid, stride))

  if unlike.used_rows() == 0 and leaf.shows_strays([]) { return }
  var range: (u32, u32)? = none
  if unlike.count() <= max_strays {
    start = @strays.size
    overlays.collect(unlike, grid, stride, edit @strays)
    if leaf.shows_strays(@strays[start..]) { return @strays.truncate(start) }
    for at, stray in @strays[start..] {
      invariant @highest >= old @highest
        and every earlier in @strays[start..][..at] { earlier.label <= @highest }

      @highest = max(@highest, stray.label)
    }

    @note_labels(leaf.picture().palette)
    prove describe(@strays[start..], leaf, sheet_in(grid, stride))
    prove every cell in 0..cell_count { leaf.ground(cell) <= @highest }
    if not zoning.deserves_zone(unlike) { range = (u32(start), u32(@strays.size)) }
  } else {
    for y in 0..side {
      invariant @highest >= old @highest
        and every cell in 0..y * side { label_in(grid, stride, cell) <= @highest }

      @note_labels(grid[y * stride..][..side])
    }
  }

  @changes.push(Change { column, sole_label: sheet.sole_label(grid, stride), strays: range })
}

inline fn Survey.add_sheet(edit self, column: Size, leaf: Leaf, cells: Sheet) {
  proved require leaf.is_valid()
  claim @has_added(old self, column, leaf, cells.labels)

  if leaf.shows(cells) { return }
  @note_labels(cells.labels)
  @changes.push(Change { column, sole_label: cells.sole_label(), strays: none })
}

inline fn Survey.note_labels(edit self, labels: [Label]) {
  claim @highest >= old @highest and every label in labels { label <= @highest }

  for label in labels { @highest = max(@highest, label) }
}
