// Compares a new map with the latest one, a row of leaves at a time, without changing anything.
//
// This is the only pass over a whole map. The latest one isn't kept, but drawn from each leaf's
// zones as it's needed, which is far less to read.

import masks
import ./block { Block, Mask, side }
import ./geometry { Rect, Square }
import ./leaf { Leaf }
import ./legend { Label }
import ./overlays { Stray, max_strays }
import ./zones { Palette, strip_height, zone_in }
import ./zoning

pub data Change {
  column: Size,

  // The label that all of the leaf has on the new map, if there is one.
  sole_label: Label?,

  // If the leaf's zones and palette still suit it, the range of the survey's strays that's its.
  strays: (u32, u32)?,
}

// `highest` is the highest of the labels in the row that weren't there before.
pub data Survey { changes: List<Change> = [], strays: List<Stray> = [], highest: Label = 0 }

// A row is compared this many leaves at a time, so that their cells are still cached afterward.
const batch_size = 128

pub simd fn of_row(leaves: [Leaf], row: Size, grid: [Label], bounds: Rect) -> Survey {
  claim terminates

  var survey = Survey {}, cells = Block.filled(0)
  var unlike = List.filled(min(batch_size, leaves.size), Mask { rows: [0; side] })
  whole_count = if (row + 1) * side <= bounds.height { bounds.width / side } else { 0 }
  for first in 0..whole_count by batch_size {
    batch = leaves[first..min(first + batch_size, whole_count)]
    corner = grid[row * side * bounds.width + first * side..]
    compare(batch, corner, bounds.width, edit unlike)
    for leaf in batch { leaf.prefetch_strays() }
    for at, leaf in batch {
      if leaf.shows_mosaic() {
        cells.load(Square { level: 0, column: first + at, row }.rect(), grid, bounds)
        survey.add_block(first + at, leaf, cells)
      } else {
        survey.add_leaf(first + at, leaf, unlike[at], corner[at * side..], bounds.width)
      }
    }
  }

  // These overhang the map.
  for column in whole_count..leaves.size {
    cells.load(Square { level: 0, column, row }.rect(), grid, bounds)
    survey.add_block(column, leaves[column], cells)
  }

  survey
}

// Finds the cells that don't have their zone's label. It takes a strip of all the leaves at a time,
// so as to go straight through the map's memory.
inline fn compare(leaves: [Leaf], grid: [Label], stride: Size, edit unlike: [Mask]) {
  pictures = leaves.map(leaf => leaf.picture())
  for picture in pictures { picture.zones.prefetch(0) }
  for number in 0..side / strip_height {
    rows = grid[number * strip_height * stride..]
    for at, picture in pictures {
      (words, palette) = (zones.strip(picture.zones, number), picture.palette)
      picture.zones.prefetch((number + 1) * side)
      edit found = unlike[at].rows
      for y in 0..strip_height {
        row = rows[y * stride + at * side..][..side]
        var expected = [Label(0); side]
        for x in 0..side { expected[x] = palette[zone_in(words[x], y)] }
        found[number * strip_height + y] = masks.bitmask_x32(x => row[x] != expected[x])
      }
    }
  }
}

// `grid` begins at the leaf's corner.
inline fn Survey.add_leaf(
  edit self,
  column: Size,
  leaf: Leaf,
  unlike: Mask,
  grid: [Label],
  stride: Size,
) {
  if unlike.used_rows() == 0 and leaf.shows_strays([]) { return }
  var range: (u32, u32)? = none
  if unlike.count() <= max_strays {
    start = @strays.size
    overlays.collect(unlike, grid, stride, edit @strays)
    if leaf.shows_strays(@strays[start..]) { return @strays.truncate(start) }
    for stray in @strays[start..] { @highest = max(@highest, stray.label) }
    if not zoning.deserves_zone(unlike) { range = (u32(start), u32(@strays.size)) }
  } else {
    for y in 0..side {
      for label in grid[y * stride..][..side] { @highest = max(@highest, label) }
    }
  }

  @changes.push(Change { column, sole_label: block.sole_label(grid, stride), strays: range })
}

inline fn Survey.add_block(edit self, column: Size, leaf: Leaf, cells: Block) {
  if leaf.shows(cells) { return }
  for label in cells.labels { @highest = max(@highest, label) }
  @changes.push(Change { column, sole_label: cells.sole_label(), strays: none })
}
