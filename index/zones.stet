// A leaf's cells as up to 16 zones, and a palette that gives each zone a label. When a province
// changes hands, only the palette changes.

import masks
import ./block { Block, Cell, Mask, side }
import ./legend { Label }

pub const max_zones = 16
pub type Zone = Int where 0 <= it < max_zones
pub type Palette = [Label; max_zones]

// Each word has the zones of four cells, one above another. So one vector of words is a strip of
// four rows, each of which takes a shift and a shuffle of the palette to draw.
pub const strip_height = 4
pub const word_count = side * side / strip_height
pub type Zones = [u16; word_count]
pub type Strip = [u16; side]

pub const one_zone: Zones = [0; word_count]

pub inline fn strip(zones: [u16], number: Int) -> Strip {
  var words = [u16(0); side]
  words.copy_from(zones[number * side..][..side])
  words
}

// `y` counts rows from the top of the strip.
pub inline fn zone_in(word: u16, y: Int) -> Zone {
  require 0 <= y < strip_height

  Int((word >> (4 * y)) & 15)
}

pub inline fn zone_of(zones: [u16], cell: Cell) -> Zone {
  zone_in(zones[word_of(cell)], cell / side % strip_height)
}

inline fn word_of(cell: Cell) -> Int { cell / side / strip_height * side + cell % side }

pub inline fn draw(zones: [u16], palette: Palette, edit cells: Block) {
  for number in 0..side / strip_height {
    words = strip(zones, number)
    for y in 0..strip_height {
      edit row = cells.labels.chunk(number * strip_height + y, side)
      for x in 0..side { row[x] = palette[zone_in(words[x], y)] }
    }
  }
}

pub inline fn cells_in(zones: Zones, zone: Zone) -> Mask {
  var rows = [u32(0); side]
  for number in 0..side / strip_height {
    words = strip(zones, number)
    for y in 0..strip_height {
      rows[number * strip_height + y] =
        masks.bitmask_x32(x => ((words[x] >> (4 * y)) & 15) == u16(zone))
    }
  }

  Mask { rows }
}

pub inline fn assign(edit zones: Zones, cells: Mask, zone: Zone) {
  for number in 0..side / strip_height {
    var words = strip(zones, number)
    for y in 0..strip_height {
      row = cells.rows[number * strip_height + y]
      (kept, added) = (~(u16(15) << (4 * y)), u16(zone) << (4 * y))
      for x in 0..side {
        words[x] = if ((row >> x) & 1) != 0 { (words[x] & kept) | added } else { words[x] }
      }
    }

    zones[number * side..][..side].copy_from(words)
  }
}
