// A leaf's cells as up to 16 zones, and a palette that gives each zone a label. When a province
// changes hands, only the palette changes.

import masks
import ./legend { Label }
import ./sheet { Cell, Mask, Sheet, cell_count, side }

pub const max_zones = 16
pub type Zone = Int where 0 <= it < max_zones
pub type Palette = [Label; max_zones]

// Each word has the zones of four cells, one above another. So one vector of words is a strip of
// four rows, each of which takes a shift and a shuffle of the palette to draw.
pub const strip_height = 4
pub const word_count = side * side / strip_height
pub type Zones = [u16; word_count]
pub type Strip = [u16; side]

pub const one_zone: Zones = [0; word_count]

pub inline fn strip(zones: [u16], number: Int) -> Strip {
  var words = [u16(0); side]
  words.copy_from(zones[number * side..][..side])
  words
}

// `y` counts rows from the top of the strip.
pub inline fn zone_in(word: u16, y: Int) -> Zone {
  require 0 <= y < strip_height

  Int((word >> (4 * y)) & 15)
}

pub inline fn zone_of(zones: [u16], cell: Cell) -> Zone {
  claim result == zone_at(zones, cell)

  zone_in(zones[word_of(cell)], cell / side % strip_height)
}

// What `zone_of` returns.
pub spec fn zone_at(zones: [u16], cell: Cell) -> Zone {
  word = zones.get(cell / side / strip_height * side + cell % side) else 0
  Int((word >> (4 * (cell / side % strip_height))) & 15)
}

inline fn word_of(cell: Cell) -> Int { cell / side / strip_height * side + cell % side }

pub inline fn draw(zones: [u16], palette: Palette, edit cells: Sheet) {
  claim every cell in 0..cell_count { cells.labels[cell] == palette[zone_at(zones, cell)] }

  for number in 0..side / strip_height {
    words = strip(zones, number)
    for y in 0..strip_height {
      edit row = cells.labels.chunk(number * strip_height + y, side)
      for x in 0..side { row[x] = palette[zone_in(words[x], y)] }
    }
  }
}

pub inline fn cells_in(zones: Zones, zone: Zone) -> Mask {
  claim every cell in 0..cell_count { result.has(cell) == (zone_at(zones, cell) == zone) }

  var rows = [u32(0); side]
  for number in 0..side / strip_height {
    words = strip(zones, number)
    for y in 0..strip_height {
      rows[number * strip_height + y] =
        masks.bitmask_x32(x => ((words[x] >> (4 * y)) & 15) == u16(zone))
    }
  }

  Mask { rows }
}

pub inline fn assign(edit zones: Zones, cells: Mask, zone: Zone) {
  claim every cell in 0..cell_count {
    zone_at(zones, cell) == if cells.has(cell) { zone } else { zone_at(old zones, cell) }
  }

  for number in 0..side / strip_height {
    invariant every cell in 0..cell_count {
      zone_at(zones, cell)
        == if cell / side / strip_height < number and cells.has(cell) {
          zone
        } else {
          zone_at(old zones, cell)
        }
    }

    var words = strip(zones, number)
    spec earlier = words
    for y in 0..strip_height {
      invariant every x in 0..side {
        every down in 0..strip_height {
          zone_in(words[x], down)
            == if down < y and has_bit32(cells.rows[number * strip_height + down], x) {
              zone
            } else {
              zone_in(earlier[x], down)
            }
        }
      }

      row = cells.rows[number * strip_height + y]
      for x in 0..side {
        words[x] = if ((row >> x) & 1) != 0 { with_zone(words[x], y, zone) } else { words[x] }
      }
    }

    zones[number * side..][..side].copy_from(words)
  }
}

inline fn with_zone(word: u16, y: Int, zone: Zone) -> u16 {
  require 0 <= y < strip_height
  claim every down in 0..4 {
    zone_in(result, down) == if down == y { zone } else { zone_in(word, down) }
  } by bits

  (word & ~(u16(15) << (4 * y))) | (u16(zone) << (4 * y))
}
