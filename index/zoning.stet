// An era that's still being written, and that keeps a zone for each cell.
//
// Zones are only ever split, and a new zone gets its parent's label in all the earlier palettes. So
// the zones as they are at the era's end serve all of its maps.

import ./block { Block, Mask, side }
import ./era { Contents, Date, Era, MapNumber }
import ./legend { Label }
import ./zones { Palette, Zone, Zones, max_zones }

// An era that began with nearly all its zones in use would end too soon to be worth its room.
const max_first_zones = 12

pub type Zoning {
  zones: Zones = zones.one_zone,
  zone_count: Int where 1 <= it <= max_zones = 1,

  // The latest map's, which is only recorded if a larger square doesn't hide the leaf.
  palette: Palette,
  is_hidden: Bool = false,

  dates: List<Date> = [],
  palettes: List<Palette> = [],
}

// Starts an era with a zone for each label, or returns none if there are too many.
pub simd fn Zoning.of(cells: Block) -> Zoning? {
  var zoning = Zoning { palette: [cells.labels[0]; max_zones] }
  var left = Mask.of(_ => u32.max_value()).without(cells.cells_with(cells.labels[0]))
  while left.first() is some(cell) {
    group = cells.cells_with(cells.labels[cell])
    if zoning.zone_count == max_first_zones { return none }
    zoning.split(0, group, cells.labels[cell])
    left = left.without(group)
  }

  zoning.record_palette(0)
  zoning
}

pub inline fn Zoning.cells_unlike(self, cells: Block) -> Mask {
  var drawn = Block.filled(0)
  zones.draw(@zones, @palette, edit drawn.labels, side)
  drawn.cells_unlike(cells)
}

pub fn Zoning.hide(edit self, label: Label) { (@palette, @is_hidden) = ([label; max_zones], true) }

// Records a later map's cells. Returns false if they don't fit, and the era then has to end.
pub simd fn Zoning.update(edit self, date: Date, cells: Block) -> Bool {
  unlike = @cells_unlike(cells)
  for zone in 0..@zone_count {
    if not @refit(zone, cells, unlike) { return false }
  }

  @record_palette(date)
  true
}

// Gives a zone the label that most of its cells now have, and splits off the others.
inline fn Zoning.refit(edit self, zone: Zone, cells: Block, unlike: Mask) -> Bool {
  members = zones.cells_in(@zones, zone)
  var kept = members.without(unlike), left = members.within(unlike)
  while left.first() is some(cell) {
    var label = cells.labels[cell]
    var group = left.within(cells.cells_with(label))
    left = left.without(group)
    if group.count() > kept.count() {
      swap(edit group, edit kept)
      swap(edit label, edit @palette[zone])
    }

    if group.used_rows() == 0 { continue }
    if @zone_count == max_zones { return false }
    @split(zone, group, label)
  }

  true
}

inline fn Zoning.split(edit self, parent: Zone, cells: Mask, label: Label) {
  zone = Zone(@zone_count)
  @zone_count += 1
  zones.assign(edit @zones, cells, zone)
  for edit palette in @palettes { palette[zone] = palette[parent] }
  @palette[zone] = label
}

fn Zoning.record_palette(edit self, date: Date) {
  if not @is_hidden and @palettes.last() == @palette { return }
  @is_hidden = false
  @dates.push(date)
  @palettes.push(@palette)
}

pub fn Zoning.pack(self, first_map: MapNumber, edit words: List<u16>) -> Era {
  contents = Contents { zone_count: @zone_count, dates: @dates, palettes: @palettes, grid: @zones }
  era.pack(first_map, contents, edit words)
}
