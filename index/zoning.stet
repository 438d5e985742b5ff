// An era that's still being written, and that keeps a zone for each cell.
//
// A new zone is split from an old one, and gets that one's label in all the earlier palettes. So
// the zones as they are at the era's end serve all of its maps. Changes that are too thin to be
// worth a zone go in overlays. If one of those lasts, its cell is moved to a zone that suits it.

import ./block { Block, Cell, Mask, cell_count, side }
import ./era { Contents, Date, Move }
import ./legend { Label }
import ./overlays { Overlays, Stray, max_strays }
import ./zones { Palette, Zone, Zones, max_zones }

// An era that began with nearly all its zones in use would end too soon to be worth its room.
const max_first_zones = 12

// Past this many lasting strays, it's cheaper to start an era whose zones fit.
const max_lasting = 48

// Returns whether some cells are better kept as a zone than as specks.
pub inline fn deserves_zone(cells: Mask) -> Bool { cells.has_area() or cells.count() >= 48 }

pub type Zoning {
  pub readonly zones: Zones = zones.one_zone,
  zone_count: Int where 1 <= it <= max_zones = 1,

  // The latest map's, which is only recorded if a larger square doesn't hide the leaf.
  pub readonly palette: Palette,
  is_hidden: Bool = false,

  dates: List<Date> = [],

  // Each has just `zone_count` labels.
  palettes: List<Label> = [],

  pub readonly overlays: Overlays = Overlays.new(),
  moves: List<Move> = [],
  lasting_count: Int = 0,
}

// Starts an era with a zone for each label, or returns none if there are too many.
pub simd fn Zoning.of(cells: Block) -> Zoning? {
  var zoning = Zoning { palette: [cells.labels[0]; max_zones] }
  var left = Mask.of(_ => u32.max_value()).without(cells.cells_with(cells.labels[0]))
  while left.first() is some(cell) {
    group = cells.cells_with(cells.labels[cell])
    if zoning.zone_count == max_first_zones { return none }
    zoning.split(0, group, cells.labels[cell])
    left = left.without(group)
  }

  zoning.record_palette(0)
  zoning
}

inline fn Zoning.cells_unlike(self, cells: Block) -> Mask {
  var drawn = Block.filled(0)
  zones.draw(@zones, @palette, edit drawn)
  drawn.cells_unlike(cells)
}

inline fn Zoning.strays(self, cells: Block) -> List<Stray>? {
  unlike = @cells_unlike(cells)
  if unlike.count() > max_strays { return none }
  var strays = List<Stray>()
  overlays.collect(unlike, cells.labels, side, edit strays)
  strays
}

pub simd fn Zoning.shows(self, cells: Block) -> Bool {
  @strays(cells) is some(strays) and @overlays.are_showing(strays)
}

pub fn Zoning.hide(edit self, label: Label) {
  (@palette, @is_hidden) = ([label; max_zones], true)
  @overlays.hide()
}

// Records a later map's cells. Returns false if they don't fit, and the era then has to end.
pub simd fn Zoning.update(edit self, date: Date, cells: Block) -> Bool {
  unlike = @cells_unlike(cells)
  if deserves_zone(unlike) {
    for zone in 0..@zone_count {
      if not @refit(zone, cells, unlike) { return false }
    }
  }

  strays = @strays(cells) else return false
  if not @record(date, strays) { return false }
  @record_palette(date)
  true
}

// Like `update`, for a map that differs from the palette in just these cells.
pub simd fn Zoning.record(edit self, date: Date, strays: [Stray]) -> Bool {
  if @is_hidden or not @overlays.are_showing(strays) {
    if @lasting_count >= max_lasting or not @overlays.make_room(strays) { return false }
    if strays.any(stray => @overlays.has_lasted(stray)) {
      var left = List<Stray>()
      for stray in strays {
        if not (@overlays.has_lasted(stray) and @settle(date, stray)) { left.push(stray) }
      }

      @overlays.record(date, left)
      @record_palette(date)
    } else {
      @overlays.record(date, strays)
    }
  }

  if @is_hidden { @record_palette(date) }
  true
}

// Puts a stray in a zone that has its label, and returns false if there's no room for one.
fn Zoning.settle(edit self, date: Date, stray: Stray) -> Bool {
  @lasting_count += 1
  cell = Cell(stray.cell)
  was = zones.zone_of(@zones, cell)
  if @zone_for(cell, stray.label) is some(zone) {
    zones.assign(edit @zones, Mask.of_cell(cell), zone)
    @moves.push(Move { cells: u32(1) << (cell % side), date, y: u16(cell / side), was: u16(was) })
  } else {
    if @zone_count == max_zones { return false }
    @split(was, Mask.of_cell(cell), stray.label)
  }

  true
}

// It prefers a neighbor's zone, which is likely to be the province that the cell belongs to.
fn Zoning.zone_for(self, cell: Cell, label: Label) -> Zone? {
  for (right, down) in [(-1, 0), (1, 0), (0, -1), (0, 1)] {
    (x, y) = (cell % side + right, cell / side + down)
    if not (0 <= x < side and 0 <= y < side) { continue }
    zone = zones.zone_of(@zones, y * side + x)
    if @palette[zone] == label { return zone }
  }

  Zone(try @palette[..@zone_count].find(label))
}

// Gives a zone the label that most of its cells now have, and splits off the other large groups.
inline fn Zoning.refit(edit self, zone: Zone, cells: Block, unlike: Mask) -> Bool {
  claim terminates

  members = zones.cells_in(@zones, zone)
  var kept = members.without(unlike), left = members.within(unlike)
  while left.first() is some(cell) {
    decreases cell_count - (left.first() else cell_count)

    var label = cells.labels[cell]
    var group = left.within(cells.cells_with(label))
    left = left.without(group)
    if group.count() > kept.count() {
      swap(edit group, edit kept)
      swap(edit label, edit @palette[zone])
    }

    if not deserves_zone(group) { continue }
    if @zone_count == max_zones { return false }
    @split(zone, group, label)
  }

  true
}

inline fn Zoning.split(edit self, parent: Zone, cells: Mask, label: Label) {
  var widened = List<Label>()
  widened.reserve(@palettes.size + @dates.size)
  for palette in @palettes.chunks(@zone_count) {
    widened.extend(palette)
    widened.push(palette[parent])
  }

  zone = Zone(@zone_count)
  (@palettes, @zone_count) = (widened, @zone_count + 1)
  zones.assign(edit @zones, cells, zone)
  @palette[zone] = label
}

fn Zoning.record_palette(edit self, date: Date) {
  labels = @palette[..@zone_count]
  if not @is_hidden and @palettes.ends_with(labels) { return }
  @is_hidden = false
  @dates.push(date)
  @palettes.extend(labels)
}

pub fn Zoning.contents(self) -> Contents {
  Contents {
    zone_count: @zone_count,
    dates: @dates,
    palettes: @palettes,
    zones: @zones,
    moves: @moves,
    overlays: @overlays.all,
    inks: @overlays.inks,
    specks: @overlays.specks,
  }
}
