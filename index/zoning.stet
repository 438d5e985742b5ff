// An era that's still being written, and that keeps a zone for each cell.
//
// A new zone is split from an old one, and gets that one's label in all the earlier palettes. So
// the zones as they are at the era's end serve all of its maps. Changes that are too thin to be
// worth a zone go in overlays. If one of those lasts, its cell is moved to a zone that suits it.
//
// Those are guesses at what will be cheap, and some histories defeat them. So an era also keeps an
// account, and only stores the specks and moves that its changed cells have paid for.

part proofs/zoning

import ./era { Contents, Date, Move, last_date, palette_label, undone }
import ./legend { Label }
import ./overlays { Overlays, Stray, are_in_order, label_among, max_strays, strays_on }
import ./sheet { Cell, Mask, Sheet, cell_count, side }
import ./zones { Palette, Zone, Zones, max_zones, zone_at }

// An era that began with nearly all its zones in use would end too soon to be worth its room.
const max_first_zones = 12

// Past this many lasting strays, it's cheaper to start an era whose zones fit.
const max_lasting = 48

// Each changed cell pays for this many words. A speck takes one, and a move six until it's packed.
const change_words = 20
const move_words = 6

// The most that an era takes for its zones, its inks and its other parts that don't grow.
pub const grid_words = 396

// Returns whether some cells are better kept as a zone than as specks.
pub inline fn deserves_zone(cells: Mask) -> Bool { cells.has_area() or cells.count() >= 48 }

pub type Zoning {
  pub readonly zones: Zones = zones.one_zone,
  zone_count: Int where 1 <= it <= max_zones = 1,

  // The latest map's, which is only recorded if a larger square doesn't hide the leaf.
  pub readonly palette: Palette,
  pub readonly is_hidden: Bool = false,

  dates: List<Date> = [],

  // Each has just `zone_count` labels.
  palettes: List<Label> = [],

  pub readonly overlays: Overlays = Overlays.new(),
  moves: List<Move> = [],
  lasting_count: Int = 0,

  // How many cells have changed on the maps that went through `update`.
  change_count: u32 = 0,
}

// Starts an era with a zone for each label, or returns none if there are too many.
pub simd fn Zoning.of(cells: Sheet) -> Zoning? {
  claim if result is some(zoning) {
    zoning.is_valid() and zoning.is_settled() and zoning.contents().is_before(1)
  }

  claim if result is some(zoning) { not zoning.is_hidden and zoning.matches(cells) }
  claim if result is some(zoning) {
    zoning.spare() == 0 and zoning.most_room() == grid_words + 1 + max_zones
  }

  var zoning = Zoning { palette: [cells.labels[0]; max_zones] }
  var left = Mask.of(_ => u32.max_value()).without(cells.cells_with(cells.labels[0]))
  while left.first() is some(cell) {
    invariant every done in 0..cell_count {
      left.has(done) or zoning.picture(done) == cells.labels[done]
    }

    group = cells.cells_with(cells.labels[cell])
    if zoning.zone_count == max_first_zones { return none }
    zoning.split(0, group, cells.labels[cell])
    left = left.without(group)
  }

  zoning.record_palette(0)
  zoning
}

inline fn Zoning.cells_unlike(self, cells: Sheet) -> Mask {
  claim every cell in 0..cell_count { result.has(cell) == (@picture(cell) != cells.labels[cell]) }

  var drawn = Sheet.filled(0)
  zones.draw(@zones, @palette, edit drawn)
  drawn.cells_unlike(cells)
}

inline fn Zoning.strays(self, cells: Sheet) -> List<Stray>? {
  claim if result is some(strays) { are_in_order(strays) }
  claim if result is some(strays) {
    every cell in 0..cell_count { @with_strays(strays, cell) == cells.labels[cell] }
  }

  unlike = @cells_unlike(cells)
  if unlike.count() > max_strays { return none }
  var strays = List<Stray>()
  overlays.collect(unlike, cells.labels, side, edit strays)
  strays
}

// Counts the cells that differ from the latest map's.
inline fn Zoning.count_changes(self, cells: Sheet) -> u16 {
  proved require @overlays.is_valid()
  claim result == sheet.unlike_count(@cells(), cells.labels, cell_count)

  var latest = Sheet.filled(0)
  zones.draw(@zones, @palette, edit latest)
  @overlays.paint(edit latest)
  latest.count_unlike(cells)
}

inline fn Zoning.spare_words(self) -> Int {
  change_words * Int(@change_count) - @overlays.specks.size - move_words * @moves.size
}

// Returns whether the era's changes have also paid for its grid, so that another can follow it.
pub fn Zoning.has_paid(self) -> Bool { @spare_words() >= grid_words }

// Returns whether these strays are paid for already, even if they last. If so, a map that has them
// can go straight to `record`, which doesn't count its changes.
pub inline fn Zoning.can_spare(self, strays: [Stray]) -> Bool {
  @spare_words() >= grid_words + (overlays.lasting_streak + 1 + move_words) * strays.size
}

pub simd fn Zoning.shows(self, cells: Sheet) -> Bool {
  proved require @is_valid()
  claim if result { @matches(cells) }

  @strays(cells) is some(strays) and @overlays.are_showing(strays)
}

pub fn Zoning.hide(edit self, label: Label) {
  proved require @is_valid()
  claim @is_valid() and @is_hidden and @contents() == (old self).contents()
  claim every cell in 0..cell_count { @latest(cell) == label }
  claim @change_count == old @change_count

  (@palette, @is_hidden) = ([label; max_zones], true)
  @overlays.hide()
}

// Records a later map's cells. Returns false if they don't fit, and the era then has to end.
pub simd fn Zoning.update(edit self, date: Date, cells: Sheet) -> Bool {
  spec earlier = (old self).contents()
  spec changed = sheet.unlike_count((old self).cells(), cells.labels, cell_count)

  proved require @is_valid(), earlier.is_before(date), date <= last_date
  claim @is_valid()
    and @contents().agrees_before(earlier, date)
    and @dates.starts_with(earlier.dates)
  claim @contents().is_before(if result { date + 1 } else { date })
  claim if result { @is_settled() and not @is_hidden and @matches(cells) }
  claim if result and old @is_hidden { @contents().day(date).is_fresh }
  claim @has_grown(old self, changed, result)

  @change_count += @count_changes(cells)
  unlike = @cells_unlike(cells)
  if deserves_zone(unlike) {
    for zone in 0..@zone_count {
      invariant @is_valid() and @is_rezoned(old self, date) and @moves == old @moves

      if not @refit(zone, cells, unlike) { return false }
    }
  }

  strays = @strays(cells) else return false
  if not @record(date, strays) { return false }
  @record_palette(date)
  true
}

// Like `update`, for a map that differs from the palette in just these cells.
pub simd fn Zoning.record(edit self, date: Date, strays: [Stray]) -> Bool {
  spec earlier = (old self).contents()

  proved require @is_valid(), earlier.is_before(date), date <= last_date, are_in_order(strays)
  claim @is_valid()
    and @contents().agrees_before(earlier, date)
    and @dates.starts_with(earlier.dates)
  claim @contents().is_before(if result { date + 1 } else { date })
  claim @is_hidden == (old @is_hidden and not result)
  claim @is_settled() or (not (old self).is_settled() and @dates == old @dates)
  claim if result {
    every cell in 0..cell_count { @latest(cell) == (old self).with_strays(strays, cell) }
  }

  claim if result and old @is_hidden { @contents().day(date).is_fresh }
  claim @has_grown(old self, 0, result)

  if @is_hidden or not @overlays.are_showing(strays) {
    if @spare_words() < (1 + move_words) * strays.size { return false }
    if @lasting_count >= max_lasting or not @overlays.make_room(strays) { return false }
    if strays.any(stray => @overlays.has_lasted(stray)) {
      left = @settle_lasting(date, strays)
      @record_overlay(date, left)
      @record_palette(date)
    } else {
      @record_overlay(date, strays)
    }
  }

  if @is_hidden { @record_palette(date) }
  true
}

inline fn Zoning.record_overlay(edit self, date: Date, strays: [Stray]) {
  proved require @is_valid(), overlays.are_before(@overlays.all, date), are_in_order(strays)
  proved require 0 < date <= last_date, @contents().is_before(date + 1)
  claim identical(self, Zoning { ..old self, overlays: @overlays })
  claim @is_valid() and @contents().is_before(date + 1)
  claim @contents().agrees_before((old self).contents(), date)
  claim @overlays.latest() == strays and @contents().strays(last_date) == strays
  claim overlays.has_edge(@overlays.all, date) or @contents().strays(date).is_empty()
  claim @overlays.has_grown(old @overlays, strays)

  @overlays.record(date, strays)
}

// Settles the strays that are there to stay, and returns the rest.
inline fn Zoning.settle_lasting(edit self, date: Date, strays: [Stray]) -> List<Stray> {
  spec earlier = (old self).contents()

  proved require @is_valid(), earlier.is_before(date), date <= last_date, are_in_order(strays)
  claim @is_valid() and @is_rezoned(old self, date) and @contents().is_before(date + 1)
  claim @contents().agrees_before(earlier, date) and are_in_order(result)
  claim every cell in 0..cell_count {
    @with_strays(result, cell) == (old self).with_strays(strays, cell)
  }

  claim @moves.size <= old @moves.size + strays.size and result.size <= strays.size
  claim @change_count == old @change_count

  proof overlays.strays_stay(@overlays.all, @overlays.strays(), date - 1)
  var left = List<Stray>()
  for at, stray in strays {
    // Settling a stray changes no earlier date, and keeps the moves and the strays in order.
    invariant @is_valid() and @is_rezoned(old self, date)
    invariant every move in @moves { move.date <= date }
    invariant are_in_order(left)
    invariant every kept in left {
      every later in at..strays.size { kept.cell < strays[later].cell }
    }

    invariant every cell in 0..cell_count {
      @with_strays(left, cell) == (old self).with_strays(strays[..at], cell)
    }

    if not (@overlays.has_lasted(stray) and @settle(date, stray)) { left.push(stray) }
  }

  left
}

// Puts a stray in a zone that has its label, and returns false if there's no room for one.
fn Zoning.settle(edit self, date: Date, stray: Stray) -> Bool {
  proved require @is_valid(), 0 < date <= last_date, every move in @moves { move.date <= date }
  proved require label_among(@contents().strays(date - 1), stray.cell) is not none
  claim @is_valid() and @is_rezoned(old self, date) and every move in @moves { move.date <= date }
  claim every cell in 0..cell_count {
    @picture(cell)
      == if result and cell == stray.cell { stray.label } else { (old self).picture(cell) }
  }

  claim @moves.size <= old @moves.size + 1 and @change_count == old @change_count

  @lasting_count += 1
  cell = Cell(stray.cell)
  was = zones.zone_of(@zones, cell)
  if @zone_for(cell, stray.label) is some(zone) {
    zones.assign(edit @zones, Mask.of_cell(cell), zone)
    move = Move { cells: u32(1) << (cell % side), date, y: u16(cell / side), was: u16(was) }
    @moves.push(move)
    prove every other in 0..cell_count { move.covers(other) == (other == cell) }
    prove every day in 0..date {
      every other in 0..cell_count {
        @contents().value(day, other) == (old self).contents().value(day, other)
      }
    } by {
      era.undone_after_push(old @moves, move, 0, day, other)
    }

    // The new move is a stray's, like those before it.
    proof stray_can_move((old self).contents(), @contents(), move, cell)
  } else {
    if @zone_count == max_zones { return false }
    @split(was, Mask.of_cell(cell), stray.label)
  }

  true
}

// It prefers a neighbor's zone, which is likely to be the province that the cell belongs to.
fn Zoning.zone_for(self, cell: Cell, label: Label) -> Zone? {
  proved require @contents().has_valid_zones()
  claim if result is some(zone) { zone < @zone_count and @palette[zone] == label }

  for (right, down) in [(-1, 0), (1, 0), (0, -1), (0, 1)] {
    (x, y) = (cell % side + right, cell / side + down)
    if not (0 <= x < side and 0 <= y < side) { continue }
    zone = zones.zone_of(@zones, y * side + x)
    if @palette[zone] == label { return zone }
  }

  Zone(try @palette[..@zone_count].find(label))
}

// Gives a zone the label that most of its cells now have, and splits off the other large groups.
inline fn Zoning.refit(edit self, zone: Zone, cells: Sheet, unlike: Mask) -> Bool {
  proved require @is_valid(), zone < @zone_count
  claim @is_valid() and @is_rezoned(old self, last_date + 1) and @moves == old @moves
  claim @change_count == old @change_count
  claim terminates

  members = zones.cells_in(@zones, zone)
  var kept = members.without(unlike), left = members.within(unlike)
  while left.first() is some(cell) {
    decreases cell_count - (left.first() else cell_count)
    invariant every member in 0..cell_count {
      if kept.has(member) or left.has(member) {
        zone_at(@zones, member) == zone and kept.has(member) != left.has(member)
      }
    }

    var label = cells.labels[cell]
    var group = left.within(cells.cells_with(label))
    left = left.without(group)
    if group.count() > kept.count() {
      swap(edit group, edit kept)
      swap(edit label, edit @palette[zone])
    }

    if not deserves_zone(group) { continue }
    if @zone_count == max_zones { return false }
    @split(zone, group, label)
  }

  true
}

inline fn Zoning.split(edit self, parent: Zone, cells: Mask, label: Label) {
  spec added = old @zone_count

  proved require @contents().has_valid_zones(),
    @palettes.size == @dates.size * @zone_count,
    parent < @zone_count
  claim @contents().has_valid_zones() and @palettes.size == @dates.size * @zone_count
  claim @zone_count == added + 1 and @palette == (old @palette).with_item_at(added, label)
  claim identical(self, Zoning {
    ..old self,
    zones: @zones,
    zone_count: @zone_count,
    palette: @palette,
    palettes: @palettes,
  })

  claim every cell in 0..cell_count {
    zone_at(@zones, cell) == if cells.has(cell) { added } else { zone_at(old @zones, cell) }
  }

  claim if every cell in 0..cell_count {
    not cells.has(cell) or zone_at(old @zones, cell) == parent
  } {
    @is_rezoned(old self, last_date + 1)
  }

  var widened = List<Label>()
  widened.reserve(@palettes.size + @dates.size)
  for number in 0..@dates.size {
    invariant widened.size == number * (@zone_count + 1)
    invariant is_widened(widened, @palettes, @zone_count, parent, number)

    palette = @palettes.chunk(number, @zone_count)
    widened.extend(palette)
    widened.push(palette[parent])
  }

  zone = Zone(@zone_count)
  (@palettes, @zone_count) = (widened, @zone_count + 1)
  zones.assign(edit @zones, cells, zone)
  @palette[zone] = label
}

fn Zoning.record_palette(edit self, date: Date) {
  claim if (old self).can_record_palette(date) {
    @is_valid()
      and @contents().is_before(date + 1)
      and @contents().agrees_before((old self).contents(), date)
  }

  claim identical(self, Zoning { ..old self, is_hidden: false, dates: @dates, palettes: @palettes })
  claim @is_settled()
  claim if not old @is_hidden and (old self).is_settled() {
    @dates == old @dates and @palettes == old @palettes
  } else {
    @dates == old @dates + [date] and @palettes == old @palettes + @palette[..@zone_count]
  }

  labels = @palette[..@zone_count]
  if not @is_hidden and @palettes.ends_with(labels) { return }
  @is_hidden = false
  @dates.push(date)
  @palettes.extend(labels)
}

pub fn Zoning.contents(self) -> Contents {
  Contents {
    zone_count: @zone_count,
    dates: @dates,
    palettes: @palettes,
    zones: @zones,
    moves: @moves,
    overlays: @overlays.all,
    inks: @overlays.inks,
    specks: @overlays.specks,
  }
}
