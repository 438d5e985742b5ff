// One leaf's history while maps are still being added: the eras that have ended, and an open one.

part proofs/leaf, proofs/room

import ./era { Contents, Date, Day, Era, MapNumber, last_date }
import ./legend { Label }
import ./mosaic { Mosaic }
import ./overlays { Stray, are_in_order, label_among }
import ./sheet { Cell, Sheet, cell_count }
import ./zones { Palette, max_zones, zone_at }
import ./zoning { Zoning }

// A blank leaf has never had an era, and shows the label of a larger square.
type Open = blank(Label) | zoning(Box<Zoning>) | mosaic(Box<Mosaic>)

pub type Leaf {
  open: Open,
  first_map: MapNumber = 0,
  ended: List<Era> = [],
  words: List<u16> = [],
  allowance: ProofOnly<Allowance> = proof_only(Allowance {}),
}
  // Whatever its history, a leaf takes no more room than its changes allow.
  claim @room() <= @allowance.words
  claim @can_afford(0)

pub fn Leaf.new(label: Label) -> Leaf {
  claim result.is_valid() and result.chapters().is_empty() and result.is_hidden()
  claim every cell in 0..cell_count { result.latest(cell) == label }

  Leaf { open: :blank(label) }
}

// Returns whether the latest map had these cells.
pub inline fn Leaf.shows(self, cells: Sheet) -> Bool {
  proved require @is_valid()
  claim if result { @has_cells(cells.labels) }

  match @open {
    :blank(label) => cells.sole_label() == label
    :zoning(open) => open.shows(cells)
    :mosaic(open) if open.cover is some(label) => cells.sole_label() == label
    :mosaic(open) => cells.cells_unlike(open.latest).used_rows() == 0
  }
}

pub inline fn Leaf.shows_mosaic(self) -> Bool { @open is :mosaic(open) and open.cover is none }

// The latest map, apart from its strays. It means nothing for a mosaic that shows.
pub data Picture { palette: Palette, zones: [u16] }

pub inline fn Leaf.picture(self) -> Picture {
  claim result.zones.size == zones.word_count
  claim if not @shows_mosaic() {
    every cell in 0..cell_count { result.label(cell) == @ground(cell) }
  }

  match @open {
    :zoning(open) => Picture { palette: open.palette, zones: open.zones }
    :blank(label) => Picture { palette: [label; max_zones], zones: zones.one_zone }
    :mosaic(open) => Picture { palette: [open.cover else 0; max_zones], zones: zones.one_zone }
  }
}

// Returns whether the latest map differed from the picture in just these cells.
pub inline fn Leaf.shows_strays(self, strays: [Stray]) -> Bool {
  proved require @is_valid()
  claim if result and not @shows_mosaic() {
    every cell in 0..cell_count { @latest(cell) == @with_strays(strays, cell) }
  }

  if @open is :zoning(open) { open.overlays.are_showing(strays) } else { strays.is_empty() }
}

pub inline fn Leaf.prefetch_strays(self) {
  if @open is :zoning(open) { open.overlays.prefetch() }
}

// A shortcut for `update`, given how a map differs from the picture. Returns false if it can't be
// taken, and the cells are needed after all.
pub inline fn Leaf.update_strays(edit self, map: MapNumber, strays: [Stray]) -> Bool {
  proved require @is_valid(), are_before(@chapters(), map), are_in_order(strays)
  claim @is_valid() and @is_hidden() == (not result and (old self).is_hidden())
  claim if result {
    @has_recorded(old self, map)
  } else {
    are_before(@chapters(), map) and agree_before(@chapters(), (old self).chapters(), map)
  }

  claim if result {
    every cell in 0..cell_count { @latest(cell) == (old self).with_strays(strays, cell) }
  }

  date = @date_of(map) else return false
  is_taken = edit @open is :zoning(open) and open.can_spare(strays) and open.record(date, strays)
  @allowance =
    proof_only(if is_taken { (old self).allowance_after(map, @open.cells()) } else { @allowance })
  proof if @open is :zoning(open) { zoning.room_is_within(open) }
  proof era_goes_on(self, old self, map)
  is_taken
}

pub fn Leaf.update(edit self, map: MapNumber, cells: Sheet) {
  proved require @is_valid(), are_before(@chapters(), map)
  claim @is_valid() and @has_recorded(old self, map) and @has_cells(cells.labels)

  @allowance = proof_only(@allowance_after(map, cells.labels))
  if not @continue_era(map, cells) { @start_era(map, cells) }
}

// Returns false if the open era can't take the map.
inline fn Leaf.continue_era(edit self, map: MapNumber, cells: Sheet) -> Bool {
  proved require @is_valid(), are_before(@chapters(), map)
  proved require @can_afford(@change_words(cells.labels) + 20)
  proved require map - @first_map <= last_date or @can_afford_era()
  claim @can_end() and agree_before(@chapters(), (old self).chapters(), map)
  claim if result {
    @is_valid() and @has_recorded(old self, map) and @has_cells(cells.labels)
  } else {
    are_before(@chapters(), map) and @can_afford_era()
  }

  date = @date_of(map) else return false
  is_taken = match edit @open {
    :blank(_) => false
    :zoning(open) => open.update(date, cells)
    :mosaic(open) => open.update(date, cells)
  }

  proof if @open is :zoning(open) { zoning.room_is_within(open) }
  proof if old @open is :mosaic(was) {
    sheet.no_detour_is_shorter(was.latest.labels, (old @open).cells(), cells.labels, cell_count)
  }

  proof era_goes_on(self, old self, map)
  is_taken
}

inline fn Leaf.start_era(edit self, map: MapNumber, cells: Sheet) {
  proved require @can_end(), are_before(@chapters(), map)
  proved require @can_afford_era()
  claim @is_valid()
    and @has_recorded(old self, map)
    and @has_cells(cells.labels)
    and day_on(@chapters(), map).is_fresh

  if @open.contents() is some(contents) { @ended.push(contents.pack(@first_map, edit @words)) }
  prove every earlier in old @ended { earlier.is_in(@words) } by {
    era.growth_keeps_era(earlier, old @words, @words)
  }

  // Zones that didn't pay their way are followed by a mosaic, which always does.
  is_unpaid = @open is :zoning(open) and not open.has_paid()
  @first_map = map
  @open = match if is_unpaid { none } else { Zoning.of(cells) } {
    some(zoning) => :zoning(Box.of(zoning))
    none => :mosaic(Box.of(Mosaic.new(cells)))
  }

  proof if @open is :zoning(open) { zoning.room_is_within(open) }
  proof era_starts(self, old self, map)
}

fn Leaf.date_of(self, map: MapNumber) -> Date? {
  if map - @first_map <= last_date { Date(map - @first_map) } else { none }
}

// Notes that a larger square has been given one label. That square's entry says so for the leaf.
pub fn Leaf.hide(edit self, label: Label) {
  proved require @is_valid()
  claim @is_valid() and @is_hidden() and @chapters() == (old self).chapters()
  claim every cell in 0..cell_count { @latest(cell) == label }

  @allowance = proof_only(@allowance_under(label))

  // The cells that change now pay for the moves that a mosaic may need when it shows again.
  proof if @open is :mosaic(open) {
    sheet.no_detour_is_shorter(open.latest.labels, @open.cells(), [label; cell_count], cell_count)
  }

  // The era stays open. The same borders often come back, and a new era for a few cells that come
  // and go would store the whole leaf each time.
  if edit @open is :zoning(open) { return open.hide(label) }
  if edit @open is :mosaic(open) { return open.hide(label) }
  @open = :blank(label)
}

// Counts the words that `pack` would add.
pub fn Leaf.word_count(self) -> Int {
  @words.size + (@open.contents().map(contents => contents.word_count()) else 0)
}

// Adds all of the leaf's eras to a tree's lists.
pub fn Leaf.pack(self, edit eras: List<Era>, edit words: List<u16>) {
  spec start = old eras.size

  proved require @is_valid()
  claim (old eras).is_prefix_of(eras) and words.starts_with(old words)
  claim tell(eras[start..], words, @chapters())
  claim era.header_words * (eras.size - start) + words.size - old words.size == @room()
  claim old words.size < era.preamble.size
    or every added in eras[start..] { added.has_room(words, 0) }

  for ended in @ended { eras.push(ended.shifted(words.size)) }
  words.extend(@words)
  if @open.contents() is some(contents) { eras.push(contents.pack(@first_map, edit words)) }
  prove every at in 0..@ended.size { eras[start + at].is_in(words) } by {
    era.copy_keeps_era(@ended[at], @words, old words.size, words)
  }
}

fn Open.contents(self) -> Contents? {
  match self {
    :blank(_) => none
    :zoning(open) => open.contents()
    :mosaic(open) => open.contents()
  }
}
