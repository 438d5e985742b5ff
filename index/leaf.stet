// One leaf's history while maps are still being added: the eras that have ended, and an open one.

import ./block { Block }
import ./era { Contents, Date, Era, MapNumber, last_date }
import ./legend { Label }
import ./mosaic { Mosaic }
import ./overlays { Stray }
import ./zones { Palette, max_zones }
import ./zoning { Zoning }

// A blank leaf has never had an era, and shows the label of a larger square.
type Open = blank(Label) | zoning(Box<Zoning>) | mosaic(Box<Mosaic>)

pub type Leaf { open: Open, first_map: MapNumber = 0, ended: List<Era> = [], words: List<u16> = [] }

pub fn Leaf.new(label: Label) -> Leaf { Leaf { open: :blank(label) } }

// Returns whether the latest map had these cells.
pub inline fn Leaf.shows(self, cells: Block) -> Bool {
  match @open {
    :blank(label) => cells.sole_label() == label
    :zoning(open) => open.shows(cells)
    :mosaic(open) if open.cover is some(label) => cells.sole_label() == label
    :mosaic(open) => cells.cells_unlike(open.latest).used_rows() == 0
  }
}

pub inline fn Leaf.shows_mosaic(self) -> Bool { @open is :mosaic(open) and open.cover is none }

// The latest map, apart from its strays. It means nothing for a mosaic that shows.
pub data Picture { palette: Palette, zones: [u16] }

pub inline fn Leaf.picture(self) -> Picture {
  match @open {
    :zoning(open) => Picture { palette: open.palette, zones: open.zones }
    :blank(label) => Picture { palette: [label; max_zones], zones: zones.one_zone }
    :mosaic(open) => Picture { palette: [open.cover else 0; max_zones], zones: zones.one_zone }
  }
}

// Returns whether the latest map differed from the picture in just these cells.
pub inline fn Leaf.shows_strays(self, strays: [Stray]) -> Bool {
  if @open is :zoning(open) { open.overlays.are_showing(strays) } else { strays.is_empty() }
}

pub inline fn Leaf.prefetch_strays(self) {
  if @open is :zoning(open) { open.overlays.prefetch() }
}

// A shortcut for `update`, given how a map differs from the picture. Returns false if it can't be
// taken, and the cells are needed after all.
pub inline fn Leaf.update_strays(edit self, map: MapNumber, strays: [Stray]) -> Bool {
  date = @date_of(map) else return false
  edit @open is :zoning(open) and open.record(date, strays)
}

pub fn Leaf.update(edit self, map: MapNumber, cells: Block) {
  if @date_of(map) is some(date) {
    if edit @open is :zoning(open) and open.update(date, cells) { return }
    if edit @open is :mosaic(open) and open.update(date, cells) { return }
  }

  @end_era()
  @first_map = map
  @open = match Zoning.of(cells) {
    some(zoning) => :zoning(Box.of(zoning))
    none => :mosaic(Box.of(Mosaic.new(cells)))
  }
}

fn Leaf.date_of(self, map: MapNumber) -> Date? {
  if map - @first_map <= last_date { Date(map - @first_map) } else { none }
}

// Notes that a larger square has been given one label. That square's entry says so for the leaf.
pub fn Leaf.hide(edit self, label: Label) {
  // The era stays open. The same borders often come back, and a new era for a few cells that come
  // and go would store the whole leaf each time.
  if edit @open is :zoning(open) { return open.hide(label) }
  if edit @open is :mosaic(open) { return open.hide(label) }
  @open = :blank(label)
}

fn Leaf.end_era(edit self) {
  contents = @open.contents() else return
  @ended.push(contents.pack(@first_map, edit @words))
}

// Counts the words that `pack` would add.
pub fn Leaf.word_count(self) -> Int {
  @words.size + (@open.contents().map(contents => contents.word_count()) else 0)
}

// Adds all of the leaf's eras to a tree's lists.
pub fn Leaf.pack(self, edit eras: List<Era>, edit words: List<u16>) {
  for ended in @ended { eras.push(ended.shifted(words.size)) }
  words.extend(@words)
  if @open.contents() is some(contents) { eras.push(contents.pack(@first_map, edit words)) }
}

fn Open.contents(self) -> Contents? {
  match self {
    :blank(_) => none
    :zoning(open) => open.contents()
    :mosaic(open) => open.contents()
  }
}
