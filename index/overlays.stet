// The stray cells that don't have their zone's label, as where a border was traced one cell off.
//
// Each is kept as a speck of one word, which has the cell and the number of an ink. The specks that
// a map has in one leaf are an overlay, which lasts until they change.

import ./block { Mask, side }
import ./era { Date, no_date }
import ./legend { Label }

// A leaf with more strays than this gets new zones, or a new era.
pub const max_strays = 128
const max_inks = 64

pub data Stray { cell: u16, label: Label }

// Its specks end at `speck_end`, and begin where those of the one before end.
pub data Overlay { start: Date, end: Date, speck_end: u16 }

pub inline fn cell_of(speck: u16) -> u16 { speck / max_inks }
pub inline fn ink_of(speck: u16) -> Int { speck % max_inks }

pub type Overlays {
  pub readonly all: List<Overlay> = [],
  pub readonly specks: List<u16> = [],
  pub readonly inks: List<Label> = [],

  // How many specks the latest map has, which are the last in the list.
  pub readonly showing: u16 = 0,

  // How many overlays in a row have followed each other with no gap, up to `lasting_streak`.
  streak: u16 = 0,
}

pub fn Overlays.new() -> Overlays { Overlays {} }

// A stray that has been in this many overlays in a row is taken to be there to stay.
const lasting_streak = 3

// Returns whether the latest map has just these strays, which are in reading order.
pub inline fn Overlays.are_showing(self, strays: [Stray]) -> Bool {
  if strays.size != @showing { return false }
  for at, speck in @specks.last_items(strays.size) {
    if (Stray { cell: cell_of(speck), label: @inks[ink_of(speck)] }) != strays[at] { return false }
  }

  true
}

// Asks for what `are_showing` and `record` will use.
pub inline fn Overlays.prefetch(self) {
  @all.prefetch(@all.size - 1)
  @specks.prefetch(@specks.size - 1)
  @inks.prefetch(0)
}

// Returns whether an overlay of these strays fits, and adds the inks that it would need.
pub inline fn Overlays.make_room(edit self, strays: [Stray]) -> Bool {
  for stray in strays {
    if @inks.has(stray.label) { continue }
    if @inks.size == max_inks { return false }
    @inks.push(stray.label)
  }

  u16.of(@specks.size + strays.size) is not none
}

inline fn Overlays.speck_for(self, stray: Stray) -> u16 {
  ink = @inks.find(stray.label) else panic("make_room added it")
  stray.cell * max_inks + u16(ink)
}

pub inline fn Overlays.has_lasted(self, stray: Stray) -> Bool {
  if @streak < lasting_streak { return false }
  speck = @speck_for(stray)
  for number in reverse @all.size - lasting_streak..@all.size {
    start = @all.get(number - 1)?.speck_end else 0
    if not @specks[start..@all[number].speck_end].has(speck) { return false }
  }

  true
}

// Ends the latest overlay, and starts one for these strays if there are any.
pub inline fn Overlays.record(edit self, date: Date, strays: [Stray]) {
  if edit @all.last() is some(last) and last.end == no_date { last.end = date }
  @showing = u16(strays.size)
  @streak = if strays.is_empty() { 0 } else { min(@streak + 1, lasting_streak) }
  if strays.is_empty() { return }
  for stray in strays { @specks.push(@speck_for(stray)) }
  @all.push(Overlay { start: date, end: no_date, speck_end: u16(@specks.size) })
}

// The latest overlay stays open until the leaf shows again, since a larger square covers it.
pub fn Overlays.hide(edit self) { (@showing, @streak) = (0, 0) }

// Adds a mask's cells, with their labels in rows that begin every `stride` cells.
pub inline fn collect(cells: Mask, grid: [Label], stride: Size, edit strays: List<Stray>) {
  var rows = cells.used_rows()
  while rows != 0 {
    decreases rows

    y = rows.trailing_zeros()
    rows &= rows - 1
    var left = cells.rows[y]
    while left != 0 {
      decreases left

      x = left.trailing_zeros()
      left &= left - 1
      strays.push(Stray { cell: u16(y * side + x), label: grid[y * stride + x] })
    }
  }
}
