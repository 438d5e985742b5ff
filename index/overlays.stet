// The stray cells that don't have their zone's label, as where a border was traced one cell off.
//
// Each is kept as a speck of one word, which has the cell and the number of an ink. The specks that
// a map has in one leaf are an overlay, which lasts until they change.

part proofs/overlays

import ./era { Date, last_date, no_date }
import ./legend { Label }
import ./sheet { Cell, Mask, Sheet, cell_count, side }

// A leaf with more strays than this gets new zones, or a new era.
pub const max_strays = 128
pub const ink_bits = 6
const max_inks = 1 << ink_bits

pub data Stray { cell: u16, label: Label }

// Its specks end at `speck_end`, and begin where those of the one before end.
pub data Overlay { start: Date, end: Date, speck_end: u16 }

pub inline fn cell_of(speck: u16) -> u16 { speck / max_inks }
pub inline fn ink_of(speck: u16) -> Int { speck % max_inks }

pub type Overlays {
  pub readonly all: List<Overlay> = [],
  pub readonly specks: List<u16> = [],
  pub readonly inks: List<Label> = [],

  // How many specks the latest map has, which are the last in the list.
  pub readonly showing: u16 = 0,

  // How many overlays in a row have followed each other with no gap, up to `lasting_streak`.
  streak: u16 = 0,
}

pub fn Overlays.new() -> Overlays {
  claim result.is_valid() and result.all.is_empty() and result.showing == 0

  Overlays {}
}

// A stray that has been in this many overlays in a row is taken to be there to stay.
pub const lasting_streak = 3

// Returns whether the latest map has just these strays, which are in reading order.
pub inline fn Overlays.are_showing(self, strays: [Stray]) -> Bool {
  proved require @is_valid()
  claim result == (strays == @latest())

  if strays.size != @showing { return false }
  for at, speck in @specks.last_items(strays.size) {
    if (Stray { cell: cell_of(speck), label: @inks[ink_of(speck)] }) != strays[at] { return false }
  }

  true
}

// Paints the latest map's strays.
pub inline fn Overlays.paint(self, edit cells: Sheet) {
  proved require @is_valid()
  claim every cell in 0..cell_count {
    cells.labels[cell] == (label_among(@latest(), cell) else (old cells).labels[cell])
  }

  for at, speck in @specks.last_items(@showing) {
    invariant every cell in 0..cell_count {
      cells.labels[cell] == (label_among(@latest()[..at], cell) else (old cells).labels[cell])
    }

    cells.labels[cell_of(speck)] = @inks[ink_of(speck)]
  }
}

// Asks for what `are_showing` and `record` will use.
pub inline fn Overlays.prefetch(self) {
  @all.prefetch(@all.size - 1)
  @specks.prefetch(@specks.size - 1)
  @inks.prefetch(0)
}

// Returns whether an overlay of these strays fits, and adds the inks that it would need.
pub inline fn Overlays.make_room(edit self, strays: [Stray]) -> Bool {
  proved require @is_valid()
  claim @is_valid() and @strays() == (old self).strays()
  claim @all == old @all and @specks == old @specks and @showing == old @showing

  for stray in strays {
    if @inks.has(stray.label) { continue }
    if @inks.size == max_inks { return false }
    @inks.push(stray.label)
  }

  u16.of(@specks.size + strays.size) is not none
}

inline fn Overlays.speck_for(self, stray: Stray) -> u16 {
  proved require @inks.size <= max_inks
  claim ink_of(result) < @inks.size and stray_of(result, @inks) == stray

  ink = @inks.find(stray.label) else panic("make_room added it")
  stray.cell * max_inks + u16(ink)
}

pub inline fn Overlays.has_lasted(self, stray: Stray) -> Bool {
  proved require @is_valid()
  claim if result {
    @is_open() and strays_on(@all, @strays(), last_date).has(stray)
  }

  if @streak < lasting_streak { return false }
  speck = @speck_for(stray)
  for number in reverse @all.size - lasting_streak..@all.size {
    start = @all.get(number - 1)?.speck_end else 0
    if not @specks[start..@all[number].speck_end].has(speck) { return false }
  }

  true
}

// Ends the latest overlay, and starts one for these strays if there are any.
pub inline fn Overlays.record(edit self, date: Date, strays: [Stray]) {
  spec all = old @all
  spec earlier = (old self).strays()

  proved require @is_valid(), are_before(@all, date), date <= last_date, are_in_order(strays)
  claim @is_valid() and are_before(@all, date + 1) and @latest() == strays
  claim every day in 0..date {
    strays_on(@all, @strays(), day) == strays_on(all, earlier, day)
  }

  claim every day in 0..date { has_edge(@all, day) == has_edge(all, day) }
  claim every day in Int(date)..=last_date { strays_on(@all, @strays(), day) == strays }
  claim strays.is_empty() or has_edge(@all, date)
  claim @has_grown(old self, strays)

  if edit @all.last() is some(last) and last.end == no_date { last.end = date }
  @showing = u16(strays.size)
  @streak = if strays.is_empty() { 0 } else { min(@streak + 1, lasting_streak) }
  if strays.is_empty() { return }
  for at, stray in strays {
    invariant @strays() == earlier + strays[..at]
    invariant every speck in @specks { ink_of(speck) < @inks.size }

    @specks.push(@speck_for(stray))
  }

  @all.push(Overlay { start: date, end: no_date, speck_end: u16(@specks.size) })
}

// The latest overlay stays open until the leaf shows again, since a larger square covers it.
pub fn Overlays.hide(edit self) {
  proved require @is_valid()
  claim @is_valid() and @showing == 0 and @all == old @all and @strays() == (old self).strays()

  (@showing, @streak) = (0, 0)
}

// Adds a mask's cells, with their labels in rows that begin every `stride` cells.
pub inline fn collect(cells: Mask, grid: [Label], stride: Size, edit strays: List<Stray>) {
  spec start = old strays.size

  claim strays.starts_with(old strays)
  claim lists(strays[start..], cells, grid, stride, cell_count)

  var rows = cells.used_rows()
  spec var next_row = 0
  while rows != 0 {
    invariant every y in 0..side { has_bit32(rows, y) == (y >= next_row and cells.rows[y] != 0) }
    invariant lists(strays[start..], cells, grid, stride, next_row * side)
    decreases rows

    y = rows.trailing_zeros()
    rows &= rows - 1
    var left = cells.rows[y]
    spec var next = 0
    while left != 0 {
      invariant strays.starts_with(old strays) and 0 <= next <= side
      invariant every x in 0..side {
        has_bit32(left, x) == (x >= next and has_bit32(cells.rows[y], x))
      }

      invariant lists(strays[start..], cells, grid, stride, y * side + next)
      decreases left

      x = left.trailing_zeros()
      left &= left - 1
      strays.push(Stray { cell: u16(y * side + x), label: grid[y * stride + x] })
      spec next = x + 1
    }

    spec next_row = y + 1
  }
}
