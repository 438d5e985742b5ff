// A stretch of one leaf's history, packed into 16-bit words.
//
// An era keeps a grid of the leaf's cells as they were at its end. The grid has each cell's zone,
// and dated palettes give the zones their labels. In a leaf with too many labels for that, it has
// the labels themselves, and its palettes are empty. An earlier map is drawn by undoing the dated
// moves that came after it, and then painting the specks of the overlay that covers its date, if
// one does. A leaf that shows again after a larger square hid it always gets a palette for that
// date.

part following, version, proofs/contents, proofs/layout, proofs/following

import masks
import ./legend { Label }
import ./overlays {
  Overlay, Stray, cell_of, first_speck, has_edge, ink_bits, ink_of, label_among, strays_on,
}
import ./sheet { Canvas, Cell, Sheet, cell_count, grid_label, paint_row, side }
import ./timeline { Mark, Year, is_rising }
import ./zones { Palette, max_zones, zone_at }

// Counts the supplied maps from 0. Each has its own Year, so the count fits.
pub type MapNumber = u32

// Counts maps from an era's first. A leaf that changes after `last_date` starts a new era.
pub type Date = u16
pub const last_date: Date = 65_534

// The end of an overlay that lasts as long as its era.
pub const no_date: Date = 65_535

// Until `date`, the grid had `was` for some cells of row `y`.
pub data Move { cells: u32, date: Date, y: u16, was: u16 }
const move_size = 5
const speckled_size = cell_count / 16

// What an era is packed from. Each list is in order of date.
pub data Contents {
  zone_count: Int = 0,
  dates: [Date] = [],
  palettes: [Label] = [],

  // The grid is one or the other.
  zones: [u16] = [],
  labels: [Label] = [],

  moves: [Move] = [],
  overlays: [Overlay] = [],
  inks: [Label] = [],
  specks: [u16] = [],
}

// Its words begin at `start`, and `pack` shows their order.
pub type Era {
  start: Size,
  pub readonly first_map: MapNumber,
  zone_count: u8,
  ink_count: u8,
  palette_count: u16,
  move_count: u16,
  last_move: Date,
  overlay_count: u16,
  speck_count: u16,

  // What it was packed from.
  pub readonly source: ProofOnly<Contents>,
}

// The words in one vector.
const lanes = 32

// Reading goes by whole vectors, so the last era has to be followed by this many words.
pub const padding = 2 * lanes

// The first era has to come after these zeros, which are a padded grid of a single zone.
pub const preamble = [u16(0); lanes + zones.word_count + lanes]

// Where that grid begins in the words.
pub const one_zone_at = lanes

fn Era.of(first_map: MapNumber, contents: Contents, start: Size) -> Era {
  Era {
    start,
    first_map,
    zone_count: u8(contents.zone_count),
    ink_count: u8(contents.inks.size),
    palette_count: u16(contents.dates.size),
    move_count: u16(contents.moves.size),
    last_move: contents.moves.last()?.date else 0,
    overlay_count: u16(contents.overlays.size),
    speck_count: u16(contents.specks.size),
    source: proof_only(contents),
  }
}

pub fn Contents.word_count(self) -> Int {
  era = Era.of(0, self, 0)
  if @overlays.is_empty() { era.overlay_starts() } else { era.specks() + era.speck_count }
}

// An Era itself takes as much room as this many words.
pub const header_words = 12

// The room that the era takes once it's packed, in words.
pub spec fn Contents.room(self) -> Int {
  grid = @labels.size + if @zone_count > 1 { @zones.size } else { 0 }
  strays = 3 * @overlays.size + @inks.size + speckled_size + @specks.size
  header_words
    + @dates.size
    + @palettes.size
    + grid
    + move_size * @moves.size
    + if @overlays.is_empty() { 0 } else { strays }
}

pub fn Contents.pack(self, first_map: MapNumber, edit words: List<u16>) -> Era {
  proved require @is_valid()
  claim header_words + words.size - old words.size == @room()
  claim result.first_map == first_map and result.source == self and result.is_in(words)
  claim words.starts_with(old words)
  claim old words.size < preamble.size or result.has_room(words, 0)

  era = Era.of(first_map, self, words.size)
  words.extend(@dates)
  push_labels(@palettes, edit words)
  if @zone_count > 1 { words.extend(@zones) }
  push_labels(@labels, edit words)
  push_moves(@moves, edit words)
  if @overlays.is_empty() { return era }
  push_overlays(@overlays, edit words)
  push_labels(@inks, edit words)
  words.extend(speckled_cells(@specks))
  words.extend(@specks)
  era
}

inline fn push_labels(labels: [Label], edit words: List<u16>) {
  claim words.starts_with(old words) and words.size == old words.size + labels.size
  claim has_labels(words, old words.size, labels)

  for label in labels { words.push(u16(label)) }
}

inline fn push_moves(moves: [Move], edit words: List<u16>) {
  claim words.starts_with(old words) and words.size == old words.size + moves.size * move_size
  claim has_moves(words, old words.size, moves)

  for move in moves { words.push(move.y) }
  for move in moves {
    words.extend([move.date, u16(move.cells & 0xffff), u16(move.cells >> 16), move.was])
  }
}

inline fn push_overlays(all: [Overlay], edit words: List<u16>) {
  claim words.starts_with(old words) and words.size == old words.size + all.size * 3
  claim has_overlays(words, old words.size, all)

  for overlay in all { words.push(overlay.start) }
  for overlay in all { words.push(overlay.end) }
  for overlay in all { words.push(overlay.speck_end) }
}

// A bit for each cell says if it's ever a speck, so that most timelines needn't search them.
inline fn speckled_cells(specks: [u16]) -> [u16; speckled_size] {
  claim has_speckled(result, 0, specks)

  var speckled = [u16(0); speckled_size]
  for speck in specks {
    speckled[cell_of(speck) / 16] |= u16(1) << (cell_of(speck) % 16)
  }

  speckled
}

// Returns the era as it is once its words have been copied to after `count` others.
pub fn Era.shifted(self, count: Size) -> Era { Era { ..self, start: @start + count } }

inline fn Era.has_zones(self) -> Bool { @zone_count > 0 }

inline fn Era.grid_size(self) -> Int {
  if @zone_count > 1 { zones.word_count } else if @has_zones() { 0 } else { cell_count }
}

// These return where each part begins.
inline fn Era.palettes(self) -> Int { @start + @palette_count }
inline fn Era.grid(self) -> Int { @palettes() + Int(@palette_count) * @zone_count }
inline fn Era.moves(self) -> Int { @grid() + @grid_size() }
inline fn Era.overlay_starts(self) -> Int { @moves() + Int(@move_count) * move_size }
inline fn Era.overlay_ends(self) -> Int { @overlay_starts() + @overlay_count }
inline fn Era.speck_ends(self) -> Int { @overlay_ends() + @overlay_count }
inline fn Era.inks(self) -> Int { @speck_ends() + @overlay_count }
inline fn Era.speckled(self) -> Int { @inks() + @ink_count }
inline fn Era.specks(self) -> Int { @speckled() + speckled_size }

// The moves' rows come first, by themselves, so that a timeline can search them.
inline fn Era.move(self, words: [u16], number: Int) -> Move {
  proved require @is_in(words), 0 <= number < @move_count
  claim result == @source.moves[number]

  rest = words[@moves() + @move_count + number * (move_size - 1)..][..move_size - 1]
  cells = u32(rest[1]) | (u32(rest[2]) << 16)
  Move { y: words[@moves() + number], date: rest[0], cells, was: rest[3] }
}

// Calls `undo` with each move after a date, and its number, latest first.
inline fn Era.rewind(self, words: [u16], date: Date, undo: fn(Int, Move)) {
  if @last_move <= date { return }
  for number in reverse 0..Int(@move_count) {
    move = @move(words, number)
    if move.date <= date { break }
    undo(number, move)
  }
}

inline fn Move.has(self, cell: Cell) -> Bool {
  claim result == @covers(cell)

  (Int(@y) == cell / side) & (((@cells >> (cell % side)) & 1) != 0)
}

// Returns the cell's zone on a date, or its label if there are no zones.
inline fn Era.value_at(self, words: [u16], date: Date, cell: Cell) -> u16 {
  proved require @is_in(words)
  claim result == @source.value(date, cell)

  if @zone_count == 1 { return 0 }
  grid = words[@grid()..]
  var value = if @has_zones() { u16(zones.zone_of(grid, cell)) } else { grid[cell] }
  proof earlier_moves_are_done(@source.moves, date)
  @rewind(words, date, (number, move) => {
    invariant value == (undone(@source.moves, number + 1, date, cell) else @source.last_value(cell))

    if move.has(cell) { value = move.was }
  })

  value
}

// Returns the range of the words that has the specks for a date.
inline fn Era.specks_at(self, words: [u16], date: Date) -> (Int, Int) {
  proved require @can_be_read(words), date <= last_date
  claim @has_strays(words, result.0, result.1, date)

  number = count_up_to(words[@overlay_starts()..], @overlay_count, date) - 1
  if number < 0 or words[@overlay_ends() + number] <= date {
    proof overlays.strays_on_gap(@source.overlays, @source.all_strays(), date)
    return (0, 0)
  }

  start = if number == 0 { 0 } else { words[@speck_ends() + number - 1] }
  (@specks() + start, @specks() + words[@speck_ends() + number])
}

inline fn Era.ink(self, words: [u16], speck: u16) -> Label { Label(words[@inks() + ink_of(speck)]) }

// Counts how many of the first `count` dates, which are in order, are no later than `date`.
inline fn count_up_to(dates: [Date], count: Int, date: Date) -> Int {
  proved require 0 <= count <= dates.size - lanes, are_rising(dates[..count])
  claim 0 <= result <= count and every at in 0..count { (at < result) == (dates[at] <= date) }

  var low = 0, high = count
  while high - low > 4 * lanes {
    invariant 0 <= low <= high <= count
    invariant (every at in 0..low { dates[at] <= date })
      and every at in high..count { dates[at] > date }

    middle = (low + high) / 2
    if dates[middle] <= date { low = middle } else { high = middle }
  }

  while low < high {
    invariant low >= 0 and every at in 0..min(low, high) { dates[at] <= date }

    some_dates = dates[low..][..lanes]
    later = masks.bitmask_x32(at => some_dates[at] > date)
    if later != 0 { return min(high, low + later.trailing_zeros()) }
    low += lanes
  }

  high
}

pub inline fn Era.prefetch_dates(self, words: [u16]) {
  for line in 0..2 { words.prefetch(@start + line * lanes) }
  for line in 0..3 { words.prefetch(@overlay_starts() + line * lanes) }
}
