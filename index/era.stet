// A stretch of one leaf's history, packed into 16-bit words, and how to read it.
//
// An era keeps a grid of the leaf's cells as they were at its end. The grid has each cell's zone,
// and dated palettes give the zones their labels. In a leaf with too many labels for that, it has
// the labels themselves. An earlier map is drawn by undoing the dated moves that came after it, and
// then painting the specks of the overlay that covers its date, if one does.

import masks
import ./block { Block, Cell, cell_count, paint_row, side }
import ./legend { Label }
import ./overlays { Overlay, cell_of, ink_of }
import ./timeline { Mark, Year }
import ./zones { Palette, max_zones }

// Counts the supplied maps from 0. Each has its own Year, so the count fits.
pub type MapNumber = u32

// Counts maps from an era's first. A leaf that changes after `last_date` starts a new era.
pub type Date = u16
pub const last_date: Date = 65_534

// The end of an overlay that lasts as long as its era.
pub const no_date: Date = 65_535

// Until `date`, the grid had `was` for some cells of row `y`.
pub data Move { cells: u32, date: Date, y: u16, was: u16 }
const move_size = 5
const speckled_size = cell_count / 16

// What an era is packed from. Each list is in order of date.
pub data Contents {
  zone_count: Int = 0,
  dates: [Date] = [],
  palettes: [Label] = [],

  // The grid is one or the other.
  zones: [u16] = [],
  labels: [Label] = [],

  moves: [Move] = [],
  overlays: [Overlay] = [],
  inks: [Label] = [],
  specks: [u16] = [],
}

// Its words begin at `start`, and `pack` shows their order.
pub type Era {
  start: Size,
  pub readonly first_map: MapNumber,
  zone_count: u8,
  ink_count: u8,
  palette_count: u16,
  move_count: u16,
  last_move: Date,
  overlay_count: u16,
  speck_count: u16,
}

// The words in one vector.
const lanes = 32

// Reading goes by whole vectors, so the last era has to be followed by this many words.
pub const padding = 2 * lanes

// The first era has to come after these zeros, which are a padded grid of a single zone.
pub const preamble = [u16(0); lanes + zones.word_count + lanes]
pub const one_zone = lanes

fn Era.of(first_map: MapNumber, contents: Contents, start: Size) -> Era {
  Era {
    start,
    first_map,
    zone_count: u8(contents.zone_count),
    ink_count: u8(contents.inks.size),
    palette_count: u16(contents.dates.size),
    move_count: u16(contents.moves.size),
    last_move: contents.moves.last()?.date else 0,
    overlay_count: u16(contents.overlays.size),
    speck_count: u16(contents.specks.size),
  }
}

pub fn Contents.word_count(self) -> Int {
  era = Era.of(0, self, 0)
  if @overlays.is_empty() { era.overlay_starts() } else { era.specks() + era.speck_count }
}

pub fn Contents.pack(self, first_map: MapNumber, edit words: List<u16>) -> Era {
  era = Era.of(first_map, self, words.size)
  words.extend(@dates)
  for label in @palettes { words.push(u16(label)) }
  if @zone_count > 1 { words.extend(@zones) }
  for label in @labels { words.push(u16(label)) }
  for move in @moves { words.push(move.y) }
  for move in @moves {
    words.extend([move.date, u16(move.cells & 0xffff), u16(move.cells >> 16), move.was])
  }

  if @overlays.is_empty() { return era }
  for overlay in @overlays { words.push(overlay.start) }
  for overlay in @overlays { words.push(overlay.end) }
  for overlay in @overlays { words.push(overlay.speck_end) }
  for label in @inks { words.push(u16(label)) }

  // A bit for each cell says if it's ever a speck, so that most timelines needn't search them.
  var speckled = [u16(0); speckled_size]
  for speck in @specks {
    speckled[cell_of(speck) / 16] |= u16(1) << (cell_of(speck) % 16)
  }

  words.extend(speckled)
  words.extend(@specks)
  era
}

// Returns the era as it is once its words have been copied to after `count` others.
pub fn Era.shifted(self, count: Size) -> Era { Era { ..self, start: @start + count } }

inline fn Era.has_zones(self) -> Bool { @zone_count > 0 }

inline fn Era.grid_size(self) -> Int {
  if @zone_count > 1 { zones.word_count } else if @has_zones() { 0 } else { cell_count }
}

// These return where each part begins.
inline fn Era.palettes(self) -> Int { @start + @palette_count }
inline fn Era.grid(self) -> Int { @palettes() + Int(@palette_count) * @zone_count }
inline fn Era.moves(self) -> Int { @grid() + @grid_size() }
inline fn Era.overlay_starts(self) -> Int { @moves() + Int(@move_count) * move_size }
inline fn Era.overlay_ends(self) -> Int { @overlay_starts() + @overlay_count }
inline fn Era.speck_ends(self) -> Int { @overlay_ends() + @overlay_count }
inline fn Era.inks(self) -> Int { @speck_ends() + @overlay_count }
inline fn Era.speckled(self) -> Int { @inks() + @ink_count }
inline fn Era.specks(self) -> Int { @speckled() + speckled_size }

// The moves' rows come first, by themselves, so that a timeline can search them.
inline fn Era.move(self, words: [u16], number: Int) -> Move {
  rest = words[@moves() + @move_count + number * (move_size - 1)..][..move_size - 1]
  cells = u32(rest[1]) | (u32(rest[2]) << 16)
  Move { y: words[@moves() + number], date: rest[0], cells, was: rest[3] }
}

// Calls `undo` with each move after a date, latest first.
inline fn Era.rewind(self, words: [u16], date: Date, undo: fn(Move)) {
  if @last_move <= date { return }
  for number in reverse 0..Int(@move_count) {
    move = @move(words, number)
    if move.date <= date { break }
    undo(move)
  }
}

inline fn Move.has(self, cell: Cell) -> Bool {
  (Int(@y) == cell / side) & (((@cells >> (cell % side)) & 1) != 0)
}

// Returns the cell's zone on a date, or its label if there are no zones.
inline fn Era.value_at(self, words: [u16], date: Date, cell: Cell) -> u16 {
  if @zone_count == 1 { return 0 }
  grid = words[@grid()..]
  var value = if @has_zones() { u16(zones.zone_of(grid, cell)) } else { grid[cell] }
  @rewind(words, date, move => {
    if move.has(cell) { value = move.was }
  })

  value
}

// Returns the range of the words that has the specks for a date.
inline fn Era.specks_at(self, words: [u16], date: Date) -> (Int, Int) {
  number = count_up_to(words[@overlay_starts()..], @overlay_count, date) - 1
  if number < 0 or words[@overlay_ends() + number] <= date { return (0, 0) }
  start = if number == 0 { 0 } else { words[@speck_ends() + number - 1] }
  (@specks() + start, @specks() + words[@speck_ends() + number])
}

inline fn Era.ink(self, words: [u16], speck: u16) -> Label { Label(words[@inks() + ink_of(speck)]) }

// Counts how many of the first `count` dates, which are in order, are no later than `date`.
inline fn count_up_to(dates: [Date], count: Int, date: Date) -> Int {
  var low = 0, high = count
  while high - low > 4 * lanes {
    middle = (low + high) / 2
    if dates[middle] <= date { low = middle } else { high = middle }
  }

  while low < high {
    some_dates = dates[low..][..lanes]
    later = masks.bitmask_x32(at => some_dates[at] > date)
    if later != 0 { return min(high, low + later.trailing_zeros()) }
    low += lanes
  }

  high
}

pub inline fn Era.prefetch_dates(self, words: [u16]) {
  for line in 0..2 { words.prefetch(@start + line * lanes) }
  for line in 0..3 { words.prefetch(@overlay_starts() + line * lanes) }
}

// A leaf as it was on one map.
pub type Version {
  era: Era,
  date: Date,

  // These are positions in the words.
  palette_start: Size = 0,
  specks_start: Size = 0,
  specks_end: Size = 0,

  // The latest map on which all of the leaf was given labels.
  pub readonly since: MapNumber,
}

pub inline fn Era.version(self, words: [u16], map: MapNumber) -> Version {
  date = Date(min(map - @first_map, last_date))
  if not @has_zones() { return Version { era: self, date, since: @first_map } }
  number = count_up_to(words[@start..], @palette_count, date) - 1
  (specks_start, specks_end) = @specks_at(words, date)
  Version {
    era: self,
    date,
    palette_start: @palettes() + number * @zone_count,
    specks_start,
    specks_end,
    since: @first_map + words[@start + number],
  }
}

// Asks for what `draw` reads.
pub inline fn Version.prefetch(self, words: [u16]) {
  words.prefetch(@palette_start)
  if @era.last_move > @date { words.prefetch(@era.overlay_starts() - lanes) }
  for line in 0..=zones.word_count / lanes { words.prefetch(@zones() + line * lanes) }
  if @specks_end > 0 {
    words.prefetch(@specks_start)
    words.prefetch(@era.inks())
  }
}

// Returns true only if two versions of one leaf have the same cells.
pub inline fn Version.is_same_as(self, other: Version) -> Bool {
  @era.start == other.era.start
    and (@palette_start, @specks_end) == (other.palette_start, other.specks_end)
    and (@era.last_move <= min(@date, other.date) or @date == other.date)
}

inline fn Version.label_of(self, words: [u16], value: u16) -> Label {
  Label(if @era.has_zones() { words[@palette_start + value] } else { value })
}

pub inline fn Version.has_zones(self) -> Bool { @era.has_zones() }

// Past the era's own zones, it has whatever words follow.
pub inline fn Version.palette(self, words: [u16]) -> Palette {
  labels = words[@palette_start..][..max_zones]
  var palette = [Label(0); max_zones]
  for zone in 0..max_zones { palette[zone] = Label(labels[zone]) }
  palette
}

// Returns where the leaf's zones are in the words.
pub inline fn Version.zones(self) -> Size {
  if @era.zone_count > 1 { @era.grid() } else { one_zone }
}

// Calls `paint` with the cells that the zones and the palette get wrong. A later call overrides.
pub inline fn Version.each_stray(self, words: [u16], paint: fn(Cell, Label)) {
  require @has_zones()

  // With zones, a move has just one cell.
  @era.rewind(words, @date, move => {
    paint(move.y * side + move.cells.trailing_zeros(), @label_of(words, move.was))
  })

  inks = words[@era.inks()..]
  for speck in words[@specks_start..@specks_end] {
    paint(cell_of(speck), Label(inks[ink_of(speck)]))
  }
}

pub inline fn Version.draw(self, words: [u16], edit cells: Block) {
  if @has_zones() {
    zones.draw(words[@zones()..][..zones.word_count], @palette(words), edit cells)
    return @each_stray(words, (cell, label) => { cells.labels[cell] = label })
  }

  labels = words[@era.grid()..][..cell_count]
  for cell in 0..cell_count { cells.labels[cell] = Label(labels[cell]) }
  @era.rewind(words, @date, move => {
    paint_row(edit cells.labels.chunk(move.y, side), move.cells, Label(move.was))
  })
}

pub fn Version.label_at(self, words: [u16], cell: Cell) -> Label {
  for speck in words[@specks_start..@specks_end] {
    if cell_of(speck) == cell { return @era.ink(words, speck) }
  }

  @label_of(words, @era.value_at(words, @date, cell))
}

// Adds the cell's label on the era's first map, and on each later one that may have changed it.
pub inline fn Era.follow(
  self,
  words: [u16],
  all_years: [Year],
  cell: Cell,
  edit marks: List<Mark>,
) {
  years = all_years[@first_map..]
  if not @has_zones() { return @follow_moves(words, years, cell, edit marks) }

  for line in 0..5 { words.prefetch(@start + line * lanes) }
  dates = words[@start..][..@palette_count]
  var zone = @value_at(words, last_date, cell), next = 0

  // A cell that was never a speck has never moved either.
  if @overlay_count > 0 and ((words[@speckled() + cell / 16] >> (cell % 16)) & 1) != 0 {
    for at in @moves()..@specks() + min(@speck_count, 1024) by lanes { words.prefetch(at) }
    zone = @value_at(words, 0, cell)
    @each_speck_of(words, cell, (start, end, label) => {
      while next < dates.size and dates[next] < start {
        marks.push(Mark { year: years[dates[next]], label: @label_in(words, next, zone) })
        next += 1
      }

      // If the overlay before this one had the cell too, it never went back to its zone's label.
      if marks.last()?.year == years[start] { _ = marks.pop() }
      marks.push(Mark { year: years[start], label })
      while next < dates.size and dates[next] <= end { next += 1 }
      if end != no_date {
        // A cell only moves to another zone when a speck of it ends.
        zone = @value_at(words, end, cell)
        marks.push(Mark { year: years[end], label: @label_in(words, next - 1, zone) })
      }
    })
  }

  for number in next..dates.size {
    marks.push(Mark { year: years[dates[number]], label: @label_in(words, number, zone) })
  }
}

inline fn Era.label_in(self, words: [u16], palette: Int, zone: u16) -> Label {
  Label(words[@palettes() + palette * @zone_count + zone])
}

// Calls `visit` with the start, the end and the label of each of a cell's specks, in order.
inline fn Era.each_speck_of(self, words: [u16], cell: Cell, visit: fn(Date, Date, Label)) {
  specks = words[@specks()..]
  each_match(
    specks,
    @speck_count,
    speck => cell_of(speck) == u16(cell),
    number => {
      overlay = count_up_to(words[@speck_ends()..], @overlay_count, u16(number))
      (start, end) = (words[@overlay_starts() + overlay], words[@overlay_ends() + overlay])
      visit(start, end, @ink(words, specks[number]))
    },
  )
}

simd fn Era.follow_moves(self, words: [u16], years: [Year], cell: Cell, edit marks: List<Mark>) {
  var year = years[0]
  each_match(
    words[@moves()..],
    @move_count,
    y => y == u16(cell / side),
    number => {
      move = @move(words, number)
      if move.has(cell) {
        marks.push(Mark { year, label: Label(move.was) })
        year = years[move.date]
      }
    },
  )

  marks.push(Mark { year, label: Label(words[@grid() + cell]) })
}

// Calls `visit` with the position of each of the first `count` words that passes a test.
inline fn each_match(words: [u16], count: Int, passes: fn(u16) -> Bool, visit: fn(Int)) {
  for first in 0..count by padding {
    batch = words[first..][..padding]
    var found = masks.bitmask_x64(at => passes(batch[at]))
    while found != 0 {
      decreases found

      number = first + found.trailing_zeros()
      if number >= count { return }
      visit(number)
      found &= found - 1
    }
  }
}
