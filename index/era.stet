// A stretch of one leaf's history, packed into 16-bit words, and how to read it.
//
// An era keeps the leaf's cells as they were at its end, and a dated move for the cells of a row
// that changed together. An earlier map is drawn by undoing the moves that came after it.

import ./block { Cell, cell_count, paint_row, side }
import ./legend { Label }

// Counts the supplied maps from 0. Each has its own Year, so the count fits.
pub type MapNumber = u32

// Counts maps from an era's first. A leaf that changes after `last_date` starts a new era.
pub type Date = u16
pub const last_date: Date = 65_534

// Some cells of row `y` had the label `was` until `date`.
pub data Move { cells: u32, date: Date, y: u16, was: u16 }
const move_size = 5

// Says that a cell had this label on that map.
pub data Sighting { map: MapNumber, label: Label }

// Its words begin at `start`, and are the cells and then the moves.
pub type Era { start: Size, pub readonly first_map: MapNumber, move_count: u16 }

pub fn pack(first_map: MapNumber, cells: [Label], moves: [Move], edit words: List<u16>) -> Era {
  era = Era { start: words.size, first_map, move_count: u16(moves.size) }
  for label in cells { words.push(u16(label)) }
  for move in moves {
    words.extend([move.date, move.y, u16(move.cells & 0xffff), u16(move.cells >> 16), move.was])
  }

  era
}

// Returns the era as it is once its words have been copied to after `count` others.
pub fn Era.shifted(self, count: Size) -> Era { Era { ..self, start: @start + count } }

inline fn Era.move(self, words: [u16], number: Int) -> Move {
  part = words[@start + cell_count + number * move_size..][..move_size]
  Move { date: part[0], y: part[1], cells: u32(part[2]) | (u32(part[3]) << 16), was: part[4] }
}

inline fn Era.date_of(self, map: MapNumber) -> Date { Date(min(map - @first_map, last_date)) }

// Draws the leaf as it was on a map, into rows that begin every `stride` cells.
pub inline fn Era.draw(self, words: [u16], map: MapNumber, edit out: [Label], stride: Size) {
  cells = words[@start..][..cell_count]
  for y in 0..side {
    edit row = out[y * stride..][..side]
    for x in 0..side { row[x] = Label(cells[y * side + x]) }
  }

  date = @date_of(map)
  for number in reverse 0..Int(@move_count) {
    move = @move(words, number)
    if move.date <= date { break }
    paint_row(edit out[move.y * stride..][..side], move.cells, Label(move.was))
  }
}

pub fn Era.label_at(self, words: [u16], map: MapNumber, cell: Cell) -> Label {
  var label = words[@start + cell]
  date = @date_of(map)
  for number in reverse 0..Int(@move_count) {
    move = @move(words, number)
    if move.date <= date { break }
    if move.has(cell) { label = move.was }
  }

  Label(label)
}

// Adds the cell's label on the era's first map, and on each later one that changed it.
pub fn Era.follow(self, words: [u16], cell: Cell, edit sightings: List<Sighting>) {
  var map = @first_map
  for number in 0..Int(@move_count) {
    move = @move(words, number)
    if not move.has(cell) { continue }
    sightings.push(Sighting { map, label: Label(move.was) })
    map = @first_map + move.date
  }

  sightings.push(Sighting { map, label: Label(words[@start + cell]) })
}

inline fn Move.has(self, cell: Cell) -> Bool {
  (Int(@y) == cell / side) & (((@cells >> (cell % side)) & 1) != 0)
}
