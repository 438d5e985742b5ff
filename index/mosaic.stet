// An era that's still being written, and that keeps a label for each cell.

part proofs/mosaic

import masks
import ./era { Contents, Date, Move, last_date, undone }
import ./legend { Label }
import ./sheet { Mask, Sheet, cell_count, side, unlike_count }

// The moves then take a little more room than the cells, so a new era at most doubles the cost.
const max_moves = 256

pub type Mosaic {
  // The cells as they were last recorded.
  pub readonly latest: Sheet,

  // The label of a larger square, if one has hidden the leaf since then.
  pub readonly cover: Label? = none,

  // The era's first date, and each one on which the leaf showed again.
  dates: List<Date> = [0],
  moves: List<Move> = [],
}

pub fn Mosaic.new(cells: Sheet) -> Mosaic {
  claim result.contents().is_valid() and result.contents().is_before(1)
  claim result.latest == cells and result.cover is none
  claim result.contents().dates.size == 1 and result.contents().moves.is_empty()

  Mosaic { latest: cells }
}

pub fn Mosaic.hide(edit self, label: Label) {
  claim @contents() == (old self).contents() and @latest == old @latest and @cover == label

  @cover = label
}

// Records a later map's cells. Returns false, and records nothing, if a new era would be better.
pub simd fn Mosaic.update(edit self, date: Date, cells: Sheet) -> Bool {
  spec earlier = (old self).contents()

  proved require earlier.is_valid(), earlier.is_before(date), date <= last_date
  claim terminates
  claim if not result { identical(self, old self) }
  claim if result { @latest == cells and @cover is none }
  claim @contents().is_valid() and @contents().is_before(date + 1)
  claim @contents().agrees_before(earlier, date)
  claim if result and old @cover is not none { @contents().day(date).is_fresh }
  claim @contents().dates.starts_with(earlier.dates)
  claim @dates.size <= earlier.dates.size + 1

  // Each move stands for at least one changed cell, and so does each that didn't fit.
  claim (if result { @moves.size } else { max_moves + 1 })
    <= earlier.moves.size + unlike_count(old @latest.labels, cells.labels, cell_count)

  (changed, earlier_count) = (cells.cells_unlike(@latest), @moves.size)
  for y in 0..side {
    invariant has_moves(@moves, earlier.moves, @latest, date, changed, y, u32.max_value())
    invariant @moves.size <= earlier_count + unlike_count(@latest.labels, cells.labels, y * side)

    var left = changed.rows[y]
    while left != 0 {
      invariant has_moves(@moves, earlier.moves, @latest, date, changed, y, left)
        and (left & ~changed.rows[y]) == 0
      invariant @moves.size
        <= earlier_count
          + unlike_count(@latest.labels, cells.labels, y * side + left.trailing_zeros())
      decreases left

      was = @latest.labels[y * side + left.trailing_zeros()]
      moved = left & masks.bitmask_x32(x => @latest.labels[y * side + x] == was)
      move = Move { cells: moved, date, y: u16(y), was: u16(was) }
      proof add_move(@moves, earlier.moves, @latest, changed, left, move)
      @moves.push(move)
      prove changed.has(y * side + left.trailing_zeros())
      left &= ~moved
    }

    if @moves.size > max_moves {
      @moves.truncate(earlier_count)
      return false
    }
  }

  if @cover is not none { @dates.push(date) }
  (@latest, @cover) = (cells, none)
  true
}

pub fn Mosaic.contents(self) -> Contents {
  Contents { dates: @dates, labels: @latest.labels, moves: @moves }
}
