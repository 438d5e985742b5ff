// An era that's still being written, and that keeps a label for each cell.

import masks
import ./block { Block, side }
import ./era { Contents, Date, Move }
import ./legend { Label }

// The moves then take a little more room than the cells, so a new era at most doubles the cost.
const max_moves = 256

pub type Mosaic {
  // The cells as they were last recorded.
  pub readonly latest: Block,

  // The label of a larger square, if one has hidden the leaf since then.
  pub readonly cover: Label? = none,

  // The era's first date, and each one on which the leaf showed again.
  dates: List<Date> = [0],
  moves: List<Move> = [],
}

pub fn Mosaic.new(cells: Block) -> Mosaic { Mosaic { latest: cells } }

pub fn Mosaic.hide(edit self, label: Label) { @cover = label }

// Records a later map's cells. Returns false, and records nothing, if a new era would be better.
pub simd fn Mosaic.update(edit self, date: Date, cells: Block) -> Bool {
  claim terminates

  (changed, earlier_count) = (cells.cells_unlike(@latest), @moves.size)
  for y in 0..side {
    var left = changed.rows[y]
    while left != 0 {
      decreases left

      was = @latest.labels[y * side + left.trailing_zeros()]
      moved = left & masks.bitmask_x32(x => @latest.labels[y * side + x] == was)
      @moves.push(Move { cells: moved, date, y: u16(y), was: u16(was) })
      left &= ~moved
    }

    if @moves.size > max_moves {
      @moves.truncate(earlier_count)
      return false
    }
  }

  if @cover is not none { @dates.push(date) }
  (@latest, @cover) = (cells, none)
  true
}

pub fn Mosaic.contents(self) -> Contents {
  Contents { dates: @dates, labels: @latest.labels, moves: @moves }
}
