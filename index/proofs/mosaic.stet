// Why a mosaic's moves undo its changes.

part of mosaic

// There are moves for the changed cells above row `y`, and for those in it that aren't `left`.
spec fn has_moves(
  moves: [Move],
  earlier: [Move],
  latest: Sheet,
  date: Date,
  changed: Mask,
  y: Int,
  left: u32,
) -> Bool {
  earlier.is_prefix_of(moves)
    and era.move_once_a_day(moves)
    and (every at in earlier.size..moves.size {
      moves[at].date == date
        and moves[at].y < side
        and (moves[at].y < y or (moves[at].y == y and (moves[at].cells & left) == 0))
    })
    and every day in 0..date {
      every cell in 0..cell_count {
        is_done = cell / side < y or (cell / side == y and not has_bit32(left, cell % side))
        was = if is_done and changed.has(cell) { some(u16(latest.labels[cell])) } else { none }
        undone(moves, 0, day, cell) == (undone(earlier, 0, day, cell) else was)
      }
    }
}

proof fn add_move(
  moves: [Move],
  earlier: [Move],
  latest: Sheet,
  changed: Mask,
  left: u32,
  move: Move,
) {
  require move.y < side, (left & ~changed.rows[move.y]) == 0, (move.cells & ~left) == 0
  require has_moves(moves, earlier, latest, move.date, changed, move.y, left)
  require every old_move in earlier { old_move.date < move.date }
  require every x in 0..side {
    if has_bit32(move.cells, x) { u16(latest.labels[move.y * side + x]) == move.was }
  }

  claim has_moves(moves + [move], earlier, latest, move.date, changed, move.y, left & ~move.cells)

  prove every day in 0..move.date {
    every cell in 0..cell_count {
      undone(moves + [move], 0, day, cell)
        == (undone(moves, 0, day, cell) else if move.covers(cell) { some(move.was) } else { none })
    }
  } by {
    era.undone_after_push(moves, move, 0, day, cell)
  }
}
