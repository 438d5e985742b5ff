// What an era's contents mean: the label that they give each cell on each date.

part of era

pub spec fn Contents.label(self, date: Int, cell: Cell) -> Label {
  label_among(@strays(date), cell) else @ground(date, cell)
}

pub spec fn Contents.all_strays(self) -> [Stray] { overlays.strays_of(@specks, @inks) }

pub spec fn Contents.strays(self, date: Int) -> [Stray] {
  strays_on(@overlays, @all_strays(), date)
}

// The label that a cell has unless it's a stray.
pub spec fn Contents.ground(self, date: Int, cell: Cell) -> Label {
  @label_of(palette_on(@dates, date), @value(date, cell))
}

pub spec fn Contents.label_of(self, palette: Int, value: u16) -> Label {
  if @zone_count == 0 {
    Label(value)
  } else {
    palette_label(@palettes, @zone_count, palette, value)
  }
}

// A cell's zone, or its label if there are no zones.
pub spec fn Contents.value(self, date: Int, cell: Cell) -> u16 {
  undone(@moves, 0, date, cell) else @last_value(cell)
}

pub spec fn Contents.last_value(self, cell: Cell) -> u16 {
  if @zone_count == 0 { u16(@labels.get(cell) else 0) } else { u16(zone_at(@zones, cell)) }
}

pub spec fn palette_label(palettes: [Label], zone_count: Int, number: Int, zone: Int) -> Label {
  palettes.get(number * zone_count + zone) else 0
}

// The number of the latest palette that's no later than a date.
pub spec fn palette_on(dates: [Date], date: Int) -> Int {
  claim 0 <= result < max(1, dates.size)
  claim result == 0 or dates[result] <= date
  claim every later in result + 1..dates.size { dates[later] > date }

  if dates.size <= 1 { return 0 }
  if dates[dates.size - 1] <= date {
    dates.size - 1
  } else {
    palette_on(dates[..dates.size - 1], date)
  }
}

pub spec fn Move.covers(self, cell: Cell) -> Bool {
  @y == cell / side and has_bit32(@cells, cell % side)
}

// What a cell had before the first of its moves after a date, of those from the number `first` on.
pub spec fn undone(moves: [Move], first: Int, date: Int, cell: Cell) -> u16? {
  decreases moves.size - first
  claim if result is some(was) {
    any at in max(0, first)..moves.size {
      moves[at].date > date and moves[at].covers(cell) and moves[at].was == was
    }
  }

  move = moves.get(first) else return none
  if move.date > date and move.covers(cell) {
    move.was
  } else {
    undone(moves, first + 1, date, cell)
  }
}

pub proof fn undone_after_push(moves: [Move], move: Move, first: Int, date: Int, cell: Cell) {
  require 0 <= first <= moves.size
  decreases moves.size - first

  spec was = if move.date > date and move.covers(cell) { some(move.was) } else { none }

  claim undone(moves + [move], first, date, cell) == (undone(moves, first, date, cell) else was)

  if first < moves.size { undone_after_push(moves, move, first + 1, date, cell) }
}

// The moves up to a date needn't be looked at.
proof fn earlier_moves_are_done(moves: [Move], date: Int) {
  require are_in_order(moves)
  claim every first in 1..=moves.size {
    every cell in 0..cell_count {
      if moves[first - 1].date <= date {
        undone(moves, first, date, cell) == undone(moves, 0, date, cell)
      }
    }
  }
}

// What the tree has to know of one date in a leaf's history.
pub spec data Day {
  // The latest palette's date.
  since: Int,

  // Whether anything has this date.
  is_recorded: Bool,

  // Whether every cell is given a label on it, even one that it had before.
  is_fresh: Bool,
}

pub spec fn Contents.day(self, date: Int) -> Day {
  since = @dates.get(palette_on(@dates, date)) else 0
  is_edge = date <= last_date and has_edge(@overlays, date)
  Day {
    since,
    is_recorded: since == date or is_edge or any move in @moves { move.date == date },
    is_fresh: since == date and (is_edge or @strays(date).is_empty()),
  }
}

pub spec fn Contents.agrees_before(self, other: Contents, end: Int) -> Bool {
  (every date in 0..end { @day(date) == other.day(date) }) and every date in 0..end {
    every cell in 0..cell_count { @label(date, cell) == other.label(date, cell) }
  }
}

// Nothing is recorded for this date, or a later one.
pub spec fn Contents.is_before(self, date: Int) -> Bool {
  (every earlier in @dates { earlier < date })
    and (every move in @moves { move.date < date })
    and overlays.are_before(@overlays, date)
}

pub spec fn Contents.is_valid(self) -> Bool {
  @dates.first() == 0
    and are_rising(@dates)
    and @is_before(last_date + 1)
    and are_in_order(@moves)
    and overlays.are_valid(@overlays, @all_strays())
    and (every speck in @specks { ink_of(speck) < @inks.size })
    and @palettes.size == @dates.size * @zone_count
    and if @zone_count == 0 { @is_mosaic() } else { @has_valid_zones() and @moves_only_strays() }
}

pub spec fn are_rising(dates: [Date]) -> Bool {
  every later in 0..dates.size {
    every earlier in 0..later { dates[earlier] < dates[later] }
  }
}

pub spec fn are_in_order(moves: [Move]) -> Bool {
  every later in 0..moves.size {
    moves[later].date > 0
      and moves[later].y < side
      and every earlier in 0..later { moves[earlier].date <= moves[later].date }
  }
}

pub spec fn Contents.is_mosaic(self) -> Bool {
  @labels.size == cell_count and @overlays.is_empty() and move_once_a_day(@moves)
}

pub spec fn move_once_a_day(moves: [Move]) -> Bool {
  every later in 0..moves.size {
    every earlier in 0..later {
      moves[earlier].date != moves[later].date
        or moves[earlier].y != moves[later].y
        or (moves[earlier].cells & moves[later].cells) == 0
    }
  }
}

pub spec fn Contents.has_valid_zones(self) -> Bool {
  0 < @zone_count <= max_zones
    and @labels.is_empty()
    and @zones.size == zones.word_count
    and (every cell in 0..cell_count { zone_at(@zones, cell) < @zone_count })
    and every move in @moves { move.was < @zone_count and move.cells.count_ones() == 1 }
}

// A cell only moves to another zone if it was a stray on the date before.
pub spec fn Contents.moves_only_strays(self) -> Bool {
  every move in @moves {
    every cell in 0..cell_count {
      if move.covers(cell) { label_among(@strays(move.date - 1), cell) is not none }
    }
  }
}
