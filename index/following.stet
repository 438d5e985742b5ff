// Reads one cell through the whole of an era.

part of era

// Adds the cell's label on the era's first map, and on each later one that may have changed it.
pub inline fn Era.follow(
  self,
  words: [u16],
  all_years: [Year],
  cell: Cell,
  edit marks: List<Mark>,
) {
  years = all_years[@first_map..]
  if not @has_zones() { return @follow_moves(words, years, cell, edit marks) }

  for line in 0..5 { words.prefetch(@start + line * lanes) }
  dates = words[@start..][..@palette_count]
  var zone = @value_at(words, last_date, cell), next = 0

  // A cell that was never a speck has never moved either.
  if @overlay_count > 0 and ((words[@speckled() + cell / 16] >> (cell % 16)) & 1) != 0 {
    for at in @moves()..@specks() + min(@speck_count, 1024) by lanes { words.prefetch(at) }
    zone = @value_at(words, 0, cell)
    @each_speck_of(words, cell, (start, end, label) => {
      while next < dates.size and dates[next] < start {
        marks.push(Mark { year: years[dates[next]], label: @label_in(words, next, zone) })
        next += 1
      }

      // If the overlay before this one had the cell too, it never went back to its zone's label.
      if marks.last()?.year == years[start] { _ = marks.pop() }
      marks.push(Mark { year: years[start], label })
      while next < dates.size and dates[next] <= end { next += 1 }
      if end != no_date {
        // A cell only moves to another zone when a speck of it ends.
        zone = @value_at(words, end, cell)
        marks.push(Mark { year: years[end], label: @label_in(words, next - 1, zone) })
      }
    })
  }

  for number in next..dates.size {
    marks.push(Mark { year: years[dates[number]], label: @label_in(words, number, zone) })
  }
}

inline fn Era.label_in(self, words: [u16], palette: Int, zone: u16) -> Label {
  Label(words[@palettes() + palette * @zone_count + zone])
}

// Calls `visit` with the start, the end and the label of each of a cell's specks, in order.
inline fn Era.each_speck_of(self, words: [u16], cell: Cell, visit: fn(Date, Date, Label)) {
  specks = words[@specks()..]
  each_match(
    specks,
    @speck_count,
    speck => cell_of(speck) == u16(cell),
    number => {
      overlay = count_up_to(words[@speck_ends()..], @overlay_count, u16(number))
      (start, end) = (words[@overlay_starts() + overlay], words[@overlay_ends() + overlay])
      visit(start, end, @ink(words, specks[number]))
    },
  )
}

simd fn Era.follow_moves(self, words: [u16], years: [Year], cell: Cell, edit marks: List<Mark>) {
  dates = words[@start..][..@palette_count]
  var start: Date = 0, next = 0
  each_match(
    words[@moves()..],
    @move_count,
    y => y == u16(cell / side),
    number => {
      move = @move(words, number)
      if move.has(cell) {
        mark_stretch(dates, edit next, years, start, move.date, Label(move.was), edit marks)
        start = move.date
      }
    },
  )

  mark_stretch(dates, edit next, years, start, no_date, Label(words[@grid() + cell]), edit marks)
}

// Marks a label on `start`, and again on each later one of the dates from `next` on, until `end`.
inline fn mark_stretch(
  dates: [Date],
  edit next: Int,
  years: [Year],
  start: Date,
  end: Date,
  label: Label,
  edit marks: List<Mark>,
) {
  marks.push(Mark { year: years[start], label })
  while next < dates.size and dates[next] < end {
    if dates[next] > start { marks.push(Mark { year: years[dates[next]], label }) }
    next += 1
  }
}

// Calls `visit` with the position of each of the first `count` words that passes a test.
inline fn each_match(words: [u16], count: Int, passes: fn(u16) -> Bool, visit: fn(Int)) {
  for first in 0..count by padding {
    batch = words[first..][..padding]
    var found = masks.bitmask_x64(at => passes(batch[at]))
    while found != 0 {
      decreases found

      number = first + found.trailing_zeros()
      if number >= count { return }
      visit(number)
      found &= found - 1
    }
  }
}
