// Why following a cell through an era finds each change, and makes none up.

part of era

// The marks are right and in order, and no date before `end` that needs one is without it.
pub spec fn Contents.has_marks(self, marks: [Mark], years: [Year], cell: Cell, end: Int) -> Bool {
  timeline.are_sorted(marks)
    and (every mark in marks {
      any date in 0..min(end, years.size) {
        mark == @mark(years, date, cell) and @day(date).is_recorded
      }
    })
    and every date in 0..min(end, years.size) {
      not @needs_mark(date, cell) or marks.has(@mark(years, date, cell))
    }
}

pub spec fn Contents.mark(self, years: [Year], date: Int, cell: Cell) -> Mark {
  Mark { year: years.get(date) else 0, label: @label(date, cell) }
}

pub spec fn Contents.needs_mark(self, date: Int, cell: Cell) -> Bool {
  @day(date).is_fresh or @label(date, cell) != @label(date - 1, cell)
}

proof fn mark_is_added(
  source: Contents,
  marks: [Mark],
  years: [Year],
  cell: Cell,
  date: Int,
  end: Int,
) {
  require is_rising(years),
    source.has_marks(marks, years, cell, date),
    0 <= date < end,
    source.day(date).is_recorded
  require every later in date + 1..end { not source.needs_mark(later, cell) }
  claim if date < years.size {
    source.has_marks(marks + [source.mark(years, date, cell)], years, cell, end)
  }
}

spec fn Trail.has_marks(self, marks: [Mark], end: Int) -> Bool {
  @earlier.is_prefix_of(marks) and @era.source.has_marks(marks[@earlier.size..], @years, @cell, end)
}

spec fn Trail.has_led_to(self, marks: [Mark]) -> Bool {
  @era.can_be_read(@words)
    and @era.source.is_before(@years.size)
    and is_rising(@years)
    and @has_marks(marks, @date)
    and 0 <= @next <= @era.source.dates.size
    and (@next == 0 or @era.source.dates[@next - 1] <= @date)
}

spec fn Contents.is_never_stray(self, cell: Cell, start: Int, end: Int) -> Bool {
  every date in start..end { label_among(@strays(date), cell) is none }
}

spec fn Contents.has_value(self, cell: Cell, start: Int, end: Int, value: u16) -> Bool {
  @is_never_stray(cell, start, end) and every date in start..end { @value(date, cell) == value }
}

proof fn palette_lasts(source: Contents, cell: Cell, start: Int, end: Int, value: u16) {
  spec number = palette_on(source.dates, start)

  require source.is_valid(), 0 <= start < end, source.has_value(cell, start, end, value)
  require number + 1 == source.dates.size or end <= source.dates[number + 1]

  claim source.label(start, cell) == source.label_of(number, value)
    and (source.zone_count == 0 or value < source.zone_count)
  claim every date in start + 1..end { not source.needs_mark(date, cell) }
}

proof fn no_move_between(moves: [Move], first: Int, start: Int, date: Int, cell: Cell) {
  require 0 <= first <= moves.size, start <= date
  require every move in moves { not (start < move.date <= date and move.covers(cell)) }
  decreases moves.size - first
  claim undone(moves, first, date, cell) == undone(moves, first, start, cell)

  if first < moves.size { no_move_between(moves, first + 1, start, date, cell) }
}

proof fn value_is_steady(source: Contents, cell: Cell, start: Int, end: Int) {
  require source.is_valid(), source.zone_count > 0, source.is_never_stray(cell, start, end)
  claim every date in start..end { source.value(date, cell) == source.value(start, cell) } by {
    no_move_between(source.moves, 0, start, date, cell)
  }
}

// The cell's last move before the number `position` is the one before `passed`, and has this date.
spec fn Contents.has_moved(self, cell: Cell, passed: Int, position: Int, date: Int) -> Bool {
  0 <= passed <= position <= @moves.size
    and (if passed == 0 {
      date == 0
    } else {
      @moves[passed - 1].date == date and @moves[passed - 1].covers(cell)
    })
    and every at in passed..position { not @moves[at].covers(cell) }
}

proof fn value_lasts_until_move(
  source: Contents,
  cell: Cell,
  passed: Int,
  number: Int,
  start: Int,
) {
  spec end = source.moves.get(number)?.date else no_date
  spec value = source.moves.get(number)?.was else source.last_value(cell)

  require source.is_valid(), source.zone_count == 0, source.has_moved(cell, passed, number, start)
  require number == source.moves.size or source.moves[number].covers(cell)

  claim start < end and source.day(start).is_recorded
  claim source.has_value(cell, start, end, value)

  prove every date in start..end {
    source.strays(date).is_empty() and source.value(date, cell) == value
  }
}

// The first `passed` overlays end on this date, and have no speck of the cell from `position` on.
spec fn Contents.has_passed(self, cell: Cell, passed: Int, position: Int, date: Int) -> Bool {
  0 <= passed <= @overlays.size
    and date == (@overlays.get(passed - 1)?.end else 0)
    and 0 <= position <= first_speck(@overlays, passed) <= @specks.size
    and every at in position..first_speck(@overlays, passed) { cell_of(@specks[at]) != cell }
}

proof fn gap_has_no_stray(source: Contents, cell: Cell, first: Int, end: Int) {
  spec all = source.overlays
  spec start = all.get(first - 1)?.end else 0

  require source.is_valid(), 0 <= first <= end <= all.size
  require every at, speck in source.specks {
    not (first_speck(all, first) <= at < first_speck(all, end)) or cell_of(speck) != cell
  }

  claim start == no_date or source.day(start).is_recorded
  claim every date in Int(start)..(all.get(end)?.start else no_date) {
    label_among(source.strays(date), cell) is none
  } by {
    if all.find_where(overlay => overlay.start <= date < overlay.end) is some(number) {
      overlays.strays_on_overlay(all, source.all_strays(), number, date)
    } else {
      overlays.strays_on_gap(all, source.all_strays(), date)
    }
  }
}

proof fn speck_lasts(source: Contents, cell: Cell, overlay: Int, number: Int) {
  spec all = source.overlays

  require source.is_valid(),
    0 <= overlay < all.size,
    first_speck(all, overlay) <= number < all[overlay].speck_end
  require cell_of(source.specks[number]) == cell

  claim source.day(all[overlay].start).is_recorded
  claim source.label(all[overlay].start, cell) == source.all_strays()[number].label
  claim every date in all[overlay].start + 1..all[overlay].end { not source.needs_mark(date, cell) }
  claim source.has_passed(cell, overlay + 1, number + 1, all[overlay].end)

  own = source.all_strays()[first_speck(all, overlay)..all[overlay].speck_end]
  prove label_among(own, cell) == source.all_strays()[number].label
  prove every date in Int(all[overlay].start)..all[overlay].end { source.strays(date) == own }
}

spec fn Search.is_match(self, at: Int) -> Bool {
  at < @count and @words.get(at) is some(word) and (word >> @shift) == @key
}

spec fn Search.is_valid(self) -> Bool {
  0 <= @position <= min(@count, @first + padding)
    and @first >= -padding
    and (@first >= 0 or (@first == -padding and @found == 0))
    and @count + padding <= @words.size
    and (every at in @position..@first { not @is_match(at) })
    and every bit in 0..padding {
      @first + bit >= @count
        or has_bit(@found, bit) == (@first + bit >= @position and @is_match(@first + bit))
    }
}

spec fn Search.continues(self, earlier: Search) -> Bool {
  @is_valid()
    and @words == earlier.words
    and @count == earlier.count
    and @shift == earlier.shift
    and @key == earlier.key
}
