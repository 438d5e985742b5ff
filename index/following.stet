// Reads one cell through the whole of an era.

part of era

// Adds the cell's label on the era's first map, and on each later one that may have changed it.
pub inline fn Era.follow(
  self,
  words: [u16],
  all_years: [Year],
  cell: Cell,
  edit marks: List<Mark>,
) {
  proved require @can_be_read(words),
    is_rising(all_years),
    @source.is_before(all_years.size - @first_map)
  claim never panics
  claim @first_map <= all_years.size and marks.starts_with(old marks)
  claim @source.has_marks(marks[old marks.size..], all_years[@first_map..], cell, no_date)

  years = all_years[@first_map..]
  var trail = Trail { era: self, words, years, cell, earlier: proof_only(marks) }
  if not @has_zones() { return follow_moves(trail, edit marks) }

  for line in 0..5 { words.prefetch(@start + line * lanes) }
  if @overlay_count > 0 and ((words[@speckled() + cell / 16] >> (cell % 16)) & 1) != 0 {
    for at in @moves()..@specks() + min(@speck_count, 1024) by lanes { words.prefetch(at) }
    return trail.follow_specks(edit marks)
  }

  // A cell that was never a speck has never moved either.
  proof gap_has_no_stray(@source, cell, 0, @overlay_count)
  proof value_is_steady(@source, cell, 0, no_date)
  trail.mark_until(no_date, @value_at(words, last_date, cell), edit marks)
}

// A cell that has been followed until just before `date`, and past the first `next` palettes.
type Trail {
  era: Era,
  words: [u16],
  years: [Year],
  cell: Cell,
  date: Date = 0,
  next: Int = 0,

  // The marks that there were before this era's.
  earlier: ProofOnly<List<Mark>>,
}

// Follows the cell until `end`, when it has one zone all that time, or in a mosaic, one label.
inline fn Trail.mark_until(edit self, end: Date, value: u16, edit marks: List<Mark>) {
  spec source = old @era.source

  proved require @has_led_to(marks), @date < end, source.day(@date).is_recorded
  proved require source.has_value(@cell, @date, end, value)
  claim @has_led_to(marks) and identical(self, Trail { ..old self, date: end, next: @next })

  dates = @words[@era.start..][..@era.palette_count]
  @skip_palettes(dates)
  var date = @date, next = @next
  loop {
    decreases dates.size - next
    invariant date < end and 0 < next <= dates.size and palette_on(source.dates, date) == next - 1

    // The marks so far tell the cell's story up to `date`.
    invariant date >= @date and source.day(date).is_recorded and @has_marks(marks, date)

    spec until = if next < dates.size { min(dates[next], end) } else { end }
    proof palette_lasts(source, @cell, date, until, value)
    proof mark_is_added(source, marks[@earlier.size..], @years, @cell, date, until)
    marks.push(Mark { year: @years[date], label: @era.label_in(@words, next - 1, value) })
    if next == dates.size or dates[next] >= end { break }
    date = dates[next]
    next += 1
  }

  (@date, @next) = (end, next)
}

inline fn Trail.skip_palettes(edit self, dates: [Date]) {
  proved require are_rising(dates), dates.first() == 0, 0 <= @next <= dates.size
  proved require @next == 0 or dates[@next - 1] <= @date
  claim identical(self, Trail { ..old self, next: @next }) and palette_on(dates, @date) == @next - 1

  while @next < dates.size and dates[@next] <= @date { @next += 1 }
}

inline fn Era.label_in(self, words: [u16], palette: Int, value: u16) -> Label {
  proved require @is_in(words),
    0 <= palette < @palette_count,
    not @has_zones() or value < @zone_count
  claim result == @source.label_of(palette, value)

  Label(if @has_zones() { words[@palettes() + palette * @zone_count + value] } else { value })
}

inline fn Trail.follow_specks(edit self, edit marks: List<Mark>) {
  spec source = old @era.source

  proved require @has_led_to(marks), @date == 0, @era.has_zones(), @era.overlay_count > 0
  claim terminates
  claim (old self).has_marks(marks, no_date)

  (packed, words) = (@era, @words)
  specks = words[packed.specks()..]
  var search = Search { words: specks, count: packed.speck_count, shift: ink_bits, key: u16(@cell) }
  spec var passed = 0
  spec first_search = search
  while search.next() is some(number) {
    decreases search.count - search.position
    invariant @has_led_to(marks) and identical(self, Trail { ..old self, date: @date, next: @next })
    invariant search.continues(first_search)
      and source.has_passed(@cell, passed, search.position, @date)

    overlay = count_up_to(words[packed.speck_ends()..], packed.overlay_count, u16(number))
    (start, end) =
      (words[packed.overlay_starts() + overlay], words[packed.overlay_ends() + overlay])
    prove passed <= overlay < source.overlays.size
      and source.overlays[overlay].start == start
      and source.overlays[overlay].end == end
    proof gap_has_no_stray(source, @cell, passed, overlay)
    @mark_gap(start, edit marks)
    proof speck_lasts(source, @cell, overlay, number)
    proof mark_is_added(source, marks[@earlier.size..], @years, @cell, start, end)
    marks.push(Mark { year: @years[start], label: packed.ink(words, specks[number]) })
    @date = end
    spec passed = overlay + 1
  }

  proof gap_has_no_stray(source, @cell, passed, source.overlays.size)
  @mark_gap(no_date, edit marks)
}

// A cell only moves to another zone when a speck of it ends, so it has one until the next.
inline fn Trail.mark_gap(edit self, end: Date, edit marks: List<Mark>) {
  spec source = old @era.source

  proved require @has_led_to(marks), @date <= end, @date == no_date or source.day(@date).is_recorded
  proved require @era.has_zones(), source.is_never_stray(@cell, @date, end)
  claim @has_led_to(marks) and identical(self, Trail { ..old self, date: end, next: @next })

  if @date == end { return }
  proof value_is_steady(source, @cell, @date, end)
  @mark_until(end, @era.value_at(@words, @date, @cell), edit marks)
}

simd fn follow_moves(start: Trail, edit marks: List<Mark>) {
  spec source = start.era.source

  proved require start.has_led_to(marks), start.date == 0, not start.era.has_zones()
  claim terminates
  claim start.has_marks(marks, no_date)

  var trail = start
  (packed, words, cell) = (start.era, start.words, start.cell)
  var search = Search {
    words: words[packed.moves()..],
    count: packed.move_count,
    shift: 0,
    key: u16(cell / side),
  }

  spec var passed = 0
  spec first_search = search
  while search.next() is some(number) {
    decreases search.count - search.position
    invariant trail.has_led_to(marks)
      and identical(trail, Trail { ..start, date: trail.date, next: trail.next })
    invariant search.continues(first_search)
      and source.has_moved(cell, passed, search.position, trail.date)

    move = packed.move(words, number)
    if not move.has(cell) { continue }
    proof value_lasts_until_move(source, cell, passed, number, trail.date)
    trail.mark_until(move.date, move.was, edit marks)
    spec passed = number + 1
  }

  proof value_lasts_until_move(source, cell, passed, source.moves.size, trail.date)
  trail.mark_until(no_date, words[packed.grid() + cell], edit marks)
}

// Finds each of the first `count` words whose high bits are `key`, a few vectors at a time.
type Search {
  words: [u16],
  count: Int,
  shift: Int where 0 <= it < 16,
  key: u16,

  // The words before this one have been dealt with.
  position: Int = 0,

  // Bit n says that the word n places after `first` is a match that hasn't been.
  first: Int = -padding,
  found: u64 = 0,
}

inline fn Search.next(edit self) -> Int? {
  proved require @is_valid()
  claim if result is some(number) {
    @continues(old self)
      and old @position <= number
      and @position == number + 1
      and @is_match(number)
  }

  claim every at in old @position..(result else old @count) { not (old self).is_match(at) }

  while @found == 0 {
    decreases @count - @first
    invariant @continues(old self) and @position == old @position

    @first += padding
    if @first >= @count { return none }
    (batch, shift, key) = (@words[@first..][..padding], @shift, @key)
    @found = masks.bitmask_x64(at => (batch[at] >> shift) == key)
  }

  number = @first + @found.trailing_zeros()
  if number >= @count { return none }
  (@position, @found) = (number + 1, @found & (@found - 1))
  number
}
