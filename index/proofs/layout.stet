// What it means for an era's contents to be in some words.

part of era

pub spec fn Era.is_in(self, words: [u16]) -> Bool {
  @has_counts()
    and @source.is_valid()
    and has_words(words, @start, @source.dates)
    and has_labels(words, @palettes(), @source.palettes)
    and (@zone_count <= 1 or has_words(words, @grid(), @source.zones))
    and has_labels(words, @grid(), @source.labels)
    and has_moves(words, @moves(), @source.moves)
    and (@overlay_count == 0 or @has_specks(words))
}

// It comes after the preamble, and at least this many words come after it.
pub spec fn Era.has_room(self, words: [u16], count: Int) -> Bool {
  end = if @overlay_count == 0 { @overlay_starts() } else { @specks() + @speck_count }
  @start >= preamble.size and end + count <= words.size
}

// Reading goes by whole vectors, which may run past the era's ends.
pub spec fn Era.can_be_read(self, words: [u16]) -> Bool {
  @is_in(words) and @has_room(words, padding)
}

spec fn Era.has_counts(self) -> Bool {
  @zone_count == @source.zone_count
    and @ink_count == @source.inks.size
    and @palette_count == @source.dates.size
    and @move_count == @source.moves.size
    and @last_move == (@source.moves.last()?.date else 0)
    and @overlay_count == @source.overlays.size
    and @speck_count == @source.specks.size
}

spec fn Era.has_specks(self, words: [u16]) -> Bool {
  has_overlays(words, @overlay_starts(), @source.overlays)
    and has_labels(words, @inks(), @source.inks)
    and has_speckled(words, @speckled(), @source.specks)
    and has_words(words, @specks(), @source.specks)
}

spec fn has_words(words: [u16], start: Int, part: [u16]) -> Bool {
  0 <= start <= words.size - part.size
    and every at in 0..part.size { words[start + at] == part[at] }
}

spec fn has_labels(words: [u16], start: Int, labels: [Label]) -> Bool {
  0 <= start <= words.size - labels.size
    and every at in 0..labels.size { words[start + at] == u16(labels[at]) }
}

spec fn has_moves(words: [u16], start: Int, moves: [Move]) -> Bool {
  0 <= start <= words.size - moves.size * move_size and every at in 0..moves.size {
    rest = start + moves.size + at * (move_size - 1)
    words[start + at] == moves[at].y
      and words[rest] == moves[at].date
      and words[rest + 1] == moves[at].cells & 0xffff
      and words[rest + 2] == moves[at].cells >> 16
      and words[rest + 3] == moves[at].was
  }
}

spec fn has_overlays(words: [u16], start: Int, all: [Overlay]) -> Bool {
  0 <= start <= words.size - 3 * all.size and every at in 0..all.size {
    words[start + at] == all[at].start
      and words[start + all.size + at] == all[at].end
      and words[start + 2 * all.size + at] == all[at].speck_end
  }
}

spec fn has_speckled(words: [u16], start: Int, specks: [u16]) -> Bool {
  0 <= start <= words.size - speckled_size and every speck in specks {
    (words[start + cell_of(speck) / 16] >> (cell_of(speck) % 16)) & 1 != 0
  }
}

// An era's words can be copied to any place in another list.
pub proof fn copy_keeps_era(packed: Era, words: [u16], count: Size, copied: [u16]) {
  require packed.is_in(words), count + words.size <= copied.size <= Size.max_items()
  require every at in 0..words.size { copied[count + at] == words[at] }
  claim packed.shifted(count).is_in(copied)
}

pub proof fn growth_keeps_era(packed: Era, words: [u16], longer: [u16]) {
  require packed.is_in(words), words.is_prefix_of(longer)
  claim packed.is_in(longer)
}

// The words start..end are the specks for a date.
spec fn Era.has_strays(self, words: [u16], start: Int, end: Int, date: Int) -> Bool {
  strays = @source.strays(date)
  0 <= start <= end <= words.size
    and strays.size == end - start
    and overlays.are_in_order(strays)
    and every at in 0..strays.size {
      @overlay_count > 0
        and ink_of(words[start + at]) < @ink_count
        and strays[at] == overlays.stray_of(words[start + at], @source.inks)
    }
}

pub spec fn Version.label(self, cell: Cell) -> Label { @era.source.label(@date, cell) }

pub spec fn Version.is_in(self, words: [u16]) -> Bool {
  @era.can_be_read(words)
    and @date <= last_date
    and @palette_start == @era.palettes() + palette_on(@era.source.dates, @date) * @era.zone_count
    and @era.has_strays(words, @specks_start, @specks_end, @date)
}

spec fn Version.value_label(self, value: u16) -> Label {
  @era.source.label_of(palette_on(@era.source.dates, @date), value)
}

// The label that the zones and the palette give a cell.
pub spec fn Version.picture(self, cell: Cell) -> Label {
  @value_label(@era.source.last_value(cell))
}

// The moves from the number `first` on have been undone, and then these strays painted.
pub spec fn Version.has_painted(
  self,
  canvas: Canvas,
  grid: [Label],
  earlier: [Label],
  first: Int,
  strays: [Stray],
) -> Bool {
  every column in 0..canvas.width {
    every row in 0..canvas.height {
      was = grid_label(earlier, canvas.width, column, row)
      grid_label(grid, canvas.width, column, row)
        == if canvas.cell(column, row) is some(cell) {
          @painted(cell, first, strays) else was
        } else {
          was
        }
    }
  }
}

pub spec fn Version.painted(self, cell: Cell, first: Int, strays: [Stray]) -> Label? {
  if label_among(strays, cell) is some(label) { return label }
  @value_label(try undone(@era.source.moves, first, @date, cell))
}

proof fn move_has_one_cell(move: Move) {
  require move.cells.count_ones() == 1
  claim every x in 0..32 {
    has_bit32(move.cells, x) == (x == move.cells.trailing_zeros())
  } by bits

  claim move.cells.trailing_zeros() < 32 by bits
}

// This holds of any two eras of one leaf.
pub spec fn Era.is_kin(self, other: Era) -> Bool {
  @first_map != other.first_map or identical(@source, other.source)
}
