// Reads an era on one map.

part of era

// A leaf as it was on one map.
pub type Version {
  pub readonly era: Era,
  date: Date,

  // These are positions in the words.
  palette_start: Size,
  specks_start: Size,
  specks_end: Size,

  // The latest map on which all of the leaf was given labels.
  pub readonly since: MapNumber,
}

pub inline fn Era.version(self, words: [u16], map: MapNumber) -> Version {
  spec elapsed = map - @first_map

  proved require @can_be_read(words), map >= @first_map
  claim result.is_in(words)
    and identical(result.era, self)
    and result.since == @first_map + @source.day(elapsed).since
  claim every cell in 0..cell_count {
    result.label(cell) == @source.label(min(elapsed, last_date), cell)
  }

  date = Date(min(map - @first_map, last_date))
  number = count_up_to(words[@start..], @palette_count, date) - 1
  (specks_start, specks_end) = @specks_at(words, date)
  Version {
    era: self,
    date,
    palette_start: @palettes() + number * @zone_count,
    specks_start,
    specks_end,
    since: @first_map + words[@start + number],
  }
}

// Asks for what `draw` reads.
pub inline fn Version.prefetch(self, words: [u16]) {
  words.prefetch(@palette_start)
  if @era.last_move > @date { words.prefetch(@era.overlay_starts() - lanes) }
  for line in 0..=zones.word_count / lanes { words.prefetch(@zones() + line * lanes) }
  if @specks_end > 0 {
    words.prefetch(@specks_start)
    words.prefetch(@era.inks())
  }
}

// Returns true only if two versions of one leaf have the same cells.
pub inline fn Version.is_same_as(self, other: Version) -> Bool {
  claim every words: List<u16> {
    if result and @is_in(words) and other.is_in(words) and @era.is_kin(other.era) {
      every cell in 0..cell_count { @label(cell) == other.label(cell) }
    }
  }

  (@era.start, @era.first_map) == (other.era.start, other.era.first_map)
    and (@palette_start, @specks_start, @specks_end)
      == (other.palette_start, other.specks_start, other.specks_end)
    and (@era.last_move <= min(@date, other.date) or @date == other.date)
}

inline fn Version.label_of(self, words: [u16], value: u16) -> Label {
  proved require @is_in(words), not @has_zones() or value < @era.zone_count
  claim result == @value_label(value)

  Label(if @era.has_zones() { words[@palette_start + value] } else { value })
}

pub inline fn Version.has_zones(self) -> Bool { @era.has_zones() }

// Past the era's own zones, it has whatever words follow.
pub inline fn Version.palette(self, words: [u16]) -> Palette {
  proved require @is_in(words)
  claim if @has_zones() {
    every cell in 0..cell_count { result[zone_at(@era.source.zones, cell)] == @picture(cell) }
  }

  labels = words[@palette_start..][..max_zones]
  var palette = [Label(0); max_zones]
  for zone in 0..max_zones { palette[zone] = Label(labels[zone]) }
  palette
}

// Returns where the leaf's zones are in the words.
pub inline fn Version.zones(self) -> Size {
  claim every words: List<u16> {
    if @is_in(words) and preamble.is_prefix_of(words) {
      lanes <= result <= words.size - zones.word_count - lanes and every cell in 0..cell_count {
        not @has_zones() or zone_at(words[result..], cell) == zone_at(@era.source.zones, cell)
      }
    }
  }

  if @era.zone_count > 1 { @era.grid() } else { one_zone_at }
}

// Paints the cells that the zones and the palette get wrong.
pub inline fn Version.paint_strays(self, words: [u16], canvas: Canvas, edit grid: [Label]) {
  require @has_zones()
  spec strays = @era.source.strays(@date)

  proved require @is_in(words)
  claim @has_painted(canvas, grid, old grid, 0, strays)

  // With zones, a move has just one cell.
  proof earlier_moves_are_done(@era.source.moves, @date)
  @era.rewind(words, @date, (number, move) => {
    invariant @has_painted(canvas, grid, old grid, number + 1, [])

    cell = move.y * side + move.cells.trailing_zeros()
    proof move_has_one_cell(move)
    canvas.paint(cell, @label_of(words, move.was), edit grid)
  })

  inks = words[@era.inks()..]
  for at, speck in words[@specks_start..@specks_end] {
    invariant @has_painted(canvas, grid, old grid, 0, strays[..at])

    canvas.paint(cell_of(speck), Label(inks[ink_of(speck)]), edit grid)
  }
}

pub inline fn Version.draw(self, words: [u16], edit cells: Sheet) {
  proved require @is_in(words), preamble.is_prefix_of(words)
  claim every cell in 0..cell_count { cells.labels[cell] == @label(cell) }

  if @has_zones() {
    zones.draw(words[@zones()..][..zones.word_count], @palette(words), edit cells)
    spec drawn = cells.labels
    prove every cell in 0..cell_count { drawn[cell] == @picture(cell) }
    @paint_strays(words, Canvas { width: side, height: side }, edit cells.labels)
    prove every cell in 0..cell_count { cells.labels[cell] == @label(cell) } by {
      prove cells.labels[cell] == grid_label(cells.labels, side, cell % side, cell / side)
    }

    return
  }

  proof overlays.strays_on_gap(@era.source.overlays, @era.source.all_strays(), @date)
  labels = words[@era.grid()..][..cell_count]
  for cell in 0..cell_count { cells.labels[cell] = Label(labels[cell]) }
  proof earlier_moves_are_done(@era.source.moves, @date)
  @era.rewind(words, @date, (number, move) => {
    invariant every cell in 0..cell_count {
      u16(cells.labels[cell])
        == (undone(@era.source.moves, number + 1, @date, cell) else @era.source.last_value(cell))
    }

    paint_row(edit cells.labels.chunk(move.y, side), move.cells, Label(move.was))
  })
}

pub fn Version.label_at(self, words: [u16], cell: Cell) -> Label {
  proved require @is_in(words)
  claim result == @label(cell)

  for speck in words[@specks_start..@specks_end] {
    if cell_of(speck) == cell { return @era.ink(words, speck) }
  }

  @label_of(words, @era.value_at(words, @date, cell))
}
