// What's always true of a Zoning, and why each change to one leaves the earlier dates as they were.

part of zoning

pub spec fn Zoning.picture(self, cell: Cell) -> Label { @palette[zone_at(@zones, cell)] }

pub spec fn Zoning.with_strays(self, strays: [Stray], cell: Cell) -> Label {
  label_among(strays, cell) else @picture(cell)
}

// A cell's label on the latest map.
pub spec fn Zoning.latest(self, cell: Cell) -> Label { @with_strays(@overlays.latest(), cell) }

pub spec fn Zoning.matches(self, cells: Sheet) -> Bool {
  every cell in 0..cell_count { @latest(cell) == cells.labels[cell] }
}

pub spec fn Zoning.is_valid(self) -> Bool {
  @contents().is_valid()
    and @overlays.is_valid()
    and (@is_hidden or @contents().strays(last_date) == @overlays.latest())
}

// The palette needs no recording.
pub spec fn Zoning.is_settled(self) -> Bool {
  @is_hidden or @palettes.ends_with(@palette[..@zone_count])
}

// Only the zones have changed, and in no way that shows before a date.
spec fn Zoning.is_rezoned(self, earlier: Zoning, end: Int) -> Bool {
  @dates == earlier.dates
    and @overlays == earlier.overlays
    and @is_hidden == earlier.is_hidden
    and @zone_count >= earlier.zone_count
    and earlier.moves.is_prefix_of(@moves)
    and (every at in earlier.moves.size..@moves.size { @moves[at].date == end })
    and every date in 0..end {
      every cell in 0..cell_count {
        @contents().ground(date, cell) == earlier.contents().ground(date, cell)
      }
    }
}

// Each of the first `count` palettes has one more zone, with its parent's label.
spec fn is_widened(
  wide: [Label],
  narrow: [Label],
  zone_count: Int,
  parent: Int,
  count: Int,
) -> Bool {
  every number in 0..count {
    every zone in 0..=zone_count {
      palette_label(wide, zone_count + 1, number, zone)
        == palette_label(narrow, zone_count, number, if zone < zone_count { zone } else { parent })
    }
  }
}

spec fn Zoning.can_record_palette(self, date: Int) -> Bool {
  @is_valid()
    and date <= last_date
    and @contents().is_before(date + 1)
    and (every earlier in @dates { earlier < date })
    and @contents().strays(last_date) == @overlays.latest()
}

pub proof fn latest_is_recorded(zoning: Zoning, date: Int, cell: Cell) {
  require zoning.is_valid(), zoning.is_settled(), not zoning.is_hidden
  require zoning.contents().is_before(date + 1), date <= last_date
  claim zoning.contents().label(date, cell) == zoning.latest(cell)
}

proof fn stray_can_move(earlier: Contents, later: Contents, move: Move, cell: Cell) {
  require earlier.moves_only_strays(), label_among(earlier.strays(move.date - 1), cell) is not none
  require every other in 0..cell_count { move.covers(other) == (other == cell) }
  require later.moves == earlier.moves + [move]
  require later.overlays == earlier.overlays,
    later.specks == earlier.specks,
    later.inks == earlier.inks
  claim later.moves_only_strays()
}

// The labels on the latest map.
pub spec fn Zoning.cells(self) -> [Label] {
  opaque

  claim result.size == cell_count and every cell in 0..cell_count { result[cell] == @latest(cell) }

  range_list(0, cell_count).map(cell => @latest(cell))
}

// The words that have been paid for, and not yet spent.
pub spec fn Zoning.spare(self) -> Int {
  change_words * @change_count - @overlays.specks.size - move_words * @moves.size
}

// The room that the era would take if it used every zone and ink, and spent all that it has.
pub spec fn Zoning.most_room(self) -> Int {
  grid_words + (1 + max_zones) * @dates.size + 3 * @overlays.all.size + change_words * @change_count
}

pub proof fn room_is_within(zoning: Zoning) {
  require zoning.is_valid()
  claim zoning.contents().room() + zoning.spare() <= zoning.most_room()
}

// A map that changed this many cells has added a palette and an overlay at most, and no debt.
pub spec fn Zoning.has_grown(self, earlier: Zoning, change_count: Int, is_taken: Bool) -> Bool {
  @change_count == earlier.change_count + change_count
    and @dates.size <= earlier.dates.size + Int(is_taken)
    and @overlays.all.size <= earlier.overlays.all.size + Int(is_taken)
    and (earlier.spare() < 0 or @spare() >= 0)
}
