// What overlays mean, and what's always true of them.

part of overlays

pub spec fn stray_of(speck: u16, inks: [Label]) -> Stray {
  Stray { cell: cell_of(speck), label: inks.get(ink_of(speck)) else 0 }
}

pub spec fn strays_of(specks: [u16], inks: [Label]) -> [Stray] {
  specks.map(speck => stray_of(speck, inks))
}

// Those of all the overlays, one after another.
pub spec fn Overlays.strays(self) -> [Stray] { strays_of(@specks, @inks) }

pub spec fn Overlays.latest(self) -> [Stray] { @strays()[max(0, @specks.size - @showing)..] }

pub spec fn Overlays.is_open(self) -> Bool { @all.last()?.end == no_date }

pub spec fn Overlays.is_valid(self) -> Bool {
  are_valid(@all, @strays())
    and @inks.size <= max_inks
    and (every speck in @specks { ink_of(speck) < @inks.size })
    and @showing <= @specks.size
    and (@streak == 0 or @is_open())
}

pub spec fn first_speck(all: [Overlay], number: Int) -> Int {
  all.get(number - 1)?.speck_end else 0
}

// The overlays follow each other, and share out the strays.
pub spec fn are_valid(all: [Overlay], strays: [Stray]) -> Bool {
  first_speck(all, all.size) == strays.size
    and (every stray in strays { stray.cell < cell_count })
    and (every number, overlay in all {
      overlay.start < overlay.end
        and first_speck(all, number) < overlay.speck_end <= strays.size
        and are_in_order(strays[first_speck(all, number)..overlay.speck_end])
    })
    and every later in 0..all.size {
      every earlier in 0..later {
        all[earlier].end <= all[later].start and all[earlier].speck_end < all[later].speck_end
      }
    }
}

pub spec fn are_in_order(strays: [Stray]) -> Bool {
  every later in 0..strays.size {
    strays[later].cell < cell_count
      and every earlier in 0..later { strays[earlier].cell < strays[later].cell }
  }
}

// No overlay starts or ends on this date, or later.
pub spec fn are_before(all: [Overlay], date: Int) -> Bool {
  every overlay in all {
    overlay.start < date and (overlay.end < date or overlay.end == no_date)
  }
}

pub spec fn has_edge(all: [Overlay], date: Int) -> Bool {
  any overlay in all { overlay.start == date or overlay.end == date }
}

pub spec fn strays_on(all: [Overlay], strays: [Stray], date: Int) -> [Stray] {
  opaque
  number = all.find_where(overlay => overlay.start <= date < overlay.end) else return []
  strays.slice(first_speck(all, number), all[number].speck_end) else []
}

pub proof fn strays_on_overlay(all: [Overlay], strays: [Stray], number: Int, date: Int) {
  require are_valid(all, strays),
    0 <= number < all.size,
    all[number].start <= date < all[number].end
  claim strays_on(all, strays, date) == strays[first_speck(all, number)..all[number].speck_end]
}

pub proof fn strays_on_gap(all: [Overlay], strays: [Stray], date: Int) {
  require every overlay in all { not (overlay.start <= date < overlay.end) }
  claim strays_on(all, strays, date) == []
}

// The label of the last stray that's at a cell.
pub spec fn label_among(strays: [Stray], cell: Int) -> Label? {
  claim if result is some(label) {
    any stray in strays { stray.cell == cell and stray.label == label }
  }

  claim if result is none {
    every stray in strays { stray.cell != cell }
  }

  last = strays.last() else return none
  if last.cell == cell { last.label } else { label_among(strays[..strays.size - 1], cell) }
}

// The strays are the mask's cells before `end`, in order, with their labels in the grid.
pub spec fn lists(strays: [Stray], cells: Mask, grid: [Label], stride: Int, end: Int) -> Bool {
  are_in_order(strays)
    and (every stray in strays { stray.cell < end })
    and every cell in 0..min(end, cell_count) {
      label_among(strays, cell)
        == if cells.has(cell) { sheet.label_in(grid, stride, cell) } else { none }
    }
}

// The latest overlay lasts until the era's end.
pub proof fn strays_stay(all: [Overlay], strays: [Stray], date: Int) {
  require are_valid(all, strays), are_before(all, date + 1), date <= last_date
  claim strays_on(all, strays, date) == strays_on(all, strays, last_date)
}

pub spec fn Overlays.has_grown(self, earlier: Overlays, strays: [Stray]) -> Bool {
  @all.size <= earlier.all.size + 1 and @specks.size == earlier.specks.size + strays.size
}
