import borders { Atlas, Label, Rect, Transfer }
import ./support/histories { each_history, random_window }
import ./support/model { ChangedCell, Model }

fn cells_of(transfer: Transfer) -> List<ChangedCell> {
  var cells = List<ChangedCell>()
  for place in transfer.land {
    for y in place.y..place.y + place.height {
      for x in place.x..place.x + place.width {
        cells.push((y, x, transfer.before, transfer.after))
      }
    }
  }

  cells
}

test "the changes cover each cell that differs once, and no other" (seed: u64) {
  each_history(seed, (plain, atlas, edit rng) => {
    years = plain.all_years()
    for start in years {
      end = years[rng.below(years.size)]
      place = if rng.chance(0.5) { atlas.bounds } else { random_window(plain, edit rng) }
      transfers = atlas.changes(start, end, place)
      expect transfers.flat_map(cells_of).sorted() == plain.changed_cells(start, end, place)
      expect transfers.all(
        transfer => 0 < transfer.area and transfer.area == cells_of(transfer).size
      )
      expect transfers.is_sorted_by(transfer => -transfer.area)

      pairs = transfers.map(transfer => (transfer.before, transfer.after))
      expect Set.of(pairs).size == pairs.size
    }
  })
}

fn lost_and_won_back() -> Atlas {
  (avar, bren) = (List.filled(50 * 20, Label(0)), List.filled(50 * 20, Label(1)))
  Model { width: 50, height: 20, maps: [(800, avar), (900, bren), (1000, avar)] }.atlas()
}

test "a whole map's conquest is one rectangle, in either direction" {
  atlas = lost_and_won_back()
  conquest = Transfer { before: 0, after: 1, area: 1000, land: [atlas.bounds] }
  expect atlas.changes(850, 950, atlas.bounds) == [conquest]
  expect atlas.changes(950, 850, atlas.bounds) == [Transfer { ..conquest, before: 1, after: 0 }]
}

test "land that was lost and won back hasn't changed hands" {
  atlas = lost_and_won_back()
  expect atlas.changes(800, 1000, atlas.bounds) == []
}

test "both years need a map, and the window has to be on it" {
  atlas = lost_and_won_back()
  expect atlas.changes(799, 900, atlas.bounds) fails :before_first_map(800)
  expect atlas.changes(900, 799, atlas.bounds) fails :before_first_map(800)
  expect atlas.changes(800, 900, Rect { ..atlas.bounds, y: 1 }) fails :outside_map
}
