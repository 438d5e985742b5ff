// Checks atlases of the benchmark's 500 large maps against those maps.

import borders { Atlas, Label, Year }
import ../bench/world { History }

data Mismatch { what: Text, year: Year }

fn main() {
  // The speckle is left out, since it takes gigabytes.
  for history in [History.provinces, History.retraced, History.conquests] { check(history) }
}

fn check(history: History) {
  atlas = history.atlas()
  var frame = atlas.window(atlas.years[0], atlas.bounds), shown = atlas.years[0]
  history.play((year, cells) => {
    apply_changes(atlas, shown, year, edit frame)
    if frame != cells { fail Mismatch { what: "changes", year } }

    // This year is between two maps.
    shown = year + 1
    frame.fill(65_535)
    atlas.draw(shown, atlas.bounds, edit frame)
    if frame != cells { fail Mismatch { what: "window", year } }
    check_timelines(atlas, year, cells)
  })

  Console.print("{history.name}: {atlas.years.size} maps match, in {atlas.entry_count()} entries")
}

fn apply_changes(atlas: Atlas, start: Year, end: Year, edit frame: [Label]) {
  for transfer in atlas.changes(start, end, atlas.bounds) {
    if transfer.before == transfer.after { fail Mismatch { what: "empty change", year: end } }
    for place in transfer.land {
      for y in place.y..place.y + place.height {
        for edit cell in frame[y * world.width + place.x..][..place.width] {
          if cell != transfer.before { fail Mismatch { what: "earlier holder", year: end } }
          cell = transfer.after
        }
      }
    }
  }
}

// Tries the spots along the map's diagonal.
fn check_timelines(atlas: Atlas, year: Year, cells: [Label]) {
  for y in 0..world.height {
    x = y * world.width / world.height
    spans = atlas.timeline(x, y)
    label = spans.last_where(span => span.start <= year)?.label
    if label != cells[y * world.width + x] { fail Mismatch { what: "timeline", year } }
  }
}
