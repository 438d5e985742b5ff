// Saves the benchmark's 500 large maps, 1,000 blank ones, and 200 that each change every cell, and
// loads them again.

import borders { Atlas, Builder, Label, Span, Year }
import ../bench/day
import ../bench/world { History, cell_count }

data Mismatch { what: Text }
data TooLarge { what: Text, size: Int }

fn main() {
  built = History.provinces.atlas()
  saved = built.save()
  Console.print("the benchmark's history takes {saved.size.with_commas()} bytes")
  if saved.size > 25_000_000 {
    fail TooLarge { what: "the benchmark's history", size: saved.size }
  }

  check_loaded(Atlas.load(saved, cell_count), built)
  check_blank_maps()
  check_conquests()
}

fn check_loaded(loaded: Atlas, built: Atlas) {
  if loaded.bounds != built.bounds
      or loaded.years != built.years
      or loaded.holders != built.holders {
    fail Mismatch { what: "the bounds, years or holders" }
  }

  var frame = List.filled(cell_count, Label(0))
  History.provinces.play((year, cells) => {
    loaded.draw(year, loaded.bounds, edit frame)
    if frame != cells { fail Mismatch { what: "the map of {year}" } }
  })

  if day.spend(loaded, 1) != day.spend(built, 1) { fail Mismatch { what: "the day's answers" } }
}

fn check_blank_maps() {
  var builder = Builder.new(world.width, world.height)
  grid = List.filled(cell_count, builder.label(:unclaimed))
  years = List.filled_by(1000, year => Year(year))
  for year in years { builder.add(year, grid) }
  saved = builder.build().save()
  Console.print("1,000 blank maps take {saved.size.with_commas()} bytes")
  if saved.size >= 20_000 { fail TooLarge { what: "the blank maps", size: saved.size } }
  if Atlas.load(saved, cell_count).years != years {
    fail Mismatch { what: "the blank maps' years" }
  }
}

// Avar holds every cell in the odd years, and Bren in the even ones.
fn check_conquests() {
  var builder = Builder.new(world.width, world.height)
  _ = builder.label(:unclaimed)
  (avar, bren) = (builder.label(:state("Avar")), builder.label(:state("Bren")))
  grids = [List.filled(cell_count, bren), List.filled(cell_count, avar)]
  for year in 1..=200 { builder.add(Year(year), grids[year % 2]) }
  spans = Atlas.load(builder.build().save(), cell_count).timeline(4095, 2047)
  if spans.size != 200 or spans.last() != Span { label: bren, start: 200, end: none } {
    fail Mismatch { what: "the conquests' timeline" }
  }
}
