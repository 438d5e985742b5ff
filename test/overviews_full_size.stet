// Zooms out from maps of 4096 by 2048 cells.

import borders { Atlas, Builder, Holder, Label, Rect }
import ../bench/world { History }

data Mismatch { what: Text }

fn main() {
  built = two_states()
  check_two_states(built)
  check_two_states(Atlas.load(built.save(), world.cell_count))
  check_benchmark()
  Console.print("the zoomed-out pictures match")
}

const avar = Label(1)
const bren = Label(2)

// Bren has just over half of the map, and the higher label.
fn two_states() -> Atlas {
  var builder = Builder.new(4096, 2048)
  holders: List<Holder> = [:unclaimed, :state("Avar"), :state("Bren"), :state("Cole")]
  for holder in holders { _ = builder.label(holder) }
  builder.add(900, List.filled_by(4096 * 2048, at => if at % 4096 < 2049 { bren } else { avar }))
  builder.build()
}

fn check_two_states(atlas: Atlas) {
  halves = List.filled_by(1024 * 512, at => if at % 1024 < 512 { bren } else { avar })
  if atlas.overview(900, atlas.bounds, 4) != halves { fail Mismatch { what: "the two halves" } }
  if atlas.overview(900, atlas.bounds, 4096) != [bren] { fail Mismatch { what: "the one pixel" } }
}

// Tries every 49th map, so that some are freshly traced and some aren't.
fn check_benchmark() {
  atlas = History.provinces.atlas()
  inner = Rect { x: 37, y: 5, width: 4001, height: 2039 }
  History.provinces.play((year, cells) => {
    if year % world.year_of(49) != 0 { return }
    if atlas.overview(year, atlas.bounds, 1) != cells {
      fail Mismatch { what: "{year} at scale 1" }
    }

    for (place, scale) in [(atlas.bounds, 4), (inner, 3), (inner, 45), (inner, 1500)] {
      if atlas.overview(year + 1, place, scale) != shrunk(cells, atlas.holders, place, scale) {
        fail Mismatch { what: "{year} at scale {scale}" }
      }
    }
  })
}

// The plain version, which sorts each block's cells and ranks their runs by length.
fn shrunk(grid: [Label], holders: [Holder], place: Rect, scale: Int) -> List<Label> {
  var pixels = List<Label>()
  (right, bottom) = (place.x + place.width, place.y + place.height)
  for top in place.y..bottom by scale {
    for left in place.x..right by scale {
      var cells = List<Label>()
      for y in top..min(top + scale, bottom) {
        cells.extend(grid.chunk(y, world.width)[left..min(left + scale, right)])
      }

      cells.sort()
      ranked = cells.chunks_by(label => label).list().sorted_by(run => -run.size).map(run => run[0])
      dispute = ranked.first_where(label => {
        holders[Int(label)] is :disputed(names)
          and names.any(name => holders[Int(ranked[0])] == :state(name))
      })

      pixels.push(dispute else ranked[0])
    }
  }

  pixels
}
