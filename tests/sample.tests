// version-1.atlas was saved by the first release that could save. Every later one has to load it,
// so never change the file or its history. A new version of the format gets a sample of its own.

import borders { Atlas, Builder, Holder, Label, Rect, Year }
import ./support/loading { roomy }

const sample: [u8] = embed "version-1.atlas"

// The history has every part of the format: each kind of holder, labels and years of several sizes,
// lone cells, boxes and squares in several frames, squares that overhang, and a map with no change.
const bounds = Rect { x: 0, y: 0, width: 600, height: 270 }
const years: List<Year> = [-3000, 0, 1648, 1649, 1815_06_09]

fn holders() -> List<Holder> {
  first: List<Holder> = [
    :unclaimed,
    :state("Côte d'Or"),
    :disputed(["Avar", "Bren"]),
    :disputed([]),
  ]
  first + List.filled_by(296, n => Holder.state("{n}"))
}

fn label_on(map: Int, x: Int, y: Int) -> Label {
  if map == 4 {
    return if x == 599 and y == 269 { 3 } else { 298 }
  }

  if map > 0 and x % 97 == 5 and y % 53 == 3 { return Label(u16(x / 2)) }
  if map > 1 and 250 <= x < 261 and 251 <= y < 258 { return 2 }
  if x > 200 + y / 3 { 1 } else { 0 }
}

fn grid_of(map: Int) -> List<Label> {
  List.filled_by(bounds.width * bounds.height, at => {
    label_on(map, at % bounds.width, at / bounds.width)
  })
}

fn built() -> Atlas {
  var builder = Builder.new(bounds.width, bounds.height)
  for holder in holders() { _ = builder.label(holder) }
  for map, year in years { builder.add(year, grid_of(map)) }
  builder.build()
}

test "the sample loads, with all its holders, years and cells" {
  atlas = Atlas.load(sample, roomy)
  expect atlas.bounds == bounds and atlas.years == years and atlas.holders == holders()
  for map, year in years { expect atlas.window(year, bounds) == grid_of(map) }
}

test "its history is still saved as those very bytes" { expect built().save() == sample }
