// Pins down how `changes` cuts land into rectangles, and the order of its answer.

import borders { Label, Rect, Year }
import random
import ./support/histories { each_history, random_window }
import ./support/model { Model }

test "the rectangles follow the tree's squares" (seed: u64) {
  each_history(seed, (plain, atlas, edit rng) => {
    years = plain.all_years()
    for _ in 0..6 {
      (start, end) = (years[rng.below(years.size)], years[rng.below(years.size)])
      window = if rng.chance(0.5) { atlas.bounds } else { random_window(plain, edit rng) }
      expect atlas.changes(start, end, window) == plain.changes(start, end, window)
    }
  })
}

test "that holds across regions, and for a square that's larger than one" {
  (width, height) = (1030, 520)
  before = List.filled_by(width * height, at => Label(u16(Int(at % width > 700 + at / width % 9))))
  after = List.filled_by(
    width * height,
    at => Label(u16(2 + Int(at / width > 514 - at % width / 512 * 300))),
  )
  plain = Model { width, height, maps: [(800, before), (900, after)] }
  window = each(Rect { x: 0, y: 0, width, height }, Rect { x: 3, y: 200, width: 800, height: 317 })
  expect plain.atlas().changes(800, 900, window) == plain.changes(800, 900, window)
}

test "a region that's passed over as unchanged really is" (seed: u64) {
  var rng = random.new(seed), plain = Model { width: 600, height: 3, maps: [] }
  var grid = List.filled(600 * 3, Label(0))
  for year in 0..12 {
    (start, label) = (rng.below(3) * 256 + rng.below(2) * 40, Label(u16(rng.below(3))))
    end = min(600, start + [1, 256, 600][rng.below(3)])
    for y in 0..3 { grid.chunk(y, 600)[start..end].fill(label) }
    plain.maps.push((Year(year), grid))
  }

  atlas = plain.atlas()
  for _ in 0..20 {
    (start, end) = (Year(rng.below(12)), Year(rng.below(12)))
    expect atlas.changes(start, end, atlas.bounds) == plain.changes(start, end, atlas.bounds)
  }
}
