// Zoomed-out windows.

import borders { Atlas, Builder, Holder, Label, QueryError, Rect }
import ./support/histories { each_history, random_window }
import ./support/model { Model, blocks_of, is_claimant }

const map_of_900: List<Label> = [1, 1, 2, 2, 0] + [1, 3, 2, 1, 0] + [3, 3, 0, 2, 2]
const map_of_1200: List<Label> = [2, 2, 2, 2, 0] + [2, 3, 3, 3, 3] + [3, 3, 0, 2, 2]

fn labeled_builder(width: Int, height: Int) -> Builder {
  var builder = Builder.new(width, height)
  holders: List<Holder> = [:unclaimed, :state("Avar"), :state("Bren"), :state("Cole")]
  for holder in holders { _ = builder.label(holder) }
  builder
}

fn five_by_three() -> Atlas {
  var builder = labeled_builder(5, 3)
  builder.add(900, map_of_900)
  builder.add(1200, map_of_1200)
  builder.build()
}

test "each pixel shows who holds most of its block, on the latest map" {
  atlas = five_by_three()
  expect atlas.overview(each(900, 1199), atlas.bounds, 2) == [1, 2, 0, 3, 0, 2]
  expect atlas.overview(1200, atlas.bounds, 2) == [2, 2, 0, 3, 0, 2]
  expect atlas.overview(900, atlas.bounds, 3) == [1, 2]
  expect atlas.overview(1200, atlas.bounds, 3) == [2, 2]
}

test "blocks start at the window's corner, and stop at its edge" {
  expect five_by_three().overview(900, Rect { x: 1, y: 1, width: 3, height: 2 }, 2) == [3, 1]
}

test "a scale that covers the window gives one pixel, and scale 1 gives the map" {
  atlas = five_by_three()
  expect atlas.overview(900, atlas.bounds, each(5, Int.max_value())) == [2]
  expect atlas.overview(900, atlas.bounds, 1) == map_of_900
}

test "a window with no width or no height has no pixels" {
  (width, height) = each((0, 3), (3, 0), (0, 0))
  place = Rect { x: 2, y: 0, width, height }
  expect five_by_three().overview(900, place, each(1, 2, Int.max_value())) == []
}

test "a scale below 1 is refused, even for a window with no cells" {
  atlas = five_by_three()
  place = Rect { ..atlas.bounds, width: each(5, 0) }
  expect atlas.overview(900, place, each(0, -1, Int.min_value())) fails :scale_below_one
}

expect "{QueryError.scale_below_one}" == "the scale must be at least 1"

test "years and places are refused as for a window, whatever the scale" {
  (atlas, scale) = (five_by_three(), each(2, 0))
  expect atlas.overview(899, atlas.bounds, scale) fails :before_first_map(900)
  place = Rect { ..atlas.bounds, width: each(6, -1, Int.max_value()) }
  expect atlas.overview(900, place, scale) fails :outside_map
  expect atlas.overview(899, place, scale) fails :before_first_map(900)
}

// Shrinks a row to one pixel. Label 0 is Avar, 1 is Bren and 2 is their dispute. 3 is a dispute
// that names only Avar, 4 is unclaimed and 5 is another state.
fn pixel_for(cells: [Label]) -> Label {
  atlas = Model { width: cells.size, height: 1, maps: [(1, cells)] }.atlas()
  atlas.overview(1, atlas.bounds, cells.size)[0]
}

test "a dispute is counted as a holder of its own, and never for a claimant" {
  expect pixel_for([0, 0, 2, 2, 2, 1]) == 2
  expect pixel_for([0, 0, 2, 2, 5, 5, 5]) == 5
}

test "disputed land is never shown as a claimant's, even one who has most of the block" {
  expect pixel_for([0, 1, 1, 1, 2, 2]) == 2
  expect pixel_for([0, 2]) == 2
  expect pixel_for([0, 0, 0, 4, 4, 3]) == 3
}

test "of the winner's disputes, the largest is shown, and then the lowest" {
  expect pixel_for([0, 0, 0, 2, 3, 3]) == 3
  expect pixel_for([0, 0, 0, 3, 2]) == 2
  expect pixel_for([1, 1, 1, 2, 3, 3]) == 2
}

test "a winner who isn't a claimant is shown as usual" {
  expect pixel_for([1, 1, 3]) == 1
  expect pixel_for([4, 4, 2]) == 4
  expect pixel_for([3, 3, 2]) == 3
}

test "a dispute only affects its own block, and only in its own years" {
  maps: List<(i32, List<Label>)> = [(1, [0, 2, 0, 0, 0, 0]), (2, [0, 0, 0, 0, 0, 0])]
  atlas = Model { width: 6, height: 1, maps }.atlas()
  expect atlas.overview(1, atlas.bounds, 3) == [2, 0]
  expect atlas.overview(1, Rect { x: 2, y: 0, width: 4, height: 1 }, 4) == [0]
  expect atlas.overview(2, atlas.bounds, 3) == [0, 0]
}

test "any window at any scale is as the plain version shrinks it" (seed: u64) {
  each_history(seed, (plain, atlas, edit rng) => {
    for _ in 0..4 {
      year = rng.choice(plain.all_years()) else panic("there's a map")
      place = if rng.chance(0.3) { atlas.bounds } else { random_window(plain, edit rng) }
      scale = 1 + rng.below([4, 12, 140][rng.below(3)])
      pixels = atlas.overview(year, place, scale)
      expect pixels == plain.overview(year, place, scale)
      for at, block in blocks_of(place, scale) {
        cells = plain.window(year, block)
        expect cells.has(pixels[at]) and not cells.any(cell => is_claimant(pixels[at], cell))
      }

      expect atlas.overview(year, place, 1) == atlas.window(year, place)
    }
  })
}

test "a window of several strips has no seams" {
  (width, height) = (2100, 131)
  grid = List.filled_by(width * height, at => Label(u16((at / 7 + at * at % 11 / 8) % 5)))
  plain = Model { width, height, maps: [(0, grid)] }
  (place, scale) = (Rect { x: 3, y: 1, width: 2095, height: 129 }, each(5, 64))
  expect plain.atlas().overview(0, place, scale) == plain.overview(0, place, scale)
}
