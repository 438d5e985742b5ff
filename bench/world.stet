// A made-up history at an exhibit's size. It's the same each time that it's played.

import borders { Builder, Label, Year }
import random { Rng }

pub const width = 4096
pub const height = 2048
pub const map_count = 500
const holder_count = 300

pub fn year_of(map: Int) -> Year { Year(4 * map) }

pub fn new_builder() -> Builder {
  var builder = Builder.new(width, height)
  for n in 0..holder_count {
    _ = builder.label(if n % 10 == 9 { :disputed(["{n - 1}", "{n - 2}"]) } else { :state("{n}") })
  }

  builder
}

// Calls `visit` with each map in turn. About 1% of the land changes hands from one to the next.
pub fn play<E>(visit: fn(Year, [Label]) fails E) fails E {
  var rng = random.new(1648), grid = List.filled(width * height, Label(0))
  for _ in 0..600 { conquer(edit grid, rng.between(40, 250), edit rng) }
  for map in 0..map_count {
    visit(year_of(map), grid)
    for _ in 0..6 { conquer(edit grid, rng.between(2, 120), edit rng) }
  }
}

// Gives some holder a round region with ragged edges.
fn conquer(edit grid: [Label], radius: Int, edit rng: Rng) {
  var center_x = rng.below(width)
  (center_y, label) = (rng.below(height), Label(u16(rng.below(holder_count))))
  for y in max(0, center_y - radius)..min(height, center_y + radius) {
    center_x += rng.between(-2, 2)
    reach = (radius.pow(2) - (y - center_y).pow(2)).isqrt()
    for x in max(0, center_x - reach)..min(width, center_x + reach) { grid[y * width + x] = label }
  }
}
