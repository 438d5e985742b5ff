// The made-up histories that are timed and checked. Each is the same every time that it's played.

import borders { Atlas, Builder, Label, Year }
import random { Rng }
import ./provinces

pub const width = 4096
pub const height = 2048
pub const cell_count = width * height
pub const map_count = 500
pub const holder_count = 300

// The sea's label. The others are states and disputes.
pub const sea = Label(0)

pub type History =
  | provinces  // An exhibit's usual maps. Each fifth is traced afresh, and the next is exact again.
  | retraced   // The same, but the maps in between copy the latest tracing.
  | conquests  // Each map draws new borders.
  | speckle    // Each map changes single cells, all over.

pub fn year_of(map: Int) -> Year { Year(4 * map) }

pub fn new_builder() -> Builder {
  var builder = Builder.new(width, height)
  _ = builder.label(:unclaimed)
  for n in 1..=holder_count {
    _ = builder.label(if n % 10 == 9 { :disputed(["{n - 1}", "{n - 2}"]) } else { :state("{n}") })
  }

  builder
}

pub fn History.atlas(self) -> Atlas {
  var builder = new_builder()
  @play((year, cells) => builder.add(year, cells))
  builder.build()
}

// Calls `visit` with each map in turn. About 1% of the land changes hands from one to the next.
pub fn History.play<E>(self, visit: fn(Year, [Label]) fails E) fails E {
  var rng = random.new(1648), grid = List.filled(cell_count, sea)
  if self is :provinces | :retraced {
    var land = provinces.settle(edit grid, edit rng)
    for map in 0..map_count {
      if map > 0 { land.pass_some_on(edit grid, edit rng) }
      if self is :provinces or map % 5 == 0 { land.erase_tracing(edit grid) }
      if map % 5 == 0 { land.trace_afresh(edit grid, edit rng) }
      visit(year_of(map), grid)
    }

    return
  }

  for _ in 0..600 { conquer(edit grid, rng.between(40, 250), edit rng) }
  for map in 0..map_count {
    visit(year_of(map), grid)
    if self is :conquests {
      for _ in 0..6 { conquer(edit grid, rng.between(2, 120), edit rng) }
    } else {
      for _ in 0..grid.size / 100 { grid[rng.below(grid.size)] = random_holder(edit rng) }
    }
  }
}

fn random_holder(edit rng: Rng) -> Label { Label(u16(1 + rng.below(holder_count))) }

// Gives some holder a round region with ragged edges.
fn conquer(edit grid: [Label], radius: Int, edit rng: Rng) {
  var center_x = rng.below(width)
  (center_y, label) = (rng.below(height), random_holder(edit rng))
  for y in max(0, center_y - radius)..min(height, center_y + radius) {
    center_x += rng.between(-2, 2)
    reach = (radius.pow(2) - (y - center_y).pow(2)).isqrt()
    for x in max(0, center_x - reach)..min(width, center_x + reach) { grid[y * width + x] = label }
  }
}
