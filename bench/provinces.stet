// A world that's half sea and half ragged provinces, which pass whole from one holder to another.

import borders { Label }
import random { Rng }
import ./world { height, holder_count, sea, width }

// Each square of this side has one province's capital.
const spacing = 40
const columns = width / spacing + 1
const rows = height / spacing + 1

data Province {
  x: Int,
  y: Int,
  holder: Label = sea,
  neighbors: List<u16> = [],

  // Its cells, as ranges of the grid.
  runs: List<(u32, u32)> = [],
}

// A cell, its province, and the province that's beside it.
data BorderCell { at: u32, own: u16, other: u16 }

pub type Land {
  provinces: List<Province>,
  dry: List<Int>,
  border: List<BorderCell> = [],
  misplaced: List<BorderCell> = [],
}

// Makes up the provinces and their first holders, and draws them.
pub fn settle(edit grid: [Label], edit rng: Rng) -> Land {
  var provinces = List.filled_by(columns * rows, at => Province {
    x: at % columns * spacing + rng.below(spacing),
    y: at / columns * spacing + rng.below(spacing),
  })

  by_altitude = List.filled_by(provinces.size, at => at).sorted_by(at => altitude(provinces[at]))
  dry = by_altitude.last_items(provinces.size / 2)
  seats = rng.sample(dry, holder_count).map(at => (provinces[at].x, provinces[at].y))
  for at in dry {
    nearest = seats.find_min_by(((x, y)) => provinces[at].distance_squared(x, y))
    provinces[at].holder = Label(u16(1 + (nearest else panic("there are seats"))))
  }

  var land = Land { provinces, dry }
  land.survey(edit grid, edit rng)
  for province in land.provinces { province.paint(edit grid) }
  land
}

// Finds each province's cells and neighbors, with `grid` as scratch space.
fn Land.survey(edit self, edit grid: [Label], edit rng: Rng) {
  grid.parallel_chunks(width, (start, edit row) => {
    for x, edit cell in row { cell = Label(u16(province_at(@provinces, x, start / width))) }
  })

  for at, cell in grid {
    @provinces[Int(cell)].add_cell(u32(at))
    if not (0 < at % width < width - 1 and 0 < at / width < height - 1) { continue }
    beside = [grid[at - 1], grid[at + 1], grid[at - width], grid[at + width]]
    if beside.all(other => other == cell) { continue }
    other = u16(rng.choice(beside.filter(label => label != cell)) else panic("one differs"))
    if @provinces[Int(cell)].holder == sea and @provinces[Int(other)].holder == sea { continue }
    @provinces[Int(cell)].neighbors.push_unique(other)
    @border.push(BorderCell { at: u32(at), own: u16(cell), other })
  }
}

// Returns the province whose capital is nearest, once the spot is nudged to make borders ragged.
fn province_at(provinces: [Province], x: Int, y: Int) -> Int {
  near_x = x + (noise(1, x, y, 16) * 14 + noise(2, x, y, 4) * 5) / 256 - 9
  near_y = y + (noise(3, x, y, 16) * 14 + noise(4, x, y, 4) * 5) / 256 - 9
  var best = (Int.max_value(), 0)
  for row in max(0, near_y / spacing - 1)..min(rows, near_y / spacing + 2) {
    for column in max(0, near_x / spacing - 1)..min(columns, near_x / spacing + 2) {
      at = row * columns + column
      best = min(best, (provinces[at].distance_squared(near_x, near_y), at))
    }
  }

  best.1
}

fn altitude(province: Province) -> Int {
  3 * noise(5, province.x, province.y, 640) + noise(6, province.x, province.y, 160)
}

// Returns a number below 256 that varies smoothly over about `scale` cells.
fn noise(seed: Int, x: Int, y: Int, scale: Int) -> Int {
  var sum = 0
  for (down, row_weight) in [(0, scale - y % scale), (1, y % scale)] {
    for (right, weight) in [(0, scale - x % scale), (1, x % scale)] {
      corner = u64((seed << 32) + ((y / scale + down) << 16) + x / scale + right)
      mixed = corner *% 0x9e37_79b9_7f4a_7c15
      sum += Int(((mixed ^ (mixed >> 29)) *% 0xbf58_476d_1ce4_e5b9) >> 56) * weight * row_weight
    }
  }

  sum / (scale * scale)
}

fn Province.distance_squared(self, x: Int, y: Int) -> Int { (@x - x).pow(2) + (@y - y).pow(2) }

fn Province.add_cell(edit self, at: u32) {
  if edit @runs.last() is some(run) and run.1 == at { run.1 += 1 } else { @runs.push((at, at + 1)) }
}

fn Province.paint(self, edit grid: [Label]) {
  for (start, end) in @runs { grid[start..end].fill(@holder) }
}

// Gives 1% of the provinces to a neighbor's holder.
pub fn Land.pass_some_on(edit self, edit grid: [Label], edit rng: Rng) {
  var passed = 0
  while passed < @dry.size / 100 {
    at = @dry[rng.below(@dry.size)]
    neighbor = rng.choice(@provinces[at].neighbors) else continue
    winner = @provinces[Int(neighbor)].holder
    if winner == sea or winner == @provinces[at].holder { continue }
    @provinces[at].holder = winner
    @provinces[at].paint(edit grid)
    passed += 1
  }
}

// Puts a tenth of the border cells on the wrong side.
pub fn Land.trace_afresh(edit self, edit grid: [Label], edit rng: Rng) {
  for cell in @border {
    if rng.below(10) != 0 { continue }
    grid[cell.at] = @provinces[Int(cell.other)].holder
    @misplaced.push(cell)
  }
}

pub fn Land.erase_tracing(edit self, edit grid: [Label]) {
  for cell in @misplaced { grid[cell.at] = @provinces[Int(cell.own)].holder }
  @misplaced.clear()
}
