// The plain version, written from the spec: it keeps every map whole. This file also makes up
// histories to compare it with the index on.

import borders { Atlas, Builder, Holder, Label, Rect, Year }
import random { Rng }
import ./restless { restless_model }

pub data Model { width: Int, height: Int, maps: List<(Year, List<Label>)> }

// Label n stands for the holder at n.
pub const holders: List<Holder> = [
  :state("Avar"),
  :state("Bren"),
  :disputed(["Avar", "Bren"]),
  :disputed(["Avar"]),
  :unclaimed,
]

// The rest are states, so that a leaf can have more labels than it has zones or inks for.
pub const label_count = 100

pub fn Model.label_at(self, year: Year, x: Int, y: Int) -> Label {
  latest = @maps.last_where(map => map.0 <= year) else panic("there's no map yet")
  latest.1[y * @width + x]
}

pub fn Model.window(self, year: Year, place: Rect) -> List<Label> {
  var cells = List<Label>()
  for y in place.y..place.y + place.height {
    for x in place.x..place.x + place.width { cells.push(@label_at(year, x, y)) }
  }

  cells
}

pub fn Model.overview(self, year: Year, place: Rect, scale: Int) -> List<Label> {
  var pixels = List<Label>()
  for block in blocks_of(place, scale) {
    cells = @window(year, block)
    labels = Set.of(cells).keys()
    winner = commonest(labels, cells) else panic("a block has cells")
    pixels.push(commonest(labels.filter(label => is_claimant(winner, label)), cells) else winner)
  }

  pixels
}

// Returns the lowest of the labels that have the most cells.
fn commonest(labels: [Label], cells: [Label]) -> Label? {
  labels.sorted().max_by(label => cells.count(cell => cell == label))
}

// Avar claims both of the disputes in `holders`, and Bren the first.
pub fn is_claimant(state: Label, dispute: Label) -> Bool {
  (Int(state), Int(dispute)) is (0, 2) | (0, 3) | (1, 2)
}

// Cuts a window into blocks, row by row.
pub fn blocks_of(place: Rect, scale: Int) -> List<Rect> {
  var blocks = List<Rect>()
  for y in place.y..place.y + place.height by scale {
    for x in place.x..place.x + place.width by scale {
      blocks.push(
        place.overlap(Rect { x, y, width: scale, height: scale }) else panic("it has x, y")
      )
    }
  }

  blocks
}

pub fn Model.atlas(self) -> Atlas { @builder().build() }

pub fn Model.builder(self) -> Builder {
  var builder = Builder.new(@width, @height)
  for holder in holders { _ = builder.label(holder) }
  for n in holders.size..label_count { _ = builder.label(:state("{n}")) }
  for map in @maps { builder.add(map.0, map.1) }
  builder
}

// Every year from the first map's until just after the last one's.
pub fn Model.all_years(self) -> List<Year> {
  first = Int(@maps[0].0)
  List.filled_by(@maps[@maps.size - 1].0 - first + 2, at => Year(first + at))
}

// Sides on and beside the edges of tiles, of leaves and of larger squares.
const sides = [1, 2, 7, 8, 9, 16, 17, 24, 32, 33, 41, 64, 70, 128]

pub fn random_model(edit rng: Rng) -> Model {
  var model = Model {
    width: sides[rng.below(sides.size)],
    height: sides[rng.below(sides.size)],
    maps: [],
  }

  var grid = List.filled(model.width * model.height, random_label(edit rng))
  var year = rng.below(20) - 15
  for _ in 0..1 + rng.below(12) {
    for _ in 0..rng.below(4) { model.redraw_part(edit grid, edit rng) }
    model.maps.push((Year(year), grid))
    year += 1 + rng.below(3)
  }

  model
}

// Conquers a part, scatters labels over it, or restores it from an earlier map.
fn Model.redraw_part(self, edit grid: List<Label>, edit rng: Rng) {
  place = if rng.chance(0.5) { @random_window(edit rng) } else { @random_square(edit rng) }
  (kind, conqueror) = (rng.below(5), random_label(edit rng))
  earlier = @maps.get(rng.below(@maps.size + 1))
  for y in place.y..min(place.y + place.height, @height) {
    for x in place.x..min(place.x + place.width, @width) {
      at = y * @width + x
      grid[at] = if kind == 0 {
        random_label(edit rng)
      } else if kind == 1 and earlier is some(map) {
        map.1[at]
      } else {
        conqueror
      }
    }
  }
}

fn random_label(edit rng: Rng) -> Label { Label(u16(rng.below(holders.size))) }

// One that lines up with the quadtree, so that squares are often merged and divided again.
fn Model.random_square(self, edit rng: Rng) -> Rect {
  side = 1 << rng.below(8)
  (x, y) = (rng.below(@width), rng.below(@height))
  Rect { x: x - x % side, y: y - y % side, width: side, height: side }
}

pub fn Model.random_window(self, edit rng: Rng) -> Rect {
  (x, y) = (rng.below(@width), rng.below(@height))
  Rect { x, y, width: 1 + rng.below(@width - x), height: 1 + rng.below(@height - y) }
}

// A longer history, of provinces that change hands, and of single cells that stray from them for
// one map or for good.
pub fn traced_model(edit rng: Rng) -> Model {
  (width, height) = [(32, 32), (64, 64), (70, 33), (100, 40)][rng.below(4)]
  var model = Model { width, height, maps: [] }, grid = List.filled(width * height, Label(0))
  labels = [3, 8, label_count][rng.below(3)]
  provinces = List.filled_by(1 + rng.below(20), _ => model.random_window(edit rng))
  for year in 0..1 + rng.below(40) {
    for _ in 0..rng.below(3) {
      place = if rng.chance(0.05) {
        Rect { x: 0, y: 0, width, height }
      } else {
        provinces[rng.below(provinces.size)]
      }

      label = Label(u16(rng.below(labels)))
      for y in place.y..place.y + place.height {
        grid.chunk(y, width)[place.x..][..place.width].fill(label)
      }
    }

    scatter(edit grid, [0, 0, 1, 3][rng.below(4)], labels, edit rng)
    var traced = grid
    scatter(edit traced, [0, 0, 5, 20, 20, 400][rng.below(6)], labels, edit rng)
    model.maps.push((Year(year), traced))
  }

  model
}

fn scatter(edit grid: [Label], count: Int, labels: Int, edit rng: Rng) {
  for _ in 0..count { grid[rng.below(grid.size)] = Label(u16(rng.below(labels))) }
}

// Calls `check` with several histories, since one seed's may be a dull one.
pub fn each_history<E>(seed: u64, check: fn(Model, Atlas, edit Rng) fails E) {
  var rng = random.new(seed)
  for turn in 0..5 {
    model = match turn {
      3 => traced_model(edit rng)
      4 => restless_model(12, edit rng)
      else => random_model(edit rng)
    }

    check(model, model.atlas(), edit rng)
  }
}
