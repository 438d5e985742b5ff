// Pins down how `changes` cuts land into rectangles, and the order of its answer.

import borders { Label, Rect, Transfer, Year }
import random
import ./model { Model, each_history }

pub data Question { start: Year, end: Year, window: Rect }
type Transfers = Map<(Label, Label), Transfer>

pub fn plain_transfers(plain: Model, ask: Question) -> List<Transfer> {
  var side = 16, found: Transfers = Map()
  while side < max(plain.width, plain.height) { side *= 2 }
  cut_square(plain, ask, Rect { x: 0, y: 0, width: side, height: side }, edit found)
  found.values().sorted_by(transfer => (-transfer.area, transfer.before, transfer.after))
}

// A square stays whole if it has one holder in each year. Otherwise its quadrants come in order.
fn cut_square(plain: Model, ask: Question, square: Rect, edit found: Transfers) {
  visible = ask.window.overlap(square) else return
  if square.width == 8 { return cut_tile(plain, ask, visible, edit found) }

  bounds = Rect { x: 0, y: 0, width: plain.width, height: plain.height }
  on_map = bounds.overlap(square) else panic("the window is on the map")
  (before, after) = (plain.window(ask.start, on_map), plain.window(ask.end, on_map))
  if before.min() == before.max() and after.min() == after.max() {
    return add((before[0], after[0]), visible, edit found)
  }

  half = square.width / 2
  for (x, y) in [(0, 0), (half, 0), (0, half), (half, half)] {
    quadrant = Rect { x: square.x + x, y: square.y + y, width: half, height: half }
    cut_square(plain, ask, quadrant, edit found)
  }
}

// Each rectangle starts at the first cell that's left, and goes as far right, then down, as it can.
fn cut_tile(plain: Model, ask: Question, tile: Rect, edit found: Transfers) {
  (before, after) = (plain.window(ask.start, tile), plain.window(ask.end, tile))
  var left = List<(Label, Label)?>.filled_by(before.size, at => (before[at], after[at]))
  for at in 0..left.size {
    pair = left[at] else continue
    (x, y) = (at % tile.width, at / tile.width)
    var width = 1, height = 0
    while x + width < tile.width and left[at + width] == pair { width += 1 }
    while y + height < tile.height {
      edit row = left[at + height * tile.width..][..width]
      if row.any(cell => cell != pair) { break }
      row.fill(none)
      height += 1
    }

    add(pair, Rect { x: tile.x + x, y: tile.y + y, width, height }, edit found)
  }
}

fn add(pair: (Label, Label), place: Rect, edit found: Transfers) {
  (before, after) = pair
  if before == after { return }
  edit transfer = found.get_or_insert(pair, Transfer { before, after })
  transfer.area += place.width * place.height
  transfer.land.push(place)
}

test "the rectangles follow the tree's squares" (seed: u64) {
  each_history(seed, (plain, atlas, edit rng) => {
    years = plain.all_years()
    for _ in 0..6 {
      (start, end) = (years[rng.below(years.size)], years[rng.below(years.size)])
      window = if rng.chance(0.5) { atlas.bounds } else { plain.random_window(edit rng) }
      expect atlas.changes(start, end, window)
        == plain_transfers(plain, Question { start, end, window })
    }
  })
}

test "that holds across regions, and for a square that's larger than one" {
  (width, height) = (1030, 520)
  before = List.filled_by(width * height, at => Label(u16(Int(at % width > 700 + at / width % 9))))
  after = List.filled_by(
    width * height,
    at => Label(u16(2 + Int(at / width > 514 - at % width / 512 * 300))),
  )
  plain = Model { width, height, maps: [(800, before), (900, after)] }
  window = each(Rect { x: 0, y: 0, width, height }, Rect { x: 3, y: 200, width: 800, height: 317 })
  ask = Question { start: 800, end: 900, window }
  expect plain.atlas().changes(800, 900, window) == plain_transfers(plain, ask)
}

test "a region that's passed over as unchanged really is" (seed: u64) {
  var rng = random.new(seed), plain = Model { width: 600, height: 3, maps: [] }
  var grid = List.filled(600 * 3, Label(0))
  for year in 0..12 {
    (start, label) = (rng.below(3) * 256 + rng.below(2) * 40, Label(u16(rng.below(3))))
    end = min(600, start + [1, 256, 600][rng.below(3)])
    for y in 0..3 { grid.chunk(y, 600)[start..end].fill(label) }
    plain.maps.push((Year(year), grid))
  }

  atlas = plain.atlas()
  for _ in 0..20 {
    ask = Question { start: Year(rng.below(12)), end: Year(rng.below(12)), window: atlas.bounds }
    expect atlas.changes(ask.start, ask.end, ask.window) == plain_transfers(plain, ask)
  }
}
