// Makes up histories to compare the index with the plain version on. There are three kinds: random,
// traced and restless.

import borders { Atlas, Label, Rect, Year }
import random { Rng }
import ./model { Model, holders, label_count }

// Calls `check` with several histories, since one seed's may be a dull one.
pub fn each_history<E>(seed: u64, check: fn(Model, Atlas, edit Rng) fails E) {
  var rng = random.new(seed)
  for turn in 0..5 {
    model = match turn {
      3 => traced_model(edit rng)
      4 => restless_model(12, edit rng)
      else => random_model(edit rng)
    }

    check(model, model.atlas(), edit rng)
  }
}

// Sides on and beside the edges of tiles, of leaves and of larger squares.
const sides = [1, 2, 7, 8, 9, 16, 17, 24, 32, 33, 41, 64, 70, 128]

// A short history, on a map of any shape.
fn random_model(edit rng: Rng) -> Model {
  var model = Model {
    width: sides[rng.below(sides.size)],
    height: sides[rng.below(sides.size)],
    maps: [],
  }

  var grid = List.filled(model.width * model.height, random_label(edit rng))
  var year = rng.below(20) - 15
  for _ in 0..1 + rng.below(12) {
    for _ in 0..rng.below(4) { redraw_part(model, edit grid, edit rng) }
    model.maps.push((Year(year), grid))
    year += 1 + rng.below(3)
  }

  model
}

// Conquers a part, scatters labels over it, or restores it from an earlier map.
fn redraw_part(model: Model, edit grid: List<Label>, edit rng: Rng) {
  place = if rng.chance(0.5) {
    random_window(model, edit rng)
  } else {
    random_square(model, edit rng)
  }

  (kind, conqueror) = (rng.below(5), random_label(edit rng))
  earlier = model.maps.get(rng.below(model.maps.size + 1))
  for y in place.y..min(place.y + place.height, model.height) {
    for x in place.x..min(place.x + place.width, model.width) {
      at = y * model.width + x
      grid[at] = if kind == 0 {
        random_label(edit rng)
      } else if kind == 1 and earlier is some(map) {
        map.1[at]
      } else {
        conqueror
      }
    }
  }
}

fn random_label(edit rng: Rng) -> Label { Label(u16(rng.below(holders.size))) }

// One that lines up with the quadtree, so that squares are often merged and divided again.
fn random_square(model: Model, edit rng: Rng) -> Rect {
  side = 1 << rng.below(8)
  (x, y) = (rng.below(model.width), rng.below(model.height))
  Rect { x: x - x % side, y: y - y % side, width: side, height: side }
}

pub fn random_window(model: Model, edit rng: Rng) -> Rect {
  (x, y) = (rng.below(model.width), rng.below(model.height))
  Rect { x, y, width: 1 + rng.below(model.width - x), height: 1 + rng.below(model.height - y) }
}

// A longer history, of provinces that change hands, and of single cells that stray from them for
// one map or for good.
fn traced_model(edit rng: Rng) -> Model {
  (width, height) = [(32, 32), (64, 64), (70, 33), (100, 40)][rng.below(4)]
  var model = Model { width, height, maps: [] }, grid = List.filled(width * height, Label(0))
  labels = [3, 8, label_count][rng.below(3)]
  provinces = List.filled_by(1 + rng.below(20), _ => random_window(model, edit rng))
  for year in 0..1 + rng.below(40) {
    for _ in 0..rng.below(3) {
      place = if rng.chance(0.05) {
        Rect { x: 0, y: 0, width, height }
      } else {
        provinces[rng.below(provinces.size)]
      }

      label = Label(u16(rng.below(labels)))
      for y in place.y..place.y + place.height {
        grid.chunk(y, width)[place.x..][..place.width].fill(label)
      }
    }

    scatter(edit grid, [0, 0, 1, 3][rng.below(4)], labels, edit rng)
    var traced = grid
    scatter(edit traced, [0, 0, 5, 20, 20, 400][rng.below(6)], labels, edit rng)
    model.maps.push((Year(year), traced))
  }

  model
}

fn scatter(edit grid: [Label], count: Int, labels: Int, edit rng: Rng) {
  for _ in 0..count { grid[rng.below(grid.size)] = Label(u16(rng.below(labels))) }
}

// Squares of one size, scattered over part of a leaf. Each gets one of `labels` labels.
data Spots { side: Int, count: Int, labels: Int, seed: u64, do_move: Bool, do_relabel: Bool }

type Event =
  | spots(Spots)
  | conquest(Label)
  | undo(Int)  // Goes back this many maps.

// These are on and beside the limits on a leaf's zones, inks and strays.
const counts = [1, 1, 2, 4, 5, 7, 11, 12, 13, 14, 16, 47, 48, 64, 65, 128, 129]

fn random_event(edit rng: Rng) -> Event {
  match rng.below(6) {
    0 => :conquest(Label(u16(rng.below(2))))
    1 => :undo(2 + rng.below(4))
    else => :spots(random_spots(edit rng))
  }
}

fn random_spots(edit rng: Rng) -> Spots {
  Spots {
    side: [1, 1, 1, 1, 2, 9][rng.below(6)],
    count: counts[rng.below(counts.size)],
    labels: if rng.chance(0.6) { label_count - 1 } else { [1, 3, 11, 15][rng.below(4)] },
    seed: u64(rng.below(1_000_000)),
    do_move: rng.chance(0.5),
    do_relabel: rng.chance(0.5),
  }
}

// Spots that come and go are the likeliest, since a larger square then hides their leaf.
fn random_events(edit rng: Rng) -> List<Event> {
  if rng.chance(0.4) { return [:spots(random_spots(edit rng)), :conquest(0)] }
  List.filled_by(1 + rng.below(6), _ => random_event(edit rng))
}

// A long history in which the same few things happen again and again. That's what shows a cost
// that's paid once too often, or an era that ends at a bad moment.
pub fn restless_model(map_count: Int, edit rng: Rng) -> Model {
  (width, height) = [(64, 32), (64, 32), (40, 33), (130, 32)][rng.below(4)]
  events = random_events(edit rng)
  var model = Model { width, height, maps: [] }, grid = List.filled(width * height, Label(0))
  for map in 0..map_count {
    match events[map % events.size] {
      :spots(spots) => spots.draw(map, width, edit grid)
      :conquest(label) => grid.fill(label)
      :undo(count) => if model.maps.get(map - count) is some(earlier) { grid = earlier.1 }
    }

    model.maps.push((Year(map), grid))
  }

  model
}

fn Spots.draw(self, map: Int, width: Int, edit grid: [Label]) {
  var rng = random.new(@seed + if @do_move { u64(map) } else { 0 })
  left = if @seed % 4 == 0 { min(32, width - 32) } else { 0 }
  for number in 0..@count {
    (x, y) = (left + rng.below(33 - @side), rng.below(33 - @side))
    turn = number + if @do_relabel { map * 7 } else { 0 }
    for row in y..y + @side {
      grid.chunk(row, width)[x..][..@side].fill(Label(u16(1 + turn % @labels)))
    }
  }
}
