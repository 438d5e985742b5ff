// Makes up long histories in which the same few things happen again and again. That's what shows
// a cost that's paid once too often, or an era that ends at a bad moment.

import borders { Label, Year }
import random { Rng }
import ./model { Model, label_count }

// Squares of one size, scattered over part of a leaf. Each gets one of `labels` labels.
data Spots { side: Int, count: Int, labels: Int, seed: u64, do_move: Bool, do_relabel: Bool }

type Event =
  | spots(Spots)
  | conquest(Label)
  | undo(Int)  // Goes back this many maps.

// These are on and beside the limits on a leaf's zones, inks and strays.
const counts = [1, 1, 2, 4, 5, 7, 11, 12, 13, 14, 16, 47, 48, 64, 65, 128, 129]

fn random_event(edit rng: Rng) -> Event {
  match rng.below(6) {
    0 => :conquest(Label(u16(rng.below(2))))
    1 => :undo(2 + rng.below(4))
    else => :spots(random_spots(edit rng))
  }
}

fn random_spots(edit rng: Rng) -> Spots {
  Spots {
    side: [1, 1, 1, 1, 2, 9][rng.below(6)],
    count: counts[rng.below(counts.size)],
    labels: if rng.chance(0.6) { label_count - 1 } else { [1, 3, 11, 15][rng.below(4)] },
    seed: u64(rng.below(1_000_000)),
    do_move: rng.chance(0.5),
    do_relabel: rng.chance(0.5),
  }
}

// Spots that come and go are the likeliest, since a larger square then hides their leaf.
fn random_events(edit rng: Rng) -> List<Event> {
  if rng.chance(0.4) { return [:spots(random_spots(edit rng)), :conquest(0)] }
  List.filled_by(1 + rng.below(6), _ => random_event(edit rng))
}

pub fn restless_model(map_count: Int, edit rng: Rng) -> Model {
  (width, height) = [(64, 32), (64, 32), (40, 33), (130, 32)][rng.below(4)]
  events = random_events(edit rng)
  var model = Model { width, height, maps: [] }, grid = List.filled(width * height, Label(0))
  for map in 0..map_count {
    match events[map % events.size] {
      :spots(spots) => spots.draw(map, width, edit grid)
      :conquest(label) => grid.fill(label)
      :undo(count) => if model.maps.get(map - count) is some(earlier) { grid = earlier.1 }
    }

    model.maps.push((Year(map), grid))
  }

  model
}

fn Spots.draw(self, map: Int, width: Int, edit grid: [Label]) {
  var rng = random.new(@seed + if @do_move { u64(map) } else { 0 })
  left = if @seed % 4 == 0 { min(32, width - 32) } else { 0 }
  for number in 0..@count {
    (x, y) = (left + rng.below(33 - @side), rng.below(33 - @side))
    turn = number + if @do_relabel { map * 7 } else { 0 }
    for row in y..y + @side {
      grid.chunk(row, width)[x..][..@side].fill(Label(u16(1 + turn % @labels)))
    }
  }
}
