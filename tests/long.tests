// Histories that outlast an era's 65,535 dates, often while a larger square hides the leaf.

import borders { Atlas, Builder, Label, Rect, Year }
import random { Rng }
import ../index/atlas
import ../index/draft { Draft }
import ./support/histories { each_history }
import ./support/model { Model, holders }

// Returns the atlas of a map for every year from 0 on, which is the model's latest. It leaves out
// the repeated maps' turns, which change nothing, and so is quick enough for generated histories.
fn yearly_atlas(plain: Model) -> Atlas {
  bounds = Rect { x: 0, y: 0, width: plain.width, height: plain.height }
  var tree = Draft.new(bounds)
  for (year, grid) in plain.maps { tree.add(u32(year), grid, tree.survey(grid)) }
  years = List.filled_by(plain.maps[plain.maps.size - 1].0 + 1, year => Year(year))
  atlas.assemble(
    bounds,
    years,
    holders,
    tree.pack() else panic("a small tree fits"),
    proof_only([]),
  )
}

// Puts up to two long waits between the maps, so that the eras run out a few maps later.
fn with_waits(plain: Model, edit rng: Rng) -> Model {
  var longer = plain, year = 0
  waits = [rng.below(plain.maps.size), rng.below(plain.maps.size)]
  for at, edit map in longer.maps {
    map.0 = Year(year)
    year += if waits.has(at) { 65_536 - rng.below(min(at + 4, 12)) } else { 1 }
  }

  longer
}

fn expect_answers(plain: Model, found: Atlas, spots: [(Int, Int)]) {
  for at, (year, grid) in plain.maps {
    expect found.window(year, found.bounds) == grid
    for (x, y) in spots {
      expect found.label_at(year, x, y) == grid[y * plain.width + x]
    }

    (earlier, earlier_grid) = plain.maps.get(at - 1) else continue
    if earlier == year - 1 { continue }
    expect found.window(year - 1, found.bounds) == earlier_grid
    expect found.changes(earlier, year - 1, found.bounds) == []
    expect found.changes(year - 1, year, found.bounds) == plain.changes(earlier, year, found.bounds)
  }

  for (x, y) in spots { expect found.timeline(x, y) == plain.timeline(x, y) }
}

test "every answer is right across a wait that uses up the eras' dates" (seed: u64) {
  each_history(seed, (short, _, edit rng) => {
    plain = with_waits(short, edit rng)
    spots = List.filled_by(100, _ => (rng.below(plain.width), rng.below(plain.height)))
    expect_answers(plain, yearly_atlas(plain), spots)
  })
}

// A leaf with some lone cells, and a stray, is hidden. Its neighbor then divides the square again,
// and at last the leaf shows, on or beside its era's last date.
fn hidden_for_long(lone_count: Int, cover: Label, showing: Int) -> Model {
  first = List.filled_by(33, x => Label(u16(if x < lone_count { 1 + x } else { 0 })))
  var traced = first, divided = List.filled(33, cover)
  (traced[20], divided[32]) = (1, 2)
  grids = [first, traced, List.filled(33, cover), divided, traced, first]
  years = [0, 1, 2, showing - 1, showing, showing + 1]
  Model { width: 33, height: 1, maps: List.filled_by(6, at => (Year(years[at]), grids[at])) }
}

const row = List.filled_by(33, x => (x, 0))

test "an era can run out while a larger square hides it" {
  plain = hidden_for_long(each(1, 14), Label(each(0, 1)), each(65_533..=65_537))
  expect_answers(plain, yearly_atlas(plain), row)
}

test "and so it can when each of those maps is really supplied" {
  set_time_limit(120s)
  plain = hidden_for_long(each(1, 14), 0, 65_535)
  var builder = Builder.new(33, 1)
  for n in 0..15 { _ = builder.label(:state("{n}")) }
  for at, (first, grid) in plain.maps {
    for year in first..(plain.maps.get(at + 1)?.0 else first + 1) { builder.add(Year(year), grid) }
  }

  expect_answers(plain, builder.build(), row)
}
