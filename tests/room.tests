// Checks the bytes that an atlas, a builder and a saved file take against what changed, by the
// limits in README.md. The number of the index's entries is in entries.tests.

import borders { Builder, Label, Year }
import bytes
import random
import ./support/histories { each_history, restless_model }
import ./support/model { Model, label_count }

// For each cell that a map changed, and each square of the tree above one.
const change_bytes = 40

// Once, for each leaf that any map changed.
const leaf_bytes = 4096

fn size_of<T: Owned>(value: T) -> Int { bytes.memory_size(value) else panic("it can be measured") }

// The first map is a change to a grid of label 0. A cell at the map's edge counts once for each
// place past the edge where its leaf repeats it.
fn allowance(plain: Model) -> Int {
  var leaves = Set<(Int, Int)>(), changes = 0
  blank = List.filled(plain.width * plain.height, Label(0))
  for number, (_, grid) in plain.maps {
    before = if number == 0 { blank[..] } else { plain.maps[number - 1].1[..] }
    var squares = Set<(Int, Int, Int)>()
    for at, label in grid {
      if label == before[at] { continue }
      (x, y) = (at % plain.width, at / plain.width)
      changes += copies(x, plain.width) * copies(y, plain.height)
      if squares.has((32, x / 32, y / 32)) { continue }
      leaves.add((x / 32, y / 32))
      for side in plain.square_sides() { squares.add((side, x / side, y / side)) }
    }

    changes += squares.size
  }

  changes * change_bytes + leaves.size * leaf_bytes
}

fn copies(place: Int, size: Int) -> Int {
  if place == size - 1 { size.round_up(32) - place } else { 1 }
}

// What the maps add to an atlas, to a builder and to the saved bytes, beyond the same years' maps
// with only label 0.
fn growth(plain: Model) -> (Int, Int, Int) {
  blank = List.filled(plain.width * plain.height, Label(0))
  (least, builder) =
    (Model { ..plain, maps: plain.maps.map(map => (map.0, blank)) }.builder(), plain.builder())
  (atlas, blank_atlas) = (builder.build(), least.build())
  in_bytes = atlas.save().size - blank_atlas.save().size
  (size_of(atlas) - size_of(blank_atlas), size_of(builder) - size_of(least), in_bytes)
}

fn expect_room(plain: Model) {
  (in_atlas, in_builder, in_bytes) = growth(plain)
  allowed = allowance(plain)
  expect in_atlas <= allowed and in_builder <= allowed and in_bytes <= allowed
}

test "a history takes no more room than its changes allow" (seed: u64) {
  each_history(seed, (plain, _, edit _) => expect_room(plain))
}

test "nor does one whose changes come round again and again" (seed: u64) {
  var rng = random.new(seed)
  for _ in 0..4 { expect_room(restless_model(100, edit rng)) }
}

test "a blank builder of any shape keeps to its rule" (seed: u64) {
  var rng = random.new(seed)
  (long, short) = (1 + rng.below(1 << rng.below(17)), 1 + rng.below(1 << rng.below(9)))
  (width, height) = if rng.chance(0.5) { (long, short) } else { (short, long) }
  expect size_of(Builder.new(width, height)) <= 1024 + width.round_up(32) * height.round_up(32) / 4
}

// Makes a history of a square of 64 by 64, in which `draw` gets each map in turn to change.
fn history(map_count: Int, draw: fn(Int, edit [Label])) -> Model {
  var model = Model { width: 64, height: 64, maps: [] }, grid = List.filled(64 * 64, Label(0))
  for map in 0..map_count {
    draw(map, edit grid)
    model.maps.push((Year(map), grid))
  }

  model
}

// Makes a history in which the same happens in each of four leaves. Their rows are 64 cells apart.
fn leaf_history(map_count: Int, draw: fn(Int, edit [Label])) -> Model {
  history(map_count, (map, edit grid) => {
    for corner in [0, 32, 32 * 64, 32 * 64 + 32] { draw(map, edit grid[corner..]) }
  })
}

test "lone cells that come and go cost the same, however many labels they have" {
  (count, drift) = (each(1, 11, 12, 13, 16, 65, 129), each(0, 1))
  expect_room(history(100, (map, edit grid) => {
    grid.fill(0)
    for n in 0..count * (map % 2) {
      grid[n / 16 * 128 + n % 16 * 2] = Label(u16(1 + (n + drift * map) % (label_count - 1)))
    }
  }))
}

// Fifteen changed cells end an era, again and again.
test "a leaf's zones can be used up by lone cells that stay" {
  expect_room(leaf_history(500, (map, edit leaf) => {
    for x in 0..12 { leaf[x] = Label(u16(x)) }
    for n in 0..4 {
      leaf[2 * 64 + 2 * n] = Label(u16(if map % 5 == 0 { 0 } else { 20 + n }))
    }

    if map % 5 > 1 {
      leaf[4 * 64] = if leaf[4 * 64] == 0 { 1 } else { 0 }
    }

    if map % 5 > 0 { return }
    (x, y) = (map / 5 % 10 * 3, 6 + map / 50 * 2)
    for row in y..y + 2 { leaf[row * 64 + x..][..2].fill(1) }
  }))
}

test "a thin province that's split down the middle isn't stored again when a cell changes sides" {
  expect_room(leaf_history(300, (map, edit leaf) => {
    for province, half in [47, 47, 32] {
      rebel_count = if map == 0 { 0 } else { half + map / 3 % 2 }
      for n in 0..=2 * half {
        leaf[(province * 8 + n / 32 * 2) * 64 + n % 32] =
          Label(u16(1 + 2 * province + Int(n < rebel_count)))
      }
    }

    leaf[31 * 64] = Label(u16(map % 3 % 2))
  }))
}

test "nor is a crowded leaf, when its villages change hands and a state grows cell by cell" {
  expect_room(leaf_history(400, (map, edit leaf) => {
    if map == 0 {
      for n in 0..12 { leaf[2 * n] = Label(u16(n)) }
      return
    }

    (turn, step) = ((map - 1) / 5, (map - 1) % 5)
    if step == 0 {
      for n in 0..4 { leaf[4 + 2 * n] = Label(u16(20 + turn % 2 * 4 + n)) }
    } else {
      leaf[(2 + turn / 10 * 3 + (step - 1) / 2) * 64 + turn % 10 * 3 + (step - 1) % 2] = 1
    }
  }))
}

test "a map that changes nothing takes only its year's room" (seed: u64) {
  each_history(seed, (plain, atlas, edit _) => {
    var builder = plain.builder()
    (year, grid) = plain.maps[plain.maps.size - 1]
    for later in 1..=3 { builder.add(year + Year(later), grid) }
    longer = builder.build()
    expect size_of(longer) - size_of(longer.years) == size_of(atlas) - size_of(atlas.years)
  })
}

// Adds the last map again in each of the years, which are later than its own.
fn expect_cheap_repeats(plain: Model, years: [Year]) {
  var builder = plain.builder(), size = builder.build().save().size
  for year in years {
    builder.add(year, plain.maps[plain.maps.size - 1].1)
    longer = builder.build().save().size
    expect longer - size <= 16
    size = longer
  }
}

test "it adds at most 16 bytes to a saved atlas" (seed: u64) {
  each_history(seed, (plain, _, edit _) => expect_cheap_repeats(plain, [1000, Year.max_value()]))
}

test "however many maps came before it, and however far off its year is" {
  years = List.filled_by(300, at => Year(at + 1)) + [100_000, Year.max_value()]
  expect_cheap_repeats(Model { width: 2, height: 1, maps: [(0, [1, 2])] }, years)
}

test "a blank atlas's bytes are a small header, the holders and the years" {
  var builder = Builder.new(1000, 600)
  builder.add(0, List.filled(1000 * 600, builder.label(:unclaimed)))
  expect builder.build().save().size <= 64
}

test "a saved conquest costs by its border, and not by its area" {
  maps = List.filled_by(10, map => (Year(map), List.filled(1000 * 600, Label(u16(1 + map)))))
  (_, _, in_bytes) = growth(Model { width: 1000, height: 600, maps })
  expect in_bytes <= maps.size * change_bytes
}
