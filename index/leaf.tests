import random { Rng }
import ./sheet { cell_count, side }
import ./timeline { Mark, Year }

// A leaf's maps, kept whole. Each is from the map with that number on.
type Versions = List<(MapNumber, Sheet)>

// Makes up a history that's mostly the passing of whole provinces, some of it traced badly.
fn random_versions(edit rng: Rng) -> Versions {
  (province_count, label_count) = (1 + rng.below(24), [2, 5, 40, 65_536][rng.below(4)])
  var provinces = List.filled(cell_count, 0), map = rng.below(3), versions: Versions = []
  for province in 1..province_count { draw_province(edit provinces, province, edit rng) }
  var holders = List.filled_by(province_count, _ => Label(u16(rng.below(label_count))))
  for _ in 0..1 + rng.below(60) {
    match rng.below(8) {
      0 => draw_province(edit provinces, rng.below(province_count), edit rng)
      1 => provinces[rng.below(cell_count)] = rng.below(province_count)
      2 | 3 | 4 => holders[rng.below(province_count)] = Label(u16(rng.below(label_count)))
      else => {}
    }

    var cells = Sheet.filled(0)
    for at, province in provinces { cells.labels[at] = holders[province] }
    for _ in 0..[0, 0, 0, 0, 1, 5, 20, 200][rng.below(8)] {
      cells.labels[rng.below(cell_count)] = Label(u16(rng.below(label_count)))
    }

    versions.push((MapNumber(map), cells))
    map += if rng.chance(0.02) { 65_530 + rng.below(8) } else { 1 + rng.below(2) }
  }

  versions
}

fn draw_province(edit provinces: [Int], province: Int, edit rng: Rng) {
  (left, top, reach) = (rng.below(side), rng.below(side), 2 << rng.below(5))
  for y in top..min(side, top + 1 + rng.below(reach)) {
    provinces[y * side..][left..min(side, left + 1 + rng.below(reach))].fill(province)
  }
}

fn packed(versions: Versions) -> (List<Era>, List<u16>) {
  var leaf = Leaf.new(0), eras = List<Era>(), words: List<u16> = era.preamble.list()
  for (map, cells) in versions {
    leaf.update(map, cells)
    expect leaf.shows(cells)
  }

  leaf.pack(edit eras, edit words)
  expect words.size == era.preamble.size + leaf.word_count()
  words.grow_by(era.padding, 0)
  (eras, words)
}

fn own_size(words: [u16]) -> Int { words.size - era.preamble.size - era.padding }

// Checks each version on its first map and its last, both whole and at one cell.
fn expect_versions(versions: Versions, eras: [Era], words: [u16], cell: Int) {
  for at, (first, cells) in versions {
    last = if versions.get(at + 1) is some(next) { next.0 - 1 } else { u32.max_value() }
    for map in [first, last] {
      found = eras.last_where(each_era => each_era.first_map <= map) else panic("it has an era")
      version = found.version(words, map)
      var drawn = Sheet.filled(999)
      version.draw(words, edit drawn)
      expect drawn == cells and version.label_at(words, cell) == cells.labels[cell]
    }
  }
}

test "each version comes back, until the next one" (seed: u64) {
  var rng = random.new(seed)
  versions = random_versions(edit rng)
  (eras, words) = packed(versions)
  for _ in 0..4 {
    expect_versions(versions, eras, words, rng.below(cell_count))
  }
}

test "provinces that change hands share one era, and cost a palette each" {
  var cells = Sheet.filled(0), versions: Versions = []
  for map in 0..400 {
    cells.labels[map % 4 * 256..][..256].fill(Label(u16(map)))
    versions.push((MapNumber(map), cells))
  }

  (eras, words) = packed(versions)
  expect eras.size == 1 and own_size(words) < 260 + 400 * 5
}

// Two provinces, with the cells of one row on the wrong side where `mistakes` has a bit.
fn traced(mistakes: u32) -> Sheet {
  var cells = Sheet.filled(1)
  cells.labels[16 * side..].fill(2)
  sheet.paint_row(edit cells.labels[16 * side..][..side], mistakes, 1)
  cells
}

test "a badly traced border costs its mistakes, even if the first map had some too" {
  versions = List.filled_by(400, map => {
    (MapNumber(map), traced(if map % 2 == 0 { u32(0x1_0401).rotate_left(map / 2) } else { 0 }))
  })

  // Each tracing is an overlay of three words, and three specks.
  (eras, words) = packed(versions)
  expect eras.size == 1 and own_size(words) < 410 + 200 * (3 + 3)
}

test "cells that change for good, one at a time, aren't stored again and again" {
  label_count = each(2, 10, 1000)
  var cells = Sheet.filled(0), versions: Versions = []
  for map in 0..1000 {
    cells.labels[map * 37 % cell_count] = Label(u16(1 + map % label_count))
    versions.push((MapNumber(map), cells))
  }

  expect own_size(packed(versions).1) < 1000 * 24
}

test "an era ends before its specks outnumber its 16-bit positions" {
  var versions: Versions = []
  for map in 0..1500 {
    var cells = traced(0)
    for n in 0..46 * min(map, 1) { cells.labels[(map + n * 22) % cell_count] = 3 }
    versions.push((MapNumber(map), cells))
  }

  (eras, words) = packed(versions)
  expect eras.size == 2
  expect_versions(versions, eras, words, 5)
}

test "the shortcut is refused once an era's dates have run out" {
  var leaf = Leaf.new(0)
  leaf.update(5, Sheet.filled(1))
  leaf.update(6, traced(0))  // These changes pay for the stray.
  expect leaf.update_strays(5 + 65_534, [Stray { cell: 3, label: 2 }])
  expect not leaf.update_strays(5 + 65_535, [])
}

test "following a cell finds each label that it had, in order" (seed: u64) {
  var rng = random.new(seed)
  versions = random_versions(edit rng)
  (eras, words) = packed(versions)
  years = List.filled_by(versions[versions.size - 1].0 + 1, map => Year(map - 7))
  for cell in 0..cell_count {
    var expected =
      versions.map(((map, cells)) => Mark { year: years[map], label: cells.labels[cell] })
    var marks = List<Mark>()
    for each_era in eras { each_era.follow(words, years, cell, edit marks) }
    expect every at in 1..marks.size { marks[at - 1].year < marks[at].year }

    expected.dedup_by(mark => mark.label)
    marks.dedup_by(mark => mark.label)
    expect marks == expected
  }
}
