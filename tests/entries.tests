// Checks how many entries the index has, by `entry_count`. Its size in bytes is in room.tests.

import borders { Builder, Label, Year }
import ./support/histories { each_history }
import ./support/model { Model }

test "a map adds at most one entry for each changed cell and each square above one" (seed: u64) {
  each_history(seed, (plain, atlas, edit _) => {
    count = plain.maps.size
    if count < 2 { return }

    // Each is a side, a column and a row. A cell's side is 1.
    var changed = Set<(Int, Int, Int)>()
    sides = [1] + plain.square_sides()
    for at, label in plain.maps[count - 1].1 {
      if label == plain.maps[count - 2].1[at] { continue }
      for side in sides {
        changed.add((side, at % plain.width / side, at / plain.width / side))
      }
    }

    without_last = Model { ..plain, maps: plain.maps[..count - 1] }.atlas()
    expect atlas.entry_count() - without_last.entry_count() <= changed.size
  })
}

test "an intricate map that's supplied again for 300 years is stored once" {
  var builder = Builder.new(32, 32)
  labels = [builder.label(:unclaimed), builder.label(:state("Avar"))]
  grid = List.filled_by(32 * 32, at => labels[at % 3 % 2])
  builder.add(0, grid)
  once = builder.build().entry_count()
  for year in 1..=300 { builder.add(Year(year), grid) }
  expect builder.build().entry_count() == once
}

test "a conquest costs by its border, and not by its area" {
  (whole, halves) = (List.filled(128 * 128, Label(1)), List.filled_by(128 * 128, half_label))
  atlas = Model { width: 128, height: 128, maps: [(800, whole), (900, halves)] }.atlas()

  // The first map, and then the root and its two lower quadrants.
  expect atlas.entry_count() == 1 + 3
}

fn half_label(at: Int) -> Label {
  if at < 64 * 128 { 1 } else { 2 }
}
