import ../tests/support/histories { each_history }

const map_bounds = Rect { x: 0, y: 0, width: 600, height: 300 }

fn gain(label: Label, land: [Rect]) -> Transfer { Transfer { before: 0, after: label, land } }

test "the patches for a transfer, worked by hand" {
  land = [
    Rect { x: 1, y: 2, width: 1, height: 1 },
    Rect { x: 8, y: 0, width: 3, height: 2 },
    Rect { x: 9, y: 255, width: 1, height: 1 },
    Rect { x: 259, y: 4, width: 1, height: 1 },

    // This is what the map has of a square of 128 cells.
    Rect { x: 512, y: 256, width: 88, height: 44 },
  ]

  expect patches_for([gain(7, land)], map_bounds) == [
    Patch { label: 7, column: 0, row: 0, codes: [0x02_01, 0xff_09] },
    Patch { label: 7, column: 1, row: 0, codes: [0x04_03] },
    Patch { label: 7, column: 0, row: 0, codes: [0x0a_00_08] },
    Patch { label: 7, column: 2, row: 1, codes: [0x43_00_00] },
  ]
}

test "the patches for the changes between two maps turn one into the other" (seed: u64) {
  each_history(seed, (plain, atlas, edit rng) => {
    (start, before) = plain.maps[rng.below(plain.maps.size)]
    (end, after) = plain.maps[rng.below(plain.maps.size)]
    var grid = before
    patches = patches_for(atlas.changes(start, end, atlas.bounds), atlas.bounds)
    expect paint(patches, atlas.bounds, edit grid)
    expect grid == after
  })
}

test "a rectangle that's off the map, out of line or of no known shape is refused" {
  (column, row, code) = each(
    (2, 0, 0x00_00_58),
    (0, 1, 0x00_2c_00),
    ((1 << 48) - 1, (1 << 48) - 1, 0x00_ff_ff),
    (0, 0, 0x40_00_08),
    (0, 0, 0x41_10_00),
    (1, 0, 0x45_00_00),
    (0, 0, 0x75_00_00),
    (0, 0, 0xffff_00_00),
  )

  var grid = List.filled(600 * 300, Label(0))
  expect not paint([Patch { label: 1, column, row, codes: [u32(code)] }], map_bounds, edit grid)
}

test "the largest square covers the map" {
  var grid = List.filled(600 * 300, Label(0))
  expect paint([Patch { label: 1, column: 0, row: 0, codes: [0x74_00_00] }], map_bounds, edit grid)
  expect grid.all(label => label == 1)
}
