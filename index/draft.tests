// Builds a tree from maps of 32 by 32 cells, for the years 1, 2 and so on.
fn tree_of(maps: [List<Label>]) -> Tree {
  var draft = Draft.new(Rect { x: 0, y: 0, width: 32, height: 32 })
  var before = filled(backdrop.label)
  for at, after in maps {
    var tiles = List<Square>()
    for cell, label in after {
      square = Square { level: 0, column: cell % 32 / 8, row: cell / 32 / 8 }
      if label != before[cell] { tiles.push_unique(square) }
    }

    draft.add(Step { year: Year(at + 1), before, after }, tiles)
    before = after
  }

  draft.pack() else panic("a small tree fits")
}

fn filled(label: Label) -> List<Label> { List.filled(32 * 32, label) }

fn with_village(empire: Label, village: Label) -> List<Label> {
  var grid = filled(empire)
  grid[1] = village
  grid
}

test "an empire that never changes is one entry" {
  packed = tree_of([filled(1), filled(1), filled(1)])
  expect packed.entries == [Entry { year: 1, label: 1, since: 1, is_divided: false }]
  expect packed.nodes.size == 1 and packed.patches.is_empty()
}

test "a village that leaves costs one path, and the empire shows through around it" {
  packed = tree_of([filled(1), with_village(1, 2)])
  expect packed.entries.size == 3
  expect packed.patches == [Patch { cells: 0b10, year: 2, label: 2 }]

  near = packed.child_view(packed.root_view(2), 0)
  far = packed.child_view(packed.root_view(2), 3)
  expect near.entry.label == 1 and packed.patches_over(near, 0) == packed.patches
  expect far.entry.label == 1 and not far.entry.is_divided
}

test "a conquest of everything is one entry, and hides what was there" {
  packed = tree_of([with_village(1, 2), filled(3), with_village(3, 4)])
  expect packed.entries.count(entry => entry.year == 2) == 1
  expect packed.patches.all(patch => patch.year != 2)

  near = packed.child_view(packed.root_view(3), 0)
  expect near.entry.label == 3
  expect packed.patches_over(near, 0) == [Patch { cells: 0b10, year: 3, label: 4 }]
}
