import ./era { Version }
import ./geometry { Quadrant }
import ./tree { View }

fn Tree.leaf(self, parent: View, quadrant: Quadrant) -> Version? {
  @leaf_view(parent, quadrant).version(@words)
}

// Builds a tree from maps of 128 by 128 cells.
fn tree_of(maps: [List<Label>]) -> Tree {
  var draft = Draft.new(Rect { x: 0, y: 0, width: 128, height: 128 })
  for map, grid in maps { draft.add(MapNumber(map), grid, draft.survey(grid)) }
  draft.pack() else panic("a small tree fits")
}

fn filled(label: Label) -> List<Label> { List.filled(128 * 128, label) }

fn with_village(empire: Label, village: Label) -> List<Label> {
  var grid = filled(empire)
  grid[1] = village
  grid
}

test "an empire that never changes is one entry" {
  packed = tree_of([filled(1), filled(1), filled(1)])
  expect packed.entries == [Entry { map: 0, since: 0, label: 1, is_divided: false }]
  expect packed.nodes.size == 1 and packed.eras.is_empty()
}

test "a village that leaves costs one path, and the empire shows through around it" {
  packed = tree_of([filled(1), with_village(1, 2)])
  expect packed.entries.size == 3
  expect packed.eras.size == 1 and packed.eras[0].first_map == 1

  near = packed.child_view(packed.root_view(1), 0)
  far = packed.child_view(packed.root_view(1), 3)
  expect near.entry.label == 1 and packed.leaf(near, 0)?.since == 1
  expect packed.leaf(near, each(1..4)) is none
  expect far.entry.label == 1 and not far.entry.is_divided
}

test "a conquest of everything is one entry, and hides what was there" {
  var last = filled(3)
  last[32] = 4
  packed = tree_of([with_village(1, 2), filled(3), last])
  expect packed.entries.count(entry => entry.map == 1) == 1
  expect packed.eras.all(era => era.first_map != 1)

  // The four leaves around the first village, and then the second village's.
  expect packed.version_count == 4 + 1

  near = packed.child_view(packed.root_view(2), 0)
  expect near.entry.label == 3
  expect packed.leaf(near, 0) is none and packed.leaf(near, 1)?.since == 2
}
