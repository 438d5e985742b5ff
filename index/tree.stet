// The quadtree that all the years share.
//
// A square gets an entry only for a year in which one of its cells changed. The entry gives the
// whole square a label, and says whether smaller squares are painted over that. So when a village
// leaves an empire, the squares on the way down to it get an entry each, and the rest of the empire
// still shows through. A tile has patches in place of entries, each of which paints some cells.

import ./geometry { Quadrant }
import ./legend { Label }
import ./tile { Cells, Tile, all_cells }
import ./timeline { Year }

// Applies from `year` until the square's next entry, or until a larger square is painted over it.
pub data Entry {
  year: Year,

  // The whole square had this label in the year `since`, which hides all that's older below it.
  label: Label,
  since: Year,

  // Whether parts of the square have other labels by now.
  is_divided: Bool,
}

// Gives some of a tile's cells a label from `year` on.
pub data Patch { cells: Cells, year: Year, label: Label }

// Stands above the root. The first map is stored as a change to a grid that's filled with label 0.
pub const backdrop = Entry {
  year: i32.min_value(),
  label: 0,
  since: i32.min_value(),
  is_divided: true,
}

// Returns the entry that applies to a square, given its own up to some year and the one that then
// applies to its parent.
pub fn applying_entry(own: [Entry], above: Entry) -> Entry {
  if own.last() is some(last) and last.year >= above.since { return last }
  Entry { ..above, is_divided: false }
}

// A node's history is the range start..end of the tree's entries, or for a tile, of its patches,
// with the oldest first. Its four children are side by side, and only exist if it was ever divided.
pub data Node { start: u32 = 0, end: u32 = 0, first_child: u32 = 0 }

// The first node is the root.
pub data Tree { nodes: List<Node>, entries: List<Entry>, patches: List<Patch> }

// Below a square that was never divided, the nodes have no history.
pub fn Tree.child(self, parent: Node, quadrant: Quadrant) -> Node {
  if parent.first_child == 0 { Node {} } else { @nodes[Int(parent.first_child) + quadrant] }
}

// A square above the tiles, as it was in one year.
pub type View { year: Year, node: Node, pub readonly entry: Entry }

pub fn Tree.root_view(self, year: Year) -> View { @view(@nodes[0], year, backdrop) }

pub inline fn Tree.child_view(self, parent: View, quadrant: Quadrant) -> View {
  if not parent.entry.is_divided { return parent }
  @view(@child(parent.node, quadrant), parent.year, parent.entry)
}

inline fn Tree.view(self, node: Node, year: Year, above: Entry) -> View {
  history = @entries[node.start..node.end]
  past = history[..history.partition_point(entry => entry.year <= year)]
  View { year, node, entry: applying_entry(past, above) }
}

// Returns the patches that one of a square's four tiles has on top of that square's label.
pub inline fn Tree.patches_over(self, parent: View, quadrant: Quadrant) -> [Patch] {
  if not parent.entry.is_divided { return [] }
  node = @child(parent.node, quadrant)
  history = @patches[node.start..node.end]
  past = history[..history.partition_point(patch => patch.year <= parent.year)]
  past[past.partition_point(patch => patch.year < parent.entry.since)..]
}

// Returns what a tile looks like with these patches over `ground`. It starts from the newest, so
// that it can stop once the rest are hidden.
pub inline fn patched_tile(ground: Label, patches: [Patch]) -> Tile {
  var painted = Tile { labels: [ground; 64] }, unpainted = all_cells
  for patch in reverse patches {
    showing = patch.cells & unpainted
    if showing == 0 { continue }
    painted.paint(showing, patch.label)
    unpainted ^= showing
    if unpainted == 0 { break }
  }

  painted
}
