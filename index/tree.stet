// The quadtree that all the years share.
//
// A square gets an entry only for a map on which it took one label all over, or stopped having one.
// The entry gives the whole square a label, and says whether smaller squares are painted over that.
// So when a village leaves an empire, the squares on the way down to it get an entry each, and the
// rest of the empire still shows through. A leaf has eras in place of entries (era.stet).

part proofs/tree

import ./draft { Draft, is_within }
import ./era { Era, MapNumber, Version }
import ./geometry { Quadrant, Square }
import ./leaf { Chapter, chapter_of, chapter_on }
import ./legend { Label }
import ./sheet { Cell, cell_count }

// Applies from `map` until the square's next entry, or until a larger square is painted over it.
pub data Entry {
  map: MapNumber,

  // The whole square had this label on the map `since`, which hides all that's older below it.
  since: MapNumber,
  label: Label,

  // Whether parts of the square have other labels by now.
  is_divided: Bool,
}

// Stands above the root. The first map is stored as a change to a grid that's filled with label 0.
pub const backdrop = Entry { map: 0, since: 0, label: 0, is_divided: true }

// Returns the entry that applies to a square, given its own up to some map and the one that then
// applies to its parent.
pub inline fn applying_entry(own: [Entry], above: Entry) -> Entry {
  if own.last() is some(last) and last.map >= above.since { return last }
  Entry { ..above, is_divided: false }
}

// A node's history is the range start..end of the tree's entries, or for a leaf, of its eras, with
// the oldest first. Its four children are side by side, and only exist if it was ever divided.
pub data Node { start: u32 = 0, end: u32 = 0, first_child: u32 = 0 }

pub data Tree {
  // The first is the root.
  nodes: List<Node>,
  entries: List<Entry> = [],
  eras: List<Era> = [],

  // What's in the eras.
  words: List<u16> = [],

  // For squares of `logged_level` and up, the maps that changed one and left it divided. The nth
  // group of four children has its parent's from `log_starts[n]` until `log_starts[n + 1]`.
  log: List<MapNumber> = [],
  log_starts: List<Size> = [0],

  // How many times a leaf has recorded a map.
  version_count: Int,

  // What it was packed from, and each node's square.
  source: ProofOnly<Draft>,
  squares: ProofOnly<List<Square>>,
}

// Below this level, a log would take more room than the looking that it saves is worth.
pub const logged_level = 3

// Below a square that was never divided, the nodes have no history.
pub inline fn Tree.child(self, parent: Node, quadrant: Quadrant) -> Node {
  claim @is_child(result, parent, quadrant)

  if parent.first_child == 0 { Node {} } else { @nodes[Int(parent.first_child) + quadrant] }
}

// A square above the leaves, as it was on one map.
pub type View { map: MapNumber, node: Node, pub readonly entry: Entry }

pub fn Tree.root_view(self, map: MapNumber) -> View {
  proved require @is_valid()
  claim @has_view(result, @source.root, map)

  @view(@nodes[0], map, backdrop)
}

pub inline fn Tree.child_view(self, parent: View, quadrant: Quadrant) -> View {
  proved require @is_valid()
  claim every square: Square {
    if @has_view(parent, square, parent.map_number())
        and square.level > 1
        and @source.covers(square.child(quadrant)) {
      @has_view(result, square.child(quadrant), parent.map_number())
    }
  }

  if not parent.entry.is_divided { return parent }
  @view(@child(parent.node, quadrant), parent.map, parent.entry)
}

// Returns true only if a square of `logged_level` or above is the same on two maps.
pub fn Tree.is_unchanged(self, before: View, after: View) -> Bool {
  claim every square: Square {
    every count: Size {
      if result and @has_views(before, after, square, count) {
        @source.is_same_on(square, before.map, after.map)
      }
    }
  } by {
    views_are_same(self, before, after, square, count)
  }

  if before.entry.is_divided != after.entry.is_divided { return false }
  if not before.entry.is_divided { return before.entry.label == after.entry.label }
  group = before.node.first_child / 4
  log = @log[@log_starts[group]..@log_starts[group + 1]]
  log.partition_point(map => map <= before.map) == log.partition_point(map => map <= after.map)
}

inline fn Tree.view(self, node: Node, map: MapNumber, above: Entry) -> View {
  claim result.map == map and result.node == node
  claim every square: Square {
    if @fits(node, square)
        and @source.covers(square)
        and square.level > 0
        and above.is_divided
        and above == @source.entry_above(square, map) {
      result.entry == @source.entry_on(square, map)
    }
  }

  history = @entries[node.start..node.end]
  past = history[..history.partition_point(entry => entry.map <= map)]
  View { map, node, entry: applying_entry(past, above) }
}

// A leaf's square on one map, before anything has been read from its era's words.
pub type LeafView { map: MapNumber, above: Entry, era: Era? }

// Returns any of the leaves in a square that isn't divided.
pub inline fn View.solid_leaf(self) -> LeafView {
  claim result.is_solid(@entry.label)

  LeafView { map: @map, above: @entry, era: none }
}

// This also asks for the era's dates, so a caller that finds many leaves before it reads any of
// them waits for memory only once.
pub inline fn Tree.leaf_view(self, parent: View, quadrant: Quadrant) -> LeafView {
  proved require @is_valid()
  claim every square: Square {
    if @has_view(parent, square, parent.map_number())
        and square.level == 1
        and @source.covers(square.child(quadrant)) {
      @has_leaf_view(result, square.child(quadrant), parent.map_number())
    }
  }

  if not parent.entry.is_divided { return parent.solid_leaf() }
  node = @child(parent.node, quadrant)
  history = @eras[node.start..node.end]
  past = history[..history.partition_point(era => era.first_map <= parent.map)]
  latest = past.last() else return parent.solid_leaf()
  latest.prefetch_dates(@words)
  LeafView { map: parent.map, above: parent.entry, era: latest }
}

// The label of the square above, which shows unless the leaf has a later version.
pub inline fn LeafView.ground(self) -> Label { @above.label }

pub inline fn LeafView.version(self, words: [u16]) -> Version? {
  proved require @is_in(words)
  claim @has_version(result, words) and (@era is not none or result is none)

  version = (try @era).version(words, @map)
  if version.since >= @above.since { version } else { none }
}
