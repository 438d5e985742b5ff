// Questions about one cell, each answered along the one path from the root down to it.

import ./block { cell_at, side }
import ./draft { ancestor, path_leads_down }
import ./era { MapNumber }
import ./geometry { Square, leaf_at, quadrant_at }
import ./legend { Label }
import ./timeline { Mark, Year }
import ./tree { Tree, backdrop }

pub fn label_at(packed: Tree, root: Square, map: MapNumber, x: Size, y: Size) -> Label {
  spec square = leaf_at(x, y)

  proved require packed.is_valid(), root == packed.source.root, packed.source.has_leaf(square)
  claim result == packed.source.label_at(map, x, y)

  proof path_leads_down(packed.source, square, 0)
  var view = packed.root_view(map)
  for level in reverse 1..root.level {
    invariant packed.has_view(view, ancestor(square, level), map)

    proof path_leads_down(packed.source, square, level)
    view = packed.child_view(view, quadrant_at(level, x / side, y / side))
  }

  found = packed.leaf_view(view, quadrant_at(0, x / side, y / side))
  leaf = found.version(packed.words) else return found.ground()
  leaf.label_at(packed.words, cell_at(x, y))
}

// Returns each label that the cell was given, oldest first, without repeats.
pub simd fn marks_at(packed: Tree, root: Square, years: [Year], x: Size, y: Size) -> List<Mark> {
  require years.size > 0
  claim result.first()?.year == years[0]

  // The marks from the larger squares, which most cells have none of.
  var above = List<Mark>(), node = packed.nodes[0]
  for level in reverse 0..root.level {
    for entry in packed.entries[node.start..node.end] {
      if not entry.is_divided {
        above.push(Mark { year: years[entry.map], label: entry.label })
      }
    }

    node = packed.child(node, quadrant_at(level, x / side, y / side))
  }

  var marks = List<Mark>()
  marks.reserve(64)
  for era in packed.eras[node.start..node.end] {
    era.follow(packed.words, years, cell_at(x, y), edit marks)
  }

  if not above.is_empty() { merge(above, edit marks) }
  if marks.first()?.year != years[0] {
    marks.insert(0, Mark { year: years[0], label: backdrop.label })
  }

  drop_repeats(edit marks)
  marks
}

// Adds some marks to others that are in order. No year is in both, since nothing is recorded below
// a square on a map that gives the whole of it one label.
fn merge(take added: List<Mark>, edit marks: List<Mark>) {
  var left = added, kept = marks.size
  left.sort_by(mark => mark.year)
  marks.extend(left)
  while left.last() is some(mark) {
    decreases kept + left.size

    at = kept + left.size - 1
    if kept > 0 and marks[kept - 1].year > mark.year {
      kept -= 1
      marks[at] = marks[kept]
    } else {
      marks[at] = mark
      _ = left.pop()
    }
  }
}

// This is `dedup_by` without a branch, which would be guessed wrong at most changes of hands.
inline fn drop_repeats(edit marks: List<Mark>) {
  var count = 1, previous = marks[0].label
  for at in 1..marks.size {
    mark = marks[at]
    marks[count] = mark
    count += Int(mark.label != previous)
    previous = mark.label
  }

  marks.truncate(count)
}
