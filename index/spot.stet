// Questions about one cell, each answered along the one path from the root down to it.

part proofs/spot

import ./draft { Draft, ancestor, path_leads_down }
import ./era { MapNumber }
import ./geometry { Level, Square, leaf_at, quadrant_at }
import ./leaf { Chapter, chapter_on, day_on, label_on }
import ./legend { Label }
import ./sheet { Cell, cell_at, side }
import ./timeline { Mark, Year, are_sorted, is_rising, label_by }
import ./tree { Entry, Node, Tree, backdrop }

pub fn label_at(packed: Tree, root: Square, map: MapNumber, x: Size, y: Size) -> Label {
  spec square = leaf_at(x, y)

  proved require packed.is_valid(), root == packed.source.root, packed.source.has_leaf(square)
  claim result == packed.source.label_at(map, x, y)

  proof path_leads_down(packed.source, square, 0)
  var view = packed.root_view(map)
  for level in reverse 1..root.level {
    invariant packed.has_view(view, ancestor(square, level), map)

    proof path_leads_down(packed.source, square, level)
    view = packed.child_view(view, quadrant_at(level, x / side, y / side))
  }

  found = packed.leaf_view(view, quadrant_at(0, x / side, y / side))
  leaf = found.version(packed.words) else return found.ground()
  leaf.label_at(packed.words, cell_at(x, y))
}

// Returns each label that the cell was given, oldest first, without repeats.
pub simd fn marks_at(packed: Tree, root: Square, years: [Year], x: Size, y: Size) -> List<Mark> {
  require years.size > 0
  spec spot = Spot { source: packed.source, years, square: leaf_at(x, y), cell: cell_at(x, y) }

  proved require packed.is_valid(), root == packed.source.root, spot.is_valid()
  claim never panics
  claim result.first()?.year == years[0]
  claim every at in 1..result.size { result[at - 1].year < result[at].year }
  claim every year: Year {
    every map in 0..years.size {
      if is_latest(years, map, year) { label_by(result, year) == packed.source.label_at(map, x, y) }
    }
  }

  // The marks from the larger squares, which most cells have none of.
  var above = List<Mark>(), node = packed.nodes[0]
  proof path_leads_down(packed.source, spot.square, 0)
  for level in reverse 0..root.level {
    invariant spot.is_on_path(packed, node, level)
      and spot.are_true(above)
      and spot.has_painted(above, level)

    spec (higher, parent) = (above, node)
    proof draft.ancestor_is_covered(packed.source, spot.square, level + 1)
    prove packed.source.is_square_ready(ancestor(spot.square, level + 1), years.size)
    add_marks(packed.entries[node.start..node.end], years, edit above)
    node = packed.child(node, quadrant_at(level, x / side, y / side))
    proof square_is_marked(spot, packed, parent, node, level, higher, above)
  }

  prove packed.source.is_leaf_ready(spot.square, years.size)
  var marks = List<Mark>()
  marks.reserve(64)
  spec chapters = if packed.fits(node, spot.square) {
    packed.source.chapters(spot.square)
  } else {
    []
  }

  for at, era in packed.eras[node.start..node.end] {
    invariant spot.has_followed(marks, chapters, at)

    spec earlier = marks
    proof leaf.chapter_is_before(chapters, at, years.size)
    era.follow(packed.words, years, cell_at(x, y), edit marks)
    proof era_is_followed(spot, chapters, at, earlier, marks)
  }

  spec (own, painted) = (marks, above)
  if not above.is_empty() { merge(above, edit marks) }
  proof every_change_is_marked(spot, packed, node, chapters, painted, own, marks)
  if marks.first()?.year != years[0] {
    marks.insert(0, Mark { year: years[0], label: backdrop.label })
  }

  spec all = marks
  prove are_sorted(all)
    and spot.are_true(all)
    and spot.has_changes(all)
    and all.first()?.year == years[0]
  drop_repeats(edit marks)
  prove every year: Year {
    every map in 0..years.size {
      if is_latest(years, map, year) { label_by(all, year) == spot.label(map) }
    }
  } by {
    marks_tell_truth(spot, all, map, year)
  }

  prove spot.are_true(marks)
  marks
}

// Adds a mark for each entry that gave the whole of its square one label.
inline fn add_marks(entries: [Entry], years: [Year], edit marks: List<Mark>) {
  proved require every entry in entries { entry.map < years.size }
  claim are_added(marks, old marks, entries, years)

  for entry in entries {
    if not entry.is_divided {
      marks.push(Mark { year: years[entry.map], label: entry.label })
    }
  }
}

// Adds some marks to others that are in order.
fn merge(take added: List<Mark>, edit marks: List<Mark>) {
  proved require are_sorted(marks)
  claim are_sorted(marks) and are_both(marks, old marks, added)

  var left = added, kept = marks.size
  left.sort_by(mark => mark.year)
  spec sorted = left
  marks.extend(left)
  while left.last() is some(mark) {
    decreases kept + left.size
    invariant 0 <= kept <= old marks.size and marks[..kept] == (old marks)[..kept]
    invariant is_merged(marks, kept + left.size, old marks, kept, sorted, left.size)

    at = kept + left.size - 1
    if kept > 0 and marks[kept - 1].year > mark.year {
      kept -= 1
      marks[at] = marks[kept]
    } else {
      marks[at] = mark
      _ = left.pop()
    }
  }
}

// This is `dedup_by` without a branch, which would be guessed wrong at most changes of hands.
inline fn drop_repeats(edit marks: List<Mark>) {
  spec all = old marks

  proved require are_sorted(marks), marks.size > 0
  claim is_thinned(marks, all)

  var count = 1, previous = marks[0].label
  for at in 1..marks.size {
    invariant marks.size == all.size and 0 < count <= at and marks[at..] == all[at..]
    invariant previous == marks[count - 1].label and is_thinned(marks[..count], all[..at])

    mark = marks[at]
    marks[count] = mark
    count += Int(mark.label != previous)
    previous = mark.label
  }

  marks.truncate(count)
}

// The map is the latest that's no later than the year.
pub spec fn is_latest(years: [Year], map: Int, year: Int) -> Bool {
  0 <= map < years.size and years[map] <= year and (map + 1 == years.size or year < years[map + 1])
}
