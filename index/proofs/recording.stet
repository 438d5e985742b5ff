// Why adding a map leaves the earlier ones as they were, and shows the new one.
//
// The lemmas follow `Draft.add`: `earlier` is the draft that it's given, `marked` has the new sole
// labels, `recorded` has the new entries too, and `later` has the new leaves as well.

part of draft

spec fn row_of<T: Exact>(items: [T], row: Int, columns: Int) -> [T] {
  items.slice(row * columns, row * columns + columns) else []
}

spec fn Draft.row(self, grid: [Label], row: Int) -> Row {
  Row { leaves: row_of(@leaves, row, span(@bounds.width, 0)), row, grid, bounds: @bounds }
}

spec fn Draft.parents(self, row: Int) -> [Slot] {
  row_of(@layers[1].slots, row / 2, span(@bounds.width, 1))
}

proof fn row_has_leaf(tree: Draft, grid: [Label], square: Square) {
  require tree.has_leaf(square)
  claim tree.row(grid, square.row).leaves.size == span(tree.bounds.width, 0)
  claim identical(tree.row(grid, square.row).leaves[square.column], tree.leaf_of(square))
  claim tree.parents(square.row).size == span(tree.bounds.width, 1)
  claim identical(tree.parents(square.row)[square.column / 2], tree.slot_of(square.parent()))
}

pub spec fn Draft.has_valid_leaves(self) -> Bool {
  every square: Square {
    if @has_leaf(square) { @leaf_of(square).is_valid() }
  }
}

pub spec fn Draft.is_surveyed(self, grid: [Label], surveys: [Survey]) -> Bool {
  grid.size == @bounds.width * @bounds.height
    and surveys.size == span(@bounds.height, 0)
    and every row, found in surveys { found.covers(@row(grid, row), span(@bounds.width, 0)) }
}

spec fn Draft.has_columns_for(self, surveys: [Survey]) -> Bool {
  surveys.size == span(@bounds.height, 0) and every found in surveys {
    every change in found.changes { change.column < span(@bounds.width, 0) }
  }
}

// Only marks have been added, and only the marked squares have new sole labels.
spec fn Draft.keeps_history(self, earlier: Draft) -> Bool {
  @bounds == earlier.bounds
    and @root == earlier.root
    and identical(@leaves, earlier.leaves)
    and every square: Square {
      if @covers(square) {
        (now, was) = (@slot_of(square), earlier.slot_of(square))
        now.entries == was.entries
          and now.log == was.log
          and (now.is_marked or (not was.is_marked and now.sole_label == was.sole_label))
      }
    }
}

spec fn Draft.is_marked_from(self, earlier: Draft) -> Bool {
  @keeps_history(earlier) and every square: Square {
    if @covers(square) { @suits_parent(square) }
  }
}

// The leaves have the sole labels of the changes before the number `end` in a row.
spec fn Draft.has_sole_labels(self, earlier: Draft, surveys: [Survey], row: Int, end: Int) -> Bool {
  every square: Square {
    if @has_leaf(square) and surveys.get(square.row) is some(found) {
      count = if square.row < row {
        found.changes.size
      } else if square.row == row {
        end
      } else {
        0
      }

      last = found.changes.first_items(max(0, count))
        .last_where(change => change.column == square.column)
      @sole(square) == if last is some(change) { change.sole_label } else { earlier.sole(square) }
    }
  }
}

// The entry that `record` works out for a marked square.
spec fn Draft.planned(self, square: Square, map: MapNumber) -> Entry {
  if @sole(square) is some(label) { return Entry { map, since: map, label, is_divided: false } }
  Entry { ..@entry_on(square, map), map, is_divided: true }
}

spec fn Draft.planned_above(self, square: Square, map: MapNumber) -> Entry {
  if square.level >= @root.level { backdrop } else { @planned(square.parent(), map) }
}

spec fn Draft.gets_entry(self, square: Square, map: MapNumber) -> Bool {
  square.level > 0
    and @slot_of(square).is_marked
    and @planned_above(square, map).is_divided
    and (@sole(square) is not none or not @entry_on(square, map).is_divided)
}

spec fn Draft.can_record(self, map: MapNumber) -> Bool {
  every square: Square {
    if @covers(square) {
      @suits_parent(square)
        and if square.level > 0 { @is_older(square, map) } else { @leaf_of(square).is_valid() }
    }
  }
}

spec fn Draft.has_slot_from(self, marked: Draft, square: Square, map: MapNumber) -> Bool {
  (now, was) = (@slot_of(square), marked.slot_of(square))
  not now.is_marked
    and now.sole_label == was.sole_label
    and now.entries
      == if marked.gets_entry(square, map) {
        was.entries + [marked.planned(square, map)]
      } else {
        was.entries
      }
}

spec fn Draft.is_recorded_at(self, marked: Draft, square: Square, map: MapNumber) -> Bool {
  @has_slot_from(marked, square, map)
    and @slot_of(square).log == marked.slot_of(square).log
    and (square.level > 0
      or is_hidden_by(@leaf_of(square), marked.leaf_of(square), marked.slot_of(square.parent())))
}

// A leaf is hidden if its parent has just been given one label, and otherwise stays as it was.
spec fn is_hidden_by(now: Leaf, was: Leaf, parent: Slot) -> Bool {
  if parent.is_marked and parent.sole_label is some(label) {
    now.is_valid()
      and now.is_hidden()
      and now.chapters() == was.chapters()
      and every cell in 0..cell_count { now.latest(cell) == label }
  } else {
    identical(now, was)
  }
}

spec fn Draft.is_passed_over(self, inner: Square, outer: Square) -> Bool {
  not @slot_of(inner).is_marked
    and (inner.level >= outer.level or not @slot_of(inner.parent()).is_marked)
}

proof fn marks_lead_up(marked: Draft, inner: Square, outer: Square, map: MapNumber) {
  require marked.can_record(map),
    marked.covers(inner),
    marked.covers(outer),
    is_within(inner, outer)
  require not marked.slot_of(outer).is_marked
  decreases 51 - inner.level
  claim marked.is_passed_over(inner, outer)

  if inner.level < outer.level {
    parent_has_ancestor(inner, outer.level)
    marks_lead_up(marked, inner.parent(), outer, map)
  }
}

pub proof fn parent_has_ancestor(square: Square, level: Level) {
  require square.level < level
  claim ancestor(square.parent(), level) == ancestor(square, level)

  if square.level < level - 1 { parent_has_ancestor(square, level - 1) }
}

// The leaves whose parent is divided are as the survey saw them.
spec fn can_update(line: Row, parents: [Slot], found: Survey, map: Int) -> Bool {
  line.is_valid()
    and parents.size == (line.leaves.size + 1) / 2
    and (every later in 0..found.changes.size {
      found.changes[later].column < line.leaves.size and every earlier in 0..later {
        found.changes[earlier].column < found.changes[later].column
      }
    })
    and every column, own in line.leaves {
      are_before(own.chapters(), map)
        and if parents[column / 2].sole_label is none {
          is_described(found, own, line.sheet(column), column)
        }
    }
}

spec fn is_described(found: Survey, own: Leaf, cells: [Label], column: Int) -> Bool {
  (found.lists(column) or own.has_cells(cells)) and every change in found.changes {
    if change.column == column { found.is_right(change, own, cells) }
  }
}

spec fn are_updated(leaves: [Leaf], line: Row, parents: [Slot], map: Int) -> Bool {
  leaves.size == line.leaves.size
    and every column, own in leaves { is_updated(own, line, column, parents, map) }
}

spec fn is_updated(now: Leaf, line: Row, column: Int, parents: [Slot], map: Int) -> Bool {
  was = line.leaves.get(column) else return false
  parent = parents.get(column / 2) else return false
  if parent.sole_label is not none {
    identical(now, was)
  } else {
    has_taken(now, was, line.sheet(column), map)
  }
}

spec fn has_taken(now: Leaf, was: Leaf, cells: [Label], map: Int) -> Bool {
  now.has_cells(cells) and (identical(now, was) or (now.is_valid() and now.has_recorded(was, map)))
}

// All that `map_is_added` has to know of the marked draft.
spec fn Draft.is_marked_for(self, earlier: Draft, map: MapNumber, grid: [Label]) -> Bool {
  earlier.is_ready(map) and @is_marked_from(earlier) and every square: Square {
    if @has_leaf(square) and @sole(square) is some(sole) {
      every label in @sheet(grid, square) { label == sole }
    }
  }
}

// And of the finished one.
spec fn Draft.follows(self, marked: Draft, map: MapNumber, grid: [Label]) -> Bool {
  @bounds == marked.bounds and @root == marked.root and every square: Square {
    if @covers(square) {
      @has_slot_from(marked, square, map)
        and (square.level > 0 or @has_leaf_from(marked, square, map, grid))
    }
  }
}

spec fn Draft.has_leaf_from(
  self,
  marked: Draft,
  square: Square,
  map: MapNumber,
  grid: [Label],
) -> Bool {
  if square.level > 0 { return false }
  (now, was, parent) = (@leaf_of(square), marked.leaf_of(square), marked.slot_of(square.parent()))
  if parent.sole_label is none {
    has_taken(now, was, @sheet(grid, square), map)
  } else {
    is_hidden_by(now, was, parent)
  }
}

// Which entry applies depends only on each square's latest.
proof fn same_entries_apply(one: Draft, map: Int, other: Draft, other_map: Int, square: Square) {
  require one.bounds == other.bounds, one.root == other.root, one.covers(square), square.level > 0
  require every each: Square {
    if one.covers(each) and each.level > 0 {
      latest_entry(one.entries(each), map) == latest_entry(other.entries(each), other_map)
    }
  }

  decreases 51 - square.level
  claim one.entry_on(square, map) == other.entry_on(square, other_map)
  claim if map == other_map { one.is_painted(square, map) == other.is_painted(square, map) }

  if square != one.root {
    same_entries_apply(one, map, other, other_map, square.parent())
  }
}

proof fn marks_are_right(
  marked: Draft,
  earlier: Draft,
  map: MapNumber,
  grid: [Label],
  surveys: [Survey],
) {
  require earlier.is_ready(map), earlier.is_surveyed(grid, surveys)
  require marked.is_marked_from(earlier), marked.has_sole_labels(earlier, surveys, surveys.size, 0)
  claim marked.is_marked_for(earlier, map, grid) and marked.can_record(map)
  claim every square: Square {
    if marked.covers(square) { is_within(square, marked.root) }
  } by {
    ancestor_is_covered(marked, square, marked.root.level)
  }

  prove every square: Square {
    if marked.covers(square) and square.level > 0 { marked.is_older(square, map) }
  } by {
    if square != marked.root {
      same_entries_apply(marked, map, earlier, map, square.parent())
    }
  }

  prove every square: Square {
    if marked.has_leaf(square) and marked.sole(square) is some(sole) {
      every label in marked.sheet(grid, square) { label == sole }
    }
  } by {
    row_has_leaf(earlier, grid, square)
  }
}

spec fn Draft.is_recorded_from(self, marked: Draft, map: MapNumber) -> Bool {
  @bounds == marked.bounds and @root == marked.root and every square: Square {
    if @covers(square) {
      @has_slot_from(marked, square, map)
        and (square.level > 0
          or is_hidden_by(
            @leaf_of(square),
            marked.leaf_of(square),
            marked.slot_of(square.parent()),
          ))
    }
  }
}

proof fn leaves_can_be_updated(
  recorded: Draft,
  marked: Draft,
  earlier: Draft,
  map: MapNumber,
  grid: [Label],
  surveys: [Survey],
) {
  require marked.is_marked_for(earlier, map, grid),
    earlier.is_surveyed(grid, surveys),
    recorded.is_recorded_from(marked, map)
  claim every row in 0..surveys.size {
    can_update(recorded.row(grid, row), recorded.parents(row), surveys[row], map)
  } by {
    row_has_leaf(recorded, grid, Square { level: 0, column: 0, row })
    prove every column, own in recorded.row(grid, row).leaves {
      own.is_valid()
        and are_before(own.chapters(), map)
        and if recorded.parents(row)[column / 2].sole_label is none {
          identical(own, earlier.row(grid, row).leaves[column])
        }
    } by {
      square = Square { level: 0, column, row }
      row_has_leaf(recorded, grid, square)
      row_has_leaf(earlier, grid, square)
      parent_is_covered(recorded, square)
    }
  }
}

proof fn leaves_are_updated(
  later: Draft,
  recorded: Draft,
  marked: Draft,
  map: MapNumber,
  grid: [Label],
) {
  require recorded.is_recorded_from(marked, map)
  require later.bounds == recorded.bounds,
    later.root == recorded.root,
    identical(later.layers, recorded.layers)
  require every row in 0..span(later.bounds.height, 0) {
    are_updated(later.row(grid, row).leaves, recorded.row(grid, row), recorded.parents(row), map)
  }

  claim later.follows(marked, map, grid)

  prove every square: Square { identical(later.slot_of(square), recorded.slot_of(square)) } by {
    unfold recorded.slot_of(square)
  }

  prove every square: Square {
    if later.has_leaf(square) { later.has_leaf_from(marked, square, map, grid) }
  } by {
    row_has_leaf(later, grid, square)
    row_has_leaf(recorded, grid, square)
    parent_is_covered(later, square)
  }
}

// The entries for earlier maps are as they were.
proof fn past_entries_stay(
  later: Draft,
  marked: Draft,
  earlier: Draft,
  map: MapNumber,
  grid: [Label],
  square: Square,
  past: Int,
) {
  require marked.is_marked_for(earlier, map, grid), later.follows(marked, map, grid)
  require later.covers(square), square.level > 0, past < map
  claim later.entry_on(square, past) == earlier.entry_on(square, past)
  claim later.is_painted(square, past) == earlier.is_painted(square, past)

  same_entries_apply(later, past, earlier, past, square)
}

// Between maps, the next one would be like the latest.
pub proof fn no_entry_is_new(tree: Draft, count: Int, square: Square) {
  require tree.is_ready(count), tree.covers(square), square.level > 0
  claim tree.entry_on(square, count) == tree.entry_on(square, count - 1)

  same_entries_apply(tree, count, tree, count - 1, square)
}

// How the entry that applies on the new map follows from the one that applied before.
spec fn Draft.has_entry_from(self, earlier: Draft, square: Square, map: Int) -> Bool {
  (now, was) = (@entry_on(square, map), earlier.entry_on(square, map))
  @sole(square) == (if now.is_divided { none } else { some(now.label) })
    and if @is_painted(square, map) {
      not now.is_divided and now.since == map
    } else {
      now.since == was.since and now.label == was.label and (now.is_divided or not was.is_divided)
    }
}

proof fn new_entry_applies(
  later: Draft,
  marked: Draft,
  earlier: Draft,
  map: MapNumber,
  grid: [Label],
  square: Square,
) {
  require marked.is_marked_for(earlier, map, grid), later.follows(marked, map, grid)
  require later.covers(square), square.level > 0
  decreases 51 - square.level
  claim later.has_entry_from(earlier, square, map)
  claim if marked.gets_entry(square, map) {
    later.entry_on(square, map) == marked.planned(square, map)
  }

  parent_is_covered(later, square)
  same_entries_apply(marked, map, earlier, map, square)
  prove earlier.is_ready_at(square, map) and later.has_slot_from(marked, square, map)
  prove latest_entry(earlier.entries(square), map) == earlier.entries(square).last()
  prove latest_entry(later.entries(square), map) == later.entries(square).last()
  if square != later.root {
    new_entry_applies(later, marked, earlier, map, grid, square.parent())
    prove earlier.is_ready_at(square.parent(), map)
      and later.has_slot_from(marked, square.parent(), map)
  }
}

proof fn square_is_ready(
  later: Draft,
  marked: Draft,
  earlier: Draft,
  map: MapNumber,
  grid: [Label],
  square: Square,
) {
  require marked.is_marked_for(earlier, map, grid), later.follows(marked, map, grid)
  require later.covers(square), square.level > 0
  claim later.is_square_ready(square, map + 1)

  parent_is_covered(later, square)
  new_entry_applies(later, marked, earlier, map, grid, square)
  next_entry_is_same(later, marked, earlier, map, grid, square)
  prove earlier.is_ready_at(square, map) and later.has_slot_from(marked, square, map)
  if square != later.root {
    new_entry_applies(later, marked, earlier, map, grid, square.parent())
    next_entry_is_same(later, marked, earlier, map, grid, square.parent())
    prove later.has_slot_from(marked, square.parent(), map)
  }

  prove every entry in earlier.entries(square) {
    later.entry_on(square, entry.map) == earlier.entry_on(square, entry.map)
  } by {
    past_entries_stay(later, marked, earlier, map, grid, square, entry.map)
  }
}

proof fn next_entry_is_same(
  later: Draft,
  marked: Draft,
  earlier: Draft,
  map: MapNumber,
  grid: [Label],
  square: Square,
) {
  require marked.is_marked_for(earlier, map, grid), later.follows(marked, map, grid)
  require later.covers(square), square.level > 0
  claim later.entry_on(square, map + 1) == later.entry_on(square, map)

  same_entries_apply(later, map + 1, later, map, square)
}

proof fn leaf_past_stays(
  later: Draft,
  marked: Draft,
  earlier: Draft,
  map: MapNumber,
  grid: [Label],
  square: Square,
) {
  require marked.is_marked_for(earlier, map, grid),
    later.follows(marked, map, grid),
    later.has_leaf(square)
  claim later.agrees_at(earlier, square, map)
  claim every past in -1..map {
    later.is_visible(square, past) == earlier.is_visible(square, past)
  }

  claim every past in 0..map { later.is_explained(square, past) }

  prove agree_before(later.chapters(square), earlier.chapters(square), map)
  prove every past in -1..map {
    later.entry_on(square.parent(), past) == earlier.entry_on(square.parent(), past)
      and later.is_painted(square.parent(), past) == earlier.is_painted(square.parent(), past)
  } by {
    past_entries_stay(later, marked, earlier, map, grid, square.parent(), past)
  }
}

proof fn leaf_is_ready(
  later: Draft,
  marked: Draft,
  earlier: Draft,
  map: MapNumber,
  grid: [Label],
  square: Square,
) {
  require marked.is_marked_for(earlier, map, grid),
    later.follows(marked, map, grid),
    later.has_leaf(square)
  claim later.is_leaf_ready(square, map + 1)
  claim every cell in 0..cell_count {
    later.label(square, map, cell) == later.sheet(grid, square)[cell]
  }

  (parent, now, was) = (square.parent(), later.leaf_of(square), earlier.leaf_of(square))
  parent_is_covered(later, square)
  prove earlier.is_leaf_ready(square, map) and later.has_leaf_from(marked, square, map, grid)
  prove earlier.is_square_ready(parent, map) and marked.suits_parent(square)
  prove later.has_slot_from(marked, square, map) and later.has_slot_from(marked, parent, map)
  new_entry_applies(later, marked, earlier, map, grid, parent)
  next_entry_is_same(later, marked, earlier, map, grid, parent)
  no_entry_is_new(earlier, map, parent)
  past_entries_stay(later, marked, earlier, map, grid, parent, map - 1)
  leaf_past_stays(later, marked, earlier, map, grid, square)
  prove now.is_valid()
    and are_before(now.chapters(), map + 1)
    and now.has_cells(later.sheet(grid, square))
  leaf.nothing_is_new(was.chapters(), map)
  leaf.nothing_is_new(now.chapters(), map + 1)
  prove now.is_hidden() != later.is_visible(square, map)
  prove later.is_explained(square, map)
  prove every cell in 0..cell_count {
    now.is_hidden() or label_on(now.chapters(), map, cell) == now.latest(cell)
  } by {
    if not now.is_hidden() { leaf.latest_shows(now, map, cell) }
  }
}

proof fn map_is_added(later: Draft, marked: Draft, earlier: Draft, map: MapNumber, grid: [Label]) {
  require marked.is_marked_for(earlier, map, grid), later.follows(marked, map, grid)
  claim later.is_ready(map + 1) and later.shows(map, grid) and later.agrees_before(earlier, map)

  prove every square: Square {
    if later.covers(square) { later.is_ready_at(square, map + 1) }
  } by {
    parent_is_covered(later, square)
    if square.level > 0 {
      square_is_ready(later, marked, earlier, map, grid, square)
    } else {
      leaf_is_ready(later, marked, earlier, map, grid, square)
    }
  }

  prove every square: Square {
    if later.has_leaf(square) {
      later.agrees_at(earlier, square, map) and every cell in 0..cell_count {
        later.label(square, map, cell) == later.sheet(grid, square)[cell]
      }
    }
  } by {
    leaf_past_stays(later, marked, earlier, map, grid, square)
  }
}

// Before the first map, every cell has the backdrop's label.
pub proof fn first_is_backdrop(tree: Draft, square: Square) {
  require tree.covers(square)
  decreases 51 - square.level
  claim tree.entry_on(square, -1) == Entry { ..backdrop, is_divided: false }

  if square != tree.root { first_is_backdrop(tree, square.parent()) }
}

// A leaf's latest labels are those of the latest map.
proof fn latest_is_shown(tree: Draft, count: Size, square: Square, cell: Cell) {
  require tree.is_ready(count), tree.has_leaf(square)
  claim tree.leaf_of(square).latest(cell) == tree.label(square, count - 1, cell)

  own = tree.leaf_of(square)
  prove tree.is_leaf_ready(square, count)
  no_entry_is_new(tree, count, square.parent())
  leaf.nothing_is_new(own.chapters(), count)
  if not own.is_hidden() { leaf.latest_shows(own, count - 1, cell) }
}

// Every cell of the latest map has a label below the limit.
pub spec fn Draft.is_below(self, count: Int, limit: Int) -> Bool {
  every square: Square {
    if @has_leaf(square) {
      every cell in 0..cell_count { Int(@label(square, count - 1, cell)) < limit }
    }
  }
}

// A label that the surveys don't report was there already.
pub proof fn label_is_known(
  tree: Draft,
  count: Size,
  grid: [Label],
  surveys: [Survey],
  limit: Int,
  at: Size,
) {
  require tree.is_ready(count),
    tree.is_surveyed(grid, surveys),
    tree.is_below(count, limit),
    at < grid.size
  require every found in surveys { Int(found.highest) < limit }
  claim Int(grid[at]) < limit

  (x, y) = (at % tree.bounds.width, at / tree.bounds.width)
  sheet_has_cell(tree, grid, x, y)
  row_has_leaf(tree, grid, leaf_at(x, y))
  latest_is_shown(tree, count, leaf_at(x, y), cell_at(x, y))
}

pub proof fn sheet_has_cell(tree: Draft, grid: [Label], x: Size, y: Size) {
  require tree.bounds.covers(x, y), grid.size == tree.bounds.width * tree.bounds.height
  claim tree.has_leaf(leaf_at(x, y)) and y * tree.bounds.width + x < grid.size
  claim tree.sheet(grid, leaf_at(x, y))[cell_at(x, y)] == grid[y * tree.bounds.width + x]
}
