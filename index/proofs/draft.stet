// What a draft means: the label that it gives each cell on each map.

part of draft

pub spec fn Draft.label(self, square: Square, map: Int, cell: Cell) -> Label {
  if @is_visible(square, map) {
    label_on(@chapters(square), map, cell)
  } else {
    @entry_above(square, map).label
  }
}

// Whether a leaf shows on a map.
pub spec fn Draft.is_visible(self, square: Square, map: Int) -> Bool {
  above = @entry_above(square, map)
  above.is_divided and day_on(@chapters(square), map).since >= above.since
}

// The entry that applies to a square above the leaves.
pub spec fn Draft.entry_on(self, square: Square, map: Int) -> Entry {
  decreases 51 - square.level

  above = if square.level >= @root.level { backdrop } else { @entry_on(square.parent(), map) }
  if not above.is_divided { return above }
  if latest_entry(@entries(square), map) is some(last) and last.map >= above.since { return last }
  Entry { ..above, is_divided: false }
}

pub spec fn Draft.entry_above(self, square: Square, map: Int) -> Entry {
  if square.level >= @root.level { backdrop } else { @entry_on(square.parent(), map) }
}

pub spec fn latest_entry(entries: [Entry], map: Int) -> Entry? {
  at = entries.find_last_where(entry => entry.map <= map) else return none
  entries[at]
}

// Whether an entry gave one label to this square, or to one above it, on this very map.
pub spec fn Draft.is_painted(self, square: Square, map: Int) -> Bool {
  decreases 51 - square.level

  if square.level < @root.level and @is_painted(square.parent(), map) { return true }
  @entry_above(square, map).is_divided
    and latest_entry(@entries(square), map) is some(last)
    and last.map == map
    and not last.is_divided
}

// Every cell has the label that it has in the grid.
pub spec fn Draft.shows(self, map: Int, grid: [Label]) -> Bool {
  every square: Square {
    if @has_leaf(square) {
      every cell in 0..cell_count { @label(square, map, cell) == @sheet(grid, square)[cell] }
    }
  }
}

pub spec fn Draft.agrees_before(self, other: Draft, end: Int) -> Bool {
  every square: Square {
    if @has_leaf(square) { @agrees_at(other, square, end) }
  }
}

pub spec fn Draft.agrees_at(self, other: Draft, square: Square, end: Int) -> Bool {
  every map in -1..end {
    every cell in 0..cell_count { @label(square, map, cell) == other.label(square, map, cell) }
  }
}

pub spec fn Draft.sheet(self, grid: [Label], square: Square) -> [Label] {
  sheet_at(grid, @bounds, square.column, square.row)
}

// Counts the squares of a level along a side of this many cells.
pub spec fn span(size: Int, level: Int) -> Int {
  claim 1 <= result <= max(1, (size + side - 1) / side)

  if level <= 0 { max(1, (size + side - 1) / side) } else { (span(size, level - 1) + 1) / 2 }
}

proof fn span_is_shifted(size: Size, level: Level) {
  require size > 0
  claim span(size, level) == (((size - 1) / side) >> level) + 1

  if level > 0 { span_is_shifted(size, level - 1) }
}

pub spec fn is_root_of(root: Square, bounds: Rect) -> Bool {
  bounds.x == 0
    and bounds.y == 0
    and bounds.width > 0
    and bounds.height > 0
    and max(bounds.width, bounds.height) <= 1 << 56
    and root.level > 0
    and root.column == 0
    and root.row == 0
    and span(bounds.width, root.level) == 1
    and span(bounds.height, root.level) == 1
}

spec fn Layer.has_size(self, columns: Int, rows: Int) -> Bool {
  @columns == columns and @rows == rows and @slots.size == columns * rows
}

// Whether the square is one of the tree's, and touches the map.
pub spec fn Draft.covers(self, square: Square) -> Bool {
  square.level <= @root.level
    and square.column < span(@bounds.width, square.level)
    and square.row < span(@bounds.height, square.level)
}

pub spec fn Draft.has_leaf(self, square: Square) -> Bool { square.level == 0 and @covers(square) }

pub spec fn Draft.has_parent(self, square: Square) -> Bool {
  square.level < @root.level and @covers(square)
}

spec fn Draft.position_of(self, square: Square) -> Int {
  square.row * span(@bounds.width, square.level) + square.column
}

spec fn Draft.slot_of(self, square: Square) -> Slot {
  opaque
  layer = @layers.get(square.level) else return Slot {}
  layer.slots.get(@position_of(square)) else Slot {}
}

pub spec fn Draft.leaf_of(self, square: Square) -> Leaf {
  @leaves.get(@position_of(square)) else Leaf.new(0)
}

pub spec fn Draft.chapters(self, square: Square) -> [Chapter] { @leaf_of(square).chapters() }
pub spec fn Draft.entries(self, square: Square) -> [Entry] { @slot_of(square).entries }
spec fn Draft.sole(self, square: Square) -> Label? { @slot_of(square).sole_label }

proof fn position_is_unique(tree: Draft, square: Square, other: Square) {
  require tree.covers(square), tree.covers(other)
  claim 0 <= tree.position_of(square) < tree.layers[square.level].slots.size
  claim identical(tree.slot_of(square), tree.layers[square.level].slots[tree.position_of(square)])
  claim if square.level == other.level and tree.position_of(square) == tree.position_of(other) {
    square == other
  }
}

proof fn one_slot_changes(later: Draft, earlier: Draft, square: Square) {
  spec at = earlier.position_of(square)

  require later.bounds == earlier.bounds, later.root == earlier.root, earlier.covers(square)
  require every level, layer in later.layers {
    every place, slot in layer.slots {
      (level == square.level and place == at) or identical(slot, earlier.layers[level].slots[place])
    }
  }

  require every place, each_leaf in later.leaves {
    (square.level == 0 and place == at) or identical(each_leaf, earlier.leaves[place])
  }

  claim every other: Square {
    if later.covers(other) and other != square { later.is_same_at(earlier, other) }
  } by {
    position_is_unique(later, other, square)
  }
}

spec fn Draft.is_same_at(self, other: Draft, square: Square) -> Bool {
  identical(@slot_of(square), other.slot_of(square))
    and (square.level > 0 or identical(@leaf_of(square), other.leaf_of(square)))
}

// The square of a level that has this one in it.
pub spec fn ancestor(square: Square, level: Level) -> Square {
  claim result.level == max(level, square.level)

  if level <= square.level { square } else { ancestor(square, level - 1).parent() }
}

pub spec fn is_within(inner: Square, outer: Square) -> Bool {
  ancestor(inner, outer.level) == outer
}

// Whether it's within one of a square's first children.
spec fn is_in_first(inner: Square, outer: Square, count: Int) -> Bool {
  if inner.level >= outer.level { return false }
  child = ancestor(inner, outer.level - 1)
  child.parent() == outer and child.column % 2 + child.row % 2 * 2 < count
}

pub proof fn ancestor_is_shifted(square: Square, level: Level) {
  require square.level == 0
  claim ancestor(square, level)
    == Square { level, column: square.column >> level, row: square.row >> level }

  if level > 0 { ancestor_is_shifted(square, level - 1) }
}

pub proof fn parent_is_covered(tree: Draft, square: Square) {
  require tree.covers(square)
  claim square == tree.root or (square.level < tree.root.level and tree.covers(square.parent()))
}

pub proof fn ancestor_is_covered(tree: Draft, square: Square, level: Level) {
  require tree.covers(square), level <= tree.root.level
  claim tree.covers(ancestor(square, level))

  if level > square.level { ancestor_is_covered(tree, square, level - 1) }
}

// What's true between maps, when there have been `count` of them.
pub spec fn Draft.is_ready(self, count: Int) -> Bool {
  every square: Square {
    if @covers(square) { @is_ready_at(square, count) }
  }
}

pub spec fn Draft.is_ready_at(self, square: Square, count: Int) -> Bool {
  not @slot_of(square).is_marked
    and @suits_parent(square)
    and if square.level > 0 {
      @is_square_ready(square, count)
    } else {
      @is_leaf_ready(square, count)
    }
}

spec fn Draft.suits_parent(self, square: Square) -> Bool {
  if square.level >= @root.level { return true }
  (slot, parent) = (@slot_of(square), @slot_of(square.parent()))
  (parent.sole_label is none or slot.sole_label == parent.sole_label)
    and (parent.is_marked or not slot.is_marked)
}

pub spec fn Draft.is_square_ready(self, square: Square, count: Int) -> Bool {
  now = @entry_on(square, count)
  are_in_order(@entries(square))
    and @is_older(square, count)
    and now.since <= count
    and @sole(square) == (if now.is_divided { none } else { some(now.label) })
    and every entry in @entries(square) {
      entry.is_divided or @entry_on(square, entry.map) == entry
    }
}

pub spec fn are_in_order(entries: [Entry]) -> Bool {
  every later in 0..entries.size {
    every earlier in 0..later { entries[earlier].map < entries[later].map }
  }
}

// A square's entries are all of earlier maps, and a larger square of one label hides them all.
spec fn Draft.is_older(self, square: Square, count: Int) -> Bool {
  above = @entry_above(square, count)
  every entry in @entries(square) {
    entry.map < count and (above.is_divided or entry.map < above.since)
  }
}

pub spec fn Draft.is_leaf_ready(self, square: Square, count: Int) -> Bool {
  (own, above) = (@leaf_of(square), @entry_above(square, count))
  own.is_valid()
    and are_before(own.chapters(), count)
    and own.is_hidden() == (day_on(own.chapters(), count).since < above.since)
    and (above.is_divided or own.is_hidden())
    and (if own.is_hidden() {
      every cell in 0..cell_count { own.latest(cell) == above.label }
    })
    and (if @sole(square) is some(label) {
      every cell in 0..cell_count { own.latest(cell) == label }
    })
    and every map in 0..count { @is_explained(square, map) }
}

// Whenever a leaf shows again, or is hidden, or changes while it's hidden, something has that
// map's date. That's why a timeline finds every change.
pub spec fn Draft.is_explained(self, square: Square, map: Int) -> Bool {
  day = day_on(@chapters(square), map)
  if @is_visible(square, map) { return day.is_fresh or @is_visible(square, map - 1) }
  not day.is_recorded
    and ((square.level < @root.level and @is_painted(square.parent(), map))
      or (not @is_visible(square, map - 1)
        and @entry_above(square, map).label == @entry_above(square, map - 1).label))
}

spec fn Draft.is_blank(self, square: Square) -> Bool {
  identical(@slot_of(square), Slot {})
    and (square.level > 0 or identical(@leaf_of(square), Leaf.new(0)))
}

proof fn blank_is_ready(tree: Draft, square: Square) {
  require tree.covers(square),
    every each: Square {
      if tree.covers(each) { tree.is_blank(each) }
    }

  decreases 51 - square.level
  claim tree.is_ready_at(square, 0)
  claim tree.entry_on(square, 0) == Entry { ..backdrop, is_divided: false }

  if square != tree.root { blank_is_ready(tree, square.parent()) }
}

pub spec fn Draft.can_pack(self) -> Bool {
  @has_valid_leaves() and every square: Square {
    if @covers(square) and square.level > 0 { are_in_order(@entries(square)) }
  }
}

pub spec fn Draft.label_at(self, map: Int, x: Size, y: Size) -> Label {
  @label(leaf_at(x, y), map, cell_at(x, y))
}

// A square that isn't divided gives its label to everything in it.
pub proof fn solid_covers(source: Draft, inner: Square, outer: Square, map: Int) {
  require is_within(inner, outer),
    source.covers(inner),
    source.covers(outer),
    not source.entry_on(outer, map).is_divided
  decreases 51 - inner.level
  claim source.entry_on(inner, map) == source.entry_on(outer, map)
  claim inner == outer or source.entry_above(inner, map) == source.entry_on(outer, map)

  if inner.level < outer.level {
    parent_has_ancestor(inner, outer.level)
    solid_covers(source, inner.parent(), outer, map)
  }
}

// Each step down toward a leaf.
pub proof fn path_leads_down(source: Draft, square: Square, level: Level) {
  require source.has_leaf(square), level < source.root.level
  claim ancestor(square, level + 1).child(geometry.quadrant_at(level, square.column, square.row))
    == ancestor(square, level)
  claim source.covers(ancestor(square, level))
    and ancestor(square, source.root.level) == source.root

  ancestor_is_shifted(square, level)
  ancestor_is_covered(source, square, level)
}

pub proof fn cell_is_within(source: Draft, square: Square, x: Size, y: Size) {
  require square.covers(x, y), source.bounds.covers(x, y), square.level <= source.root.level
  claim source.has_leaf(leaf_at(x, y))
    and is_within(leaf_at(x, y), square)
    and source.covers(square)

  ancestor_is_shifted(leaf_at(x, y), square.level)
  ancestor_is_covered(source, leaf_at(x, y), square.level)
}
