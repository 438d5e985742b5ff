// The quadtree while maps are still being added. It has every square, each with a history of its
// own that can grow, and `pack` keeps just those that were used.

part proofs/draft, proofs/recording, proofs/logs

import parallel
import ./era { MapNumber }
import ./geometry { Level, Rect, Square, leaf_at }
import ./leaf { Chapter, Leaf, agree_before, are_before, day_on, label_on }
import ./legend { Label }
import ./sheet { Cell, Sheet, cell_at, cell_count, side }
import ./survey { Change, Row, Survey, sheet_at }
import ./tree { Entry, Node, Tree, applying_entry, backdrop, logged_level }

pub type Draft {
  pub readonly bounds: Rect,
  pub readonly root: Square,
  layers: List<Layer>,

  // In the same order as the first layer's slots.
  leaves: List<Leaf>,
  version_count: Int = 0,
}
  claim is_root_of(@root, @bounds)
    and @root == Square.root(@bounds.width, @bounds.height)
    and @layers.size == @root.level + 1
  claim every level, layer in @layers {
    layer.has_size(span(@bounds.width, level), span(@bounds.height, level))
  }
  claim @leaves.size == @layers[0].slots.size

// The squares of one level that touch the map, in reading order.
type Layer { columns: Size, rows: Size, slots: List<Slot> }

type Slot {
  // The label that the whole square has on the latest map, if it has just one.
  sole_label: Label? = backdrop.label,
  is_marked: Bool = false,
  entries: List<Entry> = [],
  log: List<MapNumber> = [],
}

pub fn Draft.new(bounds: Rect) -> Draft {
  proved require bounds.x == 0, bounds.y == 0
  claim result.bounds == bounds and result.is_ready(0) and result.has_logs(0)

  root = Square.root(bounds.width, bounds.height)
  prove every level in 0..=root.level {
    span(bounds.width, level) == (((bounds.width - 1) / side) >> level) + 1
  } by {
    span_is_shifted(bounds.width, level)
  }

  prove every level in 0..=root.level {
    span(bounds.height, level) == (((bounds.height - 1) / side) >> level) + 1
  } by {
    span_is_shifted(bounds.height, level)
  }

  layers = List.filled_by(root.level + 1, level => {
    (columns, rows) =
      ((((bounds.width - 1) / side) >> level) + 1, (((bounds.height - 1) / side) >> level) + 1)
    Layer { columns, rows, slots: List.filled(columns * rows, Slot {}) }
  })

  leaves = List.filled(layers[0].slots.size, Leaf.new(backdrop.label))
  empty = Draft { bounds, root, layers, leaves }
  prove every square: Square {
    if empty.covers(square) { empty.is_blank(square) }
  } by {
    position_is_unique(empty, square, square)
  }

  prove every square: Square {
    if empty.covers(square) { empty.is_ready_at(square, 0) }
  } by {
    blank_is_ready(empty, square)
  }

  empty
}

// Returns how a map differs from the latest, in each row of leaves.
pub fn Draft.survey(self, grid: [Label]) -> List<Survey> {
  proved require @has_valid_leaves(), grid.size == @bounds.width * @bounds.height
  claim @is_surveyed(grid, result)

  parallel.filled_by(@layers[0].rows, row => @survey_row(grid, row))
}

fn Draft.survey_row(self, grid: [Label], row: Size) -> Survey {
  proved require @has_valid_leaves(),
    grid.size == @bounds.width * @bounds.height,
    row < @layers[0].rows
  claim result.covers(@row(grid, row), @layers[0].columns)

  prove every column, own in @row(grid, row).leaves { own.is_valid() } by {
    row_has_leaf(self, grid, Square { level: 0, column, row })
  }

  survey.of_row(@leaves.chunk(row, @layers[0].columns), row, grid, @bounds)
}

// Adds a map, given what `survey` has just returned for it.
pub fn Draft.add(edit self, map: MapNumber, grid: [Label], surveys: [Survey]) {
  proved require @is_ready(map), @has_logs(map), @is_surveyed(grid, surveys)
  claim @bounds == old @bounds and @root == old @root and @is_ready(map + 1) and @has_logs(map + 1)
  claim @agrees_before(old self, map) and @shows(map, grid)

  @set_sole_labels(surveys)
  spec marked = self
  proof marks_are_right(marked, old self, map, grid, surveys)
  @record(@root, backdrop, map, proof_only(marked))
  @log_changes(surveys, map)
  spec recorded = self
  proof leaves_can_be_updated(recorded, marked, old self, map, grid, surveys)
  @update_leaves(map, grid, surveys)
  proof leaves_are_updated(self, recorded, marked, map, grid)
  proof map_is_added(self, marked, old self, map, grid)
  proof logs_are_right(self, recorded, marked, old self, map, grid, surveys)
}

fn Draft.set_sole_labels(edit self, surveys: [Survey]) {
  proved require @is_marked_from(self), @has_columns_for(surveys)
  claim @is_marked_from(old self) and @has_sole_labels(old self, surveys, surveys.size, 0)
  claim @keeps_quiet_squares(old self, surveys)

  for row, found in surveys {
    invariant @is_marked_from(old self) and @has_sole_labels(old self, surveys, row, 0)
    invariant @keeps_quiet_squares(old self, surveys)

    for at, change in found.changes {
      invariant @is_marked_from(old self) and @has_sole_labels(old self, surveys, row, at)

      prove is_listed(surveys, Square { level: 0, column: change.column, row })
      @set_sole_label(Square { level: 0, column: change.column, row }, change.sole_label)
    }
  }
}

fn Draft.log_changes(edit self, surveys: [Survey], map: MapNumber) {
  proved require @has_columns_for(surveys), @can_log(map)
  claim @has_only_logged(old self, map) and @has_logged(surveys, map, surveys.size, 0)

  for row, found in surveys {
    for at, change in found.changes {
      invariant @has_only_logged(old self, map)
        and @can_log(map)
        and @has_logged(surveys, map, row, at)

      @log_change(change.column, row, map)
    }
  }
}

fn Draft.update_leaves(edit self, map: MapNumber, grid: [Label], surveys: [Survey]) {
  spec earlier = old self

  proved require surveys.size == @layers[0].rows
  proved require every row in 0..surveys.size {
    can_update(@row(grid, row), @parents(row), surveys[row], map)
  }

  claim @bounds == earlier.bounds and @root == earlier.root and identical(@layers, earlier.layers)
  claim every row in 0..surveys.size {
    are_updated(@row(grid, row).leaves, earlier.row(grid, row), earlier.parents(row), map)
  }

  unchanged: ProofOnly<Draft> = proof_only(self)
  var version_counts = List.filled(surveys.size, 0)
  edit leaves = @leaves[..]
  (columns, parents, bounds) = (@layers[0].columns, @layers[1], @bounds)
  parallel.each_index(surveys.size, row => {
    invariant every done in 0..row {
      are_updated(
        row_of(leaves, done, columns),
        earlier.row(grid, done),
        earlier.parents(done),
        map,
      )
    }

    above = parents.slots.chunk(row / 2, parents.columns)
    step = Step { map, grid, bounds, row, draft: unchanged }
    version_counts[row] = update_row(edit leaves.chunk(row, columns), above, surveys[row], step)
  })

  @version_count += version_counts.sum()
}

// `draft` is as it was before any row was updated.
data Step { map: MapNumber, grid: [Label], bounds: Rect, row: Size, draft: ProofOnly<Draft> }

// Records the leaves that changed, unless a larger square says it all, and returns how many.
simd fn update_row(edit leaves: [Leaf], parents: [Slot], found: Survey, step: Step) -> Int {
  spec line = step.draft.row(step.grid, step.row)
  spec above = step.draft.parents(step.row)

  proved require step.bounds == step.draft.bounds, can_update(line, above, found, step.map)
  proved require identical(leaves, line.leaves), identical(parents, above)
  claim terminates
  claim are_updated(leaves, line, above, step.map)

  var cells = Sheet.filled(0), count = 0
  for at, change in found.changes {
    invariant every column in 0..leaves.size {
      if any later in at..found.changes.size { found.changes[later].column == column } {
        identical(leaves[column], line.leaves[column])
      } else {
        is_updated(leaves[column], line, column, parents, step.map)
      }
    }

    if parents[change.column / 2].sole_label is not none { continue }
    count += 1
    update_leaf(edit leaves[change.column], change, found, step, edit cells)
  }

  count
}

inline fn update_leaf(
  edit changed: Leaf,
  change: Change,
  found: Survey,
  step: Step,
  edit cells: Sheet,
) {
  spec expected = sheet_at(step.grid, step.bounds, change.column, step.row)

  proved require changed.is_valid(),
    are_before(changed.chapters(), step.map),
    found.is_right(change, changed, expected)
  proved require change.column * side < step.bounds.width, step.row * side < step.bounds.height
  claim changed.is_valid()
    and changed.has_recorded(old changed, step.map)
    and changed.has_cells(expected)

  if change.strays is some((start, end))
      and changed.update_strays(step.map, found.strays[start..end]) {
    return
  }

  square = Square { level: 0, column: change.column, row: step.row }
  cells.load(square.rect(), step.grid, step.bounds)
  changed.update(step.map, cells)
}

fn Draft.has(self, square: Square) -> Bool {
  claim result == @covers(square)

  layer = @layers[square.level]
  square.column < layer.columns and square.row < layer.rows
}

fn Draft.position(self, square: Square) -> Int {
  square.row * @layers[square.level].columns + square.column
}

fn Draft.slot(self, square: Square) -> edit Slot {
  at = @position(square)
  @layers[square.level].slots[at]
}

// Brings the sole labels of a leaf and the squares above it up to date, and marks that path.
fn Draft.set_sole_label(edit self, leaf: Square, leaf_label: Label?) {
  proved require @has_leaf(leaf), @is_marked_from(self)
  claim @keeps_off_path(old self, leaf)
  claim @is_marked_from(old self)
  claim every other: Square {
    if @has_leaf(other) {
      @sole(other) == if other == leaf { leaf_label } else { (old self).sole(other) }
    }
  }

  if @slot(leaf).sole_label == leaf_label { return }
  var square = leaf, sole_label = leaf_label
  loop {
    decreases 51 - square.level
    invariant @covers(square) and @keeps_history(old self)
    invariant is_within(leaf, square) and @keeps_off_path(old self, leaf)
    invariant every child: Square {
      if @has_parent(child) {
        if child.parent() == square {
          sole_label is none or @sole(child) == sole_label
        } else {
          @suits_parent(child)
        }
      }
    }

    invariant square.level > 0 or (square == leaf and sole_label == leaf_label)
    invariant every other: Square {
      if @has_leaf(other) {
        @sole(other)
          == if other == leaf and square != leaf { leaf_label } else { (old self).sole(other) }
      }
    }

    spec earlier = self
    edit slot = @slot(square)
    if slot.is_marked and slot.sole_label == sole_label { return }
    (slot.is_marked, slot.sole_label) = (true, sole_label)
    proof one_slot_changes(self, earlier, square)
    proof parent_is_covered(self, square)
    if square == @root { return }
    square = square.parent()
    if sole_label is not none and not @children_all_have(square, sole_label) { sole_label = none }
  }
}

fn Draft.children_all_have(self, square: Square, sole_label: Label?) -> Bool {
  claim if result {
    every child: Square {
      if @has_parent(child) and child.parent() == square { @sole(child) == sole_label }
    }
  }

  for quadrant in 0..4 {
    invariant every earlier in 0..quadrant {
      not @covers(square.child(earlier)) or @sole(square.child(earlier)) == sole_label
    }

    child = square.child(quadrant)
    if @has(child) and @slot(child).sole_label != sole_label { return false }
  }

  true
}

// Clears the marks, and gives each marked square an entry if the one that applies is now wrong.
fn Draft.record(edit self, square: Square, above: Entry, map: MapNumber, marked: ProofOnly<Draft>) {
  decreases square.level
  proved require marked.can_record(map),
    @bounds == marked.bounds,
    @root == marked.root,
    @covers(square)
  proved require above == marked.planned_above(square, map)
  proved require square == @root or marked.slot_of(square.parent()).is_marked
  proved require every inner: Square {
    if @covers(inner) and is_within(inner, square) { @is_same_at(marked, inner) }
  }

  claim @bounds == old @bounds and @root == old @root
  claim every other: Square {
    if @covers(other) {
      if is_within(other, square) {
        @is_recorded_at(marked, other, map)
      } else {
        @is_same_at(old self, other)
      }
    }
  }

  if square.level == 0 {
    @slot(square).is_marked = false
    at = @position(square)
    if not above.is_divided { @leaves[at].hide(above.label) }
    proof one_slot_changes(self, old self, square)
    return
  }

  edit slot = @slot(square)
  if not slot.is_marked {
    prove every inner: Square {
      if @covers(inner) and is_within(inner, square) { marked.is_passed_over(inner, square) }
    } by {
      marks_lead_up(marked, inner, square, map)
    }

    return
  }

  slot.is_marked = false
  applying = applying_entry(slot.entries, above)
  entry = if slot.sole_label is some(label) {
    Entry { map, since: map, label, is_divided: false }
  } else {
    Entry { ..applying, map, is_divided: true }
  }

  if above.is_divided and not (entry.is_divided and applying.is_divided) {
    slot.entries.push(entry)
  }

  proof one_slot_changes(self, old self, square)
  prove entry == marked.planned(square, map) and @is_recorded_at(marked, square, map) by {
    parent_is_covered(marked, square)
  }

  for quadrant in 0..4 {
    invariant every other: Square {
      if @covers(other) {
        if other == square or is_in_first(other, square, quadrant) {
          @is_recorded_at(marked, other, map)
        } else {
          @is_same_at(old self, other)
        }
      }
    }

    child = square.child(quadrant)
    prove every inner: Square {
      if @covers(inner) and is_within(inner, child) { @covers(child) }
    } by {
      ancestor_is_covered(self, inner, child.level)
    }

    if @has(child) { @record(child, entry, map, marked) }
  }
}

fn Draft.log_change(edit self, column: Size, row: Size, map: MapNumber) {
  spec changed = Square { level: 0, column, row }

  proved require @has_leaf(changed), @can_log(map)
  claim @has_only_logged(old self, map)
    and @can_log(map)
    and @has_logged_path(changed, map, @root.level + 1)

  for level in logged_level..@root.level + 1 {
    invariant @has_only_logged(old self, map) and @has_logged_path(changed, map, level)
    invariant every other: Square {
      if @covers(other) {
        @can_log_at(other, map, other == ancestor(changed, level - 1))
      }
    }

    spec earlier = self
    square = Square { level, column: column >> level, row: row >> level }
    proof ancestor_is_shifted(changed, level)
    proof ancestor_is_covered(self, changed, level)
    edit slot = @slot(square)
    proof position_is_unique(earlier, square, square)
    if slot.log.last() == map {
      proof logs_lead_up(earlier, changed, map, level, earlier.root.level)
      return
    }

    if slot.sole_label is none { slot.log.push(map) }
    proof one_slot_changes(self, earlier, square)
  }
}

// Lays the tree out in flat lists, or returns none if one is too long for 32-bit positions.
pub fn Draft.pack(self) -> Tree? {
  proved require @can_pack()
  claim if result is some(packed) {
    packed.is_valid() and identical(packed.source, self) and era.preamble.is_prefix_of(packed.words)
  }

  var packed = Tree {
    nodes: [Node {}],
    words: era.preamble.list(),
    version_count: @version_count,
    source: proof_only(self),
    squares: proof_only([@root]),
  }

  packed.words.reserve_exact(@leaves.sum(leaf => leaf.word_count()) + era.padding)
  root = try @pack_square(@root, edit packed)
  spec filled = packed
  packed.nodes[0] = root
  packed.words.grow_by(era.padding, 0)
  packed.nodes.shrink_to_fit()
  packed.entries.shrink_to_fit()
  packed.eras.shrink_to_fit()
  packed.log.shrink_to_fit()
  prove every at, node in packed.nodes { packed.fits(node, packed.squares[at]) } by {
    tree.growth_keeps_node(packed, filled, node, packed.squares[at])
  }

  packed
}

fn Draft.pack_square(self, square: Square, edit packed: Tree) -> Node? {
  decreases square.level
  proved require @can_pack(), identical(packed.source, self)
  proved require packed.is_aligned()
  claim if result is some(node) {
    packed.extends(old packed)
      and (old packed.nodes).is_prefix_of(packed.nodes)
      and packed.is_aligned()
      and packed.fits(node, square)
      and every at in old packed.nodes.size..packed.nodes.size {
        packed.fits(packed.nodes[at], packed.squares[at])
      }
  }

  if not @has(square) { return Node {} }
  if square.level == 0 {
    start = try u32.of(packed.eras.size)
    @leaves[@position(square)].pack(edit packed.eras, edit packed.words)
    return Node { start, end: try u32.of(packed.eras.size) }
  }

  entries = @slot(square).entries
  start = try u32.of(packed.entries.size)
  packed.entries.extend(entries)
  var node = Node { start, end: try u32.of(packed.entries.size) }
  if entries.any(entry => entry.is_divided) {
    node.first_child = try u32.of(packed.nodes.size)
    packed.nodes.grow_by(4, Node {})
    packed.squares = proof_only(
      packed.squares + [square.child(0), square.child(1), square.child(2), square.child(3)]
    )
    packed.log.extend(@slot(square).log)
    packed.log_starts.push(packed.log.size)
    spec divided = packed
    for quadrant in 0..4 {
      invariant packed.extends(divided)
        and (old packed.nodes).is_prefix_of(packed.nodes)
        and packed.is_aligned()
      invariant every at in old packed.nodes.size..packed.nodes.size {
        node.first_child + quadrant <= at < node.first_child + 4
          or packed.fits(packed.nodes[at], packed.squares[at])
      }

      spec earlier = packed
      child = try @pack_square(square.child(quadrant), edit packed)
      spec deeper = packed
      packed.nodes[Int(node.first_child) + quadrant] = child
      prove every at in old packed.nodes.size..packed.nodes.size {
        node.first_child + quadrant < at < node.first_child + 4
          or packed.fits(packed.nodes[at], packed.squares[at])
      } by {
        if at >= earlier.nodes.size or at == node.first_child + quadrant {
          tree.growth_keeps_node(packed, deeper, packed.nodes[at], packed.squares[at])
        } else if not (node.first_child + quadrant < at < node.first_child + 4) {
          tree.growth_keeps_node(packed, earlier, packed.nodes[at], packed.squares[at])
        }
      }
    }

    proof tree.growth_keeps_node(packed, divided, node, square)
  }

  node
}
