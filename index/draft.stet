// The quadtree while maps are still being added. It has every square, each with a history of its
// own that can grow, and `pack` keeps just those that were used.

import parallel
import ./block { Block }
import ./era { MapNumber }
import ./geometry { Rect, Square }
import ./leaf { Leaf }
import ./legend { Label }
import ./survey { Survey }
import ./tree { Entry, Node, Tree, applying_entry, backdrop, logged_level }

pub type Draft {
  bounds: Rect,
  root: Square,
  layers: List<Layer>,

  // In the same order as the first layer's slots.
  leaves: List<Leaf>,
  version_count: Int = 0,
}

// The squares of one level that touch the map, in reading order.
type Layer { columns: Size, rows: Size, slots: List<Slot> }

type Slot {
  // The label that the whole square has on the latest map, if it has just one.
  sole_label: Label? = backdrop.label,
  is_marked: Bool = false,
  entries: List<Entry> = [],
  log: List<MapNumber> = [],
}

pub fn Draft.new(bounds: Rect) -> Draft {
  root = Square.root(bounds.width, bounds.height)
  layers = List.filled_by(root.level + 1, level => {
    side = Square { ..root, level }.rect().width
    (columns, rows) = (bounds.width.ceil_div(side), bounds.height.ceil_div(side))
    Layer { columns, rows, slots: List.filled(columns * rows, Slot {}) }
  })

  leaves = List.filled(layers[0].slots.size, Leaf.new(backdrop.label))
  Draft { bounds, root, layers, leaves }
}

// Returns how a map differs from the latest, in each row of leaves.
pub fn Draft.survey(self, grid: [Label]) -> List<Survey> {
  (columns, rows) = (@layers[0].columns, @layers[0].rows)
  parallel.filled_by(rows, row => survey.of_row(@leaves.chunk(row, columns), row, grid, @bounds))
}

// Adds a map, given what `survey` has just returned for it.
pub fn Draft.add(edit self, map: MapNumber, grid: [Label], surveys: [Survey]) {
  for row, found in surveys {
    for change in found.changes {
      @set_sole_label(Square { level: 0, column: change.column, row }, change.sole_label)
    }
  }

  @record(@root, backdrop, map)
  for row, found in surveys {
    for change in found.changes { @log_change(change.column, row, map) }
  }

  var version_counts = List.filled(surveys.size, 0)
  edit leaves = @leaves[..]
  (columns, parents, bounds) = (@layers[0].columns, @layers[1], @bounds)
  parallel.each_index(surveys.size, row => {
    above = parents.slots.chunk(row / 2, parents.columns)
    step = Step { map, grid, bounds, row }
    version_counts[row] = update_row(edit leaves.chunk(row, columns), above, surveys[row], step)
  })

  @version_count += version_counts.sum()
}

data Step { map: MapNumber, grid: [Label], bounds: Rect, row: Size }

// Records the leaves that changed, unless a larger square says it all, and returns how many.
simd fn update_row(edit leaves: [Leaf], parents: [Slot], found: Survey, step: Step) -> Int {
  claim terminates

  var cells = Block.filled(0), count = 0
  for change in found.changes {
    if parents[change.column / 2].sole_label is not none { continue }
    count += 1
    edit leaf = leaves[change.column]
    if change.strays is some((start, end))
        and leaf.update_strays(step.map, found.strays[start..end]) {
      continue
    }

    square = Square { level: 0, column: change.column, row: step.row }
    cells.load(square.rect(), step.grid, step.bounds)
    leaf.update(step.map, cells)
  }

  count
}

fn Draft.has(self, square: Square) -> Bool {
  layer = @layers[square.level]
  square.column < layer.columns and square.row < layer.rows
}

fn Draft.position(self, square: Square) -> Int {
  square.row * @layers[square.level].columns + square.column
}

fn Draft.slot(self, square: Square) -> edit Slot {
  at = @position(square)
  @layers[square.level].slots[at]
}

// Brings the sole labels of a leaf and the squares above it up to date, and marks that path.
fn Draft.set_sole_label(edit self, leaf: Square, leaf_label: Label?) {
  if @slot(leaf).sole_label == leaf_label { return }
  var square = leaf, sole_label = leaf_label
  loop {
    decreases 51 - square.level

    edit slot = @slot(square)
    if slot.is_marked and slot.sole_label == sole_label { return }
    (slot.is_marked, slot.sole_label) = (true, sole_label)
    if square == @root { return }
    square = square.parent()
    if sole_label is not none and not @children_all_have(square, sole_label) { sole_label = none }
  }
}

fn Draft.children_all_have(self, square: Square, sole_label: Label?) -> Bool {
  for quadrant in 0..4 {
    child = square.child(quadrant)
    if @has(child) and @slot(child).sole_label != sole_label { return false }
  }

  true
}

// Clears the marks, and gives each marked square an entry if the one that applies is now wrong.
fn Draft.record(edit self, square: Square, above: Entry, map: MapNumber) {
  decreases square.level

  if square.level == 0 {
    @slot(square).is_marked = false
    at = @position(square)
    if not above.is_divided { @leaves[at].hide(above.label) }
    return
  }

  edit slot = @slot(square)
  if not slot.is_marked { return }
  slot.is_marked = false
  applying = applying_entry(slot.entries, above)
  entry = if slot.sole_label is some(label) {
    Entry { map, since: map, label, is_divided: false }
  } else {
    Entry { ..applying, map, is_divided: true }
  }

  if above.is_divided and not (entry.is_divided and applying.is_divided) {
    slot.entries.push(entry)
  }

  for quadrant in 0..4 {
    child = square.child(quadrant)
    if @has(child) { @record(child, entry, map) }
  }
}

fn Draft.log_change(edit self, column: Size, row: Size, map: MapNumber) {
  for level in logged_level..=@root.level {
    edit slot = @slot(Square { level, column: column >> level, row: row >> level })
    if slot.log.last() == map { return }
    if slot.sole_label is none { slot.log.push(map) }
  }
}

// Lays the tree out in flat lists, or returns none if one is too long for 32-bit positions.
pub fn Draft.pack(self) -> Tree? {
  var packed = Tree { nodes: [Node {}], words: era.preamble.list(), version_count: @version_count }
  packed.words.reserve_exact(@leaves.sum(leaf => leaf.word_count()) + era.padding)
  root = try @pack_square(@root, edit packed)
  packed.nodes[0] = root
  packed.words.grow_by(era.padding, 0)
  packed.nodes.shrink_to_fit()
  packed.entries.shrink_to_fit()
  packed.eras.shrink_to_fit()
  packed.log.shrink_to_fit()
  packed
}

fn Draft.pack_square(self, square: Square, edit packed: Tree) -> Node? {
  decreases square.level

  if not @has(square) { return Node {} }
  if square.level == 0 {
    start = try u32.of(packed.eras.size)
    @leaves[@position(square)].pack(edit packed.eras, edit packed.words)
    return Node { start, end: try u32.of(packed.eras.size) }
  }

  entries = @slot(square).entries
  start = try u32.of(packed.entries.size)
  packed.entries.extend(entries)
  var node = Node { start, end: try u32.of(packed.entries.size) }
  if entries.any(entry => entry.is_divided) {
    node.first_child = try u32.of(packed.nodes.size)
    packed.nodes.grow_by(4, Node {})
    packed.log.extend(@slot(square).log)
    packed.log_starts.push(packed.log.size)
    for quadrant in 0..4 {
      child = try @pack_square(square.child(quadrant), edit packed)
      packed.nodes[Int(node.first_child) + quadrant] = child
    }
  }

  node
}
