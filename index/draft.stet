// The quadtree while maps are still being added. It has every square, each with a list of its own
// that can grow, and `pack` keeps just those that were used.

import ./geometry { Rect, Square }
import ./legend { Label }
import ./tile { Cells, Tile }
import ./timeline { Year }
import ./tree { Entry, Node, Patch, Tree, applying_entry, backdrop }

pub type Draft { bounds: Rect, root: Square, layers: List<Layer> }

// The squares of one level that touch the map, in reading order.
type Layer { columns: Size, rows: Size, slots: List<Slot> }

type Slot {
  // The label that the whole square has on the latest map, if it has just one.
  sole_label: Label? = backdrop.label,
  is_changed: Bool = false,
  entries: List<Entry> = [],
  patches: List<Patch> = [],
}

// Two maps that follow each other, and the later one's year.
pub data Step { year: Year, before: [Label], after: [Label] }

pub fn Draft.new(bounds: Rect) -> Draft {
  root = Square.root(bounds.width, bounds.height)
  layers = List.filled_by(root.level + 1, level => {
    side = Square { ..root, level }.rect().width
    (columns, rows) = (bounds.width.ceil_div(side), bounds.height.ceil_div(side))
    Layer { columns, rows, slots: List.filled(columns * rows, Slot {}) }
  })

  Draft { bounds, root, layers }
}

// `tiles` has to list all those in which the step's two maps differ.
pub simd fn Draft.add(edit self, step: Step, tiles: [Square]) {
  for square in tiles {
    @mark_changed(square, Tile.load(square.rect(), step.after, @bounds).sole_label())
  }

  @record(@root, backdrop, step)
}

fn Draft.has(self, square: Square) -> Bool {
  layer = @layers[square.level]
  square.column < layer.columns and square.row < layer.rows
}

fn Draft.slot(self, square: Square) -> edit Slot {
  edit layer = @layers[square.level]
  layer.slots[square.row * layer.columns + square.column]
}

// Marks a square and those above it, and brings their sole labels up to date.
fn Draft.mark_changed(edit self, tile: Square, tile_label: Label?) {
  var square = tile, sole_label = tile_label
  loop {
    decreases 53 - square.level

    edit slot = @slot(square)
    if slot.is_changed and slot.sole_label == sole_label { return }
    (slot.is_changed, slot.sole_label) = (true, sole_label)
    if square == @root { return }
    square = square.parent()
    if not @children_all_have(square, sole_label) { sole_label = none }
  }
}

fn Draft.children_all_have(self, square: Square, sole_label: Label?) -> Bool {
  for quadrant in 0..4 {
    child = square.child(quadrant)
    if @has(child) and @slot(child).sole_label != sole_label { return false }
  }

  true
}

// Clears the marks, and adds to the history of each marked square unless a larger one says it all.
fn Draft.record(edit self, square: Square, above: Entry, step: Step) {
  decreases square.level

  edit slot = @slot(square)
  if not slot.is_changed { return }
  slot.is_changed = false
  if square.level == 0 {
    if above.is_divided { add_patches(edit slot.patches, square.rect(), step, @bounds) }
    return
  }

  entry = if slot.sole_label is some(label) {
    Entry { year: step.year, label, since: step.year, is_divided: false }
  } else {
    Entry { ..applying_entry(slot.entries, above), year: step.year, is_divided: true }
  }

  if above.is_divided { slot.entries.push(entry) }
  for quadrant in 0..4 {
    child = square.child(quadrant)
    if @has(child) { @record(child, entry, step) }
  }
}

// Adds a patch for each label that gained cells. It also covers the cells that the label kept,
// which takes no more room, and saves a reader from going further back for them.
simd fn add_patches(edit patches: List<Patch>, place: Rect, step: Step, bounds: Rect) {
  after = Tile.load(place, step.after, bounds)
  var changed: Cells = after.cells_unlike(Tile.load(place, step.before, bounds))
  while changed != 0 {
    decreases changed

    label = after.first_label(changed)
    cells = after.cells_with(label)
    patches.push(Patch { cells, year: step.year, label })
    changed &= ~cells
  }
}

// Lays the tree out in three flat lists, or returns none if one is too long for 32-bit positions.
pub fn Draft.pack(self) -> Tree? {
  var packed = Tree { nodes: [Node {}], entries: [], patches: [] }
  root = try @pack_square(@root, edit packed)
  packed.nodes[0] = root
  packed.nodes.shrink_to_fit()
  packed.entries.shrink_to_fit()
  packed.patches.shrink_to_fit()
  packed
}

fn Draft.pack_square(self, square: Square, edit packed: Tree) -> Node? {
  decreases square.level

  if not @has(square) { return Node {} }
  slot = @slot(square)
  if square.level == 0 { return append_history(edit packed.patches, slot.patches) }
  var node = try append_history(edit packed.entries, slot.entries)
  if slot.entries.any(entry => entry.is_divided) {
    node.first_child = try u32.of(packed.nodes.size)
    packed.nodes.grow_by(4, Node {})
    for quadrant in 0..4 {
      child = try @pack_square(square.child(quadrant), edit packed)
      packed.nodes[Int(node.first_child) + quadrant] = child
    }
  }

  node
}

fn append_history<T: Plain>(edit all: List<T>, history: [T]) -> Node? {
  start = try u32.of(all.size)
  all.extend(history)
  Node { start, end: try u32.of(all.size) }
}
