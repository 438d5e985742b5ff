// Rectangles of cells, and the squares that the quadtree divides a map into.

// x counts columns from the left edge of the map, and y counts rows from the top.
pub data Rect { x: Int, y: Int, width: Int, height: Int }

// Returns the part of `other` that's inside this rectangle, or none if they share no cell.
pub fn Rect.overlap(self, other: Rect) -> Rect? {
  claim never panics
  claim every x: Int {
    every y: Int {
      (result is some(both) and both.covers(x, y)) == (@covers(x, y) and other.covers(x, y))
    }
  }

  claim if result is some(both) {
    both.width > 0 and both.height > 0 and @contains(both) and other.contains(both)
  }

  (x, width) = try shared_range(@x, @width, other.x, other.width)
  (y, height) = try shared_range(@y, @height, other.y, other.height)
  Rect { x, y, width, height }
}

pub fn Rect.contains(self, other: Rect) -> Bool {
  claim never panics

  @x <= other.x <= end_of(other.x, other.width) <= end_of(@x, @width)
    and @y <= other.y <= end_of(other.y, other.height) <= end_of(@y, @height)
}

pub spec fn Rect.covers(self, x: Int, y: Int) -> Bool {
  @x <= x < @x + @width and @y <= y < @y + @height
}

// Returns the start and the size of what two ranges have in common.
fn shared_range(a: Int, a_size: Int, b: Int, b_size: Int) -> (Int, Int)? {
  start = max(a, b)
  end = min(end_of(a, a_size), end_of(b, b_size))
  if start < end { (start, Int(end - start)) } else { none }
}

// A caller's rectangle can hold any numbers, so its far edge may not fit an Int.
fn end_of(start: Int, size: Int) -> i128 { i128(start) + size }

// The smallest squares are the leaves.
pub const leaf_side = 32

// Leaves are at level 0, and each level's squares are twice as wide as those below. At level 51,
// one is as wide as the longest list.
pub type Level = Int where 0 <= it <= 51

// The column and the row count the squares of that level, and not cells.
pub data Square { level: Level, column: Size, row: Size }

// Returns the smallest square above the leaves that covers a whole map.
pub fn Square.root(width: Size, height: Size) -> Square {
  require width > 0, height > 0

  last_leaf = u64(max(width, height) - 1) / leaf_side
  Square { level: max(1, last_leaf.bit_width()), column: 0, row: 0 }
}

pub fn Square.rect(self) -> Rect {
  claim result.width == leaf_side << @level and result.height == result.width
  claim result.x == @column * result.width and result.y == @row * result.width

  side = leaf_side << @level
  Rect { x: @column * side, y: @row * side, width: side, height: side }
}

// Quadrants are numbered in reading order.
pub type Quadrant = Int where 0 <= it < 4

// Returns which quadrant of its parent is the square of this level that has a leaf.
pub inline fn quadrant_at(level: Level, column: Size, row: Size) -> Quadrant {
  (column >> level) % 2 + (row >> level) % 2 * 2
}

pub fn Square.child(self, quadrant: Quadrant) -> Square {
  require @level > 0, @column < 1 << 55, @row < 1 << 55
  claim never panics

  Square { level: @level - 1, column: 2 * @column + quadrant % 2, row: 2 * @row + quadrant / 2 }
}

pub fn Square.parent(self) -> Square {
  require @level < 51
  claim never panics

  Square { level: @level + 1, column: @column / 2, row: @row / 2 }
}

pub spec fn leaf_at(x: Size, y: Size) -> Square {
  Square { level: 0, column: x / leaf_side, row: y / leaf_side }
}

pub spec fn Square.covers(self, x: Int, y: Int) -> Bool {
  side = leaf_side << @level
  @column * side <= x < (@column + 1) * side and @row * side <= y < (@row + 1) * side
}

// Each of a square's cells is in just one of its children.
pub proof fn children_share_cells(square: Square, x: Int, y: Int) {
  require square.level > 0, square.column < 1 << 55, square.row < 1 << 55
  claim Int(square.covers(x, y))
    == Int(square.child(0).covers(x, y))
      + Int(square.child(1).covers(x, y))
      + Int(square.child(2).covers(x, y))
      + Int(square.child(3).covers(x, y))
}
