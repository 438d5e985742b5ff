// What patches mean: how many times they give each label to each cell.

part of patch

// A cell, and a label for it.
pub data Dot { x: Int, y: Int, label: Label }

pub spec fn are_valid(patches: [Patch], bounds: Rect) -> Bool {
  every patch in patches { patch.is_valid(bounds) }
}

spec fn Patch.is_valid(self, bounds: Rect) -> Bool {
  every code in @codes { place_of(code, @column, @row, bounds) is not none }
}

// Counts the patches' rectangles that give the dot's cell its label.
pub spec fn coats(patches: [Patch], bounds: Rect, dot: Dot) -> Int {
  patches.sum(patch => patch.coats(patch.codes, bounds, dot))
}

// The same, among some of a patch's codes.
spec fn Patch.coats(self, codes: [u32], bounds: Rect, dot: Dot) -> Int {
  if dot.label == @label { @count_at(codes, bounds, dot.x, dot.y) } else { 0 }
}

// Counts the codes whose rectangles have a cell.
spec fn Patch.count_at(self, codes: [u32], bounds: Rect, x: Int, y: Int) -> Int {
  codes.count(code => place_of(code, @column, @row, bounds) is some(place) and place.covers(x, y))
}

// Counts the transfers' rectangles that give the dot's cell its label.
pub spec fn gains(transfers: [Transfer], dot: Dot) -> Int {
  transfers.sum(transfer => land_gains(transfer.after, transfer.land, dot))
}

// The same, for some land that goes to one label.
pub spec fn land_gains(label: Label, land: [Rect], dot: Dot) -> Int {
  if dot.label == label { land.count(place => place.covers(dot.x, dot.y)) } else { 0 }
}

pub spec fn is_grid(grid: [Label], bounds: Rect) -> Bool {
  bounds.x == 0
    and bounds.y == 0
    and bounds.width > 0
    and bounds.height > 0
    and grid.size == bounds.width * bounds.height
}

spec fn is_filled(
  grid: [Label],
  earlier: [Label],
  bounds: Rect,
  place: Rect,
  label: Label,
) -> Bool {
  every x in 0..bounds.width {
    every y in 0..bounds.height {
      grid_label(grid, bounds.width, x, y)
        == if place.covers(x, y) { label } else { grid_label(earlier, bounds.width, x, y) }
    }
  }
}

// The cells that these codes have now have the patch's label, and the rest are as they were.
spec fn Patch.has_painted(
  self,
  codes: [u32],
  grid: [Label],
  earlier: [Label],
  bounds: Rect,
) -> Bool {
  every x in 0..bounds.width {
    every y in 0..bounds.height {
      grid_label(grid, bounds.width, x, y)
        == if @count_at(codes, bounds, x, y) > 0 {
          @label
        } else {
          grid_label(earlier, bounds.width, x, y)
        }
    }
  }
}

// Each cell has a label that a patch gives it, or if none does, the one that it had.
pub spec fn is_painted(grid: [Label], earlier: [Label], patches: [Patch], bounds: Rect) -> Bool {
  every x in 0..bounds.width {
    every y in 0..bounds.height {
      label = grid_label(grid, bounds.width, x, y)
      coats(patches, bounds, Dot { x, y, label }) > 0
        or (label == grid_label(earlier, bounds.width, x, y)
          and every other: Label { coats(patches, bounds, Dot { x, y, label: other }) == 0 })
    }
  }
}

// The dot's cell has its label on the later map, and didn't on the earlier.
pub spec fn Dot.is_new(self, bounds: Rect, before: [Label], after: [Label]) -> Bool {
  bounds.covers(@x, @y)
    and grid_label(after, bounds.width, @x, @y) == @label
    and grid_label(before, bounds.width, @x, @y) != @label
}

// The patches have just the cells that differ between two maps, each once, with its later label.
pub spec fn lead_to(patches: [Patch], bounds: Rect, before: [Label], after: [Label]) -> Bool {
  are_valid(patches, bounds) and every dot: Dot {
    coats(patches, bounds, dot) == Int(dot.is_new(bounds, before, after))
  }
}

pub proof fn painting_arrives(
  grid: [Label],
  before: [Label],
  after: [Label],
  patches: [Patch],
  bounds: Rect,
) {
  require is_grid(grid, bounds), is_grid(after, bounds)
  require lead_to(patches, bounds, before, after), is_painted(grid, before, patches, bounds)
  claim grid == after

  prove every at in 0..grid.size { grid[at] == after[at] } by {
    (x, y) = (at % bounds.width, at / bounds.width)
    prove coats(patches, bounds, Dot { x, y, label: after[at] })
      == Int(grid_label(before, bounds.width, x, y) != after[at])
  }
}
