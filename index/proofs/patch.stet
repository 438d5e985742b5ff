// What patches mean: the labels that they give to cells.

part of patch

// A cell, and a label for it.
pub data Dot { x: Int, y: Int, label: Label }

pub spec fn are_valid(patches: [Patch], bounds: Rect) -> Bool {
  every patch in patches { patch.is_valid(bounds) }
}

spec fn Patch.is_valid(self, bounds: Rect) -> Bool {
  every code in @codes { place_of(code, @column, @row, bounds) is not none }
}

// One of the patches gives the dot's cell its label.
pub spec fn have(patches: [Patch], bounds: Rect, dot: Dot) -> Bool {
  any patch in patches {
    patch.label == dot.label and patch.covers(bounds, dot.x, dot.y)
  }
}

spec fn Patch.covers(self, bounds: Rect, x: Int, y: Int) -> Bool {
  @covers_by(@codes.size, bounds, x, y)
}

// One of its first rectangles has the cell.
spec fn Patch.covers_by(self, count: Int, bounds: Rect, x: Int, y: Int) -> Bool {
  any at, code in @codes {
    at < count and place_of(code, @column, @row, bounds) is some(place) and place.covers(x, y)
  }
}

pub spec fn is_gained(transfers: [Transfer], dot: Dot) -> Bool {
  any transfer in transfers { transfer.after == dot.label and is_on(transfer.land, dot) }
}

pub spec fn is_on(land: [Rect], dot: Dot) -> Bool {
  any place in land { place.covers(dot.x, dot.y) }
}

pub spec fn is_grid(grid: [Label], bounds: Rect) -> Bool {
  bounds.x == 0
    and bounds.y == 0
    and bounds.width > 0
    and bounds.height > 0
    and grid.size == bounds.width * bounds.height
}

spec fn is_filled(
  grid: [Label],
  earlier: [Label],
  bounds: Rect,
  place: Rect,
  label: Label,
) -> Bool {
  every x in 0..bounds.width {
    every y in 0..bounds.height {
      pixel(grid, bounds.width, x, y)
        == if place.covers(x, y) { label } else { pixel(earlier, bounds.width, x, y) }
    }
  }
}

// Each cell has a label that a patch gives it, or if none does, the one that it had.
pub spec fn is_painted(grid: [Label], earlier: [Label], patches: [Patch], bounds: Rect) -> Bool {
  every x in 0..bounds.width {
    every y in 0..bounds.height {
      label = pixel(grid, bounds.width, x, y)
      have(patches, bounds, Dot { x, y, label })
        or (label == pixel(earlier, bounds.width, x, y)
          and every patch in patches { not patch.covers(bounds, x, y) })
    }
  }
}

// The patches have just the cells that differ between two maps, each with its later label.
pub spec fn lead_to(patches: [Patch], bounds: Rect, before: [Label], after: [Label]) -> Bool {
  are_valid(patches, bounds) and every dot: Dot {
    if bounds.covers(dot.x, dot.y) {
      have(patches, bounds, dot)
        == (pixel(after, bounds.width, dot.x, dot.y) == dot.label
          and pixel(before, bounds.width, dot.x, dot.y) != dot.label)
    }
  }
}

pub proof fn painting_arrives(
  grid: [Label],
  before: [Label],
  after: [Label],
  patches: [Patch],
  bounds: Rect,
) {
  require is_grid(grid, bounds), is_grid(after, bounds)
  require lead_to(patches, bounds, before, after), is_painted(grid, before, patches, bounds)
  claim grid == after

  prove every at in 0..grid.size { grid[at] == after[at] } by {
    (x, y) = (at % bounds.width, at / bounds.width)
    prove have(patches, bounds, Dot { x, y, label: after[at] })
      == (pixel(before, bounds.width, x, y) != after[at])
  }
}
