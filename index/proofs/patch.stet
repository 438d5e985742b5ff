// What patches mean: the labels that they give to cells.

part of patch

// A cell, and a label for it.
pub data Dot { x: Int, y: Int, label: Label }

pub spec fn are_valid(patches: [Patch], bounds: Rect) -> Bool {
  every patch in patches { patch.is_valid(bounds) }
}

spec fn Patch.is_valid(self, bounds: Rect) -> Bool {
  every code in @codes { place_of(code, @column, @row, bounds) is not none }
}

// One of the patches gives the dot's cell its label.
pub spec fn have(patches: [Patch], bounds: Rect, dot: Dot) -> Bool {
  any patch in patches {
    patch.label == dot.label and patch.covers(bounds, dot.x, dot.y)
  }
}

spec fn Patch.covers(self, bounds: Rect, x: Int, y: Int) -> Bool {
  @covers_by(@codes.size, bounds, x, y)
}

// One of its first rectangles has the cell.
spec fn Patch.covers_by(self, count: Int, bounds: Rect, x: Int, y: Int) -> Bool {
  any at, code in @codes {
    at < count and place_of(code, @column, @row, bounds) is some(place) and place.covers(x, y)
  }
}

pub spec fn is_gained(transfers: [Transfer], dot: Dot) -> Bool {
  any transfer in transfers { transfer.after == dot.label and is_on(transfer.land, dot) }
}

pub spec fn is_on(land: [Rect], dot: Dot) -> Bool {
  any place in land { place.covers(dot.x, dot.y) }
}

// A cell, whatever its label.
pub data Spot { x: Int, y: Int }

// Counts the patches' rectangles that have a cell.
pub spec fn coats(patches: [Patch], bounds: Rect, spot: Spot) -> Int {
  patches.sum(patch => patch.coats(patch.codes, bounds, spot))
}

// The same, among some of a patch's codes.
spec fn Patch.coats(self, codes: [u32], bounds: Rect, spot: Spot) -> Int {
  codes.count(code => {
    place_of(code, @column, @row, bounds) is some(place) and place.covers(spot.x, spot.y)
  })
}

pub spec fn gains(transfers: [Transfer], spot: Spot) -> Int {
  transfers.sum(transfer => count_on(transfer.land, spot))
}

pub spec fn count_on(land: [Rect], spot: Spot) -> Int {
  land.count(place => place.covers(spot.x, spot.y))
}

// No cell is painted twice.
pub spec fn are_apart(patches: [Patch], bounds: Rect) -> Bool {
  every spot: Spot { coats(patches, bounds, spot) <= 1 }
}

// No cell is given the label that it has in the grid.
pub spec fn are_changes(patches: [Patch], bounds: Rect, grid: [Label]) -> Bool {
  every dot: Dot {
    if bounds.covers(dot.x, dot.y) and have(patches, bounds, dot) {
      grid_label(grid, bounds.width, dot.x, dot.y) != dot.label
    }
  }
}

pub spec fn is_grid(grid: [Label], bounds: Rect) -> Bool {
  bounds.x == 0
    and bounds.y == 0
    and bounds.width > 0
    and bounds.height > 0
    and grid.size == bounds.width * bounds.height
}

spec fn is_filled(
  grid: [Label],
  earlier: [Label],
  bounds: Rect,
  place: Rect,
  label: Label,
) -> Bool {
  every x in 0..bounds.width {
    every y in 0..bounds.height {
      grid_label(grid, bounds.width, x, y)
        == if place.covers(x, y) { label } else { grid_label(earlier, bounds.width, x, y) }
    }
  }
}

// Each cell has a label that a patch gives it, or if none does, the one that it had.
pub spec fn is_painted(grid: [Label], earlier: [Label], patches: [Patch], bounds: Rect) -> Bool {
  every x in 0..bounds.width {
    every y in 0..bounds.height {
      label = grid_label(grid, bounds.width, x, y)
      have(patches, bounds, Dot { x, y, label })
        or (label == grid_label(earlier, bounds.width, x, y)
          and every patch in patches { not patch.covers(bounds, x, y) })
    }
  }
}

// The patches have just the cells that differ between two maps, each once, with its later label.
pub spec fn lead_to(patches: [Patch], bounds: Rect, before: [Label], after: [Label]) -> Bool {
  are_valid(patches, bounds) and are_apart(patches, bounds) and every dot: Dot {
    if bounds.covers(dot.x, dot.y) {
      have(patches, bounds, dot)
        == (grid_label(after, bounds.width, dot.x, dot.y) == dot.label
          and grid_label(before, bounds.width, dot.x, dot.y) != dot.label)
    }
  }
}

pub proof fn painting_arrives(
  grid: [Label],
  before: [Label],
  after: [Label],
  patches: [Patch],
  bounds: Rect,
) {
  require is_grid(grid, bounds), is_grid(after, bounds)
  require lead_to(patches, bounds, before, after), is_painted(grid, before, patches, bounds)
  claim grid == after

  prove every at in 0..grid.size { grid[at] == after[at] } by {
    (x, y) = (at % bounds.width, at / bounds.width)
    prove have(patches, bounds, Dot { x, y, label: after[at] })
      == (grid_label(before, bounds.width, x, y) != after[at])
  }
}

// The spot is the first cell of a plot that's taken.
spec fn is_taken_at(is_taken: [Bool], bounds: Rect, spot: Spot) -> Bool {
  columns = (bounds.width + plot_side - 1) / plot_side
  bounds.covers(spot.x, spot.y)
    and spot.x % plot_side == 0
    and spot.y % plot_side == 0
    and is_taken.get(spot.y / plot_side * columns + spot.x / plot_side) == true
}

// The spot comes before a plot's first cell, in reading order.
spec fn Spot.is_before(self, row: Int, column: Int) -> Bool {
  @y < row * plot_side or (@y == row * plot_side and @x < column * plot_side)
}

// One rectangle's cells are among all the patches'.
proof fn rectangle_is_counted(patches: [Patch], done: Int, at: Int, place: Rect, bounds: Rect) {
  spec patch = patches[done]

  require 0 <= done < patches.size, 0 <= at < patch.codes.size
  require place_of(patch.codes[at], patch.column, patch.row, bounds) == place

  claim every spot: Spot {
    if place.covers(spot.x, spot.y) {
      have(patches, bounds, Dot { x: spot.x, y: spot.y, label: patch.label })
    }
  }

  claim every spot: Spot {
    if place.covers(spot.x, spot.y) {
      coats(patches[..done], bounds, spot) + patch.coats(patch.codes[..at], bounds, spot)
        < coats(patches, bounds, spot)
    }
  }
}

// Each rectangle is either a lone cell or a larger one.
proof fn land_is_split(land: [Rect], spot: Spot) {
  claim count_on(land.filter(is_lone_cell), spot)
      + count_on(land.filter(place => not is_lone_cell(place)), spot)
    == count_on(land, spot)
}
