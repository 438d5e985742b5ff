// Why patches that waste no paint have no wasted square: a plot that's taken has been painted.

part of patch

// No cell is painted twice, whether with one label or with two.
pub spec fn are_apart(patches: [Patch], bounds: Rect) -> Bool {
  every dot: Dot {
    coats(patches, bounds, dot) <= 1 and every other: Label {
      other == dot.label
        or coats(patches, bounds, dot) == 0
        or coats(patches, bounds, Dot { ..dot, label: other }) == 0
    }
  }
}

// No cell is given the label that it has in the grid.
pub spec fn are_changes(patches: [Patch], bounds: Rect, grid: [Label]) -> Bool {
  every dot: Dot {
    if bounds.covers(dot.x, dot.y) and coats(patches, bounds, dot) > 0 {
      grid_label(grid, bounds.width, dot.x, dot.y) != dot.label
    }
  }
}

// The cell is the first of a plot that's taken.
spec fn is_taken_at(is_taken: [Bool], bounds: Rect, x: Int, y: Int) -> Bool {
  columns = (bounds.width + plot_side - 1) / plot_side
  bounds.covers(x, y)
    and x % plot_side == 0
    and y % plot_side == 0
    and is_taken.get(y / plot_side * columns + x / plot_side) == true
}

// The cell comes before a plot's first, in reading order.
spec fn is_before_plot(x: Int, y: Int, row: Int, column: Int) -> Bool {
  y < row * plot_side or (y == row * plot_side and x < column * plot_side)
}

// Among patches that are apart, a rectangle gives its cells their only coat.
proof fn coat_is_alone(patches: [Patch], done: Int, at: Int, place: Rect, bounds: Rect) {
  spec patch = patches[done]

  require 0 <= done < patches.size, 0 <= at < patch.codes.size
  require place_of(patch.codes[at], patch.column, patch.row, bounds) == place

  claim every dot: Dot {
    if are_apart(patches, bounds) and place.covers(dot.x, dot.y) {
      coats(patches, bounds, dot) == Int(dot.label == patch.label)
        and coats(patches[..done], bounds, dot) + patch.coats(patch.codes[..at], bounds, dot) == 0
    }
  } by {
    coat_is_counted(patches, done, at, place, bounds, dot)
    coat_is_counted(patches, done, at, place, bounds, Dot { ..dot, label: patch.label })
  }
}

// A rectangle's coat and those before it are among all the patches'.
proof fn coat_is_counted(
  patches: [Patch],
  done: Int,
  at: Int,
  place: Rect,
  bounds: Rect,
  dot: Dot,
) {
  spec patch = patches[done]

  require 0 <= done < patches.size, 0 <= at < patch.codes.size
  require place_of(patch.codes[at], patch.column, patch.row, bounds) == place

  spec earlier = coats(patches[..done], bounds, dot) + patch.coats(patch.codes[..at], bounds, dot)

  claim 0
    <= earlier
    <= coats(patches, bounds, dot) - Int(dot.label == patch.label and place.covers(dot.x, dot.y))
}
