// Finds squares that would be painted for nothing, which no saved atlas has.
//
// A square takes four bytes, and may be the whole map. If it could lie on another, or on land that
// has its label already, a small file could take minutes to paint. A box is too small for that.

part of patch

// The map is checked in plots that are as wide as the smallest square, by each one's first cell.
// A forger can change just those cells beforehand, but that takes bytes for every plot.
const plot_side = smallest_side

// Returns whether two squares overlap, or one has a plot that begins with the square's own label.
pub fn has_wasted_square(patches: [Patch], bounds: Rect, grid: [Label]) -> Bool {
  proved require is_grid(grid, bounds)
  claim never panics
  claim if are_apart(patches, bounds) and are_changes(patches, bounds, grid) { not result }

  var is_taken = List.filled(plots_along(bounds.width) * plots_along(bounds.height), false)
  for done, patch in patches {
    for at, code in patch.codes {
      // A plot that's taken has had all the coats that its first cell gets.
      invariant every dot: Dot {
        if are_apart(patches, bounds) and is_taken_at(is_taken, bounds, dot.x, dot.y) {
          coats(patches[..done], bounds, dot) + patch.coats(patch.codes[..at], bounds, dot)
            >= coats(patches, bounds, dot)
        }
      }

      if not Stroke.of(code).is_square() { continue }

      // `paint` refuses a code that isn't valid.
      place = place_of(code, patch.column, patch.row, bounds) else continue
      proof coat_is_alone(patches, done, at, place, bounds)
      if not take_plots(place, patch.label, bounds, grid, edit is_taken) { return true }
    }
  }

  false
}

fn plots_along(size: Size) -> Size { size.ceil_div(plot_side) }

// Takes a square's plots. Returns false if one was taken before, or begins with the label.
fn take_plots(
  place: Rect,
  label: Label,
  bounds: Rect,
  grid: [Label],
  edit is_taken: [Bool],
) -> Bool {
  proved require is_grid(grid, bounds), bounds.contains(place), place.width > 0, place.height > 0
  proved require place.x % plot_side == 0, place.y % plot_side == 0
  proved require is_taken.size == plots_along(bounds.width) * plots_along(bounds.height)
  claim never panics
  claim every dot: Dot {
    if is_taken_at(is_taken, bounds, dot.x, dot.y) {
      is_taken_at(old is_taken, bounds, dot.x, dot.y) or place.covers(dot.x, dot.y)
    }
  }

  claim result or any dot: Dot {
    dot.label == label
      and place.covers(dot.x, dot.y)
      and (is_taken_at(old is_taken, bounds, dot.x, dot.y)
        or grid_label(grid, bounds.width, dot.x, dot.y) == label)
  }

  for row in place.y / plot_side..plots_along(place.y + place.height) {
    for column in place.x / plot_side..plots_along(place.x + place.width) {
      invariant every dot: Dot {
        if is_taken_at(is_taken, bounds, dot.x, dot.y)
            and not is_taken_at(old is_taken, bounds, dot.x, dot.y) {
          place.covers(dot.x, dot.y) and is_before_plot(dot.x, dot.y, row, column)
        }
      }

      first = Dot { x: column * plot_side, y: row * plot_side, label }
      plot = row * plots_along(bounds.width) + column
      prove place.covers(first.x, first.y)
        and is_taken_at(is_taken, bounds, first.x, first.y) == is_taken[plot]
      if is_taken[plot] or grid[first.y * bounds.width + first.x] == label { return false }
      is_taken[plot] = true
    }
  }

  true
}
