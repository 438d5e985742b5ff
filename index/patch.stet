// How a saved map differs from the one before it: rectangles to paint, in patches of one label.
//
// A rectangle is a box of at most 8 by 8 cells, or else a square that lines up with the quadtree.
// Either kind adds only a little to an index. If any rectangle could be written, a few forged bytes
// could cut across thousands of leaves, again and again, until memory ran out. What keeps them from
// taking too long to paint is in squares.stet.

part squares, proofs/patch, proofs/squares

import bytes { Bytes }
import ./changes { Transfer }
import ./geometry { Rect }
import ./legend { Label }
import ./sheet { grid_label }

// The map is divided into frames, so that a place within one takes a byte for x and a byte for y.
const frame_side = 256
type FrameNumber = Int where 0 <= it < 1 << 48

// Gives a label to some rectangles whose top left corners are in one frame. Each has a code.
pub data Patch { label: Label, column: FrameNumber, row: FrameNumber, codes: List<u32> }
pub Patch is Bytes

// What a code holds. From its lowest byte up, it has the corner's x and y within the frame, and
// then the rectangle's shape.
data Stroke { x: Int, y: Int, shape: Int }

fn Stroke.of(code: u32) -> Stroke {
  Stroke {
    x: code % frame_side,
    y: code / frame_side % frame_side,
    shape: code / (frame_side * frame_side),
  }
}

fn Stroke.code(self) -> u32 {
  u32(@x + @y * frame_side + @shape * (frame_side * frame_side))
}

// A shape below `first_square` is a box: its width less one, plus 8 times its height less one. The
// rest are squares, whose sides double from `smallest_side` up to 2^56.
const box_side = 8
const smallest_side = 2 * box_side
const first_square = box_side * box_side
const last_square = first_square + 52

fn Stroke.is_square(self) -> Bool { @shape >= first_square }

// Returns the part of a code's rectangle that's on the map, or none if the code isn't valid.
fn place_of(code: u32, column: FrameNumber, row: FrameNumber, bounds: Rect) -> Rect? {
  claim never panics
  claim if result is some(place) {
    place.width > 0 and place.height > 0 and bounds.contains(place)
  }

  stroke = Stroke.of(code)
  (x, y, shape) = (column * frame_side + stroke.x, row * frame_side + stroke.y, stroke.shape)
  if not stroke.is_square() {
    return bounds.overlap(Rect { x, y, width: shape % box_side + 1, height: shape / box_side + 1 })
  }

  if shape > last_square { return none }
  side = smallest_side << (shape - first_square)
  if x % side != 0 or y % side != 0 { return none }
  bounds.overlap(Rect { x, y, width: side, height: side })
}

fn code_of(place: Rect) -> u32 {
  longest = max(place.width, place.height)
  shape = if longest <= box_side {
    place.width - 1 + (place.height - 1) * box_side
  } else {
    first_square + u64((longest - 1) / smallest_side).bit_width()
  }

  Stroke { x: place.x % frame_side, y: place.y % frame_side, shape }.code()
}

// Returns patches that give the transfers' land to its new holders.
pub fn patches_for(transfers: [Transfer], bounds: Rect) -> List<Patch> {
  claim are_valid(result, bounds)
  claim every dot: Dot { coats(result, bounds, dot) == gains(transfers, dot) }

  var patches = List<Patch>()
  for at, transfer in transfers {
    invariant every dot: Dot { coats(patches, bounds, dot) == gains(transfers[..at], dot) }

    // Lone cells are most of a traced border. In a list by themselves, their codes take two bytes
    // each and not four.
    patches.append(frame_by_frame(transfer.after, transfer.land.filter(is_lone_cell), bounds))
    larger = transfer.land.filter(place => not is_lone_cell(place))
    patches.append(frame_by_frame(transfer.after, larger, bounds))
    prove every dot: Dot {
      coats(patches, bounds, dot)
        == gains(transfers[..at], dot) + land_gains(transfer.after, transfer.land, dot)
    }
  }

  patches
}

fn is_lone_cell(place: Rect) -> Bool { place.width == 1 and place.height == 1 }

// The land is in the tree's order, so each frame's rectangles come together.
fn frame_by_frame(label: Label, land: [Rect], bounds: Rect) -> List<Patch> {
  claim are_valid(result, bounds)
  claim every dot: Dot { coats(result, bounds, dot) == land_gains(label, land, dot) }

  var patches = List<Patch>()
  for at, place in land {
    invariant are_valid(patches, bounds) and every patch in patches { patch.label == label }
    invariant every dot: Dot {
      coats(patches, bounds, dot) == land_gains(label, land[..at], dot)
    }

    (column, row) = (FrameNumber(place.x / frame_side), FrameNumber(place.y / frame_side))
    code = code_of(place)
    if place_of(code, column, row, bounds) != place {
      panic("a transfer's rectangles follow the tree's squares")
    }

    if edit patches.last() is some(last) and last.column == column and last.row == row {
      last.codes.push(code)
    } else {
      patches.push(Patch { label, column, row, codes: [code] })
    }
  }

  patches
}

// Paints the patches on a map. Returns false, with only some painted, if a code isn't valid.
pub fn paint(patches: [Patch], bounds: Rect, edit grid: [Label]) -> Bool {
  proved require is_grid(grid, bounds)
  claim never panics
  claim result == are_valid(patches, bounds)
  claim if result { is_painted(grid, old grid, patches, bounds) }

  for patch in patches {
    if not patch.paint(bounds, edit grid) { return false }
  }

  true
}

fn Patch.paint(self, bounds: Rect, edit grid: [Label]) -> Bool {
  proved require is_grid(grid, bounds)
  claim result == @is_valid(bounds)
  claim if result { @has_painted(@codes, grid, old grid, bounds) }

  for at, code in @codes {
    invariant @has_painted(@codes[..at], grid, old grid, bounds)

    place = place_of(code, @column, @row, bounds) else return false
    fill(place, @label, bounds, edit grid)
  }

  true
}

fn fill(place: Rect, label: Label, bounds: Rect, edit grid: [Label]) {
  proved require is_grid(grid, bounds), bounds.contains(place)
  claim is_filled(grid, old grid, bounds, place, label)

  // Most of a file is lone cells, which are quicker without the loops.
  if is_lone_cell(place) {
    grid[place.y * bounds.width + place.x] = label
    return
  }

  for y in place.y..place.y + place.height {
    invariant is_filled(grid, old grid, bounds, Rect { ..place, height: y - place.y }, label)

    grid[y * bounds.width + place.x..][..place.width].fill(label)
  }
}
