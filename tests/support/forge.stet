// Forges saved atlases from any rectangles, even ones that `save` would never write:
//
//     conquest = forge.patches(1, [forge.square(0, 0, 4096)])
//     file = forge.archive(4096, 2048, 2, [conquest]).write()
//
// The file passes the check for damage. Its codes are packed here, with the format's numbers and
// not the package's, so that a slip in index/patch.stet can't change both.

import borders { Holder, Label, Rect, Year }
import bytes
import random { Rng }
import ../../index/archive { Archive, Revision }
import ../../index/patch { Patch }

const frame_side = 256
const box_side = 8
const smallest_square = 16

// The holders are states, and each map is a list of patches. Their years count from 0.
pub fn archive(width: Int, height: Int, holder_count: Int, maps: [List<Patch>]) -> Archive {
  Archive {
    width,
    height,
    holders: List.filled_by(holder_count, n => Holder.state("{n}")),
    maps: List.filled_by(maps.size, year => revision(year, maps[year])),
  }
}

pub fn revision(year: Int, map: List<Patch>) -> Revision {
  Revision { year: Year(year), patches: bytes.encode(map) }
}

// Gives a label to some boxes and squares, with a patch for each frame that they have a corner in.
pub fn patches(label: Label, places: [Rect]) -> List<Patch> {
  frames = places.group_by(place => (place.x / frame_side, place.y / frame_side))
  frames.map(((column, row), inside) => Patch { label, column, row, codes: inside.map(code) })
}

pub fn cell(x: Int, y: Int) -> Rect { Rect { x, y, width: 1, height: 1 } }

// Returns a box of any shape that has this corner.
pub fn random_box(x: Int, y: Int, edit rng: Rng) -> Rect {
  shape = rng.below(box_side * box_side)
  Rect { x, y, width: shape % box_side + 1, height: shape / box_side + 1 }
}

// Returns the square that has a cell and lines up with the quadtree. Its side is a power of two.
pub fn square(x: Int, y: Int, side: Int) -> Rect {
  require side >= smallest_square

  Rect { x: x - x % side, y: y - y % side, width: side, height: side }
}

pub fn is_square(place: Rect) -> Bool { place.width >= smallest_square }

// A byte for x and one for y, within the frame, and then the shape. The boxes' shapes come first.
fn code(place: Rect) -> u32 {
  shape = if is_square(place) {
    box_side * box_side + u64(place.width / smallest_square).trailing_zeros()
  } else {
    place.width - 1 + (place.height - 1) * box_side
  }

  u32((place.x % frame_side) | ((place.y % frame_side) << 8) | (shape << 16))
}
