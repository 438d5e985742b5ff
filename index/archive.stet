// What a saved atlas holds: its holders, and how each map differs from the one before.
//
// None of the index is saved. Loading paints each map in turn on one grid, and gives that to a
// Builder. So whatever a file says, the atlas is one that a caller could have built, and a later
// release can change the index and still read these bytes.

import bytes { Bytes }
import ./envelope { LoadError }
import ./legend { Holder }
import ./timeline { Year }

pub data Archive { width: Size, height: Size, holders: List<Holder>, maps: List<Revision> }
pub Archive is Bytes

// The first map is a change to a grid that's filled with label 0. The patches are the bytes of a
// List<Patch>, so that only one map's have to be unpacked at a time.
pub data Revision { year: Year, patches: List<u8> }

pub fn Archive.write(self) -> List<u8> { envelope.seal(bytes.encode(self)) }

pub fn Archive.read(file: [u8], max_cells: Int) -> Archive fails LoadError {
  found = bytes.try_decode<Archive>(envelope.unseal(file)) else fail :damaged
  area = i128(found.width) * found.height
  if area > max_cells { fail :too_large(found.width, found.height) }
  if area > Size.max_items() or found.maps.is_empty() { fail :damaged }
  found
}
