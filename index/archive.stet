// What a saved atlas holds: its holders, and how each map differs from the one before.
//
// None of the index is saved. Loading paints each map in turn on one grid, and gives that to a
// Builder. So whatever a file says, the atlas is one that a caller could have built, and a later
// release can change the index and still read these bytes.

import bytes { Bytes }
import ./envelope { LoadError, body_of, is_intact }
import ./legend { Holder }
import ./timeline { Year }

pub data Archive { width: Size, height: Size, holders: List<Holder>, maps: List<Revision> }
pub Archive is Bytes

// The first map is a change to a grid that's filled with label 0. The patches are the bytes of a
// List<Patch>, so that only one map's have to be unpacked at a time.
pub data Revision { year: Year, patches: List<u8> }

pub fn Archive.write(self) -> List<u8> {
  claim @is_in(result)

  envelope.seal(bytes.encode(self))
}

pub fn Archive.read(file: [u8], max_cells: Int) -> Archive fails LoadError {
  claim never panics
  claim if not is_intact(file) { fails problem and problem == envelope.flaw_of(file) }
  claim if succeeds {
    result.width * result.height <= min(max_cells, Size.max_items()) and not result.maps.is_empty()
  }

  claim every written: Archive {
    if written.is_in(file)
        and written.width * written.height <= Size.max_items()
        and written.maps.size > 0 {
      if written.width * written.height <= max_cells {
        succeeds and result == written
      } else {
        fails problem and problem == :too_large(written.width, written.height)
      }
    }
  }

  found = bytes.try_decode<Archive>(envelope.unseal(file)) else fail :damaged
  area = i128(found.width) * found.height
  if area > max_cells { fail :too_large(found.width, found.height) }
  if area > Size.max_items() or found.maps.is_empty() { fail :damaged }
  found
}

pub spec fn Archive.is_in(self, file: [u8]) -> Bool {
  is_intact(file) and bytes.spells(body_of(file), self)
}
