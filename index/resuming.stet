// Gives a new builder the holders and the maps of a saved atlas.

part of builder

import bytes
import ./archive { Archive }
import ./envelope { LoadError }
import ./patch { Patch }

// Returns a builder that has just had a saved atlas's maps added, unless each of those has more
// than `max_cells` cells.
pub fn Builder.resume(saved: [u8], max_cells: Int) -> Builder fails LoadError {
  claim every original: Atlas {
    if original.is_saved_as(saved) {
      if original.bounds.width * original.bounds.height > max_cells {
        fails problem and problem == :too_large(original.bounds.width, original.bounds.height)
      } else {
        succeeds and result.has_history_of(original)
      }
    }
  }

  claim if not envelope.is_intact(saved) { fails problem and problem == envelope.flaw_of(saved) }
  claim if succeeds { result.bounds.width * result.bounds.height <= max_cells }

  found = Archive.read(saved, max_cells)

  // A builder took all this once, so if it refuses something now, the file was tampered with.
  replay(found) catch BuildError(_) { fail LoadError.damaged }
}

fn replay(found: Archive) -> Builder fails BuildError | LoadError {
  claim every original: Atlas {
    if atlas.is_archive_of(found, original) { succeeds and result.has_history_of(original) }
  }

  claim if succeeds {
    result.bounds.width == found.width and result.bounds.height == found.height
  }

  var builder = Builder.new(found.width, found.height)
  spec bounds = builder.bounds
  for at, holder in found.holders {
    invariant builder.bounds == bounds and builder.years.is_empty()
    invariant if legend.is_listing(found.holders) { builder.legend.holders == found.holders[..at] }

    label = builder.label(holder)
    proof if legend.is_normal(holder) {
      legend.one_way_to_list(builder.legend.holders[Int(label)], holder)
    }
  }

  // A holder that's listed twice would move all the later ones to other labels.
  if builder.legend.holders != found.holders { fail LoadError.damaged }

  var grid = List.filled(found.width * found.height, Label(0))
  for map, revision in found.maps {
    invariant builder.bounds == bounds and builder.legend.holders == found.holders
    invariant grid.size == found.width * found.height
    invariant every original: Atlas {
      if atlas.is_archive_of(found, original) {
        builder.years == original.years[..map]
          and builder.maps == original.maps[..map]
          and grid == original.map_before(map)
      }
    }

    spec before = grid
    patches = bytes.try_decode<List<Patch>>(revision.patches) else fail LoadError.damaged
    if patch.has_wasted_square(patches, builder.bounds, grid) { fail LoadError.damaged }
    if not patch.paint(patches, builder.bounds, edit grid) { fail LoadError.damaged }
    prove every original: Atlas {
      if atlas.is_archive_of(found, original) { grid == original.maps[map] }
    } by {
      patch.painting_arrives(grid, before, original.maps[map], patches, bounds)
    }

    builder.add(revision.year, grid)
  }

  builder
}

pub spec fn Builder.has_history_of(self, original: Atlas) -> Bool {
  @bounds == original.bounds
    and @years == original.years
    and @legend.holders == original.holders
    and @maps == original.maps
}
