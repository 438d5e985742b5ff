// Gives a new builder the holders and the maps of a saved atlas.

part of builder

import bytes
import ./archive { Archive }
import ./envelope { LoadError }
import ./patch { Patch }

// Returns a builder that has just had a saved atlas's maps added, unless each of those has more
// than `max_cells` cells.
pub fn Builder.resume(saved: [u8], max_cells: Int) -> Builder fails LoadError {
  found = Archive.read(saved, max_cells)

  // A builder took all this once, so if it refuses something now, the file was tampered with.
  replay(found) catch BuildError(_) { fail LoadError.damaged }
}

fn replay(found: Archive) -> Builder fails BuildError | LoadError {
  var builder = Builder.new(found.width, found.height)
  for holder in found.holders { _ = builder.label(holder) }

  // A holder that's listed twice would move all the later ones to other labels.
  if builder.legend.holders != found.holders { fail LoadError.damaged }

  var grid = List.filled(found.width * found.height, Label(0))
  for revision in found.maps {
    patches = bytes.try_decode<List<Patch>>(revision.patches) else fail LoadError.damaged
    if not patch.paint(patches, builder.bounds, edit grid) { fail LoadError.damaged }
    builder.add(revision.year, grid)
  }

  builder
}
