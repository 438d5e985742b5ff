// Turns an atlas into bytes, and back.

part of atlas

import bytes
import ./archive { Archive, Revision }
import ./builder { Builder }
import ./draft { Draft }
import ./envelope { LoadError }
import ./patch { Dot, Patch }

// Returns bytes for `Atlas.load` or `Builder.resume`. They depend only on the holders and the maps.
pub fn Atlas.save(self) -> List<u8> {
  claim @is_saved_as(result)

  var revisions = List<Revision>()
  for map, year in @years {
    invariant revisions.size == map
      and every done, revision in revisions { is_revision_of(revision, self, done) }

    transfers = @changes_on(map)
    patches = patch.patches_for(transfers, @bounds)
    proof patches_lead_on(self, map, transfers, patches)
    revisions.push(Revision { year, patches: bytes.encode(patches) })
  }

  Archive {
    width: @bounds.width,
    height: @bounds.height,
    holders: @holders,
    maps: revisions,
  }.write()
}

// Returns the atlas that was saved, unless each of its maps has more than `max_cells` cells.
pub fn Atlas.load(saved: [u8], max_cells: Int) -> Atlas fails LoadError {
  claim every original: Atlas {
    if original.is_saved_as(saved) {
      if original.bounds.width * original.bounds.height > max_cells {
        fails problem and problem == :too_large(original.bounds.width, original.bounds.height)
      } else if succeeds {
        result.bounds == original.bounds
          and result.years == original.years
          and result.holders == original.holders
          and result.maps == original.maps
      }
    }
  }

  claim if not envelope.is_intact(saved) { fails problem and problem == envelope.flaw_of(saved) }
  claim if succeeds { result.bounds.width * result.bounds.height <= max_cells }

  // What was saved had been built once already, so its index fits.
  Builder.resume(saved, max_cells).build() catch builder.BuildError(_) { fail :damaged }
}

// Returns how a map differs from the one before it, or for the first, from a blank one.
fn Atlas.changes_on(self, map: Size) -> List<Transfer> {
  proved require map < @years.size
  claim every probe: Probe {
    changes.count_of(result, probe) == Int(@has_passed_on(probe, map))
  }

  {
    if map == 0 { return @blank_then_first().changes(0, 1, @bounds) }
    @changes(@years[map - 1], @years[map], @bounds)
  } catch _ {
    panic("the years and the bounds are the atlas's own")
  }
}

// Returns an atlas that has only label 0 in the year 0, and this one's first map in the year 1.
//
// The first map is saved as a change from a blank one, but `changes` only compares two maps of one
// atlas, and this atlas has none before its first. Asking a second atlas gives the first map's
// rectangles by the same proved code as every other map's.
fn Atlas.blank_then_first(self) -> Atlas fails QueryError {
  claim if succeeds {
    result.bounds == @bounds
      and result.years == [0, 1]
      and result.maps == [@map_before(0), @maps[0]]
  }

  var two_maps = Draft.new(@bounds), grid = List.filled(@bounds.width * @bounds.height, Label(0))
  spec blank = grid
  two_maps.add(0, grid, two_maps.survey(grid))
  @draw(@years[0], @bounds, edit grid)
  proof first_map_is_drawn(self, grid)
  two_maps.add(1, grid, two_maps.survey(grid))
  packed = two_maps.pack() else panic("the first map fitted with all the others")
  assemble(@bounds, [0, 1], @holders, packed, proof_only([blank, grid]))
}
