// Turns an atlas into bytes, and back.

part of atlas

import bytes
import ./archive { Archive, Revision }
import ./builder { Builder }
import ./draft { Draft }
import ./envelope { LoadError }
import ./patch

// Returns bytes for `Atlas.load` or `Builder.resume`. They depend only on the holders and the maps.
pub fn Atlas.save(self) -> List<u8> {
  var revisions = List<Revision>()
  for map, year in @years {
    patches = patch.patches_for(@changes_on(map), @bounds)
    revisions.push(Revision { year, patches: bytes.encode(patches) })
  }

  Archive {
    width: @bounds.width,
    height: @bounds.height,
    holders: @holders,
    maps: revisions,
  }.write()
}

// Returns the atlas that was saved, unless each of its maps has more than `max_cells` cells.
pub fn Atlas.load(saved: [u8], max_cells: Int) -> Atlas fails LoadError {
  // What was saved had been built once already, so its index fits.
  Builder.resume(saved, max_cells).build() catch builder.BuildError(_) { fail :damaged }
}

// Returns how a map differs from the one before it, or for the first, from a blank one.
fn Atlas.changes_on(self, map: Size) -> List<Transfer> {
  {
    if map == 0 { return @blank_then_first().changes(0, 1, @bounds) }
    @changes(@years[map - 1], @years[map], @bounds)
  } catch _ {
    panic("the years and the bounds are the atlas's own")
  }
}

// Returns an atlas that has only label 0 in the year 0, and this one's first map in the year 1.
fn Atlas.blank_then_first(self) -> Atlas fails QueryError {
  var two_maps = Draft.new(@bounds), grid = List.filled(@bounds.width * @bounds.height, Label(0))
  spec blank = grid
  two_maps.add(0, grid, two_maps.survey(grid))
  @draw(@years[0], @bounds, edit grid)
  two_maps.add(1, grid, two_maps.survey(grid))
  packed = two_maps.pack() else panic("the first map fitted with all the others")
  assemble(@bounds, [0, 1], @holders, packed, proof_only([blank, grid]))
}
