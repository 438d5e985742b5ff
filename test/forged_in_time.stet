// Checks that forged files don't hold up loading, or carrying on.

import borders { Atlas, Builder, Holder, Label, LoadError, Year }
import bytes
import random { Rng }
import ../index/archive { Archive, Revision }
import ../index/patch { Patch }

const max_cells = 4096 * 2048

data TooSlow { what: Text, elapsed: Duration, allowed: Duration }
data Mismatch { what: Text }

fn main() {
  var rng = random.new(1)
  for _ in 0..100 { check_drawn(edit rng) }

  whole = square(0, 0, 4096)
  check_coats("250,000 coats", [Patch { ..whole, codes: List.filled(250_000, whole.codes[0]) }], 1)
  check_coats("100,000 coats of two labels", in_turn([whole], 100_000), 2)
  eighths = List.filled_by(8, at => square(at % 4 * 1024, at / 4 * 1024, 1024))
  check_coats("10,000 coats of eight squares", in_turn(eighths, 10_000), 2)
}

// Gives label 1 to a square that's at least 16 cells wide.
pub fn square(x: Int, y: Int, side: Int) -> Patch {
  shape = 64 + u64(side / 16).trailing_zeros()
  code = u32(x % 256 + y % 256 * 256 + shape * 65_536)
  Patch { label: 1, column: x / 256, row: y / 256, codes: [code] }
}

// Repeats a coat, with one added to its labels every other time.
fn in_turn(coat: [Patch], count: Int) -> List<Patch> {
  List.filled_by(count * coat.size, at => {
    patch = coat[at % coat.size]
    Patch { ..patch, label: Label(u16(Int(patch.label) + at / coat.size % 2)) }
  })
}

pub fn forge(width: Int, height: Int, maps: [List<Patch>]) -> List<u8> {
  holders = List.filled_by(20, at => Holder.state("{at}"))
  revisions =
    List.filled_by(maps.size, at => Revision { year: Year(at), patches: bytes.encode(maps[at]) })
  Archive { width, height, holders, maps: revisions }.write()
}

// A map that's painted all over, again and again, is refused or has the last coat's label.
fn check_coats(what: Str, patches: List<Patch>, last: Label) {
  file = forge(4096, 2048, [patches])
  for is_resumed in [false, true] {
    start = Clock.monotonic()
    loaded = load(file, is_resumed)
    elapsed = Clock.monotonic() - start
    if elapsed >= 2s { fail TooSlow { what, elapsed, allowed: 2s } }
    if loaded is some(atlas) and atlas.window(0, atlas.bounds).any(label => label != last) {
      fail Mismatch { what }
    }
  }
}

// Maps that are wide or thin, or that keep just a sliver of the squares at their edge.
const sizes = [(4096, 2048), (2049, 2048), (2048, 2049), (1, 1 << 17), (1 << 17, 1), (17, 1 << 16)]

// Whatever a file paints, it takes about as long as reading its bytes and building its atlas. Its
// maps have two coats in turn, which may be laid on again and again.
fn check_drawn(edit rng: Rng) {
  (width, height) = sizes[rng.below(sizes.size)]
  coats = List.filled_by(2, _ => {
    List.filled_by(rng.below(3), _ => random_patch(width, height, edit rng))
  })

  (coat_count, map_count) = [(1, 200), (2, 100), (64, 20), (2048, 8)][rng.below(4)]
  maps = List.filled_by(map_count, map => in_turn(coats[map % 2], coat_count))
  file = forge(width, height, maps)

  // A pause on a busy machine spoils one timing, but a slow file is slow every time.
  for tries_left in reverse 0..5 {
    start = Clock.monotonic()
    loaded = load(file, false)
    elapsed = Clock.monotonic() - start
    allowed = (time_to_build(width, height, map_count, loaded) + 25us * file.size / 1000) * 4
    if elapsed <= allowed { return }
    what = "{map_count} maps of {width} by {height}, with {coat_count} coats of {coats}"
    if tries_left == 0 { fail TooSlow { what, elapsed, allowed } }
  }
}

// Returns a box or a square, which is often at the map's right or bottom edge.
fn random_patch(width: Int, height: Int, edit rng: Rng) -> Patch {
  x = if rng.chance(0.5) { width - 1 } else { rng.below(width) }
  y = if rng.chance(0.5) { height - 1 } else { rng.below(height) }
  label = Label(u16(rng.below(3)))
  if rng.chance(0.8) {
    side = 16 << rng.below(14)
    return Patch { ..square(x - x % side, y - y % side, side), label }
  }

  code = u32(x % 256 + y % 256 * 256 + rng.below(64) * 65_536)
  Patch { label, column: x / 256, row: y / 256, codes: [code] }
}

// Times a caller who builds the loaded atlas, and only rewrites the cells that each map changed. A
// refused file is allowed the time for as many blank maps.
fn time_to_build(width: Int, height: Int, map_count: Int, loaded: Atlas?) -> Duration {
  var start = Clock.monotonic(), builder = Builder.new(width, height)
  var grid = List.filled(width * height, Label(1))
  grid.fill(0)
  for at in 0..20 { _ = builder.label(:state("{at}")) }
  for year in 0..map_count {
    asked = Clock.monotonic()
    transfers = if loaded is some(atlas) {
      atlas.changes(Year(max(0, year - 1)), Year(year), atlas.bounds)
    } else {
      []
    }

    start += Clock.monotonic() - asked
    if year == 0 and loaded is some(atlas) { atlas.draw(0, atlas.bounds, edit grid) }
    for transfer in transfers {
      for place in transfer.land {
        for y in place.y..place.y + place.height {
          grid.chunk(y, width)[place.x..][..place.width].fill(transfer.after)
        }
      }
    }

    builder.add(Year(year), grid)
  }

  _ = builder.build()
  Clock.monotonic() - start
}

// Returns none if the file is refused as damaged.
fn load(file: [u8], is_resumed: Bool) -> Atlas? {
  {
    if is_resumed { Builder.resume(file, max_cells).build() } else { Atlas.load(file, max_cells) }
  } catch LoadError.damaged {
    none
  }
}
