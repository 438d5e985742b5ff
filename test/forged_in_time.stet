// Checks that forged files don't hold up loading, or carrying on.

import borders { Atlas, Builder, Label, LoadError, Year }
import random { Rng }
import ../index/patch { Patch }
import ../tests/support/forge

const max_cells = 4096 * 2048
const holder_count = 20

data TooSlow { what: Text, elapsed: Duration, allowed: Duration }
data Mismatch { what: Text }

fn main() {
  var rng = random.new(1)
  for _ in 0..100 { check_drawn(edit rng) }

  whole = forge.square(0, 0, 4096)
  check_coats("250,000 coats", forge.patches(1, List.filled(250_000, whole)), 1)
  check_coats("100,000 coats of two labels", in_turn(forge.patches(1, [whole]), 100_000), 2)
  eighths = List.filled_by(8, at => forge.square(at % 4 * 1024, at / 4 * 1024, 1024))
  check_coats("10,000 coats of eight squares", in_turn(forge.patches(1, eighths), 10_000), 2)
}

// Repeats a coat, with one added to its labels every other time.
fn in_turn(coat: [Patch], count: Int) -> List<Patch> {
  List.filled_by(count * coat.size, at => {
    patch = coat[at % coat.size]
    Patch { ..patch, label: Label(u16(Int(patch.label) + at / coat.size % 2)) }
  })
}

// A map that's painted all over, again and again, is refused or has the last coat's label.
fn check_coats(what: Str, patches: List<Patch>, last: Label) {
  file = forge.archive(4096, 2048, holder_count, [patches]).write()
  for is_resumed in [false, true] {
    start = Clock.monotonic()
    loaded = load(file, is_resumed)
    elapsed = Clock.monotonic() - start
    if elapsed >= 2s { fail TooSlow { what, elapsed, allowed: 2s } }
    if loaded is some(atlas) and atlas.window(0, atlas.bounds).any(label => label != last) {
      fail Mismatch { what }
    }
  }
}

// Maps that are wide or thin, or that keep just a sliver of the squares at their edge.
const sizes = [(4096, 2048), (2049, 2048), (2048, 2049), (1, 1 << 17), (1 << 17, 1), (17, 1 << 16)]

// Whatever a file paints, it takes about as long as reading its bytes and building its atlas. Its
// maps have two coats in turn, which may be laid on again and again.
fn check_drawn(edit rng: Rng) {
  (width, height) = sizes[rng.below(sizes.size)]
  coats = List.filled_by(2, _ => {
    List.filled_by(rng.below(3), _ => random_patch(width, height, edit rng)).join([])
  })

  (coat_count, map_count) = [(1, 200), (2, 100), (64, 20), (2048, 8)][rng.below(4)]
  maps = List.filled_by(map_count, map => in_turn(coats[map % 2], coat_count))
  file = forge.archive(width, height, holder_count, maps).write()

  // A pause on a busy machine spoils one timing, but a slow file is slow every time.
  for tries_left in reverse 0..5 {
    start = Clock.monotonic()
    loaded = load(file, false)
    elapsed = Clock.monotonic() - start
    allowed = (time_to_build(width, height, map_count, loaded) + 25us * file.size / 1000) * 4
    if elapsed <= allowed { return }
    what = "{map_count} maps of {width} by {height}, with {coat_count} coats of {coats}"
    if tries_left == 0 { fail TooSlow { what, elapsed, allowed } }
  }
}

// Paints one box or square, which is often at the map's right or bottom edge.
fn random_patch(width: Int, height: Int, edit rng: Rng) -> List<Patch> {
  x = if rng.chance(0.5) { width - 1 } else { rng.below(width) }
  y = if rng.chance(0.5) { height - 1 } else { rng.below(height) }
  label = Label(u16(rng.below(3)))
  place = if rng.chance(0.8) {
    forge.square(x, y, 16 << rng.below(14))
  } else {
    forge.random_box(x, y, edit rng)
  }

  forge.patches(label, [place])
}

// Times a caller who builds the loaded atlas, and only rewrites the cells that each map changed. A
// refused file is allowed the time for as many blank maps.
fn time_to_build(width: Int, height: Int, map_count: Int, loaded: Atlas?) -> Duration {
  var start = Clock.monotonic(), builder = Builder.new(width, height)
  var grid = List.filled(width * height, Label(1))
  grid.fill(0)
  for at in 0..holder_count { _ = builder.label(:state("{at}")) }
  for year in 0..map_count {
    asked = Clock.monotonic()
    transfers = if loaded is some(atlas) {
      atlas.changes(Year(max(0, year - 1)), Year(year), atlas.bounds)
    } else {
      []
    }

    start += Clock.monotonic() - asked
    if year == 0 and loaded is some(atlas) { atlas.draw(0, atlas.bounds, edit grid) }
    for transfer in transfers {
      for place in transfer.land {
        for y in place.y..place.y + place.height {
          grid.chunk(y, width)[place.x..][..place.width].fill(transfer.after)
        }
      }
    }

    builder.add(Year(year), grid)
  }

  _ = builder.build()
  Clock.monotonic() - start
}

// Returns none if the file is refused as damaged.
fn load(file: [u8], is_resumed: Bool) -> Atlas? {
  {
    if is_resumed { Builder.resume(file, max_cells).build() } else { Atlas.load(file, max_cells) }
  } catch LoadError.damaged {
    none
  }
}
