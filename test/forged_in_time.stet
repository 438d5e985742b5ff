// Checks that forged files don't hold up loading, or carrying on.

import borders { Atlas, Builder, Holder, Label, LoadError }
import bytes
import ../index/archive { Archive, Revision }
import ../index/patch { Patch }

const max_cells = 4096 * 2048

data TooSlow { what: Text, elapsed: Duration, allowed: Duration }
data Mismatch { what: Text }

fn main() {
  whole = square(0, 0, 4096)
  check_coats("250,000 coats", [Patch { ..whole, codes: List.filled(250_000, whole.codes[0]) }], 1)
  check_coats("100,000 coats of two labels", in_turn([whole], 100_000), 2)
  eighths = List.filled_by(8, at => square(at % 4 * 1024, at / 4 * 1024, 1024))
  check_coats("10,000 coats of eight squares", in_turn(eighths, 10_000), 2)
}

// Gives label 1 to a square that's at least 16 cells wide.
fn square(x: Int, y: Int, side: Int) -> Patch {
  shape = 64 + u64(side / 16).trailing_zeros()
  code = u32(x % 256 + y % 256 * 256 + shape * 65_536)
  Patch { label: 1, column: x / 256, row: y / 256, codes: [code] }
}

// Repeats a coat, with the labels 1 and 2 in turn.
fn in_turn(coat: [Patch], count: Int) -> List<Patch> {
  List.filled_by(count * coat.size, at => {
    Patch { ..coat[at % coat.size], label: Label(u16(1 + at / coat.size % 2)) }
  })
}

fn forge(width: Int, height: Int, patches: [Patch], map_count: Int) -> List<u8> {
  holders = List.filled_by(20, at => Holder.state("{at}"))
  encoded = bytes.encode(copy patches)
  maps = List.filled_by(map_count, year => Revision { year: borders.Year(year), patches: encoded })
  Archive { width, height, holders, maps }.write()
}

// A map that's painted all over, again and again, is refused or has the last coat's label.
fn check_coats(what: Str, patches: [Patch], last: Label) {
  file = forge(4096, 2048, patches, 1)
  for is_resumed in [false, true] {
    start = Clock.monotonic()
    loaded = load(file, is_resumed)
    elapsed = Clock.monotonic() - start
    if elapsed >= 2s { fail TooSlow { what, elapsed, allowed: 2s } }
    if loaded is some(atlas) and atlas.window(0, atlas.bounds).any(label => label != last) {
      fail Mismatch { what }
    }
  }
}

// Returns none if the file is refused as damaged.
fn load(file: [u8], is_resumed: Bool) -> Atlas? {
  {
    if is_resumed { Builder.resume(file, max_cells).build() } else { Atlas.load(file, max_cells) }
  } catch LoadError.damaged {
    none
  }
}
