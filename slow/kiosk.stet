// An exhibit that only loads an atlas and asks for a window. slow/release.sh releases it.

import borders { Atlas }
import io

fn main() {
  atlas = Atlas.load(io.read("borders.atlas"), 4096 * 2048)
  Console.print(atlas.window(1200, atlas.bounds).map(label => "{Int(label)}").join(" "))
}
