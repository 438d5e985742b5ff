// Times an exhibit's start, a busy day of visitors, and then the zoomed-out view. An argument picks
// another History, and `loaded` after that saves the atlas and loads it again before the day
// begins.
//
// Only the package's calls are timed. Each part also prints a digest of its answers, for comparing
// two builds.

import borders { Atlas }
import ./day
import ./meter { Meter }
import ./world { History }

fn main() {
  name = Env.args().first()?.utf8_lossy() else "provinces"
  history = History.from_name(name) else panic("there's no such history")
  is_loaded = Env.args().get(1)?.utf8_lossy() == "loaded"
  atlas = if is_loaded { load(save(history)) } else { build(history) }

  // The speckle's answers are so large that a hundredth of the day is enough.
  _ = day.spend(atlas, if history is :speckle { 100 } else { 1 })
  zoom_out(atlas)
}

fn build(history: History) -> Atlas {
  var meter = Meter {}
  var builder = meter.time(() => world.new_builder())
  history.play((year, cells) => meter.time(() => builder.add(year, cells)))
  atlas = meter.time(() => builder.build())
  meter.report("building")
  atlas
}

fn save(history: History) -> List<u8> {
  var meter = Meter {}
  atlas = build(history)
  saved = meter.time(() => atlas.save())
  for byte in saved { meter.digest.add(byte) }
  meter.report("saving {saved.size.with_commas()} B")
  saved
}

fn load(saved: [u8]) -> Atlas {
  var meter = Meter {}
  atlas = meter.time(() => Atlas.load(saved, world.cell_count))
  meter.report("loading")
  atlas
}

// The slider is dragged through every map, with the whole world at scale 4.
fn zoom_out(atlas: Atlas) {
  var meter = Meter {}
  for year in atlas.years {
    for pixel in meter.time(() => atlas.overview(year, atlas.bounds, 4)) {
      meter.digest.add(Int(pixel))
    }
  }

  meter.report("{atlas.years.size} overviews")
}
