// Times an exhibit's start, a busy day of visitors, and then the zoomed-out view. An argument picks
// another History, and `loaded` after that saves the atlas and loads it again before the day
// begins.
//
// Only the package's calls are timed. Each part also prints a digest of its answers, for comparing
// two builds.

import borders { Atlas, Label, Rect, Transfer, Year }
import random { Rng }
import ./world { History }

const screen = Rect { x: 0, y: 0, width: 1920, height: 1080 }

type Meter { elapsed: Duration = 0s, digest: u64 = 0 }

fn Meter.time<T: Owned, E>(edit self, call: fn() -> T fails E) -> T fails E {
  start = Clock.monotonic()
  answer = call()
  @elapsed += Clock.monotonic() - start
  answer
}

fn Meter.note(edit self, number: Int) {
  @digest = (@digest.rotate_left(5) ^ u64.wrap(number)) *% 0x517c_c1b7_2722_0a95
}

fn Meter.report(self, name: Str) {
  Console.print("{name.pad_end(22)}{"{@elapsed.ms()}".pad_start(7)} ms  {@digest.hex(16)}")
}

fn main() {
  name = Env.args().first()?.utf8_lossy() else "provinces"
  history = History.from_name(name) else panic("there's no such history")
  is_loaded = Env.args().get(1)?.utf8_lossy() == "loaded"
  atlas = if is_loaded { load(save(history)) } else { build(history) }

  // The speckle's answers are so large that a hundredth of the day is enough.
  _ = spend_day(atlas, if history is :speckle { 100 } else { 1 })
  zoom_out(atlas)
}

// Asks one in `share` of the day's questions, and returns the digests.
pub fn spend_day(atlas: Atlas, share: Int) -> List<u64> {
  var rng = random.new(1)
  windows = draw_windows(atlas, 10_000 / share, edit rng)
  timelines = read_timelines(atlas, 1_000_000 / share, edit rng)
  [windows, timelines] + list_changes(atlas, 250 / share, edit rng)
}

fn build(history: History) -> Atlas {
  var meter = Meter {}
  var builder = meter.time(() => world.new_builder())
  history.play((year, cells) => meter.time(() => builder.add(year, cells)))
  atlas = meter.time(() => builder.build())
  meter.report("building")
  atlas
}

fn save(history: History) -> List<u8> {
  var meter = Meter {}
  atlas = build(history)
  saved = meter.time(() => atlas.save())
  for byte in saved { meter.note(byte) }
  meter.report("saving {saved.size.with_commas()} B")
  saved
}

fn load(saved: [u8]) -> Atlas {
  var meter = Meter {}
  atlas = meter.time(() => Atlas.load(saved, world.width * world.height))
  meter.report("loading")
  atlas
}

// The slider is dragged back and forth while the view pans, with a jump in one frame out of 50.
fn draw_windows(atlas: Atlas, count: Int, edit rng: Rng) -> u64 {
  var meter = Meter {}, frame = List.filled(screen.width * screen.height, Label(0))
  var year = 0, place = screen, pace = (1, 0, 0)
  for _ in 0..count {
    if rng.chance(0.02) {
      (year, place) = (Int(random_year(edit rng)), random_window(edit rng))
    }

    if rng.chance(0.03) {
      pace = (rng.between(-6, 6), rng.between(-9, 9), rng.between(-5, 5))
    }

    year = (year + pace.0).clamp(0, world.year_of(world.map_count))
    place.x = (place.x + pace.1).clamp(0, world.width - screen.width)
    place.y = (place.y + pace.2).clamp(0, world.height - screen.height)
    meter.time(() => atlas.draw(Year(year), place, edit frame))
    for _ in 0..8 { meter.note(Int(frame[rng.below(frame.size)])) }
  }

  meter.report("windows")
  meter.digest
}

// The slider is dragged through every map, with the whole world at scale 4.
fn zoom_out(atlas: Atlas) {
  var meter = Meter {}
  for year in atlas.years {
    for pixel in meter.time(() => atlas.overview(year, atlas.bounds, 4)) { meter.note(Int(pixel)) }
  }

  meter.report("{atlas.years.size} overviews")
}

fn read_timelines(atlas: Atlas, count: Int, edit rng: Rng) -> u64 {
  var meter = Meter {}, spots = List<(u16, u16)>()
  while spots.size < count {
    (x, y) = (rng.below(world.width), rng.below(world.height))
    if atlas.label_at(world.year_of(1), x, y) != world.sea { spots.push((u16(x), u16(y))) }
  }

  digest = meter.time(() => {
    var sum = 0
    for (x, y) in spots {
      for span in atlas.timeline(x, y) { sum += (Int(span.label) + 1) * (Int(span.start) + 1) }
    }

    sum
  })

  meter.note(digest)
  meter.report("timelines")
  meter.digest
}

// Asks `count` times in each of four ways, which take turns.
fn list_changes(atlas: Atlas, count: Int, edit rng: Rng) -> List<u64> {
  ways = ["next map, window", "next map, whole", "any years, window", "any years, whole"]
  var meters = [Meter {}; 4]
  for turn in 0..4 * count {
    map = rng.below(world.map_count - 1)
    end = if turn % 4 < 2 { world.year_of(map + 1) } else { random_year(edit rng) }
    place = if turn % 2 == 0 { random_window(edit rng) } else { atlas.bounds }
    edit meter = meters[turn % 4]
    var transfers = meter.time(() => atlas.changes(world.year_of(map), end, place))
    for transfer in transfers { meter.note_transfer(transfer) }
    meter.time(() => transfers.clear())
  }

  for at, way in ways { meters[at].report(way) }
  meters.map(meter => meter.digest)
}

fn Meter.note_transfer(edit self, transfer: Transfer) {
  @note((transfer.area << 32) + (Int(transfer.before) << 16) + Int(transfer.after))
  for place in transfer.land {
    @note((place.x << 48) + (place.y << 32) + (place.width << 16) + place.height)
  }
}

fn random_year(edit rng: Rng) -> Year { Year(rng.below(world.year_of(world.map_count))) }

fn random_window(edit rng: Rng) -> Rect {
  (x, y) = (rng.below(world.width - screen.width), rng.below(world.height - screen.height))
  Rect { ..screen, x, y }
}
