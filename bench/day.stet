// A busy day of visitors, who drag the slider, touch spots and ask what changed hands.

import borders { Atlas, Label, Rect, Year }
import random { Rng }
import ./digest { Digest }
import ./meter { Meter }
import ./world

const screen = Rect { x: 0, y: 0, width: 1920, height: 1080 }

// Asks one in `share` of the day's questions, and returns the digests.
pub fn spend(atlas: Atlas, share: Int) -> List<Digest> {
  var rng = random.new(1)
  windows = draw_windows(atlas, 10_000 / share, edit rng)
  timelines = read_timelines(atlas, 1_000_000 / share, edit rng)
  [windows, timelines] + list_changes(atlas, 250 / share, edit rng)
}

// The slider is dragged back and forth while the view pans, with a jump in one frame out of 50.
fn draw_windows(atlas: Atlas, count: Int, edit rng: Rng) -> Digest {
  var meter = Meter {}, frame = List.filled(screen.width * screen.height, Label(0))
  var year = 0, place = screen, pace = (1, 0, 0)
  for _ in 0..count {
    if rng.chance(0.02) {
      (year, place) = (Int(random_year(edit rng)), random_window(edit rng))
    }

    if rng.chance(0.03) {
      pace = (rng.between(-6, 6), rng.between(-9, 9), rng.between(-5, 5))
    }

    year = (year + pace.0).clamp(0, world.year_of(world.map_count))
    place.x = (place.x + pace.1).clamp(0, world.width - screen.width)
    place.y = (place.y + pace.2).clamp(0, world.height - screen.height)
    meter.time(() => atlas.draw(Year(year), place, edit frame))
    for _ in 0..8 { meter.digest.add(Int(frame[rng.below(frame.size)])) }
  }

  meter.report("windows")
  meter.digest
}

fn read_timelines(atlas: Atlas, count: Int, edit rng: Rng) -> Digest {
  var meter = Meter {}, spots = List<(u16, u16)>()
  while spots.size < count {
    (x, y) = (rng.below(world.width), rng.below(world.height))
    if atlas.label_at(world.year_of(1), x, y) != world.sea { spots.push((u16(x), u16(y))) }
  }

  total = meter.time(() => {
    var sum = 0
    for (x, y) in spots {
      for span in atlas.timeline(x, y) { sum += (Int(span.label) + 1) * (Int(span.start) + 1) }
    }

    sum
  })

  meter.digest.add(total)
  meter.report("timelines")
  meter.digest
}

// Asks `count` times in each of four ways, which take turns.
fn list_changes(atlas: Atlas, count: Int, edit rng: Rng) -> List<Digest> {
  ways = ["next map, window", "next map, whole", "any years, window", "any years, whole"]
  var meters = [Meter {}; 4]
  for turn in 0..4 * count {
    map = rng.below(world.map_count - 1)
    end = if turn % 4 < 2 { world.year_of(map + 1) } else { random_year(edit rng) }
    place = if turn % 2 == 0 { random_window(edit rng) } else { atlas.bounds }
    edit meter = meters[turn % 4]
    var transfers = meter.time(() => atlas.changes(world.year_of(map), end, place))
    for transfer in transfers { meter.digest.add_transfer(transfer) }
    meter.time(() => transfers.clear())
  }

  for at, way in ways { meters[at].report(way) }
  meters.map(meter => meter.digest)
}

fn random_year(edit rng: Rng) -> Year { Year(rng.below(world.year_of(world.map_count))) }

fn random_window(edit rng: Rng) -> Rect {
  (x, y) = (rng.below(world.width - screen.width), rng.below(world.height - screen.height))
  Rect { ..screen, x, y }
}
