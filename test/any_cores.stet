// Checks made-up histories that span many regions against their maps, on several numbers of cores.
// The runs also have to agree on a digest of their answers, which has the rectangles in order,
// the zoomed-out pictures and the saved bytes.

import borders { Atlas, Builder, Label, Rect, Span, Year }
import random { Rng }
import ../bench/digest { Digest }
import ../tests/support/reruns

const map_count = 120
const label_count = 300

// A region is 256 cells wide and high.
const sizes = [(768, 512), (1030, 270), (290, 1100), (555, 555)]

data Mismatch { what: Text, width: Int, year: Int }

fn main() {
  if reruns.is_rerun() { return reruns.report(check_all()) }

  digest = check_all()
  reruns.expect_answer(digest, ["1", "2", "3", "7"])
  Console.print("every number of cores gives the maps back, with the digest {digest}")
}

// Maps that are kept whole, one for each year from 0.
data Chronicle { bounds: Rect, maps: List<List<Label>> = [] }

fn check_all() -> Text {
  var digest = Digest {}
  for seed, (width, height) in sizes {
    var rng = random.new(u64(seed)), builder = Builder.new(width, height)
    for n in 0..label_count { _ = builder.label(:state("{n}")) }
    chronicle = Chronicle.random(Rect { x: 0, y: 0, width, height }, edit rng)
    for year, grid in chronicle.maps { builder.add(Year(year), grid) }
    atlas = builder.build()
    digest.add(atlas.entry_count())
    chronicle.check_saving(atlas, edit digest)
    for year in 0..map_count {
      chronicle.check_windows(atlas, year, edit rng)
      chronicle.check_changes(atlas, year, edit rng, edit digest)
      for pixel in atlas.overview(Year(year), atlas.bounds, 1 + year) { digest.add(Int(pixel)) }
    }

    chronicle.check_timelines(atlas, edit rng)
  }

  "{digest}"
}

// Provinces change hands, whole squares are conquered and won back, and cells stray for one map or
// for good, in some places thickly enough to use up a leaf's zones.
fn Chronicle.random(bounds: Rect, edit rng: Rng) -> Chronicle {
  var chronicle = Chronicle { bounds }, grid = List.filled(bounds.width * bounds.height, Label(0))
  provinces = List.filled_by(300, _ => chronicle.random_place(100, edit rng))
  for _ in 0..map_count {
    for _ in 0..rng.below(30) {
      chronicle.fill(edit grid, provinces[rng.below(provinces.size)], random_label(edit rng))
    }

    if rng.chance(0.3) {
      chronicle.fill(edit grid, chronicle.random_square(edit rng), random_label(edit rng))
    }

    if rng.chance(0.3)
        and chronicle.maps.get(chronicle.maps.size - 1 - rng.below(4)) is some(earlier) {
      for at in chronicle.positions(chronicle.random_square(edit rng)) { grid[at] = earlier[at] }
    }

    chronicle.scatter(edit grid, edit rng)
    var traced = grid
    chronicle.scatter(edit traced, edit rng)
    chronicle.maps.push(traced)
  }

  chronicle
}

fn random_label(edit rng: Rng) -> Label {
  Label(u16(rng.below(if rng.chance(0.5) { 4 } else { label_count })))
}

fn Chronicle.random_place(self, reach: Int, edit rng: Rng) -> Rect {
  (x, y) = (rng.below(@bounds.width), rng.below(@bounds.height))
  width = 1 + rng.below(min(reach, @bounds.width - x))
  Rect { x, y, width, height: 1 + rng.below(min(reach, @bounds.height - y)) }
}

fn Chronicle.random_square(self, edit rng: Rng) -> Rect {
  (side, corner) = (32 << rng.below(7), @random_place(1, edit rng))
  (x, y) = (corner.x / side * side, corner.y / side * side)
  @bounds.overlap(Rect { x, y, width: side, height: side }) else panic("it has that corner")
}

// Lists where a place's cells are in a grid, row by row.
fn Chronicle.positions(self, place: Rect) -> List<Int> {
  List.filled_by(place.width * place.height, at => {
    (place.y + at / place.width) * @bounds.width + place.x + at % place.width
  })
}

fn Chronicle.fill(self, edit grid: [Label], place: Rect, label: Label) {
  for at in @positions(place) { grid[at] = label }
}

fn Chronicle.scatter(self, edit grid: [Label], edit rng: Rng) {
  for _ in 0..rng.below(4) {
    cells = @positions(@random_place([40, 200, 2000][rng.below(3)], edit rng))
    for _ in 0..[3, 14, 300][rng.below(3)] {
      grid[cells[rng.below(cells.size)]] = random_label(edit rng)
    }
  }
}

fn Chronicle.check_saving(self, atlas: Atlas, edit digest: Digest) {
  saved = atlas.save()
  for byte in saved { digest.add(byte) }
  loaded = Atlas.load(saved, @bounds.width * @bounds.height)
  for year, grid in @maps {
    if loaded.window(Year(year), @bounds) != grid {
      fail Mismatch { what: "loaded map", width: @bounds.width, year }
    }
  }
}

fn Chronicle.check_windows(self, atlas: Atlas, year: Int, edit rng: Rng) {
  (grid, place) = (@maps[year], @random_place(2000, edit rng))
  if atlas.window(Year(year), @bounds) != grid
      or atlas.window(Year(year), place) != @positions(place).map(at => grid[at]) {
    fail Mismatch { what: "window", width: @bounds.width, year }
  }
}

// Applying the changes to one map has to give the other, and can't pass over a cell twice.
fn Chronicle.check_changes(self, atlas: Atlas, year: Int, edit rng: Rng, edit digest: Digest) {
  start = if rng.chance(0.5) { max(0, year - 1) } else { rng.below(map_count) }
  window = if rng.chance(0.5) { @bounds } else { @random_place(2000, edit rng) }
  mismatch = Mismatch { what: "changes", width: @bounds.width, year }
  var grid = @maps[start], expected = @maps[start]
  for at in @positions(window) { expected[at] = @maps[year][at] }
  for transfer in atlas.changes(Year(start), Year(year), window) {
    area = transfer.land.sum(place => place.width * place.height)
    if transfer.before == transfer.after or transfer.area != area { fail mismatch }
    for place in transfer.land {
      digest.add_rect(place)
      for at in @positions(place) {
        if grid[at] != transfer.before { fail mismatch }
        grid[at] = transfer.after
      }
    }
  }

  if grid != expected { fail mismatch }
}

fn Chronicle.check_timelines(self, atlas: Atlas, edit rng: Rng) {
  for _ in 0..50_000 {
    spot = @random_place(1, edit rng)
    var spans = List<Span>()
    for year, grid in @maps {
      label = grid[spot.y * @bounds.width + spot.x]
      if spans.last()?.label == label { continue }
      if edit spans.last() is some(last) { last.end = Year(year) }
      spans.push(Span { label, start: Year(year), end: none })
    }

    if atlas.timeline(spot.x, spot.y) != spans {
      fail Mismatch { what: "timeline", width: @bounds.width, year: 0 }
    }
  }
}
