// Bytes that were altered on purpose, and given a header that passes the check for damage.

import borders { Atlas, Holder, Label, Rect, Year }
import random { Rng }
import ../index/archive { Archive, Revision }
import ../index/envelope
import ../index/patch { Patch }
import ./support/forge { revision }
import ./support/histories { each_history, random_window }
import ./support/loading { refusal, roomy }
import ./support/model { Model, blocks_of }
import ./support/small { small_bytes }

test "an archive that no builder could have taken is damaged" {
  real = Archive.read(small_bytes(), roomy)
  expect refusal(real.write()) is none
  forged = each(
    Archive { ..real, width: 0 },
    Archive { ..real, height: 0 },
    Archive { ..real, width: 2 },
    Archive { ..real, holders: real.holders[..3] },
    Archive { ..real, holders: [], maps: [revision(900, [])] },
    Archive { ..real, holders: [Holder.state("Bren")] + real.holders },
    Archive { ..real, holders: real.holders + [Holder.disputed(["Bren", "Avar"])] },
    Archive { ..real, holders: real.holders + [Holder.disputed(["Cole", "Cole"])] },
    Archive { ..real, maps: [] },
    Archive { ..real, maps: real.maps.reversed() },
    Archive { ..real, maps: real.maps + [revision(1310, [])] },
    Archive { ..real, maps: real.maps + [revision(1400, forge.patches(4, [forge.cell(0, 0)]))] },
    Archive { ..real, maps: real.maps + [revision(1400, forge.patches(0, [forge.cell(3, 0)]))] },
    Archive { ..real, maps: real.maps + [Revision { year: 1400, patches: [] }] },
  )

  expect refusal(forged.write()) == :damaged
}

test "so is one with more holders than there are labels" {
  expect refusal(forge.archive(1, 1, 65_537, [[]]).write()) == :damaged
}

test "a size that couldn't fit in memory is refused before any is taken" {
  (width, height) = each((1 << 28, 1 << 28), (1 << 56, 1 << 56), (1, 1 << 40))
  forged = Archive { ..Archive.read(small_bytes(), roomy), width, height }
  expect refusal(forged.write()) == :too_large(width, height)
}

test "one that no list could hold is refused whatever the limit" {
  forged = Archive { ..Archive.read(small_bytes(), roomy), width: 1 << 28, height: 1 << 28 }
  expect refusal(forged.write(), Int.max_value()) == :damaged
}

// Compares an atlas's answers with those of the plain version, which gets the atlas's own maps.
fn expect_rules(atlas: Atlas, edit rng: Rng) {
  maps = atlas.years.map(year => (year, atlas.window(year, atlas.bounds)))
  plain = Model { width: atlas.bounds.width, height: atlas.bounds.height, maps }
  for at in 1..maps.size { expect maps[at - 1].0 < maps[at].0 }
  for (_, grid) in maps { expect grid.all(label => Int(label) < atlas.holders.size) }
  expect Set.of(atlas.holders).size == atlas.holders.size

  (start, end) = (maps[rng.below(maps.size)].0, maps[rng.below(maps.size)].0)
  window = random_window(plain, edit rng)
  expect atlas.changes(start, end, window) == plain.changes(start, end, window)
  expect atlas.timeline(window.x, window.y) == plain.timeline(window.x, window.y)

  again = Atlas.load(atlas.save(), roomy)
  expect again.holders == atlas.holders
  for (year, grid) in maps { expect again.window(year, again.bounds) == grid }
}

fn expect_refusal_or_rules(body: [u8], edit rng: Rng) {
  atlas = Atlas.load(envelope.seal(body), 128 * 128) catch problem {
    expect problem is :damaged | :too_large(_, _)
    return
  }

  expect_rules(atlas, edit rng)
}

test "with any byte forged, the small atlas is refused or keeps every rule" {
  saved = small_bytes()
  var body = copy envelope.unseal(saved), rng = random.new(1)
  for at in 0..body.size {
    for flipped in 1..256 {
      body[at] ^= u8(flipped)
      expect_refusal_or_rules(body, edit rng)
      body[at] ^= u8(flipped)
    }
  }
}

test "so does a longer history, with a few bytes forged" (seed: u64) {
  each_history(seed, (_, atlas, edit rng) => {
    saved = atlas.save()
    var body = copy envelope.unseal(saved)
    for _ in 0..3 {
      body[rng.below(body.size)] ^= u8(1) << rng.below(8)
      expect_refusal_or_rules(body, edit rng)
    }
  })
}

// Returns a box or a square whose corner is on the map.
fn random_rectangle(bounds: Rect, edit rng: Rng) -> Rect {
  (x, y) = (rng.below(bounds.width), rng.below(bounds.height))
  if rng.chance(0.9) {
    forge.random_box(x, y, edit rng)
  } else {
    forge.square(x, y, 16 << rng.below(5))
  }
}

// The plain version of the rule for a square, given the map before and the squares painted since.
fn is_wasted(square: Rect, label: Label, plain: Model, year: Year, earlier: [Rect]) -> Bool {
  bounds = Rect { x: 0, y: 0, width: plain.width, height: plain.height }
  on_map = bounds.overlap(square) else panic("its corner is on the map")
  earlier.any(other => other.overlap(square) is not none)
    or blocks_of(on_map, 16).any(plot => plain.label_at(year - 1, plot.x, plot.y) == label)
}

test "boxes may overlap or change nothing, but a square that's wasted is damage" (seed: u64) {
  var rng = random.new(seed)
  (width, height, label_count) = (1 + rng.below(100), 1 + rng.below(100), 1 + rng.below(40))
  bounds = Rect { x: 0, y: 0, width, height }
  var grid = List.filled(width * height, Label(0))
  var plain = Model { width, height, maps: [(-1, grid)] }
  var forged = forge.archive(width, height, label_count, [])
  for year in 0..1 + rng.below(30) {
    var patches = List<Patch>(), squares = List<Rect>()
    for _ in 0..rng.below(30) {
      place = random_rectangle(bounds, edit rng)
      label = Label(u16(rng.below(label_count)))
      if forge.is_square(place) and is_wasted(place, label, plain, Year(year), squares) {
        maps = forged.maps + [revision(year, patches + forge.patches(label, [place]))]
        expect refusal(Archive { ..forged, maps }.write()) == :damaged
        continue
      }

      if forge.is_square(place) { squares.push(place) }
      patches.append(forge.patches(label, [place]))
      for y in place.y..min(place.y + place.height, height) {
        grid.chunk(y, width)[place.x..min(place.x + place.width, width)].fill(label)
      }
    }

    forged.maps.push(revision(year, patches))
    plain.maps.push((Year(year), grid))
  }

  atlas = Atlas.load(forged.write(), roomy)
  for year in atlas.years {
    expect atlas.window(year, bounds) == plain.window(year, bounds)
  }

  expect_rules(atlas, edit rng)
}
