// Saves atlases, loads them and carries on from them.

import borders { Atlas, Builder, Holder, Rect, Span, Transfer }
import ./support/histories { each_history, random_window }
import ./support/loading { roomy }
import ./support/model { Model }
import ./support/small { small_builder, small_bytes }

const contested_spans = [
  Span { label: 1, start: 900, end: 1150 },
  Span { label: 3, start: 1150, end: 1310 },
  Span { label: 2, start: 1310, end: none },
]

test "the small atlas comes back" {
  saved = small_bytes()
  atlas = Atlas.load(saved, roomy)
  expect atlas.window(1200, Rect { x: 0, y: 0, width: 3, height: 1 }) == [1, 3, 2]
  expect atlas.timeline(1, 0) == contested_spans
  expect atlas.holder(3) == :disputed(["Avar", "Bren"])

  [transfer] = atlas.changes(900, 1400, atlas.bounds) else panic("there's one transfer")
  expect transfer
    == Transfer { before: 1, after: 2, area: 2, land: [Rect { x: 1, y: 0, width: 1, height: 2 }] }
  expect atlas.label_at(899, 0, 0) fails :before_first_map(900)
  expect atlas.save() == saved
}

test "a builder carries on from the small atlas" {
  var builder = Builder.resume(small_bytes(), roomy)
  expect builder.label(:disputed(["Bren", "Avar"])) == 3
  expect builder.label(:state("Cole")) == 4
  expect builder.add(1310, [1, 2, 4, 0, 2, 4]) fails :out_of_order(1310)
  builder.add(1500, [1, 2, 4, 0, 2, 4])
  atlas = builder.build()
  expect atlas.timeline(2, 0)
    == [Span { label: 2, start: 900, end: 1500 }, Span { label: 4, start: 1500, end: none }]
  expect atlas.timeline(1, 0) == contested_spans

  var in_one_go = small_builder()
  _ = in_one_go.label(:state("Cole"))
  in_one_go.add(1500, [1, 2, 4, 0, 2, 4])
  expect atlas.save() == in_one_go.build().save()
}

test "holders that print alike stay apart, and the farthest years are kept" {
  holders: List<Holder> = [
    :state("disputed (Avar, Bren)"),
    :state(""),
    :state("Côte\nd'Or"),
    :disputed(["Avar, Bren"]),
    :disputed(["Avar", "Bren"]),
    :disputed([]),
    :unclaimed,
  ]

  var builder = Builder.new(1, 1)
  for holder in holders { _ = builder.label(holder) }
  builder.add(-2147483648, [3])
  builder.add(2147483647, [4])
  atlas = Atlas.load(builder.build().save(), 1)
  expect atlas.holders == holders
  expect atlas.timeline(0, 0) == [
    Span { label: 3, start: -2147483648, end: 2147483647 },
    Span { label: 4, start: 2147483647, end: none },
  ]
}

test "any holders come back as they were" (holders: List<Holder>) {
  var builder = Builder.new(1, 1)
  for holder in holders { _ = builder.label(holder) }
  builder.add(0, [builder.label(:unclaimed)])
  atlas = builder.build()
  expect Atlas.load(atlas.save(), 1).holders == atlas.holders
}

test "an atlas that uses every label comes back" {
  var builder = Builder.new(2, 1)
  for n in 0..65_536 { _ = builder.label(:state("{n}")) }
  builder.add(1000, [65_535, 32_767])
  atlas = Atlas.load(builder.build().save(), 2)
  expect atlas.window(1000, atlas.bounds) == [65_535, 32_767]
  expect atlas.holder(65_535) == :state("65535")
}

test "a loaded atlas has the supplied maps, and answers as the built one does" (seed: u64) {
  each_history(seed, (plain, built, edit rng) => {
    loaded = Atlas.load(built.save(), plain.width * plain.height)
    expect loaded.bounds == built.bounds and loaded.years == built.years
    expect loaded.holders == built.holders and loaded.entry_count() == built.entry_count()
    for (year, grid) in plain.maps { expect loaded.window(year, loaded.bounds) == grid }

    years = plain.all_years()
    for _ in 0..6 {
      (start, end) = (years[rng.below(years.size)], years[rng.below(years.size)])
      place = random_window(plain, edit rng)
      expect loaded.changes(start, end, place) == built.changes(start, end, place)
      expect loaded.timeline(place.x, place.y) == built.timeline(place.x, place.y)
    }
  })
}

test "carrying on from any map gives the bytes of a history that's built in one go" (seed: u64) {
  each_history(seed, (plain, built, edit rng) => {
    count = 1 + rng.below(plain.maps.size)
    var builder = Builder.resume(Model { ..plain, maps: plain.maps[..count] }.atlas().save(), roomy)
    for (year, grid) in plain.maps[count..] { builder.add(year, grid) }
    expect builder.build().save() == built.save()
  })
}
