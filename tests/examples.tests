// Small examples that were worked by hand, with every answer and sentence written out.

import borders { Atlas, Builder, Holder, Label, Rect, Span, Transfer, Year }
import ./support/loading { roomy }
import ./support/small { small_atlas, small_builder, small_bytes }

fn one_cell(before: Label, after: Label, x: Int, y: Int) -> Transfer {
  Transfer { before, after, area: 1, land: [Rect { x, y, width: 1, height: 1 }] }
}

test "transfers of the same area are in order of their labels, in either direction" {
  atlas = small_atlas()
  expect atlas.changes(1150, 1310, atlas.bounds) == [one_cell(1, 2, 1, 1), one_cell(3, 2, 1, 0)]
  expect atlas.changes(1310, 1150, atlas.bounds) == [one_cell(2, 1, 1, 1), one_cell(2, 3, 1, 0)]
}

test "a window has only its own transfers, and one with no cells has none" {
  atlas = small_atlas()
  expect atlas.changes(1150, 1310, Rect { x: 0, y: 1, width: 3, height: 1 })
    == [one_cell(1, 2, 1, 1)]
  expect atlas.changes(1150, 1310, Rect { x: 3, y: 2, width: 0, height: 0 }) == []
}

test "a dispute changes hands when its claimants do, however they're listed" {
  var builder = Builder.new(1, 1)
  builder.add(900, [builder.label(:disputed(["Avar", "Bren"]))])
  builder.add(1000, [builder.label(:disputed(["Bren", "Avar", "Avar"]))])
  builder.add(1100, [builder.label(:disputed(["Cole", "Avar", "Bren"]))])
  atlas = builder.build()
  expect atlas.timeline(0, 0)
    == [Span { label: 0, start: 900, end: 1100 }, Span { label: 1, start: 1100, end: none }]
  expect atlas.changes(900, 1000, atlas.bounds) == []
  expect atlas.changes(1000, 1100, atlas.bounds) == [one_cell(0, 1, 0, 0)]
  expect "{atlas.holder(1)}" == "disputed (Avar, Bren, Cole)"
}

test "the small atlas zooms out once it's been saved and loaded" {
  atlas = Atlas.load(small_bytes(), roomy)
  expect atlas.overview(1200, atlas.bounds, 2) == [3, 2]
  expect atlas.overview(900, atlas.bounds, 3) == [1]
  expect atlas.overview(1200, atlas.bounds, 3) == [3]
  expect atlas.overview(1310, atlas.bounds, 3) == [2]
}

// Shrinks a row to one pixel. Avar has three cells, and Bren and a rival dispute the last.
fn shown_with_rival(rival: Str) -> Holder {
  var builder = Builder.new(4, 1)
  (avar, dispute) = (builder.label(:state("Avar")), builder.label(:disputed([rival, "Bren"])))
  builder.add(900, [avar, avar, avar, dispute])
  atlas = builder.build()
  atlas.holder(atlas.overview(900, atlas.bounds, 4)[0])
}

test "a dispute only takes a pixel from a state whose name it spells exactly" {
  expect shown_with_rival("avar") == :state("Avar")
  expect shown_with_rival("Avar") == :disputed(["Avar", "Bren"])
}

// Returns the sentence that a call fails with.
fn complaint<E: Shown>(call: fn() fails E) -> Text {
  call() catch problem { return "{problem}" }
  panic("the call is refused")
}

test "a map's year is checked first, then its size, then its labels, and no trace is left" {
  var builder = small_builder()
  expect complaint(() => builder.add(1310, [9; 5])) == "the next map must be later than 1310"
  expect complaint(() => builder.add(1400, [9; 5])) == "a map must have 6 cells"
  expect complaint(() => builder.add(1400, [0, 0, 0, 0, 4, 4]))
    == "the cell at (1, 1) has a label that stands for no holder"
  expect builder.build().save() == small_bytes()
}

test "drawing checks the year first, then the place, then the buffer, which it leaves alone" {
  (atlas, wide) = (small_atlas(), Rect { x: 0, y: 0, width: 4, height: 2 })
  (year, place, sentence) = each(
    (899, wide, "there is no map before 900"),
    (900, wide, "that place isn't within the map"),
    (900, atlas.bounds, "the window's buffer must have 6 cells"),
  )

  var cells = [Label(9); 5]
  expect complaint(() => atlas.draw(Year(year), place, edit cells)) == sentence
  expect cells == [9; 5]
}

test "a builder and its copy go their own ways" {
  var first = small_builder()
  var second = copy first
  first.add(1400, [first.label(:state("Cole")); 6])
  second.add(1350, [second.label(:state("Dorn")); 6])
  for (atlas, name, year) in [(first.build(), "Cole", 1400), (second.build(), "Dorn", 1350)] {
    expect atlas.holder(4) == :state(name)
    expect atlas.timeline(0, 1) == [
      Span { label: 0, start: 900, end: Year(year) },
      Span { label: 4, start: Year(year), end: none },
    ]
  }
}
