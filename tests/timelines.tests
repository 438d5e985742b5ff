import borders { Builder, Label, Span }
import ./support/histories { each_history }
import ./support/model { Model }

test "each spot's timeline is what the maps say, with no repeats" (seed: u64) {
  each_history(seed, (plain, atlas, edit _) => {
    for y in 0..plain.height {
      for x in 0..plain.width { expect atlas.timeline(x, y) == plain.timeline(x, y) }
    }
  })
}

test "a lone disputed cell isn't swallowed by the claimant that surrounds it" {
  var builder = Builder.new(40, 33)
  (avar, bren) = (builder.label(:state("Avar")), builder.label(:state("Bren")))
  dispute = builder.label(:disputed(["Bren", "Avar"]))
  (x, y) = each((0, 0), (7, 8), (39, 32))

  var grid = List.filled(40 * 33, avar)
  for (year, label) in [(1000, avar), (1100, dispute), (1150, dispute), (1200, bren)] {
    grid[y * 40 + x] = label
    builder.add(i32(year), grid)
  }

  atlas = builder.build()
  expect atlas.holder(atlas.label_at(1199, x, y)) == :disputed(["Avar", "Bren"])
  expect atlas.window(1199, atlas.bounds)[y * 40 + x] == dispute
  expect atlas.timeline(x, y) == [
    Span { label: avar, start: 1000, end: 1100 },
    Span { label: dispute, start: 1100, end: 1200 },
    Span { label: bren, start: 1200, end: none },
  ]
}

test "a leaf with too many labels for zones can be hidden, and show again" {
  motley = List.filled_by(64 * 32, at => Label(u16(if at < 20 { at } else { 0 })))
  var moved = motley
  moved[3] = 4
  (hidden, conquered) = (List.filled(64 * 32, Label(0)), List.filled(64 * 32, Label(7)))
  grids = [motley, hidden, motley, conquered, hidden, moved, motley, conquered]
  plain = Model { width: 64, height: 32, maps: List.filled_by(8, at => (i32(at), grids[at])) }
  atlas = plain.atlas()
  for (year, grid) in plain.maps { expect atlas.window(year, atlas.bounds) == grid }
  for x in 0..64 { expect atlas.timeline(x, 0) == plain.timeline(x, 0) }
}

test "a spot off the map has no timeline" {
  atlas = Model { width: 2, height: 1, maps: [(800, [0, 1])] }.atlas()
  expect atlas.timeline(each(-1, 2), 0) fails :outside_map
}
