import borders { BuildError, Builder, Label }

test "a size that no map can have is refused" {
  (width, height) = each((0, 5), (5, 0), (-2, -2), (Int.max_value(), Int.max_value()))
  expect Builder.new(width, height) fails :bad_size
}

expect Builder.new(2, 2).build() fails :no_maps

test "a map that's refused leaves no trace" {
  var builder = Builder.new(2, 2)
  (avar, bren) = (builder.label(:state("Avar")), builder.label(:state("Bren")))
  builder.add(1000, [avar, avar, avar, bren])

  expect builder.add(1000, [bren; 4]) fails :out_of_order(1000)
  expect builder.add(999, [bren; 4]) fails :out_of_order(1000)
  expect builder.add(1200, [bren; 3]) fails :wrong_cell_count(4)
  expect builder.add(1200, [bren; 5]) fails :wrong_cell_count(4)
  expect builder.add(1200, [bren, bren, Label(2), avar]) fails :unknown_label(0, 1)

  builder.add(1100, [bren, avar, avar, bren])
  atlas = builder.build()
  expect atlas.years == [1000, 1100]
  expect atlas.label_at(1000, 0, 0) == avar and atlas.label_at(1200, 0, 0) == bren
  expect atlas.label_at(1200, 1, 0) == avar and atlas.label_at(1200, 1, 1) == bren
}

test "an unknown label is found in a whole leaf, whether it's on one cell or on many" {
  var builder = Builder.new(64, 32)
  var grid = List.filled(64 * 32, builder.label(:state("Avar")))
  grid[..100].fill(builder.label(:state("Bren")))
  builder.add(1000, grid)
  before = builder.build().entry_count()

  grid[5 * 64 + 40..][..each(1, 70, 1000)].fill(2)
  expect builder.add(1100, grid) fails :unknown_label(40, 5)
  expect builder.build().entry_count() == before
}

test "even label 0 has to stand for a holder" {
  var builder = Builder.new(1, 1)
  expect builder.add(1000, [Label(0)]) fails :unknown_label(0, 0)
}

test "a builder can go on after an atlas is built, and that atlas stays as it was" {
  var builder = Builder.new(1, 1)
  avar = builder.label(:state("Avar"))
  builder.add(1000, [avar])
  early = builder.build()
  bren = builder.label(:state("Bren"))
  builder.add(1100, [bren])
  expect early.label_at(1100, 0, 0) == avar and builder.build().label_at(1100, 0, 0) == bren
}

test "the last label works, and one more holder is refused" {
  var builder = Builder.new(2, 1)
  for n in 0..65_536 { _ = builder.label(:state("{n}")) }
  expect builder.label(:unclaimed) fails :too_many_holders
  builder.add(1000, [65_535, 32_767])
  atlas = builder.build()
  expect atlas.window(1000, atlas.bounds) == [65_535, 32_767]
}

expect "{BuildError.unknown_label(3, 4)}".starts_with("the cell at (3, 4) ")
