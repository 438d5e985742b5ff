test "the proof about disputes has calls that succeed" {
  var builder = Builder.new(3, 2), cells = [Label(0); 6]
  _ = builder.label(:unclaimed)
  expect dispute_is_kept(edit builder, ["Avar", "Bren"], edit cells, 2, 1, 900, 999, 1000)
}
