test "the proof about disputes has calls that succeed" {
  var builder = Builder.new(3, 2), cells = [Label(0); 6]
  _ = builder.label(:unclaimed)
  expect dispute_is_kept(edit builder, ["Avar", "Bren"], edit cells, 2, 1, 900, 999, 1000)
}

test "and so have the proofs about kiosks" {
  var builder = Builder.new(1, 1)
  builder.add(900, [builder.label(:unclaimed)])
  expect kiosk_agrees(builder.build(), 1000, 0, 0)
  expect damage_is_refused(builder.build(), each(:cut(30), :added([0]), :changed(30, 255)), 1)
}
