test "a dispute has one label, however its claimants are listed" {
  var legend = Legend.new()
  label = legend.label(:disputed(["Bren", "Avar"]))
  expect legend.label(:disputed(["Avar", "Bren", "Avar"])) == label
  expect legend.holders == [:disputed(["Avar", "Bren"])]
}

test "holders that only look alike have their own labels" {
  holders: List<Holder> = [
    :unclaimed,
    :state("unclaimed"),
    :state("Avar"),
    :disputed([]),
    :disputed(["Avar"]),
    :disputed(["Avar", "Bren"]),
    :disputed(["Avar, Bren"]),
  ]

  var legend = Legend.new()
  for at, holder in holders { expect legend.label(holder) == Label(u16(at)) }
  expect legend.holders == holders
}

test "a full legend refuses a new holder, and still knows the old ones" {
  var legend = Legend.new()
  for n in 0..65_536 { expect legend.label(:state("{n}")) == Label(u16(n)) }
  expect legend.label(:unclaimed) is none
  expect legend.label(:state("7")) == Label(7)
}

expect "{Holder.unclaimed}, {Holder.state("Avar")}" == "unclaimed, Avar"
expect "{Holder.disputed([])}" == "disputed"
expect "{Holder.disputed(["Avar", "Bren"])}" == "disputed (Avar, Bren)"
