const states: List<Holder> = List.filled_by(10, n => :state("{n}"))

fn winner_of(cells: [Label]) -> Label {
  var tally = Tally.new()
  tally.add(cells)
  tally.choice(states)
}

// The winner needn't have half of the cells, or the longest run.
expect winner_of([7, 1, 1, 7, 2, 2, 7, 3]) == 7

test "the highest label can win" {
  var tally = Tally.new()
  tally.add([0, 65_535, 65_535])
  expect tally.choice(List.filled_by(65_536, n => :state("{n}"))) == 65_535
}

test "a tie goes to the lowest label, wherever its cells are" {
  expect winner_of(each([4, 4, 9, 9, 1], [9, 9, 4, 4, 1], [1, 9, 4, 4, 9], [4, 9, 1, 9, 4])) == 4
}

test "a block's rows add up, and nothing is left over for the next block" {
  var tally = Tally.new()
  tally.add([1, 1, 2])
  tally.add([3, 2, 2])
  expect tally.choice(states) == 2
  tally.clear()
  tally.add([1, 2, 3, 3])
  expect tally.choice(states) == 3
}
