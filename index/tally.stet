// Finds the label that's on the most cells, for one block of cells after another.

import ./legend { Label }

const label_count = 1 << 16

pub type Tally {
  // How many cells each label has, at Int(label).
  counts: List<Int>,

  // The labels that have any, so that a block costs only as much as its cells.
  present: List<Label>,
} where counts.size == label_count

pub fn Tally.new() -> Tally { Tally { counts: List.filled(label_count, 0), present: [] } }

pub inline fn Tally.add(edit self, cells: [Label]) {
  for label in cells {
    if @counts[Int(label)] == 0 { @present.push(label) }
    @counts[Int(label)] += 1
  }
}

// Returns the label with the most cells, or the lowest of those that tie, and starts again.
pub inline fn Tally.take_winner(edit self) -> Label {
  var winner = Label(0), most = 0
  for label in @present {
    count = replace(edit @counts[Int(label)], 0)
    if count > most or (count == most and label < winner) { (winner, most) = (label, count) }
  }

  @present.clear()
  winner
}
