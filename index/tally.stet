// Finds the label that's on the most cells, for one block of cells after another.

import ./legend { Label }

const label_count = 1 << 16

pub type Tally {
  // How many cells each label has, at Int(label).
  counts: List<Int>,

  // The labels that have any, so that a block costs only as much as its cells.
  present: List<Label>,

  // The block's cells so far.
  pub readonly seen: ProofOnly<List<Label>>,
} where counts.size == label_count
  claim every label: Label { @counts[Int(label)] == @seen.count_of(label) }
  claim every label: Label { @present.count_of(label) == min(1, @counts[Int(label)]) }

pub fn Tally.new() -> Tally {
  claim result.seen.is_empty()

  Tally { counts: List.filled(label_count, 0), present: [], seen: proof_only([]) }
}

pub inline fn Tally.add(edit self, cells: [Label]) {
  proved require @seen.size + cells.size <= Int.max_value()
  claim never panics
  claim @seen == old @seen + cells

  for label in cells {
    if @counts[Int(label)] == 0 { @present.push(label) }
    @counts[Int(label)] += 1
    @seen = proof_only(@seen + [label])
  }
}

// Returns the label with the most cells, or the lowest of those that tie, and starts again.
pub inline fn Tally.take_winner(edit self) -> Label {
  claim is_winner(result, old @seen) and @seen.is_empty()

  var winner = Label(0), most = 0
  for at, label in @present {
    invariant most == @seen.count_of(winner) or (at == 0 and most == 0 and winner == 0)
    invariant every other: Label {
      if @present[..at].count_of(other) > 0 {
        @counts[Int(other)] == 0 and ranks_first(winner, other, @seen)
      } else {
        @counts[Int(other)] == @seen.count_of(other)
      }
    }

    count = replace(edit @counts[Int(label)], 0)
    if count > most or (count == most and label < winner) { (winner, most) = (label, count) }
  }

  @present.clear()
  @seen = proof_only([])
  winner
}

// No label is on more of the cells, and no lower one is on as many.
pub spec fn is_winner(winner: Label, cells: [Label]) -> Bool {
  every other: Label { ranks_first(winner, other, cells) }
}

spec fn ranks_first(label: Label, other: Label, cells: [Label]) -> Bool {
  if other < label {
    cells.count_of(label) > cells.count_of(other)
  } else {
    cells.count_of(label) >= cells.count_of(other)
  }
}

pub proof fn winner_is_present(winner: Label, cells: [Label]) {
  require is_winner(winner, cells), cells.size > 0
  claim cells.has(winner)
}
