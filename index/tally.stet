// Counts labels and chooses the one to show, for one block of cells after another.

import ./legend { Holder, Label }

const label_count = 1 << 16

pub type Tally {
  // How many cells each label has, at Int(label).
  counts: List<Int>,

  // The labels that have any, so that a block costs only as much as its cells.
  present: List<Label>,

  // The block's cells so far.
  pub readonly seen: ProofOnly<List<Label>>,
} where counts.size == label_count
  claim every label: Label { @counts[Int(label)] == @seen.count_of(label) }
  claim every label: Label { @present.count_of(label) == min(1, @counts[Int(label)]) }

pub fn Tally.new() -> Tally {
  claim result.seen.is_empty()

  Tally { counts: List.filled(label_count, 0), present: [], seen: proof_only([]) }
}

pub inline fn Tally.add(edit self, cells: [Label]) {
  proved require @seen.size + cells.size <= Int.max_value()
  claim never panics
  claim @seen == old @seen + cells

  for label in cells {
    if @counts[Int(label)] == 0 { @present.push(label) }
    @counts[Int(label)] += 1
    @seen = proof_only(@seen + [label])
  }
}

// Returns the label with the most cells, or the lowest of those that tie. But disputed land is
// never shown as one claimant's, so a winner who claims any gives way to the largest such dispute.
pub inline fn Tally.choice(self, holders: [Holder]) -> Label {
  proved require @seen.size > 0, every label in @seen { Int(label) < holders.size }
  claim never panics
  claim is_choice(result, @seen, holders)

  prove every label: Label { @present.has(label) == @seen.has(label) }

  winner = @leader(_ => true) else panic("a block has cells")
  prove is_winner(winner, @seen)
  :state(name) = holders[Int(winner)] else return winner
  @leader(label => holders[Int(label)] is :disputed(names) and names.has(name)) else winner
}

// Returns the label with the most cells, and then the lowest, of those that are eligible.
inline fn Tally.leader(self, is_eligible: pure fn(Label) -> Bool) -> Label? {
  var leader = Label(0), most = 0
  for at, label in @present {
    invariant most == 0
      or (most == @seen.count_of(leader) and @present.has(leader) and is_eligible(leader))
    invariant every other in @present[..at] {
      if is_eligible(other) { most > 0 and ranks_first(leader, other, @seen) }
    }

    count = @counts[Int(label)]
    if (count > most or (count == most and label < leader)) and is_eligible(label) {
      (leader, most) = (label, count)
    }
  }

  if most > 0 { leader } else { none }
}

pub inline fn Tally.clear(edit self) {
  claim @seen.is_empty()

  for at, label in @present {
    invariant every other: Label {
      @counts[Int(other)]
        == if @present[..at].count_of(other) > 0 { 0 } else { @seen.count_of(other) }
    }

    @counts[Int(label)] = 0
  }

  @present.clear()
  @seen = proof_only([])
}

// It's the winner, unless that claims some of the cells. Then it's the first in rank of those
// disputes.
pub spec fn is_choice(shown: Label, cells: [Label], holders: [Holder]) -> Bool {
  cells.has(shown) and any winner in cells {
    is_winner(winner, cells)
      and (shown == winner or is_claimant(winner, shown, holders))
      and every other in cells {
        if is_claimant(winner, other, holders) {
          is_claimant(winner, shown, holders) and ranks_first(shown, other, cells)
        }
      }
  }
}

spec fn is_claimant(state: Label, dispute: Label, holders: [Holder]) -> Bool {
  holders.get(Int(state)) is some(:state(name))
    and holders.get(Int(dispute)) is some(:disputed(names))
    and names.has(name)
}

// No label is on more of the cells, and no lower one is on as many.
spec fn is_winner(winner: Label, cells: [Label]) -> Bool {
  every other: Label { ranks_first(winner, other, cells) }
}

spec fn ranks_first(label: Label, other: Label, cells: [Label]) -> Bool {
  if other < label {
    cells.count_of(label) > cells.count_of(other)
  } else {
    cells.count_of(label) >= cells.count_of(other)
  }
}
