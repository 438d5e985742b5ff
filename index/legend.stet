// Who can hold land, and the short labels that stand for them in a grid.

import bytes { Bytes }

// A dispute is a holder in its own right, with a label of its own. The tree only ever stores and
// compares labels, so it has no way to choose among the claimants.
pub type Holder = unclaimed | state(Text) | disputed(List<Text>)
pub Holder is Bytes

pub Holder is Shown {
  fn text(self) -> Text {
    match self {
      :unclaimed => "unclaimed"
      :state(name) => name
      :disputed([]) => "disputed"
      :disputed(claimants) => "disputed ({claimants.join(", ")})"
    }
  }
}

// Labels count up from 0, so Int(label) can index a palette.
pub type Label = distinct u16

// No holder has two labels, so cells whose labels differ really are in different hands.
pub type Legend { pub readonly holders: List<Holder>, labels: Map<Holder, Label> }
  claim every holder, label in @labels { @holders.get(Int(label)) == holder }
  claim every at, holder in @holders { @labels.get(holder) is some(label) and Int(label) == at }
  claim every holder in @holders { is_normal(holder) }
  claim every later in 0..@holders.size {
    every earlier in 0..later { not is_same_holder(@holders[earlier], @holders[later]) }
  }
  claim @holders.size <= 65_536

pub fn Legend.new() -> Legend { Legend { holders: [], labels: Map() } }

pub fn Legend.has(self, label: Label) -> Bool { Int(label) < @holders.size }

// Returns the holder's label, which is added if it's new, or none if the labels have run out.
pub fn Legend.label(edit self, holder: Holder) -> Label? {
  claim if result is some(label) { is_same_holder(@holders[Int(label)], holder) }
  claim if result is none { @holders.size >= 65_536 and @holders == old @holders }
  claim if result is none { not (old self).knows(holder) }
  claim @holders.starts_with(old @holders)
  claim if result is some(label) { @has_given(old self, label, holder) }

  // Disputed land never gets the label of a state, even if only one claimant is named.
  claim if holder is :disputed(_) and result is some(label) { @holders[Int(label)] is :disputed(_) }

  key = normalized(holder)
  prove every known in @holders { not is_same_holder(known, holder) or known == key } by {
    one_way_to_list(known, key)
  }

  if @labels.get(key) is some(known) { return known }
  label = Label(try u16.of(@holders.size))
  @labels[key] = label
  @holders.push(key)
  label
}

fn normalized(holder: Holder) -> Holder {
  claim is_same_holder(result, holder) and is_normal(result)

  :disputed(claimants) = holder else return holder
  var names = claimants.sorted()
  names.dedup()
  :disputed(names)
}

pub spec fn is_same_holder(a: Holder, b: Holder) -> Bool {
  if a is :disputed(ours) and b is :disputed(theirs) {
    (every name in ours { theirs.has(name) }) and every name in theirs { ours.has(name) }
  } else {
    a == b
  }
}

pub spec fn Legend.knows(self, holder: Holder) -> Bool {
  any known in @holders { is_same_holder(known, holder) }
}

// Only a new holder is added, and it gets the next label.
pub spec fn Legend.has_given(self, earlier: Legend, label: Label, holder: Holder) -> Bool {
  if earlier.knows(holder) { return @holders == earlier.holders }
  Int(label) == earlier.holders.size and @holders.size == earlier.holders.size + 1
}

// They're the holders of some Legend.
pub spec fn is_listing(holders: [Holder]) -> Bool {
  holders.size <= 65_536
    and (every holder in holders { is_normal(holder) })
    and every later in 0..holders.size {
      every earlier in 0..later { not is_same_holder(holders[earlier], holders[later]) }
    }
}

// A dispute's claimants are sorted, with no repeats.
pub spec fn is_normal(holder: Holder) -> Bool {
  if holder is :disputed(names) { names.strictly_sorted((a, b) => a < b) }
}

pub proof fn one_way_to_list(a: Holder, b: Holder) {
  require is_normal(a), is_normal(b)
  claim if is_same_holder(a, b) { a == b }

  if a is :disputed(ours) and b is :disputed(theirs) and is_same_holder(a, b) {
    same_members_sorted(ours, theirs, (x, y) => x < y)
  }
}
