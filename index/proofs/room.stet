// How much room a leaf may take, and why it never takes more. The allowance has README.md's limits,
// in words of two bytes, and shares no number with the code.

part of leaf

// A leaf starts with 4 KB.
spec data Allowance { words: Int = 2048 }

// Each cell that changes adds 40 bytes.
spec fn Leaf.change_words(self, cells: [Label]) -> Int {
  20 * sheet.unlike_count(@open.cells(), cells, cell_count)
}

// So does each map that the leaf records, and the 4 KB comes again if an era's dates have run out.
spec fn Leaf.allowance_after(self, map: Int, cells: [Label]) -> Allowance {
  renewal = if map - @first_map > 65_534 { 2048 } else { 0 }
  Allowance { words: @allowance.words + @change_words(cells) + 20 + renewal }
}

// A larger square changes the cells to its label, but the leaf records nothing.
spec fn Leaf.allowance_under(self, label: Label) -> Allowance {
  Allowance { words: @allowance.words + @change_words([label; cell_count]) }
}

// The labels on the latest map.
spec fn Open.cells(self) -> [Label] {
  match self {
    :blank(label) => [label; cell_count]
    :zoning(open) => open.cells()
    :mosaic(open) => if open.cover is some(label) {
      [label; cell_count]
    } else {
      open.latest.labels
    }
  }
}

// The room that all of the leaf's eras take once they're packed.
spec fn Leaf.room(self) -> Int {
  if @open.contents() is some(contents) { @ended_room() + contents.room() } else { @ended_room() }
}

spec fn Leaf.ended_room(self) -> Int { era.header_words * @ended.size + @words.size }

// A leaf with zones always has enough in hand to start a mosaic. A mosaic puts by 15 of the 20
// words that each move earns, which is enough for both kinds of era by the time that it's full.
spec fn Leaf.can_afford(self, words: Int) -> Bool {
  held = match @open {
    :blank(_) => zoning_room + mosaic_room
    :zoning(open) => open.most_room() + mosaic_room
    :mosaic(open) => open.contents().room()
      + 15 * open.contents().moves.size
      + 20 * sheet.unlike_count(open.latest.labels, @open.cells(), cell_count)
  }

  @ended_room() + held + words <= @allowance.words
    and if @open is :zoning(open) { open.spare() >= 0 }
}

spec fn Leaf.can_afford_era(self) -> Bool {
  is_unpaid = @open is :zoning(open) and open.spare() < zoning.grid_words
  @room() + mosaic_room + (if is_unpaid { 0 } else { zoning_room }) <= @allowance.words
}

// The most that each kind of era takes for its first map.
const zoning_room = zoning.grid_words + 1 + max_zones
const mosaic_room = era.header_words + 1 + cell_count
