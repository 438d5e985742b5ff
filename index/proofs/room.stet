// How much room a leaf may take. The numbers are README.md's limits, in words of two bytes, and the
// code doesn't share them.

part of leaf

// A leaf starts with 4 KB.
spec data Allowance { words: Int = 2048 }

// Each cell that changes adds 40 bytes.
spec fn Leaf.change_words(self, cells: [Label]) -> Int {
  20 * block.unlike_count(@open.cells(), cells, cell_count)
}

// So does each map that the leaf records, and the 4 KB comes again if an era's dates have run out.
spec fn Leaf.allowance_after(self, map: Int, cells: [Label]) -> Allowance {
  renewal = if map - @first_map > 65_534 { 2048 } else { 0 }
  Allowance { words: @allowance.words + @change_words(cells) + 20 + renewal }
}

// A larger square changes the cells to its label, but the leaf records nothing.
spec fn Leaf.allowance_under(self, label: Label) -> Allowance {
  Allowance { words: @allowance.words + @change_words([label; cell_count]) }
}

// The labels on the latest map.
spec fn Open.cells(self) -> [Label] {
  match self {
    :blank(label) => [label; cell_count]
    :zoning(open) => open.cells()
    :mosaic(open) => if open.cover is some(label) {
      [label; cell_count]
    } else {
      open.latest.labels
    }
  }
}

// The room that all of the leaf's eras take once they're packed.
spec fn Leaf.room(self) -> Int {
  if @open.contents() is some(contents) { @ended_room() + contents.room() } else { @ended_room() }
}

spec fn Leaf.ended_room(self) -> Int { era.header_words * @ended.size + @words.size }
