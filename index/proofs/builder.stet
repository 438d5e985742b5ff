// Why a map's surveys are enough to show that each of its labels stands for a holder.

part of builder

// A leaf that the surveys pass over has only labels that the map before had.
proof fn labels_are_known(builder: Builder, cells: [Label], surveys: [Survey]) {
  spec tree = builder.draft
  spec limit = builder.legend.holders.size

  require tree.is_surveyed(cells, surveys), cells.size <= Size.max_items()

  claim if every survey in surveys { Int(survey.highest) < limit } {
    every label in cells { Int(label) < limit }
  } by {
    prove every square: Square {
      if tree.has_leaf(square) {
        every cell in 0..cell_count {
          Int(tree.label(square, builder.years.size - 1, cell)) < limit
        }
      }
    } by {
      draft.first_is_backdrop(tree, square.parent())
      prove tree.is_leaf_ready(square, builder.years.size) and Int(surveys[0].highest) < limit
    }

    prove every at in 0..cells.size { Int(cells[at]) < limit } by {
      draft.label_is_known(tree, builder.years.size, cells, surveys, limit, at)
    }
  }
}
