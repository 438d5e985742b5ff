// Compares a new map with the latest one, a row of leaves at a time, without changing anything.

import ./block { Block }
import ./geometry { Rect, Square }
import ./leaf { Leaf }
import ./legend { Label }

// A leaf that differs, and the label that all of it has on the new map, if there is one.
pub data Change { column: Size, sole_label: Label? }

// `highest` is the highest of the new labels in the row.
pub data Survey { changes: List<Change> = [], highest: Label = 0 }

pub simd fn of_row(leaves: [Leaf], row: Size, grid: [Label], bounds: Rect) -> Survey {
  var survey = Survey {}, cells = Block.filled(0)
  for column, leaf in leaves {
    cells.load(Square { level: 0, column, row }.rect(), grid, bounds)
    if leaf.shows(cells) { continue }
    survey.changes.push(Change { column, sole_label: cells.sole_label() })
    for label in cells.labels { survey.highest = max(survey.highest, label) }
  }

  survey
}
