// The harm that must never happen, told through the calls that a user makes.

part of builder

// Marks a cell as disputed on one map, and gives all the land to a claimant on a later one. Returns
// whether a visitor who asks about a year between them is told of a dispute, by each of the
// queries.
pub fn dispute_is_kept(
  edit builder: Builder,
  claimants: [Text],
  edit cells: [Label],
  x: Size,
  y: Size,
  first: Year,
  asked: Year,
  next: Year,
) -> Bool {
  require x < builder.bounds.width,
    y < builder.bounds.height,
    first <= asked < next,
    claimants.size > 0
  claim if succeeds { result }

  dispute = builder.label(:disputed(claimants))
  cells[y * builder.bounds.width + x] = dispute
  builder.add(first, cells)
  cells.fill(builder.label(:state(claimants[0])))
  builder.add(next, cells)
  index = builder.build()

  shown = index.window(asked, Rect { x, y, width: 1, height: 1 })
  spans = index.timeline(x, y)
  index.holder(index.label_at(asked, x, y)) is :disputed(_)
    and index.holder(shown[0]) is :disputed(_)
    and spans.all(
      span => asked < span.start
        or asked >= (span.end else next)
        or index.holder(span.label) is :disputed(_)
    )
}

// Returns whether a visitor to a kiosk that loaded an atlas is told of the same holder as one who
// asks the atlas that was saved.
pub fn kiosk_agrees(index: Atlas, year: Year, x: Int, y: Int) -> Bool {
  claim if succeeds { result }

  kiosk = Atlas.load(index.save(), Int.max_value())
  kiosk.holder(kiosk.label_at(year, x, y)) == index.holder(index.label_at(year, x, y))
}

// Returns whether a kiosk refuses an atlas that was cut short, added to or changed in one byte on
// its way there, and doesn't blame the map's size.
pub fn damage_is_refused(index: Atlas, mishap: Mishap, max_cells: Int) -> Bool {
  claim result

  sent = index.save()
  var arrived = copy sent
  match mishap {
    :cut(size) => arrived.truncate(size)
    :added(more) => arrived.extend(more)
    :changed(at, byte) => if at < arrived.size { arrived[at] = byte }
  }

  if arrived == sent { return true }
  proof envelope.spoiling_shows(arrived, sent)
  _ = Atlas.load(arrived, max_cells) catch problem { return problem is not :too_large(_, _) }
  false
}

pub type Mishap = cut(Size) | added(List<u8>) | changed(Size, u8)

// A leaf that the surveys pass over has only labels that the map before had.
proof fn labels_are_known(builder: Builder, cells: [Label], surveys: [Survey]) {
  spec tree = builder.draft
  spec limit = builder.legend.holders.size

  require tree.is_surveyed(cells, surveys), cells.size <= Size.max_items()

  claim if every survey in surveys { Int(survey.highest) < limit } {
    every label in cells { Int(label) < limit }
  } by {
    prove every square: Square {
      if tree.has_leaf(square) {
        every cell in 0..cell_count {
          Int(tree.label(square, builder.years.size - 1, cell)) < limit
        }
      }
    } by {
      draft.first_is_backdrop(tree, square.parent())
      prove tree.is_leaf_ready(square, builder.years.size) and Int(surveys[0].highest) < limit
    }

    prove every at in 0..cells.size { Int(cells[at]) < limit } by {
      draft.label_is_known(tree, builder.years.size, cells, surveys, limit, at)
    }
  }
}
