// The package's promises about the harm that must never happen. Each function makes the calls that
// a user would, and its claim is proved for every input. Only tests ever run them.

part of builder

// Marks a cell as disputed on one map, and gives all the land to a claimant on a later one. Returns
// whether a visitor who asks about a year between them is told of a dispute, by each of the
// queries.
pub fn dispute_is_kept(
  edit builder: Builder,
  claimants: [Text],
  edit cells: [Label],
  x: Size,
  y: Size,
  first: Year,
  asked: Year,
  next: Year,
) -> Bool {
  require x < builder.bounds.width,
    y < builder.bounds.height,
    first <= asked < next,
    claimants.size > 0
  claim if succeeds { result }

  dispute = builder.label(:disputed(claimants))
  cells[y * builder.bounds.width + x] = dispute
  builder.add(first, cells)
  cells.fill(builder.label(:state(claimants[0])))
  builder.add(next, cells)
  index = builder.build()

  shown = index.window(asked, Rect { x, y, width: 1, height: 1 })
  spans = index.timeline(x, y)
  index.holder(index.label_at(asked, x, y)) is :disputed(_)
    and index.holder(shown[0]) is :disputed(_)
    and spans.all(
      span => asked < span.start
        or asked >= (span.end else next)
        or index.holder(span.label) is :disputed(_)
    )
}

// Returns whether a visitor to a kiosk that loaded an atlas is told of the same holder as one who
// asks the atlas that was saved.
pub fn kiosk_agrees(index: Atlas, year: Year, x: Int, y: Int) -> Bool {
  claim if succeeds { result }

  kiosk = Atlas.load(index.save(), Int.max_value())
  kiosk.holder(kiosk.label_at(year, x, y)) == index.holder(index.label_at(year, x, y))
}

// Returns whether a kiosk refuses an atlas that was cut short, added to or changed in one byte on
// its way there, and doesn't blame the map's size.
pub fn damage_is_refused(index: Atlas, mishap: Mishap, max_cells: Int) -> Bool {
  claim result

  sent = index.save()
  var arrived = copy sent
  match mishap {
    :cut(size) => arrived.truncate(size)
    :added(more) => arrived.extend(more)
    :changed(at, byte) => if at < arrived.size { arrived[at] = byte }
  }

  if arrived == sent { return true }
  proof envelope.spoiling_shows(arrived, sent)
  _ = Atlas.load(arrived, max_cells) catch problem { return problem is not :too_large(_, _) }
  false
}

pub type Mishap = cut(Size) | added(List<u8>) | changed(Size, u8)
