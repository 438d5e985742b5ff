// The plain version, written from the spec: it keeps every map whole. The tests compare the index's
// answers with its own, so it mustn't share any of the index's code.

import borders { Atlas, Builder, Holder, Label, Rect, Span, Transfer, Year }

pub data Model { width: Int, height: Int, maps: List<(Year, List<Label>)> }

// Label n stands for the holder at n.
pub const holders: List<Holder> = [
  :state("Avar"),
  :state("Bren"),
  :disputed(["Avar", "Bren"]),
  :disputed(["Avar"]),
  :unclaimed,
]

// The rest are states, so that a leaf can have more labels than it has zones or inks for.
pub const label_count = 100

pub fn Model.label_at(self, year: Year, x: Int, y: Int) -> Label {
  latest = @maps.last_where(map => map.0 <= year) else panic("there's no map yet")
  latest.1[y * @width + x]
}

pub fn Model.window(self, year: Year, place: Rect) -> List<Label> {
  var cells = List<Label>()
  for y in place.y..place.y + place.height {
    for x in place.x..place.x + place.width { cells.push(@label_at(year, x, y)) }
  }

  cells
}

pub fn Model.timeline(self, x: Int, y: Int) -> List<Span> {
  var starts = @maps.map(map => (map.0, map.1[y * @width + x]))
  starts.dedup_by(start => start.1)
  List.filled_by(starts.size, at => {
    Span { label: starts[at].1, start: starts[at].0, end: starts.get(at + 1).map(next => next.0) }
  })
}

pub fn Model.overview(self, year: Year, place: Rect, scale: Int) -> List<Label> {
  var pixels = List<Label>()
  for block in blocks_of(place, scale) {
    cells = @window(year, block)
    labels = Set.of(cells).keys()
    winner = commonest(labels, cells) else panic("a block has cells")
    pixels.push(commonest(labels.filter(label => is_claimant(winner, label)), cells) else winner)
  }

  pixels
}

// Returns the lowest of the labels that have the most cells.
fn commonest(labels: [Label], cells: [Label]) -> Label? {
  labels.sorted().max_by(label => cells.count(cell => cell == label))
}

// Avar claims both of the disputes in `holders`, and Bren the first.
pub fn is_claimant(state: Label, dispute: Label) -> Bool {
  (Int(state), Int(dispute)) is (0, 2) | (0, 3) | (1, 2)
}

// Cuts a window into blocks, row by row.
pub fn blocks_of(place: Rect, scale: Int) -> List<Rect> {
  var blocks = List<Rect>()
  for y in place.y..place.y + place.height by scale {
    for x in place.x..place.x + place.width by scale {
      blocks.push(
        place.overlap(Rect { x, y, width: scale, height: scale }) else panic("it has x, y")
      )
    }
  }

  blocks
}

// A cell's row and column, and its labels before and after.
pub type ChangedCell = (Int, Int, Label, Label)

pub fn Model.changed_cells(self, start: Year, end: Year, place: Rect) -> List<ChangedCell> {
  var cells = List<ChangedCell>()
  for y in place.y..place.y + place.height {
    for x in place.x..place.x + place.width {
      (before, after) = (@label_at(start, x, y), @label_at(end, x, y))
      if before != after { cells.push((y, x, before, after)) }
    }
  }

  cells
}

data Question { start: Year, end: Year, window: Rect }
type Transfers = Map<(Label, Label), Transfer>

// The same cells as transfers, with the very rectangles that an atlas gives, in the same order.
pub fn Model.changes(self, start: Year, end: Year, window: Rect) -> List<Transfer> {
  ask = Question { start, end, window }
  var side = 16, found: Transfers = Map()
  while side < max(@width, @height) { side *= 2 }
  @cut_square(ask, Rect { x: 0, y: 0, width: side, height: side }, edit found)
  found.values().sorted_by(transfer => (-transfer.area, transfer.before, transfer.after))
}

// A square stays whole if it has one holder in each year. Otherwise its quadrants come in order.
fn Model.cut_square(self, ask: Question, square: Rect, edit found: Transfers) {
  visible = ask.window.overlap(square) else return
  if square.width == 8 { return @cut_tile(ask, visible, edit found) }

  bounds = Rect { x: 0, y: 0, width: @width, height: @height }
  on_map = bounds.overlap(square) else panic("the window is on the map")
  (before, after) = (@window(ask.start, on_map), @window(ask.end, on_map))
  if before.min() == before.max() and after.min() == after.max() {
    return add_land((before[0], after[0]), visible, edit found)
  }

  half = square.width / 2
  for (x, y) in [(0, 0), (half, 0), (0, half), (half, half)] {
    quadrant = Rect { x: square.x + x, y: square.y + y, width: half, height: half }
    @cut_square(ask, quadrant, edit found)
  }
}

// Each rectangle starts at the first cell that's left, and goes as far right, then down, as it can.
fn Model.cut_tile(self, ask: Question, tile: Rect, edit found: Transfers) {
  (before, after) = (@window(ask.start, tile), @window(ask.end, tile))
  var left = List<(Label, Label)?>.filled_by(before.size, at => (before[at], after[at]))
  for at in 0..left.size {
    pair = left[at] else continue
    (x, y) = (at % tile.width, at / tile.width)
    var width = 1, height = 0
    while x + width < tile.width and left[at + width] == pair { width += 1 }
    while y + height < tile.height {
      edit row = left[at + height * tile.width..][..width]
      if row.any(cell => cell != pair) { break }
      row.fill(none)
      height += 1
    }

    add_land(pair, Rect { x: tile.x + x, y: tile.y + y, width, height }, edit found)
  }
}

fn add_land(pair: (Label, Label), place: Rect, edit found: Transfers) {
  (before, after) = pair
  if before == after { return }
  edit transfer = found.get_or_insert(pair, Transfer { before, after })
  transfer.area += place.width * place.height
  transfer.land.push(place)
}

pub fn Model.atlas(self) -> Atlas { @builder().build() }

pub fn Model.builder(self) -> Builder {
  var builder = Builder.new(@width, @height)
  for holder in holders { _ = builder.label(holder) }
  for n in holders.size..label_count { _ = builder.label(:state("{n}")) }
  for map in @maps { builder.add(map.0, map.1) }
  builder
}

// The sides of the tree's squares, from a leaf's up to the root's.
pub fn Model.square_sides(self) -> List<Int> {
  var found: List<Int> = [32, 64]
  while found[found.size - 1] < max(@width, @height) { found.push(32 << found.size) }
  found
}

// Every year from the first map's until just after the last one's.
pub fn Model.all_years(self) -> List<Year> {
  first = Int(@maps[0].0)
  List.filled_by(@maps[@maps.size - 1].0 - first + 2, at => Year(first + at))
}
