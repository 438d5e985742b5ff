// The finished index, and the questions that an exhibit asks of it.

part overview, saving, proofs/atlas, proofs/overview, proofs/saving

import ./changes { Transfer }
import ./draft
import ./drawing
import ./era { MapNumber }
import ./geometry { Rect, Square }
import ./legend { Holder, Label }
import ./region { Probe, Query }
import ./sheet { grid_label }
import ./spot
import ./timeline { Span, Year, is_rising, is_timeline, spans_of }
import ./tree { Tree }

pub type QueryError = before_first_map(Year) | outside_map | wrong_cell_count(Int) | scale_below_one

pub QueryError is Shown {
  fn text(self) -> Text {
    match self {
      :before_first_map(first) => "there is no map before {first}"
      :outside_map => "that place isn't within the map"
      :wrong_cell_count(expected) => "the window's buffer must have {expected} cells"
      :scale_below_one => "the scale must be at least 1"
    }
  }
}

pub type Atlas {
  // The whole map, as a window.
  pub readonly bounds: Rect,

  // The years of the supplied maps, in order.
  pub readonly years: List<Year>,

  // Each label's holder, at Int(label).
  pub readonly holders: List<Holder>,

  root: Square,
  tree: Tree,

  // The maps that were supplied, for the claims to compare with.
  pub readonly maps: ProofOnly<List<List<Label>>>,
} where years.size > 0
  claim is_rising(@years)
    and @root == @tree.source.root
    and is_index(@tree, @bounds, @years.size, @maps)
  claim are_labeled(@maps, @holders)

pub fn assemble(
  bounds: Rect,
  years: [Year],
  holders: [Holder],
  take packed: Tree,
  maps: ProofOnly<List<List<Label>>>,
) -> Atlas {
  proved require is_rising(years),
    is_index(packed, bounds, years.size, maps),
    are_labeled(maps, holders)
  claim result.bounds == bounds
    and result.years == years
    and result.holders == holders
    and result.maps == maps

  Atlas {
    bounds,
    years,
    holders,
    root: Square.root(bounds.width, bounds.height),
    tree: packed,
    maps,
  }
}

// Returns who a label stands for. The label has to be one of this atlas's.
pub fn Atlas.holder(self, label: Label) -> read Holder {
  require Int(label) < @holders.size

  @holders[Int(label)]
}

// Returns a cell's label on the latest map that's no later than `year`.
pub fn Atlas.label_at(self, year: Year, x: Int, y: Int) -> Label fails QueryError {
  claim never panics
  claim succeeds == (year >= @years[0] and @bounds.covers(x, y))
  claim if succeeds { result == @supplied(year, x, y) }
  claim if fails problem {
    @is_excuse(problem, year, Rect { x, y, width: 1, height: 1 })
  }

  claim terminates

  map = @map_in(year)
  @check_place(Rect { x, y, width: 1, height: 1 })
  proof tree_has_cell(self, map, x, y)
  spot.label_at(@tree, @root, map, x, y)
}

// Returns a window's cells, row by row, from the latest map that's no later than `year`. The window
// has to be within the map, and `bounds.overlap(place)` gives the part of one that is.
pub fn Atlas.window(self, year: Year, place: Rect) -> List<Label> fails QueryError {
  claim never panics except ["deep recursion"]
  claim succeeds == (year >= @years[0] and @has_window(place))
  claim if fails problem { @is_excuse(problem, year, place) }
  claim if succeeds { @is_window(result, year, place) }

  // `draw` checks these too, but only a place that's on the map gives a safe size for the cells.
  // The year goes first, so that both calls give the same reason.
  @check_year(year)
  @check_place(place)

  // Without this step, the proof that the size fits takes a long search.
  prove place.width * place.height <= @bounds.width * @bounds.height
  var cells = List.filled(place.width * place.height, Label(0))
  @draw(year, place, edit cells)
  cells
}

// Like `window`, but writes into the caller's buffer, so that each frame can reuse it.
pub fn Atlas.draw(self, year: Year, place: Rect, edit cells: [Label]) fails QueryError {
  claim never panics except ["deep recursion"]
  claim succeeds
    == (year >= @years[0] and @has_window(place) and cells.size == place.width * place.height)
  claim if fails { cells == old cells }
  claim if fails problem {
    if problem is :wrong_cell_count(area) {
      area == place.width * place.height and cells.size != area
    } else {
      @is_excuse(problem, year, place)
    }
  }

  claim if succeeds { @is_window(cells, year, place) }

  map = @map_in(year)
  @check_place(place)
  area = place.width * place.height
  if cells.size != area { fail :wrong_cell_count(area) }
  drawing.draw(@tree, @root, map, place, edit cells)
  prove @is_window(cells, year, place) by { window_is_supplied(self, cells, year, place) }
}

// Returns everyone who has held a cell, in order, from the first map on.
pub fn Atlas.timeline(self, x: Int, y: Int) -> List<Span> fails QueryError {
  claim never panics
  claim terminates
  claim succeeds == @bounds.covers(x, y)
  claim if fails problem { problem is :outside_map }
  claim if succeeds { is_timeline(result) and result.first()?.start == @years[0] }
  claim if succeeds {
    every year: Year {
      every span in result {
        if span.covers(year) { span.label == @supplied(year, x, y) }
      }
    }
  }

  @check_place(Rect { x, y, width: 1, height: 1 })
  prove every map in 0..@years.size {
    @maps[map].get(y * @bounds.width + x) == @tree.source.label_at(map, x, y)
  } by {
    tree_has_cell(self, map, x, y)
  }

  prove every year: Year {
    if year >= @years[0] { spot.is_latest(@years, @map_of(year), year) }
  }

  spans_of(spot.marks_at(@tree, @root, @years, x, y))
}

// Returns the land in a window whose holder in `end` isn't the one that it had in `start`. There's
// one Transfer for each pair of holders, with the largest first. Either year may be the earlier.
pub fn Atlas.changes(self, start: Year, end: Year, place: Rect) -> List<Transfer> fails QueryError {
  claim succeeds == (min(start, end) >= @years[0] and @has_window(place))
  claim if fails problem { @is_excuse(problem, min(start, end), place) }
  claim if succeeds {
    every probe: Probe {
      changes.count_of(result, probe) == Int(@has_passed(probe, start, end, place))
    }
  }

  (before, after) = (@map_in(start), @map_in(end))
  @check_place(place)
  prove every probe: Probe {
    Query { source: @tree.source, start: before, end: after, window: place }.has(probe)
      == @has_passed(probe, start, end, place)
  } by {
    if place.covers(probe.x, probe.y) {
      tree_has_cell(self, before, probe.x, probe.y)
      tree_has_cell(self, after, probe.x, probe.y)
    }
  }

  changes.between(@tree, @root, before, after, place, proof_only(@years.size))
}

// Counts the dated records in the tree: the larger squares' entries, and the leaves' versions.
pub fn Atlas.entry_count(self) -> Int { @tree.entries.size + @tree.version_count }

// Returns the latest map that's no later than `year`.
fn Atlas.map_in(self, year: Year) -> MapNumber fails QueryError {
  claim succeeds == (year >= @years[0])
  claim if succeeds { result == @map_of(year) }

  @check_year(year)
  MapNumber(@years.partition_point(supplied => supplied <= year) - 1)
}

fn Atlas.check_year(self, year: Year) fails QueryError {
  if year < @years[0] { fail :before_first_map(@years[0]) }
}

fn Atlas.check_place(self, place: Rect) fails QueryError {
  if not @bounds.contains(place) { fail :outside_map }
}

// A cell of the latest supplied map that's no later than the year.
pub spec fn Atlas.supplied(self, year: Int, x: Int, y: Int) -> Label {
  grid = @maps.get(@map_of(year)) else return 0
  grid.get(y * @bounds.width + x) else 0
}

// The cells are those of the latest supplied map, row by row.
pub spec fn Atlas.is_window(self, cells: [Label], year: Int, place: Rect) -> Bool {
  cells.size == place.width * place.height and every column in 0..place.width {
    every row in 0..place.height {
      cells.get(row * place.width + column) == @supplied(year, place.x + column, place.y + row)
    }
  }
}

// The probe's cell is in the window, and went from the first of its holders to the other.
spec fn Atlas.has_passed(self, probe: Probe, start: Int, end: Int, place: Rect) -> Bool {
  place.covers(probe.x, probe.y)
    and probe.before == @supplied(start, probe.x, probe.y)
    and probe.after == @supplied(end, probe.x, probe.y)
    and probe.before != probe.after
}

pub spec fn Atlas.map_of(self, year: Int) -> Int {
  @years.find_last_where(supplied => supplied <= year) else -1
}

pub spec fn is_index(packed: Tree, bounds: Rect, count: Int, maps: [List<Label>]) -> Bool {
  packed.is_valid()
    and era.preamble.is_prefix_of(packed.words)
    and packed.source.bounds == bounds
    and packed.source.is_ready(count)
    and packed.source.has_logs(count)
    and maps.size == count
    and count <= 1 << 32
    and bounds.width * bounds.height <= Size.max_items()
    and every map, grid in maps {
      grid.size == bounds.width * bounds.height and packed.source.shows(map, grid)
    }
}

// No holder has two labels, and each cell's label stands for a holder.
pub spec fn are_labeled(maps: [List<Label>], holders: [Holder]) -> Bool {
  legend.is_listing(holders) and every grid in maps {
    every label in grid { Int(label) < holders.size }
  }
}

pub spec fn Atlas.has_window(self, place: Rect) -> Bool {
  @bounds.x <= place.x <= place.x + place.width <= @bounds.x + @bounds.width
    and @bounds.y <= place.y <= place.y + place.height <= @bounds.y + @bounds.height
}

// What the error says is true.
pub spec fn Atlas.is_excuse(self, problem: QueryError, year: Year, place: Rect) -> Bool {
  match problem {
    :before_first_map(first) => year < first and first == @years[0]
    :outside_map => not @has_window(place)
    :wrong_cell_count(_) | :scale_below_one => false
  }
}
