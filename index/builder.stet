// Takes maps one at a time, checks them, and adds them to the tree.

import ./atlas { Atlas }
import ./draft { Draft }
import ./era { MapNumber }
import ./geometry { Rect }
import ./legend { Holder, Label, Legend }
import ./timeline { Year, is_rising }

pub type BuildError =
  | bad_size
  | too_many_holders
  | out_of_order(Year)
  | wrong_cell_count(Int)
  | unknown_label(Int, Int)
  | no_maps
  | too_large

pub BuildError is Shown {
  fn text(self) -> Text {
    match self {
      :bad_size => "a map's sides must be positive, and its cells must fit in a list"
      :too_many_holders => "all 65,536 labels are in use"
      :out_of_order(latest) => "the next map must be later than {latest}"
      :wrong_cell_count(expected) => "a map must have {expected} cells"
      :unknown_label(x, y) => "the cell at ({x}, {y}) has a label that stands for no holder"
      :no_maps => "an atlas needs at least one map"
      :too_large => "the index would have 2^32 entries or more"
    }
  }
}

// It keeps no copy of a map, since the tree has the latest one.
pub type Builder { bounds: Rect, legend: Legend, years: List<Year>, draft: Draft }
  claim is_rising(@years)

// Starts an atlas whose maps all have this many columns and rows.
pub fn Builder.new(width: Int, height: Int) -> Builder fails BuildError {
  claim succeeds == (width > 0 and height > 0 and width * height <= 1 << 56)
  claim if succeeds {
    result.bounds == Rect { x: 0, y: 0, width, height } and result.years.is_empty()
  }

  if width < 1 or height < 1 or Size.of(i128(width) * height) is none { fail :bad_size }
  bounds = Rect { x: 0, y: 0, width, height }
  Builder { bounds, legend: Legend.new(), years: [], draft: Draft.new(bounds) }
}

// Returns the label that stands for a holder in this builder's maps. Labels count up from 0, and a
// holder always gets the same one, whatever order a dispute's claimants are in.
pub fn Builder.label(edit self, holder: Holder) -> Label fails BuildError {
  @legend.label(holder) else fail :too_many_holders
}

// Adds a map that's later than all those before it. Its cells go row by row, from the top left.
pub fn Builder.add(edit self, year: Year, cells: [Label]) fails BuildError {
  claim if fails { identical(self, old self) }
  claim if succeeds { @years == old @years + [year] }
  claim (fails :out_of_order(_)) == any earlier in old @years { year <= earlier }
  claim if succeeds { cells.size == @bounds.width * @bounds.height }

  if @years.last() is some(last) and year <= last { fail :out_of_order(last) }
  area = @bounds.width * @bounds.height
  if cells.size != area { fail :wrong_cell_count(area) }
  surveys = @draft.survey(cells)
  if surveys.any(survey => not @legend.has(survey.highest)) {
    at = cells.find_where(label => not @legend.has(label)) else panic("a cell has that label")
    fail :unknown_label(at % @bounds.width, at / @bounds.width)
  }

  @draft.add(MapNumber(@years.size), cells, surveys)
  @years.push(year)
}

// Returns an atlas of the maps so far. More can be added afterward, for another atlas.
pub fn Builder.build(self) -> Atlas fails BuildError {
  claim (fails :no_maps) == @years.is_empty()
  claim if succeeds {
    result.bounds == @bounds and result.years == @years and result.holders == @legend.holders
  }

  claim terminates

  if @years.is_empty() { fail :no_maps }
  packed = @draft.pack() else fail :too_large
  atlas.assemble(@bounds, @years, @legend.holders, packed)
}
