// Takes maps one at a time, checks them, and adds them to the tree.

part promises, resuming, proofs/builder

import ./atlas { Atlas }
import ./draft { Draft }
import ./era { MapNumber }
import ./geometry { Rect, Square }
import ./legend { Holder, Label, Legend }
import ./sheet { cell_count }
import ./survey { Survey }
import ./timeline { Year, is_rising }

pub type BuildError =
  | bad_size
  | too_many_holders
  | out_of_order(Year)
  | wrong_cell_count(Int)
  | unknown_label(Int, Int)
  | no_maps
  | too_large

pub BuildError is Shown {
  fn text(self) -> Text {
    match self {
      :bad_size => "a map's sides must be positive, and its cells must fit in a list"
      :too_many_holders => "all 65,536 labels are in use"
      :out_of_order(latest) => "the next map must be later than {latest}"
      :wrong_cell_count(expected) => "a map must have {expected} cells"
      :unknown_label(x, y) => "the cell at ({x}, {y}) has a label that stands for no holder"
      :no_maps => "an atlas needs at least one map"
      :too_large => "the index would have 2^32 entries or more"
    }
  }
}

// At run time it keeps no copy of a map, since the tree has the latest one.
pub type Builder {
  bounds: Rect,
  legend: Legend,
  years: List<Year>,
  draft: Draft,

  // The maps that were supplied, for the claims to compare with.
  maps: ProofOnly<List<List<Label>>> = proof_only([]),
}
  claim is_rising(@years) and @maps.size == @years.size and @years.size <= 1 << 32
  claim @years.is_empty() or @bounds.width * @bounds.height <= Size.max_items()
  claim @draft.bounds == @bounds and @draft.is_ready(@years.size) and @draft.has_logs(@years.size)
  claim every map, grid in @maps {
    grid.size == @bounds.width * @bounds.height and @draft.shows(map, grid)
  }
  claim every grid in @maps {
    every label in grid { @legend.has(label) }
  }

// Starts an atlas whose maps all have this many columns and rows.
pub fn Builder.new(width: Int, height: Int) -> Builder fails BuildError {
  claim succeeds == (width > 0 and height > 0 and width * height <= 1 << 56)
  claim if succeeds {
    result.bounds == Rect { x: 0, y: 0, width, height }
      and result.years.is_empty()
      and result.legend.holders.is_empty()
  }

  if width < 1 or height < 1 or Size.of(i128(width) * height) is none { fail :bad_size }
  bounds = Rect { x: 0, y: 0, width, height }
  Builder { bounds, legend: Legend.new(), years: [], draft: Draft.new(bounds) }
}

// Returns the label that stands for a holder in this builder's maps. Labels count up from 0, and a
// holder always gets the same one, whatever order a dispute's claimants are in.
pub fn Builder.label(edit self, holder: Holder) -> Label fails BuildError {
  claim if succeeds { legend.is_same_holder(@legend.holders[Int(result)], holder) }
  claim if succeeds { @legend.has_given(old @legend, result, holder) }
  claim if fails { @legend.holders.size >= 65_536 and not @legend.knows(holder) }
  claim @legend.holders.starts_with(old @legend.holders)
  claim @bounds == old @bounds and @years == old @years and @maps == old @maps

  @legend.label(holder) else fail :too_many_holders
}

// Adds a map that's later than all those before it. Its cells go row by row, from the top left.
pub fn Builder.add(edit self, year: Year, cells: [Label]) fails BuildError {
  claim if fails { identical(self, old self) }
  claim if succeeds {
    @years == old @years + [year] and @maps == old @maps + [cells]
  }

  claim if fails problem { @is_excuse(problem, year, cells) }
  claim identical(@legend, old @legend) and @bounds == old @bounds
  claim succeeds
    == ((every earlier in old @years { earlier < year })
      and cells.size == @bounds.width * @bounds.height
      and every label in cells { Int(label) < @legend.holders.size })

  if @years.last() is some(last) and year <= last { fail :out_of_order(last) }
  area = @bounds.width * @bounds.height
  if cells.size != area { fail :wrong_cell_count(area) }
  surveys = @draft.survey(cells)
  if surveys.any(survey => not @legend.has(survey.highest))
      and cells.find_where(label => not @legend.has(label)) is some(at) {
    fail :unknown_label(at % @bounds.width, at / @bounds.width)
  }

  proof labels_are_known(self, cells, surveys)
  @draft.add(MapNumber(@years.size), cells, surveys)
  @years.push(year)
  @maps = proof_only(@maps + [cells])
}

// Returns an atlas of the maps so far. More can be added afterward, for another atlas.
pub fn Builder.build(self) -> Atlas fails BuildError {
  claim (fails :no_maps) == @years.is_empty()
  claim if succeeds {
    result.bounds == @bounds
      and result.years == @years
      and result.maps == @maps
      and result.holders == @legend.holders
  }

  claim terminates

  if @years.is_empty() { fail :no_maps }
  packed = @draft.pack() else fail :too_large
  atlas.assemble(@bounds, @years, @legend.holders, packed, @maps)
}

// What the error says is true.
spec fn Builder.is_excuse(self, problem: BuildError, year: Year, cells: [Label]) -> Bool {
  match problem {
    :out_of_order(latest) => @years.last() == latest and year <= latest
    :wrong_cell_count(area) => area == @bounds.width * @bounds.height and cells.size != area
    :unknown_label(x, y) => @bounds.covers(x, y)
      and cells.get(y * @bounds.width + x) is some(label)
      and Int(label) >= @legend.holders.size
    else => false
  }
}
