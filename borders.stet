// An index of a map's borders through the years.

pub module

import ./index/atlas
import ./index/builder
import ./index/changes
import ./index/envelope
import ./index/geometry
import ./index/legend
import ./index/timeline

// Takes labeled grids, oldest first, and builds an Atlas of them.
pub type Builder = builder.Builder
pub type BuildError = builder.BuildError

// All the maps in one quadtree. Asking it a question never changes it.
pub type Atlas = atlas.Atlas
pub type QueryError = atlas.QueryError

// Why `Atlas.load` or `Builder.resume` refused some bytes.
pub type LoadError = envelope.LoadError

// Who has a piece of land: nobody, one state, or claimants who dispute it.
pub type Holder = legend.Holder

// The 16-bit number that stands for a Holder in a grid.
pub type Label = legend.Label

// A rectangle of cells, whose x and y count from the map's top left corner.
pub type Rect = geometry.Rect

// Only the order of years matters. They may be negative, or finer dates such as 1648_10_24.
pub type Year = timeline.Year

// An entry of a timeline: a `label`, from the year `start` until just before `end`, if it ended.
pub type Span = timeline.Span

// The `land` that passed from the label `before` to `after`, as rectangles that don't overlap, and
// its `area` in cells.
pub type Transfer = changes.Transfer
