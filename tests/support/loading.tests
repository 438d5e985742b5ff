// What the tests that load an atlas share.

import borders { Atlas, Builder, LoadError }

// No map in these tests has more cells.
pub const roomy = 1 << 24

// Returns why the bytes are refused. Loading and carrying on have to agree.
pub fn refusal(file: [u8], max_cells: Int = roomy) -> LoadError? {
  var by_loading: LoadError? = none, by_resuming: LoadError? = none
  _ = Atlas.load(file, max_cells) catch problem { by_loading = problem }
  _ = Builder.resume(file, max_cells) catch problem { by_resuming = problem }
  expect by_loading == by_resuming
  by_loading
}
