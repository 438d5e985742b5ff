// Why a divided square whose log doesn't have a map is the same as on the map before.

part of draft

pub spec fn Draft.log(self, square: Square) -> [MapNumber] { @slot_of(square).log }

pub spec fn Draft.has_logs(self, count: Int) -> Bool {
  every square: Square {
    if @covers(square) { @has_log(square, count) }
  }
}

pub spec fn Draft.has_log(self, square: Square, count: Int) -> Bool {
  log = @log(square)
  (every later in 0..log.size {
    log[later] < count and every earlier in 0..later { log[earlier] <= log[later] }
  })
    and (square.level < logged_level or every map in 0..count {
      log.has(map) or not @entry_on(square, map).is_divided or @is_quiet(square, map)
    })
}

// The square was divided on the map before too, and no cell in it has changed.
pub spec fn Draft.is_quiet(self, square: Square, map: Int) -> Bool {
  @entry_on(square, map - 1).is_divided and @is_same_on(square, map - 1, map)
}

pub spec fn Draft.is_same_on(self, square: Square, map: Int, other: Int) -> Bool {
  every inner: Square {
    if @has_leaf(inner) and is_within(inner, square) {
      every cell in 0..cell_count { @label(inner, map, cell) == @label(inner, other, cell) }
    }
  }
}

pub proof fn quiet_between(source: Draft, count: Int, square: Square, first: Int, last: Int) {
  require source.has_log(square, count), square.level >= logged_level, 0 <= first <= last < count
  require source.entry_on(square, last).is_divided,
    every map in source.log(square) { not (first < map <= last) }
  decreases last
  claim source.is_same_on(square, first, last)

  if first < last { quiet_between(source, count, square, first, last - 1) }
}

spec fn is_listed(surveys: [Survey], square: Square) -> Bool {
  surveys.get(square.row) is some(found) and found.lists(square.column)
}

spec fn Draft.is_unlisted(self, surveys: [Survey], square: Square) -> Bool {
  every inner: Square {
    if @has_leaf(inner) and is_within(inner, square) { not is_listed(surveys, inner) }
  }
}

spec fn Draft.keeps_off_path(self, earlier: Draft, changed: Square) -> Bool {
  every square: Square {
    if @covers(square) and not is_within(changed, square) { @sole(square) == earlier.sole(square) }
  }
}

spec fn Draft.keeps_quiet_squares(self, earlier: Draft, surveys: [Survey]) -> Bool {
  every square: Square {
    if @covers(square) and earlier.is_unlisted(surveys, square) {
      @sole(square) == earlier.sole(square)
    }
  }
}

spec fn Draft.is_logged(self, square: Square, map: Int) -> Bool {
  @log(square).last() is some(last) and last == map
}

spec fn Draft.can_log(self, map: Int) -> Bool {
  every square: Square {
    if @covers(square) { @can_log_at(square, map, false) }
  }
}

// A square that has logged the map is divided, and its parent has logged it too, or is about to.
spec fn Draft.can_log_at(self, square: Square, map: Int, is_next: Bool) -> Bool {
  @suits_parent(square)
    and if @is_logged(square, map) {
      @sole(square) is none
        and (square.level >= @root.level or is_next or @is_logged(square.parent(), map))
    }
}

spec fn Draft.has_only_logged(self, earlier: Draft, map: MapNumber) -> Bool {
  @bounds == earlier.bounds
    and @root == earlier.root
    and identical(@leaves, earlier.leaves)
    and every square: Square {
      if @covers(square) {
        (now, was) = (@slot_of(square), earlier.slot_of(square))
        now.entries == was.entries
          and now.is_marked == was.is_marked
          and now.sole_label == was.sole_label
          and (now.log == was.log
            or (now.log == was.log + [map] and not earlier.is_logged(square, map)))
      }
    }
}

// The divided squares above a leaf have logged the map, up to just below the level `end`.
spec fn Draft.has_logged_path(self, changed: Square, map: Int, end: Int) -> Bool {
  every level in logged_level..min(end, @root.level + 1) {
    @sole(ancestor(changed, level)) is not none or @is_logged(ancestor(changed, level), map)
  }
}

// So have those above each change before the number `end` in a row.
spec fn Draft.has_logged(self, surveys: [Survey], map: Int, row: Int, end: Int) -> Bool {
  every square: Square {
    if @covers(square)
        and square.level >= logged_level
        and @sole(square) is none
        and not @is_logged(square, map) {
      every done, found in surveys {
        every at, change in found.changes {
          if done < row or (done == row and at < end) {
            not is_within(Square { level: 0, column: change.column, row: done }, square)
          }
        }
      }
    }
  }
}

proof fn logs_lead_up(source: Draft, changed: Square, map: MapNumber, first: Level, last: Level) {
  require source.has_leaf(changed),
    0 < first <= last <= source.root.level,
    source.is_logged(ancestor(changed, first), map)
  require every other: Square {
    if source.covers(other) {
      source.can_log_at(other, map, other == ancestor(changed, first - 1))
    }
  }

  decreases last
  claim every level in first..=last { source.is_logged(ancestor(changed, level), map) }

  if first < last {
    logs_lead_up(source, changed, map, first, last - 1)
    ancestor_is_covered(source, changed, last - 1)
  }
}

proof fn logs_are_right(
  later: Draft,
  recorded: Draft,
  marked: Draft,
  earlier: Draft,
  map: MapNumber,
  grid: [Label],
  surveys: [Survey],
) {
  require marked.is_marked_for(earlier, map, grid),
    later.follows(marked, map, grid),
    earlier.is_surveyed(grid, surveys)
  require earlier.has_logs(map),
    marked.keeps_quiet_squares(earlier, surveys),
    recorded.has_logged(surveys, map, surveys.size, 0)
  require recorded.bounds == later.bounds,
    recorded.root == later.root,
    identical(later.layers, recorded.layers)
  require every square: Square {
    if later.covers(square) {
      recorded.log(square) == earlier.log(square)
        or recorded.log(square) == earlier.log(square) + [map]
    }
  }

  claim later.has_logs(map + 1)

  map_is_added(later, marked, earlier, map, grid)
  prove every square: Square {
    if later.covers(square) { later.has_log(square, map + 1) }
  } by {
    unfold recorded.slot_of(square)
    if square.level >= logged_level {
      prove every past in -1..map {
        later.entry_on(square, past) == earlier.entry_on(square, past)
      } by {
        past_entries_stay(later, marked, earlier, map, grid, square, past)
      }

      prove every past in 0..map {
        if earlier.is_quiet(square, past) { later.is_quiet(square, past) }
      }

      prove if later.entry_on(square, map).is_divided and not later.is_logged(square, map) {
        later.is_quiet(square, map)
      } by {
        new_entry_applies(later, marked, earlier, map, grid, square)
        unlisted_is_quiet(later, marked, earlier, map, grid, surveys, square)
      }
    }
  }
}

proof fn unlisted_is_quiet(
  later: Draft,
  marked: Draft,
  earlier: Draft,
  map: MapNumber,
  grid: [Label],
  surveys: [Survey],
  square: Square,
) {
  require marked.is_marked_for(earlier, map, grid),
    later.follows(marked, map, grid),
    earlier.is_surveyed(grid, surveys)
  require later.covers(square),
    square.level > 0,
    earlier.is_unlisted(surveys, square),
    earlier.sole(square) is none
  claim later.is_quiet(square, map)

  map_is_added(later, marked, earlier, map, grid)
  no_entry_is_new(earlier, map, square)
  past_entries_stay(later, marked, earlier, map, grid, square, map - 1)
  prove earlier.is_square_ready(square, map)
  prove every inner: Square {
    if later.has_leaf(inner) and is_within(inner, square) {
      every cell in 0..cell_count {
        later.label(inner, map - 1, cell) == later.label(inner, map, cell)
      }
    }
  } by {
    row_has_leaf(earlier, grid, inner)
    prove earlier.leaf_of(inner).has_cells(later.sheet(grid, inner))
      and later.agrees_at(earlier, inner, map)
    prove every cell in 0..cell_count {
      earlier.leaf_of(inner).latest(cell) == earlier.label(inner, map - 1, cell)
    } by {
      latest_is_shown(earlier, map, inner, cell)
    }
  }
}
