// Why a cell's marks tell its whole history. Each mark is true, and each change has a mark. So two
// marks for one year would have the same label, and the second would be dropped as a repeat.

part of spot

pub spec data Spot { source: Draft, years: [Year], square: Square, cell: Cell }

pub spec fn Spot.is_valid(self) -> Bool {
  is_rising(@years) and @source.is_ready(@years.size) and @source.has_leaf(@square)
}

spec fn Spot.label(self, map: Int) -> Label { @source.label(@square, map, @cell) }

spec fn Spot.mark(self, map: Int) -> Mark {
  Mark { year: @years.get(map) else 0, label: @label(map) }
}

spec fn Spot.are_true(self, marks: [Mark]) -> Bool {
  every mark in marks {
    any map in 0..@years.size { mark == @mark(map) }
  }
}

spec fn Spot.has_changes(self, marks: [Mark]) -> Bool {
  every map in 0..@years.size { @label(map) == @label(map - 1) or marks.has(@mark(map)) }
}

// The node is for the square of this level, unless the one above it was never divided.
spec fn Spot.is_on_path(self, packed: Tree, node: Node, level: Level) -> Bool {
  square = ancestor(@square, level)
  packed.fits(node, square)
    or (node == Node {}
      and every map in 0..@years.size { not @source.entry_above(square, map).is_divided })
}

// There's a mark for each time that a square above this level was given one label.
spec fn Spot.has_painted(self, marks: [Mark], level: Level) -> Bool {
  level >= @source.root.level or every map in 0..@years.size {
    not @source.is_painted(ancestor(@square, level + 1), map) or marks.has(@mark(map))
  }
}

spec fn are_added(marks: [Mark], earlier: [Mark], entries: [Entry], years: [Year]) -> Bool {
  earlier.is_prefix_of(marks)
    and (every at in earlier.size..marks.size {
      any entry in entries {
        not entry.is_divided
          and marks[at].year == years.get(entry.map)
          and marks[at].label == entry.label
      }
    })
    and every entry in entries {
      entry.is_divided or marks.has(Mark { year: years.get(entry.map) else 0, label: entry.label })
    }
}

proof fn square_is_marked(
  spot: Spot,
  packed: Tree,
  parent: Node,
  node: Node,
  level: Level,
  higher: [Mark],
  marks: [Mark],
) {
  require spot.is_valid(),
    identical(packed.source, spot.source),
    packed.is_valid(),
    level < spot.source.root.level
  require spot.is_on_path(packed, parent, level + 1),
    spot.are_true(higher),
    spot.has_painted(higher, level + 1)
  require parent.start <= parent.end <= packed.entries.size,
    are_added(marks, higher, packed.entries[parent.start..parent.end], spot.years)
  require packed.is_child(node, parent, quadrant_at(level, spot.square.column, spot.square.row))
  claim spot.is_on_path(packed, node, level)
    and spot.are_true(marks)
    and spot.has_painted(marks, level)

  (source, square) = (spot.source, ancestor(spot.square, level + 1))
  path_leads_down(source, spot.square, level)
  draft.ancestor_is_covered(source, spot.square, level + 1)
  prove source.is_square_ready(square, spot.years.size)
  prove every entry in source.entries(square) {
    entry.is_divided or spot.label(entry.map) == entry.label
  } by {
    if not entry.is_divided { draft.solid_covers(source, spot.square, square, entry.map) }
  }

  prove spot.is_on_path(packed, node, level) by {
    cases packed.fits(parent, square), parent.first_child == 0
  }
}

// The marks are those of the first `count` chapters.
spec fn Spot.has_followed(self, marks: [Mark], chapters: [Chapter], count: Int) -> Bool {
  end = min(
    @years.size,
    if count == 0 { 0 } else { chapters.get(count)?.first_map else @years.size },
  )
  are_sorted(marks)
    and (every mark in marks {
      any map in 0..end {
        mark == @own_mark(chapters, map) and day_on(chapters, map).is_recorded
      }
    })
    and every map in 0..end {
      not @needs_mark(chapters, map) or marks.has(@own_mark(chapters, map))
    }
}

spec fn Spot.own_mark(self, chapters: [Chapter], map: Int) -> Mark {
  Mark { year: @years.get(map) else 0, label: label_on(chapters, map, @cell) }
}

spec fn Spot.needs_mark(self, chapters: [Chapter], map: Int) -> Bool {
  day_on(chapters, map).is_fresh
    or label_on(chapters, map, @cell) != label_on(chapters, map - 1, @cell)
}

proof fn era_is_followed(spot: Spot, chapters: [Chapter], at: Int, earlier: [Mark], marks: [Mark]) {
  require is_rising(spot.years),
    leaf.follow_each_other(chapters),
    0 <= at < chapters.size,
    chapters[at].first_map <= spot.years.size
  require spot.has_followed(earlier, chapters, at), earlier.is_prefix_of(marks)
  require chapters[at].contents.has_marks(
    marks[earlier.size..],
    spot.years[chapters[at].first_map..],
    spot.cell,
    era.no_date,
  )
  claim spot.has_followed(marks, chapters, at + 1)

  (first, contents) = (chapters[at].first_map, chapters[at].contents)
  (years, added) = (spot.years[first..], marks[earlier.size..])
  end = min(spot.years.size, chapters.get(at + 1)?.first_map else spot.years.size)
  prove every map in first..end { chapter_on(chapters, map) == at }

  prove every mark in added {
    any map in first..end {
      mark == spot.own_mark(chapters, map) and day_on(chapters, map).is_recorded
    }
  } by {
    if range_list(0, min(era.no_date, years.size)).first_where(
      date => mark == contents.mark(years, date, spot.cell) and contents.day(date).is_recorded
    ) is some(date) {
      prove mark == spot.own_mark(chapters, first + date)
        and day_on(chapters, first + date).is_recorded
    }
  }

  prove every map in first..end {
    not spot.needs_mark(chapters, map) or added.has(spot.own_mark(chapters, map))
  }
}

spec fn are_both(marks: [Mark], some_marks: [Mark], others: [Mark]) -> Bool {
  (every mark in marks { some_marks.has(mark) or others.has(mark) })
    and (every mark in some_marks { marks.has(mark) })
    and every mark in others { marks.has(mark) }
}

// The marks from `start` on are those that two lists have from their own starts on, in order, and
// none of them is earlier than what's left in either.
spec fn is_merged(
  marks: [Mark],
  start: Size,
  own: [Mark],
  own_start: Size,
  added: [Mark],
  added_start: Size,
) -> Bool {
  (every at in start..marks.size {
    (own.has(marks[at]) or added.has(marks[at]))
      and (own.get(own_start - 1)?.year else marks[at].year) <= marks[at].year
      and (added.get(added_start - 1)?.year else marks[at].year) <= marks[at].year
      and every earlier in start..at { marks[earlier].year <= marks[at].year }
  })
    and (every from in own_start..own.size {
      any at in start..marks.size { marks[at] == own[from] }
    })
    and every from in added_start..added.size {
      any at in start..marks.size { marks[at] == added[from] }
    }
}

proof fn every_change_is_marked(
  spot: Spot,
  packed: Tree,
  node: Node,
  chapters: [Chapter],
  above: [Mark],
  own: [Mark],
  marks: [Mark],
) {
  require spot.is_valid(),
    spot.is_on_path(packed, node, 0),
    spot.are_true(above),
    spot.has_painted(above, 0)
  require chapters
    == if packed.fits(node, spot.square) { spot.source.chapters(spot.square) } else { [] }
  require spot.has_followed(own, chapters, chapters.size), are_both(marks, own, above)
  claim spot.are_true(marks) and spot.has_changes(marks) and spot.label(-1) == backdrop.label

  draft.first_is_backdrop(spot.source, spot.square.parent())
  prove every map in 0..spot.years.size { spot.source.is_explained(spot.square, map) }
  prove every map in 0..spot.years.size {
    spot.label(map) == spot.label(map - 1) or own.has(spot.mark(map)) or above.has(spot.mark(map))
  }
}

// No neighbors have the same label, and each year has the label that it had.
spec fn is_thinned(marks: [Mark], all: [Mark]) -> Bool {
  marks.first() == all.first()
    and marks.last()?.label == all.last()?.label
    and are_sorted(marks)
    and (every mark in marks { all.has(mark) })
    and (every at in 1..marks.size { marks[at - 1].label != marks[at].label })
    and every year: Year { label_by(marks, year) == label_by(all, year) }
}

// The latest mark has a cell's label until the next, since there's one for each change.
proof fn marks_tell_truth(spot: Spot, marks: [Mark], map: Int, year: Int) {
  require is_rising(spot.years), are_sorted(marks), spot.are_true(marks), spot.has_changes(marks)
  require marks.first()?.year == spot.years.first(), is_latest(spot.years, map, year)
  decreases map
  claim label_by(marks, year) == spot.label(map)

  label_is_latest(marks, year)
  if map > 0 and not marks.has(spot.mark(map)) {
    marks_tell_truth(spot, marks, map - 1, spot.years[map - 1])
    same_marks_are_past(marks, year, spot.years[map - 1])
  }
}

proof fn label_is_latest(marks: [Mark], year: Int) {
  claim label_by(marks, year) == marks.last_where(mark => mark.year <= year)?.label
}

proof fn same_marks_are_past(marks: [Mark], year: Int, other: Int) {
  require every mark in marks { (mark.year <= year) == (mark.year <= other) }
  claim label_by(marks, year) == label_by(marks, other)
}
