// What a leaf's history means, whether its eras are packed or not, and how a map extends it.

part of leaf

pub spec data Chapter { first_map: Int, contents: Contents }

pub spec fn chapter_of(packed: Era) -> Chapter {
  Chapter { first_map: packed.first_map, contents: packed.source }
}

pub spec fn Leaf.chapters(self) -> [Chapter] {
  ended = @ended.map(packed => chapter_of(packed))
  contents = @open.contents() else return ended
  ended + [Chapter { first_map: @first_map, contents }]
}

// The eras are these chapters, packed into the words.
pub spec fn tell(eras: [Era], words: [u16], chapters: [Chapter]) -> Bool {
  eras.size == chapters.size and every at in 0..eras.size {
    chapter_of(eras[at]) == chapters[at] and eras[at].is_in(words)
  }
}

// The number of the latest chapter that has begun by a map, or -1.
pub spec fn chapter_on(chapters: [Chapter], map: Int) -> Int {
  claim -1 <= result < chapters.size
  claim result < 0 or chapters[result].first_map <= map
  claim every later in result + 1..chapters.size { chapters[later].first_map > map }

  last = chapters.last() else return -1
  if last.first_map <= map {
    chapters.size - 1
  } else {
    chapter_on(chapters[..chapters.size - 1], map)
  }
}

// A cell's label on a map, unless a larger square hides it.
pub spec fn label_on(chapters: [Chapter], map: Int, cell: Cell) -> Label {
  chapter = chapters.get(chapter_on(chapters, map)) else return 0
  chapter.contents.label(min(map - chapter.first_map, last_date), cell)
}

// Here `since` is a map's number, or -1 before the first era.
pub spec fn day_on(chapters: [Chapter], map: Int) -> Day {
  chapter = chapters.get(chapter_on(chapters, map))
    else return Day { since: -1, is_recorded: false, is_fresh: false }
  day = chapter.contents.day(map - chapter.first_map)
  Day { ..day, since: chapter.first_map + day.since }
}

pub spec fn agree_before(chapters: [Chapter], others: [Chapter], end: Int) -> Bool {
  (every map in 0..end { day_on(chapters, map) == day_on(others, map) }) and every map in 0..end {
    every cell in 0..cell_count { label_on(chapters, map, cell) == label_on(others, map, cell) }
  }
}

// Nothing is recorded for this map, or a later one.
pub spec fn are_before(chapters: [Chapter], map: Int) -> Bool {
  last = chapters.last() else return true
  last.first_map < map and last.contents.is_before(map - last.first_map)
}

pub spec fn follow_each_other(chapters: [Chapter]) -> Bool {
  (every chapter in chapters { chapter.first_map >= 0 and chapter.contents.is_valid() })
    and (every at in 1..chapters.size {
      chapters[at - 1].contents.is_before(chapters[at].first_map - chapters[at - 1].first_map)
    })
    and every later in 0..chapters.size {
      every earlier in 0..later { chapters[earlier].first_map < chapters[later].first_map }
    }
}

spec fn Leaf.can_end(self) -> Bool {
  follow_each_other(@chapters())
    and (every packed in @ended { packed.is_in(@words) })
    and (@open is not :blank(_) or @ended.is_empty())
}

pub spec fn Leaf.is_valid(self) -> Bool {
  @can_end() and if @open is :zoning(open) { open.is_valid() and open.is_settled() }
}

pub spec fn Leaf.is_hidden(self) -> Bool {
  match @open {
    :blank(_) => true
    :zoning(open) => open.is_hidden
    :mosaic(open) => open.cover is not none
  }
}

pub spec fn Picture.label(self, cell: Cell) -> Label { @palette[zone_at(@zones, cell)] }

// A cell's label on the latest map, apart from a stray.
pub spec fn Leaf.ground(self, cell: Cell) -> Label {
  match @open {
    :blank(label) => label
    :zoning(open) => open.picture(cell)
    :mosaic(open) => open.cover else open.latest.labels[cell]
  }
}

pub spec fn Leaf.with_strays(self, strays: [Stray], cell: Cell) -> Label {
  label_among(strays, cell) else @ground(cell)
}

// A cell's label on the latest map.
pub spec fn Leaf.latest(self, cell: Cell) -> Label {
  if @open is :zoning(open) { open.latest(cell) } else { @ground(cell) }
}

pub spec fn Leaf.has_cells(self, cells: [Label]) -> Bool {
  cells.size == cell_count and every cell in 0..cell_count { @latest(cell) == cells[cell] }
}

// The leaf shows on this map, and its earlier ones are as they were.
pub spec fn Leaf.has_recorded(self, earlier: Leaf, map: Int) -> Bool {
  day = day_on(@chapters(), map)
  not @is_hidden()
    and are_before(@chapters(), map + 1)
    and agree_before(@chapters(), earlier.chapters(), map)
    and day.since >= day_on(earlier.chapters(), map - 1).since
    and if earlier.is_hidden() { day.since == map and day.is_fresh }
}

proof fn era_goes_on(later: Leaf, earlier: Leaf, map: Int) {
  spec date = map - earlier.first_map

  require earlier.can_end(),
    later.ended == earlier.ended,
    later.words == earlier.words,
    later.first_map == earlier.first_map
  require (later.open is :blank(_)) == (earlier.open is :blank(_)), date <= last_date
  require if later.open.contents() is some(now) and earlier.open.contents() is some(was) {
    now.is_valid() and now.agrees_before(was, date)
  }

  claim later.can_end() and agree_before(later.chapters(), earlier.chapters(), map)
}

proof fn era_starts(later: Leaf, earlier: Leaf, map: Int) {
  require earlier.can_end(), are_before(earlier.chapters(), map), later.first_map == map
  require later.ended.map(packed => chapter_of(packed)) == earlier.chapters()
  require later.open.contents() is some(now) and now.is_valid()
  claim follow_each_other(later.chapters())
    and agree_before(later.chapters(), earlier.chapters(), map)
  claim day_on(later.chapters(), map).since == map and day_on(later.chapters(), map).is_fresh
}

// A leaf that isn't hidden has its latest labels on record.
pub proof fn latest_shows(shown: Leaf, map: Int, cell: Cell) {
  require shown.is_valid(), not shown.is_hidden(), are_before(shown.chapters(), map + 1)
  claim label_on(shown.chapters(), map, cell) == shown.latest(cell)

  date = min(map - shown.first_map, last_date)
  if shown.open is :zoning(open) { zoning.latest_is_recorded(open, date, cell) }
}

// A map that the leaf didn't record is like the one before.
pub proof fn nothing_is_new(chapters: [Chapter], map: Int) {
  require follow_each_other(chapters), are_before(chapters, map), map >= 0
  claim day_on(chapters, map).since == day_on(chapters, map - 1).since
    and day_on(chapters, map).since < map
  claim not day_on(chapters, map).is_recorded
}

pub proof fn chapter_is_before(chapters: [Chapter], at: Int, map: Int) {
  require follow_each_other(chapters), are_before(chapters, map), 0 <= at < chapters.size
  claim chapters[at].contents.is_before(map - chapters[at].first_map)
}
