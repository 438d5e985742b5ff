// What it means for a tree to be a draft, packed, and for a view to show one of its squares.

part of tree

pub spec fn Tree.is_valid(self) -> Bool {
  @squares.first() == @source.root
    and @has_room(era.padding)
    and @nodes.size == @squares.size
    and every at, node in @nodes { @fits(node, @squares[at]) }
}

// Each era is followed by at least this many words.
pub spec fn Tree.has_room(self, count: Int) -> Bool {
  every own in @eras { own.has_room(@words, count) }
}

// The node has the square's history, and leads to its children.
pub spec fn Tree.fits(self, node: Node, square: Square) -> Bool {
  not @source.covers(square)
    or if square.level == 0 { @has_eras(node, square) } else { @has_entries(node, square) }
}

pub spec fn Tree.has_eras(self, node: Node, square: Square) -> Bool {
  node.start <= node.end <= @eras.size
    and leaf.follow_each_other(@source.chapters(square))
    and leaf.tell(@eras[node.start..node.end], @words, @source.chapters(square))
}

pub spec fn Tree.has_entries(self, node: Node, square: Square) -> Bool {
  square.level > 0
    and @source.covers(square)
    and node.start <= node.end <= @entries.size
    and @entries[node.start..node.end] == @source.entries(square)
    and draft.are_in_order(@source.entries(square))
    and if node.first_child == 0 {
      every entry in @source.entries(square) { not entry.is_divided }
    } else {
      @has_log(node, square) and every quadrant in 0..4 {
        @squares.get(node.first_child + quadrant) == square.child(quadrant)
      }
    }
}

spec fn Tree.has_log(self, node: Node, square: Square) -> Bool {
  group = node.first_child / 4
  group + 1 < @log_starts.size
    and @log.slice(@log_starts[group], @log_starts[group + 1]) == @source.log(square)
}

// The lists are ready for the next group of children to be added at their ends.
pub spec fn Tree.is_aligned(self) -> Bool {
  @has_room(0)
    and @words.size >= era.preamble.size
    and @nodes.size == @squares.size
    and @nodes.size == 4 * @log_starts.size - 3
    and @log_starts.last() == @log.size
}

pub spec fn Tree.is_child(self, node: Node, parent: Node, quadrant: Quadrant) -> Bool {
  if parent.first_child == 0 {
    node == Node {}
  } else {
    @nodes.get(parent.first_child + quadrant) == node
  }
}

// Only the nodes may have changed, and the other lists have only grown.
pub spec fn Tree.extends(self, earlier: Tree) -> Bool {
  identical(@source, earlier.source)
    and earlier.squares.is_prefix_of(@squares)
    and earlier.entries.is_prefix_of(@entries)
    and earlier.eras.is_prefix_of(@eras)
    and earlier.words.is_prefix_of(@words)
    and earlier.log.is_prefix_of(@log)
    and earlier.log_starts.is_prefix_of(@log_starts)
}

pub proof fn growth_keeps_node(later: Tree, earlier: Tree, node: Node, square: Square) {
  require later.extends(earlier), earlier.fits(node, square)
  claim later.fits(node, square)

  if earlier.source.covers(square) and square.level == 0 {
    prove identical(later.eras[node.start..node.end], earlier.eras[node.start..node.end])
  }
}

pub spec fn View.map_number(self) -> MapNumber { @map }

pub spec fn Tree.has_view(self, view: View, square: Square, map: Int) -> Bool {
  square.level > 0
    and @source.covers(square)
    and view.map == map
    and view.entry == @source.entry_on(square, map)
    and (not view.entry.is_divided or @fits(view.node, square))
}

pub spec fn LeafView.is_in(self, words: [u16]) -> Bool {
  if @era is some(own) { own.can_be_read(words) and own.first_map <= @map }
}

pub spec fn LeafView.label(self, cell: Cell) -> Label {
  own = @era else return @above.label
  date = @map - own.first_map
  if own.first_map + own.source.day(date).since < @above.since { return @above.label }
  own.source.label(min(date, era.last_date), cell)
}

pub spec fn LeafView.is_solid(self, label: Label) -> Bool { @era is none and @above.label == label }

pub spec fn Tree.has_leaf_view(self, view: LeafView, square: Square, map: Int) -> Bool {
  view.is_in(@words)
    and (if view.era is some(own) {
      leaf.follow_each_other(@source.chapters(square))
        and any chapter in @source.chapters(square) { identical(chapter, chapter_of(own)) }
    })
    and every cell in 0..cell_count { view.label(cell) == @source.label(square, map, cell) }
}

pub spec fn LeafView.is_kin(self, other: LeafView) -> Bool {
  if @era is some(own) and other.era is some(its) { own.is_kin(its) }
}

pub proof fn views_are_kin(
  packed: Tree,
  square: Square,
  one: LeafView,
  map: Int,
  other: LeafView,
  other_map: Int,
) {
  require packed.has_leaf_view(one, square, map), packed.has_leaf_view(other, square, other_map)
  claim one.is_kin(other)
}

// It's what `version` returns for the view.
pub spec fn LeafView.has_version(self, version: Version?, words: [u16]) -> Bool {
  (if version is some(found) {
    found.is_in(words) and @era is some(own) and identical(own, found.era)
  })
    and every cell in 0..cell_count {
      @label(cell) == if version is some(found) { found.label(cell) } else { @ground() }
    }
}

// They show one square that has a log, on two of `count` maps.
pub spec fn Tree.has_views(self, before: View, after: View, square: Square, count: Int) -> Bool {
  @has_view(before, square, before.map)
    and @has_view(after, square, after.map)
    and square.level >= logged_level
    and @source.has_log(square, count)
    and max(before.map, after.map) < count
}

proof fn views_are_same(packed: Tree, before: View, after: View, square: Square, count: Size) {
  spec source = packed.source
  spec first = min(before.map, after.map)
  spec last = max(before.map, after.map)

  require packed.has_views(before, after, square, count),
    before.entry.is_divided == after.entry.is_divided
  require if before.entry.is_divided {
    every map in source.log(square) { not (first < map <= last) }
  } else {
    before.entry.label == after.entry.label
  }

  claim source.is_same_on(square, before.map, after.map)

  if before.entry.is_divided {
    draft.quiet_between(source, count, square, first, last)
  } else {
    prove every inner: Square {
      if source.has_leaf(inner) and is_within(inner, square) {
        source.entry_above(inner, before.map) == before.entry
          and source.entry_above(inner, after.map) == after.entry
      }
    } by {
      draft.solid_covers(source, inner, square, before.map)
      draft.solid_covers(source, inner, square, after.map)
    }
  }
}
