// Why the cells that the tree gives are those of the supplied maps.

part of atlas

proof fn tree_has_cell(index: Atlas, map: Size, x: Size, y: Size) {
  require map < index.years.size, index.bounds.covers(x, y)
  claim index.tree.source.has_leaf(geometry.leaf_at(x, y))
  claim index.maps[map].get(y * index.bounds.width + x) == index.tree.source.label_at(map, x, y)

  draft.sheet_has_cell(index.tree.source, index.maps[map], x, y)
}

proof fn window_is_supplied(index: Atlas, cells: [Label], year: Year, place: Rect) {
  require year >= index.years[0], index.has_window(place), cells.size == place.width * place.height
  require drawing.shows(cells, index.tree.source, index.map_of(year), place)
  claim every column in 0..place.width {
    every row in 0..place.height {
      cells.get(row * place.width + column) == index.supplied(year, place.x + column, place.y + row)
    }
  } by {
    tree_has_cell(index, index.map_of(year), place.x + column, place.y + row)
  }
}
