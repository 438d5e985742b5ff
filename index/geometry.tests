const map = Rect { x: 0, y: 0, width: 30, height: 20 }

test "a window that hangs over the edge is cut down to the map" {
  window = Rect { x: -5, y: 15, width: 10, height: 10 }
  expect not map.contains(window)
  expect map.overlap(window) == Rect { x: 0, y: 15, width: 5, height: 5 }
  expect map.overlap(Rect { ..window, x: 30 }) is none
}

test "a map contains itself and an empty window, but no negative or endless one" {
  expect map.contains(map) and map.contains(Rect { x: 30, y: 20, width: 0, height: 0 })
  expect not map.contains(Rect { x: 5, y: 5, width: each(-1, 26, Int.max_value()), height: 1 })
  expect not map.contains(Rect { x: 5, y: 5, width: 1, height: each(-1, 16, Int.max_value()) })
}

expect Square.root(1, 1).rect().width == 64
expect Square.root(64, 128).rect().width == 128
expect Square.root(129, 2).rect().width == 256

test "a square's children are its four corners" {
  square = Square { level: 2, column: 1, row: 3 }
  for quadrant, (x, y) in [(128, 384), (192, 384), (128, 448), (192, 448)] {
    expect square.child(quadrant).rect() == Rect { x, y, width: 64, height: 64 }
    expect square.child(quadrant).parent() == square
  }
}
