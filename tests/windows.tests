import borders { Label, Rect }
import ./support/histories { each_history, random_window }
import ./support/model { Model }

test "every supplied map comes back cell for cell" (seed: u64) {
  each_history(seed, (plain, atlas, edit _) => {
    for map in plain.maps { expect atlas.window(map.0, atlas.bounds) == map.1 }
  })
}

test "any window in any year is cut from the latest map, whatever the buffer held" (seed: u64) {
  each_history(seed, (plain, atlas, edit rng) => {
    for year in plain.all_years() {
      place = random_window(plain, edit rng)
      var cells = List.filled(place.width * place.height, Label(999))
      atlas.draw(year, place, edit cells)
      expect cells == plain.window(year, place)
    }
  })
}

test "a year between maps shows the earlier one, even if the later one is nearer" {
  atlas = Model { width: 2, height: 1, maps: [(800, [0, 1]), (900, [1, 1])] }.atlas()
  expect atlas.window(899, atlas.bounds) == [0, 1]
  expect atlas.window(900, atlas.bounds) == [1, 1]
  expect atlas.window(799, atlas.bounds) fails :before_first_map(800)
}

test "a window has to fit the map and its buffer" {
  atlas = Model { width: 2, height: 1, maps: [(800, [0, 1])] }.atlas()
  expect atlas.window(800, Rect { ..atlas.bounds, width: 0 }) == []
  width = each(-1, 3, Int.max_value())
  expect atlas.window(800, Rect { ..atlas.bounds, width }) fails :outside_map

  var cells = [Label(9); 3]
  expect atlas.draw(800, atlas.bounds, edit cells) fails :wrong_cell_count(2)
  expect cells == [9, 9, 9]
}

test "a map that's too wide to survey at once comes back, as do windows cut from it" {
  (width, height) = (4200, 33)
  maps = List.filled_by(3, map => {
    (
      i32(map),
      List.filled_by(
        width * height,
        at => Label(u16((at % width / 45 + map * (at % 97 / 96)) % 5)),
      ),
    )
  })

  plain = Model { width, height, maps }
  atlas = plain.atlas()
  place = each(atlas.bounds, Rect { x: 4061, y: 1, width: 139, height: 32 })
  for (year, _) in maps {
    expect atlas.window(year, place) == plain.window(year, place)
  }
}
