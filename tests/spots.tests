import borders { QueryError }
import ./support/histories { each_history }
import ./support/model { Model }

test "every cell in every year is as on the latest map" (seed: u64) {
  each_history(seed, (plain, atlas, edit _) => {
    for year in plain.all_years() {
      for y in 0..plain.height {
        for x in 0..plain.width {
          expect atlas.label_at(year, x, y) == plain.label_at(year, x, y)
        }
      }
    }
  })
}

test "the earliest and the latest possible years work" {
  (first, last) = (i32.min_value(), i32.max_value())
  atlas = Model { width: 2, height: 1, maps: [(first, [1, 2]), (last, [3, 2])] }.atlas()
  expect atlas.label_at(first, 0, 0) == 1 and atlas.label_at(last - 1, 0, 0) == 1
  expect atlas.label_at(last, 0, 0) == 3 and atlas.label_at(last, 1, 0) == 2
}

test "a year before the first map, or a spot off the map, is refused" {
  atlas = Model { width: 2, height: 1, maps: [(800, [0, 1])] }.atlas()
  expect atlas.label_at(799, 0, 0) fails :before_first_map(800)
  (x, y) = each((-1, 0), (2, 0), (0, -1), (0, 1), (Int.max_value(), Int.min_value()))
  expect atlas.label_at(800, x, y) fails :outside_map
}

expect "{QueryError.before_first_map(800)}" == "there is no map before 800"
