// Checks the room for 200 maps of 1024 by 1024 cells, all of one state. On every other map, each
// square of 64 by 64 has some lone cells close together, each with a label of its own.
//
// An argument gives one number of lone cells, for measuring a run's peak by hand.

import borders { Builder, Label, Year }
import bytes

const side = 1024

data TooLarge { what: Text, lone_count: Int, megabytes: Int }
data Mismatch { lone_count: Int, year: Int }

fn main() {
  if Env.args().first()?.to_int() is some(lone_count) { return check(lone_count) }

  // With 12, a leaf has too many labels for zones.
  for lone_count in [11, 12] { check(lone_count) }
}

fn check(lone_count: Int) {
  var builder = Builder.new(side, side)
  for n in 0..=lone_count { _ = builder.label(:state("{n}")) }
  maps = [
    List.filled(side * side, Label(0)),
    List.filled_by(side * side, at => {
      (x, y) = (at % side % 64, at / side % 64)
      Label(u16(if y == 5 and x % 2 == 0 and x / 2 < lone_count { 1 + x / 2 } else { 0 }))
    }),
  ]

  for year in 0..200 { builder.add(Year(year), maps[year % 2]) }
  atlas = builder.build()
  for year in 0..200 {
    if atlas.window(Year(year), atlas.bounds) != maps[year % 2] {
      fail Mismatch { lone_count, year }
    }
  }

  // About 600,000 cells change.
  for (what, size) in [
    ("builder", bytes.memory_size(builder)),
    ("atlas", bytes.memory_size(atlas)),
  ] {
    megabytes = (size else panic("it can be measured")).ceil_div(1_000_000)
    Console.print("with {lone_count} lone cells, the {what} takes up to {megabytes} MB")
    if megabytes > 4 { fail TooLarge { what, lone_count, megabytes } }
  }
}
