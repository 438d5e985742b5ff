// Bytes that were damaged by accident, or that have a map which is too large.

import ./support/histories { each_history }
import ./support/loading { refusal, roomy }
import ./support/small { small_bytes }

// The limit is low, to show that damage is never taken for a map that's too large.
fn expect_unreadable(file: [u8]) {
  for max_cells in [0, roomy] {
    problem = refusal(file, max_cells) else panic("damage is refused")
    expect problem is :not_an_atlas | :unknown_version(_) | :damaged

    // Staff are told of damage to anything that still begins as an atlas does.
    if file.starts_with([0x89, 'B', 'O', 'R', 'D', 'E', 'R', 'S']) {
      expect "{problem}".contains("damaged")
    }
  }
}

test "every shorter start of the small atlas is refused" {
  saved = small_bytes()
  for size in 0..saved.size { expect_unreadable(saved[..size]) }
}

test "so is every change of one byte to any other value" {
  var file = small_bytes()
  for at in 0..file.size {
    for flipped in 1..256 {
      file[at] ^= u8(flipped)
      expect_unreadable(file)
      file[at] ^= u8(flipped)
    }
  }
}

expect refusal(small_bytes() + [0]) == :damaged
expect refusal(small_bytes() + small_bytes()) == :damaged
expect refusal("These are not the borders that you are looking for.") == :not_an_atlas

test "a longer history is refused if it loses, gains or changes a byte anywhere" (seed: u64) {
  each_history(seed, (_, atlas, edit rng) => {
    saved = atlas.save()
    (at, byte) = (rng.below(saved.size), u8(1 + rng.below(255)))
    expect_unreadable(saved[..at])
    expect_unreadable(concat([saved[..at], saved[at + 1..]]))
    expect_unreadable(concat([saved[..at], [byte], saved[at..]]))
    expect_unreadable(concat([saved[..at], [saved[at] ^ byte], saved[at + 1..]]))
  })
}

test "a version that this release doesn't know is named" {
  var file = small_bytes()
  file[8] = 2
  expect refusal(file) == :unknown_version(2)
}

test "the sentence for a flipped bit in the version says that the file may be damaged" {
  var file = small_bytes()
  file[8] = 3
  problem = refusal(file) else panic("it's refused")
  expect problem == :unknown_version(3)
  expect "{problem}".contains("version 3") and "{problem}".contains("may be damaged")
}

test "a map may have as many cells as the caller allows, and no more" {
  expect refusal(small_bytes(), each(6, Int.max_value())) is none
  expect refusal(small_bytes(), each(5, 0, Int.min_value())) == :too_large(3, 2)
}
