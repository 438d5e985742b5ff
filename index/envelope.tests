test "a body comes back as it was sealed" (body: List<u8>) {
  file = seal(body)
  expect unseal(file) == body
}

// These nine digits are the usual check of a CRC-32, which is 0xcbf43926.
test "the header, worked by hand" {
  expect seal("123456789") == concat([
    [0x89, 'B', 'O', 'R', 'D', 'E', 'R', 'S'],
    [1, 0, 0, 0],
    [9, 0, 0, 0, 0, 0, 0, 0],
    [0x26, 0x39, 0xf4, 0xcb],
    "123456789",
  ])
}

test "bytes that are cut short are refused" {
  (file, size) = (seal("body"), each(0..28))
  if size < 8 {
    expect unseal(file[..size]) fails :not_an_atlas
  } else {
    expect unseal(file[..size]) fails :damaged
  }
}

test "a changed byte is refused, for a reason that depends on where it is" {
  var file = seal("body")
  at = each(0..28)
  file[at] ^= 2
  match at {
    0..=7 => expect unseal(file) fails :not_an_atlas
    8..=11 => expect unseal(file) fails :unknown_version(_)
    else => expect unseal(file) fails :damaged
  }
}

test "a later version is named, whatever follows it" {
  file = concat([signature, [2, 0, 0, 0]])
  expect unseal(file) fails :unknown_version(2)
}

expect "{LoadError.too_large(3, 2)}" == "a map of 3 by 2 cells is larger than is allowed"
