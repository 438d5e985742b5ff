// The header that marks some bytes as a saved atlas, and shows whether they arrived whole.
//
// It has the signature, and then the format's version, the body's size and the body's CRC-32, in 4,
// 8 and 4 bytes with the lowest first. Later versions have to keep the first two as they are.

import crc

pub type LoadError = not_an_atlas | unknown_version(Int) | damaged | too_large(Int, Int)

pub LoadError is Shown {
  fn text(self) -> Text {
    match self {
      :not_an_atlas => "these bytes aren't a saved atlas"
      :unknown_version(found) => "this release can't read version {found} of the atlas format, "
        + "or the file may be damaged"
      :damaged => "the saved atlas is damaged"
      :too_large(width, height) => "a map of {width} by {height} cells is larger than is allowed"
    }
  }
}

// No text begins with this, since its first byte isn't UTF-8.
const signature: [u8; 8] = [0x89, 'B', 'O', 'R', 'D', 'E', 'R', 'S']
const version: u32 = 1

// Where each part begins.
const version_at = 8
const size_at = 12
const checksum_at = 20
const body_at = 24

pub fn seal(body: [u8]) -> List<u8> {
  claim is_intact(result) and body_of(result) == body

  var file = signature.list()
  file.put_le32(version)
  file.put_le64(u64(body.size))
  file.put_le32(crc.crc32(0, body))
  file.extend(body)
  file
}

// Returns the body. The checksum alone could miss bytes that were lost or added, but the size
// can't.
pub fn unseal(file: [u8]) -> [u8] fails LoadError {
  claim never panics
  claim succeeds == is_intact(file)
  claim if succeeds { result == body_of(file) }
  claim if fails problem { problem == flaw_of(file) }

  if not file.starts_with(signature) { fail :not_an_atlas }
  found = file.le32(version_at) else fail :damaged
  if found != version { fail :unknown_version(found) }
  if file.size < body_at { fail :damaged }
  body = file[body_at..]
  if file.le64(size_at) != u64(body.size) { fail :damaged }
  if file.le32(checksum_at) != crc.crc32(0, body) { fail :damaged }
  body
}

pub spec fn is_intact(file: [u8]) -> Bool {
  file.starts_with(signature)
    and file.size >= body_at
    and file.le32(version_at) == version
    and file.le64(size_at) == file.size - body_at
    and file.le32(checksum_at) == crc.crc32_of(0, body_of(file))
}

pub spec fn body_of(file: [u8]) -> [u8] { file.slice(body_at, file.size) else [] }

// What's wrong with a file that isn't intact.
pub spec fn flaw_of(file: [u8]) -> LoadError {
  if not file.starts_with(signature) { return :not_an_atlas }
  if file.le32(version_at) is some(found) and found != version { return :unknown_version(found) }
  :damaged
}

// The file is the original with something missing from its end, or added, or with one byte changed.
pub spec fn is_spoiled(file: [u8], original: [u8]) -> Bool {
  file != original
    and (original.starts_with(file)
      or file.starts_with(original)
      or any at in 0..min(file.size, original.size) { file == original.with_item_at(at, file[at]) })
}

pub proof fn spoiling_shows(file: [u8], original: [u8]) {
  require is_intact(original), is_spoiled(file, original)
  claim not is_intact(file)

  prove every at in 0..min(file.size, original.size) {
    if file == original.with_item_at(at, file[at]) { not is_intact(file) }
  } by {
    if at >= body_at {
      crc.crc32_shows_change(0, body_of(original), at - body_at, file[at])
    }
  }
}
