// Sums up many answers in one number, so that two runs can be compared.

import borders { Rect, Transfer }

pub data Digest { value: u64 = 0 }

pub Digest is Shown {
  fn text(self) -> Text { @value.hex(16) }
}

pub fn Digest.add(edit self, number: Int) {
  @value = (@value.rotate_left(5) ^ u64.wrap(number)) *% 0x517c_c1b7_2722_0a95
}

pub fn Digest.add_rect(edit self, place: Rect) {
  @add((place.x << 48) + (place.y << 32) + (place.width << 16) + place.height)
}

pub fn Digest.add_transfer(edit self, transfer: Transfer) {
  @add((transfer.area << 32) + (Int(transfer.before) << 16) + Int(transfer.after))
  for place in transfer.land { @add_rect(place) }
}
