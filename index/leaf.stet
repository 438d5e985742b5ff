// One leaf's history while maps are still being added: the eras that have ended, and an open one.

import ./block { Block }
import ./era { Date, Era, MapNumber, last_date }
import ./legend { Label }
import ./mosaic { Mosaic }

// A blank leaf has no open era, and shows the label of a larger square.
type Open = blank(Label) | mosaic(Box<Mosaic>)

pub type Leaf { open: Open, first_map: MapNumber = 0, ended: List<Era> = [], words: List<u16> = [] }

pub fn Leaf.new(label: Label) -> Leaf { Leaf { open: :blank(label) } }

// Returns whether the latest map had these cells.
pub inline fn Leaf.shows(self, cells: Block) -> Bool {
  match @open {
    :blank(label) => cells.sole_label() == label
    :mosaic(open) => cells.cells_unlike(open.latest).used_rows() == 0
  }
}

pub fn Leaf.update(edit self, map: MapNumber, cells: Block) {
  if edit @open is :mosaic(open) and map - @first_map <= last_date {
    if open.update(Date(map - @first_map), cells) { return }
  }

  @end_era()
  (@open, @first_map) = (:mosaic(Box.of(Mosaic.new(cells))), map)
}

// Notes that a larger square has been given one label. That square's entry says so for the leaf.
pub fn Leaf.hide(edit self, label: Label) {
  @end_era()
  @open = :blank(label)
}

fn Leaf.end_era(edit self) {
  if @open is :mosaic(open) { @ended.push(open.pack(@first_map, edit @words)) }
}

// Adds all of the leaf's eras to a tree's lists.
pub fn Leaf.pack(self, edit eras: List<Era>, edit words: List<u16>) {
  for ended in @ended { eras.push(ended.shifted(words.size)) }
  words.extend(@words)
  if @open is :mosaic(open) { eras.push(open.pack(@first_map, edit words)) }
}
