// A small exhibit. It builds an atlas of an island, and asks what a visitor would.

import borders { Atlas, Builder, Label, Rect, Year }
import ./island

fn main() {
  atlas = build_atlas()
  show_window(atlas, 1200, atlas.bounds)

  // The visitor has dragged the map partly off the screen.
  if atlas.bounds.overlap(Rect { x: 8, y: 2, width: 20, height: 4 }) is some(visible) {
    show_window(atlas, 1600, visible)
  }

  show_timeline(atlas, 12, 3)
  show_changes(atlas, 1200, 1600)
}

fn build_atlas() -> Atlas {
  var builder = Builder.new(island.width, island.height), labels = Map<Char, Label>()
  for (letter, holder) in island.key { labels[letter] = builder.label(holder) }

  for (year, picture) in island.maps {
    letters = picture.replace("\n", "").char_list()
    builder.add(year, letters.map(letter => labels.get(letter) else panic("it's not in the key")))
  }

  builder.build()
}

fn show_window(atlas: Atlas, year: Year, place: Rect) {
  Console.print("In {year}:")
  for row in atlas.window(year, place).chunks(place.width) {
    // The labels were handed out in the key's order.
    letters = row.map(label => "{island.key[Int(label)].0}")
    Console.print("  {letters.join("")}")
  }
}

fn show_timeline(atlas: Atlas, x: Int, y: Int) {
  Console.print("Who held ({x}, {y}):")
  for span in atlas.timeline(x, y) {
    years = if span.end is some(end) { "{span.start} until {end}" } else { "since {span.start}" }
    Console.print("  {years}: {atlas.holder(span.label)}")
  }
}

fn show_changes(atlas: Atlas, start: Year, end: Year) {
  Console.print("Changed hands between {start} and {end}:")
  for transfer in atlas.changes(start, end, atlas.bounds) {
    area = transfer.area.with_noun("cell", "cells")
    Console.print("  {area}: {atlas.holder(transfer.before)} to {atlas.holder(transfer.after)}")
  }
}
