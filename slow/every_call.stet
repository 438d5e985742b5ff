// An exhibit that makes every call in README.md. slow/release.sh releases it.

import borders { Atlas, Builder, Label, Rect }
import io

fn main() {
  var builder = Builder.new(3, 2)
  sea = builder.label(:unclaimed)
  avar = builder.label(:state("Avar"))
  bren = builder.label(:state("Bren"))
  both = builder.label(:disputed(["Avar", "Bren"]))
  builder.add(900, [avar, avar, bren, sea, avar, bren])
  builder.add(1150, [avar, both, bren, sea, avar, bren])
  builder.add(1310, [avar, bren, bren, sea, bren, bren])
  io.save("borders.atlas", builder.build().save())

  var later = Builder.resume(io.read("borders.atlas"), 6)
  cole = later.label(:state("Cole"))
  later.add(1500, [avar, bren, cole, sea, bren, cole])
  atlas = Atlas.load(later.build().save(), 6)

  show(atlas.window(1200, atlas.bounds))
  top_row = atlas.bounds.overlap(Rect { x: -1, y: -1, width: 9, height: 2 }) else return
  var cells = List.filled(3, sea)
  atlas.draw(1500, top_row, edit cells)
  show(cells)
  show(atlas.overview(900, atlas.bounds, 2))
  show(atlas.timeline(1, 0).map(span => span.label))
  show(atlas.changes(900, 1400, atlas.bounds).map(transfer => transfer.after))
  Console.print("{atlas.holder(atlas.label_at(1200, 1, 0))}")
  Console.print("{atlas.entry_count()} entries")
}

fn show(labels: [Label]) { Console.print(labels.map(label => "{Int(label)}").join(" ")) }
