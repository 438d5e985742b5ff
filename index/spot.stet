// Questions about one cell, each answered along the one path from the root down to it.

import ./block { Cell, side }
import ./era { MapNumber, Sighting }
import ./geometry { Square, quadrant_at }
import ./legend { Label }
import ./timeline { Mark, Year }
import ./tree { Tree, backdrop }

pub fn label_at(packed: Tree, root: Square, map: MapNumber, x: Size, y: Size) -> Label {
  var view = packed.root_view(map)
  for level in reverse 1..root.level {
    view = packed.child_view(view, quadrant_at(level, x / side, y / side))
  }

  leaf = packed.leaf(view, quadrant_at(0, x / side, y / side)) else return view.entry.label
  leaf.label_at(packed.words, cell_at(x, y))
}

// Returns each label that the cell was given, oldest first. No year has two, since nothing is
// recorded below a square on a map that gives the whole of it one label.
pub simd fn marks_at(packed: Tree, root: Square, years: [Year], x: Size, y: Size) -> List<Mark> {
  require years.size > 0
  tested claim result.first()?.year == years[0]

  var sightings = List<Sighting>(), node = packed.nodes[0]
  for level in reverse 0..root.level {
    for entry in packed.entries[node.start..node.end] {
      if not entry.is_divided {
        sightings.push(Sighting { map: entry.map, label: entry.label })
      }
    }

    node = packed.child(node, quadrant_at(level, x / side, y / side))
  }

  for era in packed.eras[node.start..node.end] {
    era.follow(packed.words, cell_at(x, y), edit sightings)
  }

  sightings.sort_by(sighting => sighting.map)
  if sightings.first()?.map != 0 {
    sightings.insert(0, Sighting { map: 0, label: backdrop.label })
  }

  sightings.map(sighting => Mark { year: years[sighting.map], label: sighting.label })
}

fn cell_at(x: Size, y: Size) -> Cell { y % side * side + x % side }
