// What it means for some bytes to be an atlas, saved.

part of atlas

pub spec fn Atlas.is_saved_as(self, file: [u8]) -> Bool {
  any written: Archive { written.is_in(file) and is_archive_of(written, self) }
}

pub spec fn is_archive_of(written: Archive, index: Atlas) -> Bool {
  written.width == index.bounds.width
    and written.height == index.bounds.height
    and written.holders == index.holders
    and written.maps.size == index.years.size
    and every map, revision in written.maps { is_revision_of(revision, index, map) }
}

spec fn is_revision_of(revision: Revision, index: Atlas, map: Int) -> Bool {
  index.years.get(map) == revision.year and any patches: List<Patch> {
    bytes.spells(revision.patches, patches)
      and patch.lead_to(patches, index.bounds, index.map_before(map), index.map_before(map + 1))
  }
}

// The map before this one, which for the first is blank.
pub spec fn Atlas.map_before(self, map: Int) -> [Label] {
  @maps.get(map - 1) else range_list(0, @bounds.width * @bounds.height).map(_ => Label(0))
}

// The probe's cell went from the first of its holders to the other on this map.
spec fn Atlas.has_passed_on(self, probe: Probe, map: Int) -> Bool {
  @bounds.covers(probe.x, probe.y)
    and probe.before == grid_label(@map_before(map), @bounds.width, probe.x, probe.y)
    and probe.after == grid_label(@map_before(map + 1), @bounds.width, probe.x, probe.y)
    and probe.before != probe.after
}

proof fn patches_lead_on(index: Atlas, map: Size, transfers: [Transfer], patches: [Patch]) {
  spec bounds = index.bounds

  require every probe: Probe {
    changes.count_of(transfers, probe) == Int(index.has_passed_on(probe, map))
  }

  require patch.are_valid(patches, bounds)
  require every dot: Dot {
    patch.coats(patches, bounds, dot) == patch.gains(transfers, dot)
  }

  claim patch.lead_to(patches, bounds, index.map_before(map), index.map_before(map + 1))

  prove every probe: Probe {
    changes.is_listed(transfers, probe) == index.has_passed_on(probe, map)
  }

  prove every dot: Dot {
    patch.gains(transfers, dot)
      == Int(dot.is_new(bounds, index.map_before(map), index.map_before(map + 1)))
  } by {
    before = grid_label(index.map_before(map), bounds.width, dot.x, dot.y)
    prove every transfer in transfers {
      if patch.land_gains(transfer.after, transfer.land, dot) > 0 {
        changes.is_listed(transfers, Probe {
          x: dot.x,
          y: dot.y,
          before: transfer.before,
          after: dot.label,
        })
      }
    }

    one_pair_gains(transfers, dot, Probe { x: dot.x, y: dot.y, before, after: dot.label })
  }
}

// If only one pair of holders' transfers give a cell its label, counting theirs counts them all.
proof fn one_pair_gains(transfers: [Transfer], dot: Dot, probe: Probe) {
  require probe.x == dot.x, probe.y == dot.y, probe.after == dot.label
  require every transfer in transfers {
    patch.land_gains(transfer.after, transfer.land, dot) == 0 or transfer.before == probe.before
  }

  claim patch.gains(transfers, dot) == changes.count_of(transfers, probe)
}

proof fn first_map_is_drawn(index: Atlas, grid: [Label]) {
  spec width = index.bounds.width

  require index.is_window(grid, index.years[0], index.bounds)

  claim grid == index.maps[0] and index.holders.size > 0

  prove every at in 0..grid.size { grid[at] == index.maps[0][at] } by {
    (x, y) = (at % width, at / width)
    prove grid.get(y * width + x) == index.supplied(index.years[0], x, y)
  }
}
