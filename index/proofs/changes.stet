// Why sharing out the regions, and then the pairs of holders, loses no rectangle and repeats none.

part of changes

import ../draft

// Counts the rectangles that have the probe's cell, in the transfers between its two holders.
pub spec fn count_of(transfers: [Transfer], probe: Probe) -> Int {
  transfers.sum(transfer => transfer.count(probe))
}

spec fn Transfer.count(self, probe: Probe) -> Int {
  if probe.is_pair(@before, @after) { land_count(@land, probe) } else { 0 }
}

spec fn land_count(land: [Rect], probe: Probe) -> Int {
  land.count(place => place.covers(probe.x, probe.y))
}

// A transfer between the probe's two holders has its cell.
pub spec fn is_listed(transfers: [Transfer], probe: Probe) -> Bool {
  any transfer in transfers {
    probe.is_pair(transfer.before, transfer.after)
      and any place in transfer.land { place.covers(probe.x, probe.y) }
  }
}

spec fn Job.is_for(self, query: Query, packed: Tree) -> Bool {
  query.can_compare(packed, @square, @before, @after)
    and if @square.level <= region.level {
      region.is_region(@square)
    } else {
      not @before.entry.is_divided
        and not @after.entry.is_divided
        and @before.entry.label != @after.entry.label
    }
}

spec fn count_for(jobs: [Job], query: Query, probe: Probe) -> Int {
  jobs.sum(job => query.count_in(job.square, probe))
}

proof fn same_square_has_none(query: Query, square: Square) {
  require query.source.covers(square), query.source.is_same_on(square, query.start, query.end)
  claim every probe: Probe { query.count_in(square, probe) == 0 } by {
    draft.cell_is_within(query.source, square, probe.x, probe.y)
  }
}

spec fn Report.is_placed(self) -> Bool {
  @is_large() or (@place.x % region.region_side == 0 and @place.y % region.region_side == 0)
}

spec fn Report.piece_count(self, piece: Piece, probe: Probe) -> Int {
  if not @is_large() { return piece.count(@codes, @place, probe) }
  Int(probe.is_pair(piece.before, piece.after) and @visible.covers(probe.x, probe.y))
}

spec fn Report.count(self, pieces: [Piece], probe: Probe) -> Int {
  pieces.sum(piece => @piece_count(piece, probe))
}

spec fn Report.dealt(self, first: Int, end: Int) -> [Piece] {
  @pieces.slice(@starts.get(first) else 0, @starts.get(end) else 0) else []
}

spec fn is_among(probe: Probe, first: Int, end: Int) -> Bool {
  first <= share_of(probe.before, probe.after) < end
}

// Any run of shares has the square's changes between the pairs that are dealt to it.
spec fn Report.answers(self, query: Query, square: Square) -> Bool {
  @is_placed() and every first in 0..=share_count {
    every end in first..=share_count {
      every probe: Probe {
        @count(@dealt(first, end), probe)
          == if is_among(probe, first, end) { query.count_in(square, probe) } else { 0 }
      }
    }
  }
}

spec fn in_share(pieces: [Piece], share: Int) -> [Piece] {
  pieces.filter(piece => share_of(piece.before, piece.after) == share)
}

spec fn has_share(dealt: [Piece], start: Int, end: Int, pieces: [Piece]) -> Bool {
  start >= 0
    and end == start + pieces.size
    and (pieces.is_empty() or end <= dealt.size)
    and every at in 0..pieces.size { dealt[start + at] == pieces[at] }
}

spec fn are_dealt(dealt: [Piece], starts: [u32; share_count + 1], pieces: [Piece]) -> Bool {
  starts[0] == 0 and every share in 0..share_count {
    has_share(dealt, starts[share], starts[share + 1], in_share(pieces, share))
  }
}

proof fn starts_rise(starts: [u32; share_count + 1]) {
  require every share in 0..share_count { starts[share] <= starts[share + 1] }
  claim every later in 0..=share_count {
    every earlier in 0..later { starts[earlier] <= starts[later] }
  }
}

proof fn share_has_room(pieces: [Piece], at: Int, share: Int) {
  require 0 <= at < pieces.size
  claim in_share(pieces[..at], share).size
      + Int(share == share_of(pieces[at].before, pieces[at].after))
    <= in_share(pieces, share).size
}

proof fn share_has_pair(report: Report, pieces: [Piece], share: Int, probe: Probe) {
  claim report.count(in_share(pieces, share), probe)
    == if share == share_of(probe.before, probe.after) { report.count(pieces, probe) } else { 0 }
}

proof fn run_has_pair(report: Report, pieces: [Piece], first: Int, end: Int, probe: Probe) {
  require are_dealt(report.pieces, report.starts, pieces), 0 <= first <= end <= share_count
  decreases end
  claim report.starts[first] <= report.starts[end] <= report.pieces.size
  claim report.count(report.dealt(first, end), probe)
    == if is_among(probe, first, end) { report.count(pieces, probe) } else { 0 }

  if first < end {
    run_has_pair(report, pieces, first, end - 1, probe)
    share_has_pair(report, pieces, end - 1, probe)
    prove report.dealt(first, end) == report.dealt(first, end - 1) + in_share(pieces, end - 1)
  }
}

proof fn shares_add_up(report: Report, pieces: [Piece]) {
  require are_dealt(report.pieces, report.starts, pieces)
  claim every first in 0..=share_count {
    every end in first..=share_count {
      every probe: Probe {
        report.count(report.dealt(first, end), probe)
          == if is_among(probe, first, end) { report.count(pieces, probe) } else { 0 }
      }
    }
  } by {
    run_has_pair(report, pieces, first, end, probe)
  }
}

spec fn count_in(reports: [Report], first: Int, end: Int, probe: Probe) -> Int {
  reports.sum(report => report.count(report.dealt(first, end), probe))
}

proof fn some_reports_add_up(
  query: Query,
  jobs: [Job],
  reports: [Report],
  first: Int,
  end: Int,
  probe: Probe,
) {
  require reports.size == jobs.size,
    0 <= first <= end <= share_count,
    every at, job in jobs { reports[at].answers(query, job.square) }
  decreases jobs.size
  claim count_in(reports, first, end, probe)
    == if is_among(probe, first, end) { count_for(jobs, query, probe) } else { 0 }

  if jobs.size > 0 {
    some_reports_add_up(query, jobs[..jobs.size - 1], reports[..jobs.size - 1], first, end, probe)
  }
}

proof fn reports_add_up(query: Query, jobs: [Job], reports: [Report]) {
  require reports.size == jobs.size,
    every at, job in jobs { reports[at].answers(query, job.square) }
  require every probe: Probe {
    count_for(jobs, query, probe) == query.count_in(query.source.root, probe)
  }

  claim every first in 0..=share_count {
    every end in first..=share_count {
      every probe: Probe {
        count_in(reports, first, end, probe)
          == Int(query.has(probe) and is_among(probe, first, end))
      }
    }
  } by {
    some_reports_add_up(query, jobs, reports, first, end, probe)
  }
}

// The pieces in some shares, in the order that `gather` visits them.
spec fn visits(reports: [Report], first: Int, end: Int) -> [Piece] {
  reports.flat_map(report => report.dealt(first, end))
}

proof fn report_is_visited(reports: [Report], done: Int, first: Int, end: Int) {
  require 0 <= done < reports.size
  claim visits(reports[..done + 1], first, end)
    == visits(reports[..done], first, end) + reports[done].dealt(first, end)
  claim visits(reports[..done + 1], first, end).is_prefix_of(visits(reports, first, end))
}

// Each piece's owner is a transfer between the same two holders.
spec fn have_pairs(transfers: [Transfer], owners: [Int], pieces: [Piece]) -> Bool {
  owners.size == pieces.size and every at, owner in owners {
    0 <= owner < transfers.size
      and transfers[owner].before == pieces[at].before
      and transfers[owner].after == pieces[at].after
  }
}

spec fn are_numbered(transfers: [Transfer], numbers: Map<u32, Int>) -> Bool {
  (every transfer in transfers { transfer.land.is_empty() }) and every key, number in numbers {
    0 <= number < transfers.size
      and key == key_of(transfers[number].before, transfers[number].after)
  }
}
