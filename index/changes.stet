// Finds the land that changed hands. The cores first share out the map's regions, and then the
// pairs of holders, so that each Transfer's list is written once, by one core, at its exact size.

part proofs/changes

import parallel
import ./era { MapNumber }
import ./geometry { Rect, Square }
import ./legend { Label }
import ./region { Code, Piece, Probe, Query }
import ./tree { Tree, View, logged_level }

// The rectangles don't overlap, and `area` counts their cells.
pub data Transfer { before: Label, after: Label, area: Int = 0, land: List<Rect> = [] }

// A region, or a larger square that's divided on neither map.
data Job { square: Square, before: View, after: View }

// The pairs of holders are dealt into this many shares.
const share_count = 16

// Fewer pieces than this are quicker to gather on one core.
const min_shared_pieces = 128

// What a job found. Share n has the pieces from `starts[n]` until `starts[n + 1]`.
data Report {
  visible: Rect,
  place: Rect,
  starts: [u32; share_count + 1],
  pieces: List<Piece>,
  codes: List<Code>,
}

pub fn between(
  packed: Tree,
  root: Square,
  start: MapNumber,
  end: MapNumber,
  window: Rect,
  map_count: ProofOnly<Size>,
) -> List<Transfer> {
  spec query = Query { source: packed.source, start, end, window }

  proved require packed.is_valid(),
    era.preamble.is_prefix_of(packed.words),
    root == packed.source.root
  proved require packed.source.bounds.contains(window),
    packed.source.has_logs(map_count),
    max(start, end) < map_count
  claim every probe: Probe { count_of(result, probe) == Int(query.has(probe)) }

  var jobs = List<Job>()
  whole = Job { square: root, before: packed.root_view(start), after: packed.root_view(end) }
  if window.overlap(root.rect()) is not none {
    list_jobs(packed, whole, window, map_count, edit jobs)
  }

  // With `parallel.map`, an importer's release can't prove what `report_on` requires.
  prove every at in 0..jobs.size { jobs[at].is_for(query, packed) }
  reports = parallel.filled_by(jobs.size, at => report_on(packed, jobs[at], window))
  proof reports_add_up(query, jobs, reports)

  var transfers = List<Transfer>()
  if reports.sum(report => report.pieces.size) < min_shared_pieces {
    transfers = gather(reports, 0, share_count)
  } else {
    shares = parallel.filled_by(share_count, share => gather(reports, share, share + 1))
    for done, share in take shares {
      invariant every probe: Probe {
        count_of(transfers, probe)
          == Int(query.has(probe) and share_of(probe.before, probe.after) < done)
      }

      transfers.append(share)
    }
  }

  transfers.sort_by(transfer => (-transfer.area, transfer.before, transfer.after))
  transfers
}

fn list_jobs(
  packed: Tree,
  job: Job,
  window: Rect,
  map_count: ProofOnly<Size>,
  edit jobs: List<Job>,
) {
  decreases job.square.level
  spec query = Query.of(packed, job.before, job.after, window)

  proved require query.can_compare(packed, job.square, job.before, job.after),
    job.square.level >= region.level or job.square == packed.source.root
  proved require packed.source.has_logs(map_count), max(query.start, query.end) < map_count
  proved require every listed in jobs { listed.is_for(query, packed) }
  claim every listed in jobs { listed.is_for(query, packed) }
  claim every probe: Probe {
    count_for(jobs, query, probe)
      == count_for(old jobs, query, probe) + query.count_in(job.square, probe)
  }

  (before, after) = (job.before, job.after)
  if job.square.level >= logged_level and packed.is_unchanged(before, after) {
    prove packed.has_views(before, after, job.square, map_count)
    proof same_square_has_none(query, job.square)
    return
  }

  is_divided = before.entry.is_divided or after.entry.is_divided
  if job.square.level <= region.level or not is_divided { return jobs.push(job) }
  for quadrant in 0..4 {
    invariant every listed in jobs { listed.is_for(query, packed) }
    invariant every probe: Probe {
      count_for(jobs, query, probe)
        == count_for(old jobs, query, probe) + query.count_in_first(job.square, quadrant, probe)
    }

    square = job.square.child(quadrant)
    if window.overlap(square.rect()) is none { continue }
    proof region.shown_is_covered(packed.source, square, window)
    views = (packed.child_view(before, quadrant), packed.child_view(after, quadrant))
    list_jobs(packed, Job { square, before: views.0, after: views.1 }, window, map_count, edit jobs)
  }

  prove every probe: Probe {
    query.count_in_first(job.square, 4, probe) == query.count_in(job.square, probe)
  } by {
    region.children_add_up(query, job.square, probe)
  }
}

fn report_on(packed: Tree, job: Job, window: Rect) -> Report {
  spec query = Query.of(packed, job.before, job.after, window)

  proved require job.is_for(query, packed)
  claim terminates
  claim result.answers(query, job.square)

  visible = window.overlap(job.square.rect()) else panic("list_jobs left out the others")
  var found = if job.square.level <= region.level {
    region.compare(packed, job.square, job.before, job.after, window)
  } else {
    // Its one rectangle is too large for a code, so `gather` takes it from `visible`.
    (before, after) = (job.before.entry.label, job.after.entry.label)
    proof region.solid_has_cells(packed.source, job.square, query.start)
    proof region.solid_has_cells(packed.source, job.square, query.end)
    region.Found { pieces: [Piece { before, after, area: 0, start: 0, end: 1 }] }
  }

  (starts, pieces) = deal(found.pieces)
  spec all = found.pieces
  report = Report { visible, place: job.square.rect(), starts, pieces, codes: take found.codes }
  prove every probe: Probe {
    report.count(all, probe) == query.count_in(job.square, probe)
  }

  proof shares_add_up(report, all)
  report
}

// This is a counting sort by share, which keeps each pair's pieces in order.
inline fn deal(pieces: [Piece]) -> ([u32; share_count + 1], List<Piece>) {
  claim are_dealt(result.1, result.0, pieces)

  var starts = [u32(0); share_count + 1]
  for at, piece in pieces {
    invariant starts[0] == 0
      and every share in 0..share_count { starts[share + 1] == in_share(pieces[..at], share).size }

    starts[share_of(piece.before, piece.after) + 1] += 1
  }

  for share in 0..share_count {
    invariant starts[0] == 0 and every other in 0..share_count {
      starts[other + 1]
        == in_share(pieces, other).size + if other < share { starts[other] } else { 0 }
    }

    starts[share + 1] += starts[share]
  }

  proof starts_rise(starts)
  var dealt = copy pieces, next = copy starts
  for at, piece in pieces {
    invariant every share in 0..share_count {
      has_share(dealt, starts[share], next[share], in_share(pieces[..at], share))
    }

    prove every share in 0..share_count {
      next[share] + Int(share == share_of(piece.before, piece.after)) <= starts[share + 1]
    } by {
      share_has_room(pieces, at, share)
    }

    dealt[next[share_of(piece.before, piece.after)]] = piece
    next[share_of(piece.before, piece.after)] += 1
  }

  (starts, dealt)
}

inline fn share_of(before: Label, after: Label) -> Int {
  (Int(before) * 7 + Int(after)) % share_count
}

inline fn Report.is_large(self) -> Bool { @place.width > region.region_side }

inline fn Report.shares(self, first: Int, end: Int) -> [Piece] {
  @pieces[@starts[first]..@starts[end]]
}

// Returns the transfers for the shares first..end of the pairs.
simd fn gather(reports: [Report], first: Int, end: Int) -> List<Transfer> {
  proved require 0 <= first <= end <= share_count, every report in reports { report.is_placed() }
  claim terminates
  claim every probe: Probe {
    count_of(result, probe) == count_in(reports, first, end, probe)
  }

  // `owners` has each piece's transfer, in the order that they're visited.
  (started, owners) = start_transfers(reports, first, end)
  var transfers = started, visited = 0
  for done, report in reports {
    invariant visited == visits(reports[..done], first, end).size
      and have_pairs(transfers, owners, visits(reports, first, end))

    pieces = report.shares(first, end)
    proof report_is_visited(reports, done, first, end)
    for at, piece in pieces {
      invariant every probe: Probe {
        count_of(transfers, probe)
          == count_in(reports[..done], first, end, probe) + report.count(pieces[..at], probe)
      }

      transfers[owners[visited]].add_piece(piece, report)
      visited += 1
    }
  }

  transfers
}

// Returns a transfer for each pair of holders, with room for its land, and each piece's number.
inline fn start_transfers(reports: [Report], first: Int, end: Int) -> (List<Transfer>, List<Int>) {
  claim have_pairs(result.0, result.1, visits(reports, first, end))
  claim every transfer in result.0 { transfer.land.is_empty() }

  var numbers = Map<u32, Int>()
  var transfers = List<Transfer>()
  var sizes = List<Int>()
  var owners = List<Int>()
  for done, report in reports {
    pieces = report.shares(first, end)
    for at, piece in pieces {
      invariant are_numbered(transfers, numbers)
        and have_pairs(transfers, owners, visits(reports[..done], first, end) + pieces[..at])

      number = numbers.get_or_insert(key_of(piece.before, piece.after), transfers.size)
      if number == transfers.size {
        transfers.push(Transfer { before: piece.before, after: piece.after })
        sizes.push(0)
      }

      sizes[number] += piece.end - piece.start
      owners.push(number)
    }
  }

  for number, edit transfer in transfers { transfer.land.reserve_exact(sizes[number]) }
  (transfers, owners)
}

inline fn key_of(before: Label, after: Label) -> u32 { u32(before) * 0x1_0000 + u32(after) }

inline fn Transfer.add_piece(edit self, piece: Piece, report: Report) {
  proved require report.is_placed(), @before == piece.before, @after == piece.after
  claim @before == old @before and @after == old @after
  claim every probe: Probe {
    @count(probe) == (old self).count(probe) + report.piece_count(piece, probe)
  }

  if report.is_large() {
    @area += report.visible.width * report.visible.height
    return @land.push(report.visible)
  }

  @area += piece.area
  codes = report.codes[piece.start..piece.end]
  for at, code in codes {
    invariant every probe: Probe {
      land_count(@land, probe)
        == land_count(old @land, probe) + region.count(codes[..at], report.place, probe)
    }

    @land.push(region.decode(code, report.place.x, report.place.y))
  }
}
