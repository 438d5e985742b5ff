// Finds the land that changed hands. The cores first share out the map's regions, and then the
// pairs of holders, so that each Transfer's list is written once, by one core, at its exact size.

import parallel
import ./era { MapNumber }
import ./geometry { Rect, Square }
import ./legend { Label }
import ./region { Code, Piece }
import ./tree { Tree, View, logged_level }

// The rectangles don't overlap, and `area` counts their cells.
pub data Transfer { before: Label, after: Label, area: Int = 0, land: List<Rect> = [] }

// A region, or a larger square that's divided on neither map.
data Job { square: Square, before: View, after: View }

// The pairs of holders are dealt into this many shares.
const share_count = 16

// Fewer pieces than this are quicker to gather on one core.
const min_shared_pieces = 128

// What a job found. Share n has the pieces from `starts[n]` until `starts[n + 1]`.
data Report {
  visible: Rect,
  square: Square,
  starts: [u32; share_count + 1],
  pieces: List<Piece>,
  codes: List<Code>,
}

pub fn between(
  packed: Tree,
  root: Square,
  start: MapNumber,
  end: MapNumber,
  window: Rect,
) -> List<Transfer> {
  var jobs = List<Job>()
  list_jobs(
    packed,
    Job { square: root, before: packed.root_view(start), after: packed.root_view(end) },
    window,
    edit jobs,
  )
  reports = parallel.map(jobs, job => report_on(packed, job, window))

  var transfers = List<Transfer>()
  if reports.sum(report => report.pieces.size) < min_shared_pieces {
    transfers = gather(reports, 0, share_count)
  } else {
    for share in take parallel.filled_by(share_count, share => gather(reports, share, share + 1)) {
      transfers.append(share)
    }
  }

  transfers.sort_by(transfer => (-transfer.area, transfer.before, transfer.after))
  transfers
}

fn list_jobs(packed: Tree, job: Job, window: Rect, edit jobs: List<Job>) {
  decreases job.square.level

  if window.overlap(job.square.rect()) is none { return }
  (before, after) = (job.before, job.after)
  if job.square.level >= logged_level and packed.is_unchanged(before, after) { return }
  is_divided = before.entry.is_divided or after.entry.is_divided
  if job.square.level <= region.level or not is_divided { return jobs.push(job) }
  for quadrant in 0..4 {
    views = (packed.child_view(before, quadrant), packed.child_view(after, quadrant))
    list_jobs(
      packed,
      Job { square: job.square.child(quadrant), before: views.0, after: views.1 },
      window,
      edit jobs,
    )
  }
}

fn report_on(packed: Tree, job: Job, window: Rect) -> Report {
  claim terminates

  visible = window.overlap(job.square.rect()) else panic("list_jobs left out the others")
  var found = if job.square.level <= region.level {
    region.compare(packed, job.square, job.before, job.after, window)
  } else {
    // Its one rectangle is too large for a code, so `gather` takes it from `visible`.
    (before, after) = (job.before.entry.label, job.after.entry.label)
    region.Found { pieces: [Piece { before, after, area: 0, start: 0, end: 1 }] }
  }

  // This is a counting sort, which keeps each pair's pieces in order.
  var starts = [u32(0); share_count + 1]
  for piece in found.pieces { starts[share_of(piece) + 1] += 1 }
  for share in 0..share_count { starts[share + 1] += starts[share] }
  var pieces = copy found.pieces, next = copy starts
  for piece in found.pieces {
    pieces[next[share_of(piece)]] = piece
    next[share_of(piece)] += 1
  }

  Report { visible, square: job.square, starts, pieces, codes: take found.codes }
}

inline fn share_of(piece: Piece) -> Int { (Int(piece.before) * 7 + Int(piece.after)) % share_count }

inline fn Report.shares(self, first: Int, end: Int) -> [Piece] {
  @pieces[@starts[first]..@starts[end]]
}

// Returns the transfers for the shares first..end of the pairs.
simd fn gather(reports: [Report], first: Int, end: Int) -> List<Transfer> {
  claim terminates

  var numbers = Map<u32, Int>(), transfers = List<Transfer>(), sizes = List<Int>()

  // Each piece's transfer, in the order that they're visited.
  var owners = List<Int>()
  for report in reports {
    for piece in report.shares(first, end) {
      pair = (u32(piece.before) << 16) | u32(piece.after)
      number = numbers.get_or_insert(pair, transfers.size)
      if number == transfers.size {
        transfers.push(Transfer { before: piece.before, after: piece.after })
        sizes.push(0)
      }

      sizes[number] += piece.end - piece.start
      owners.push(number)
    }
  }

  for number, edit transfer in transfers { transfer.land.reserve_exact(sizes[number]) }
  var visited = 0
  for report in reports {
    corner = report.square.rect()
    for piece in report.shares(first, end) {
      edit transfer = transfers[owners[visited]]
      visited += 1
      if report.square.level > region.level {
        transfer.area += report.visible.width * report.visible.height
        transfer.land.push(report.visible)
      } else {
        transfer.area += piece.area
        for code in report.codes[piece.start..piece.end] {
          transfer.land.push(region.decode(code, corner.x, corner.y))
        }
      }
    }
  }

  transfers
}
