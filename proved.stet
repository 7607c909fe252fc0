// Laws about whole jobs, from the carton's side. This file is only here for its proofs.

must be proved

import ./wanderprint { Area, Bitmap, Dot, Head, Job, Mask, Nozzle, Reading, max_nozzles }
import ./src/geometry { Row }

pub data Outcome { drops: Int, is_unprinted: Bool, is_complete: Bool }

// Runs a job over any stream of readings, and counts the drops that its masks put on one dot.
pub fn drops_on(
  dot: Dot,
  label: Bitmap,
  barcode: Area,
  head: Head,
  allowed_missing: Size,
  readings: [Reading?],
) -> Outcome {
  claim fails == not label.covers(barcode)

  // No dot gets a second drop, and a blank one gets none.
  claim if succeeds { 0 <= result.drops <= Int(label.has(dot)) }

  // A dot stays in the bitmap of unprinted dots for just as long as it has had no drop.
  claim if succeeds {
    result.is_unprinted == (label.has(dot) and result.drops == 0)
  }

  // If the label is called complete, each of the barcode's dots has had its drop.
  claim if succeeds and result.is_complete and barcode.contains(dot) {
    result.drops == Int(label.has(dot))
  }

  var job = Job.new(label, barcode, head, allowed_missing), drops = 0
  for reading in readings {
    invariant drops >= 0 and drops + Int(job.unprinted().has(dot)) == Int(label.has(dot))
    invariant job.head == head and job.barcode() == barcode

    spec was_needed = job.unprinted().has(dot)
    firing = job.tick(reading)
    if reading is some(now) {
      new_drops = drops_from(firing.mask, Row.at(now.pose, head.nozzles, head.pitch), dot)

      // A tick that holds gives no drop, and a tick that gives none leaves the dot as it was.
      prove if firing.hold is not none { new_drops == 0 }
      prove if new_drops == 0 { was_needed == job.unprinted().has(dot) }
      drops += new_drops
    }
  }

  Outcome { drops, is_unprinted: job.unprinted().has(dot), is_complete: job.is_complete() }
}

pub data Tally { drops: Int, total: Int, printed: Int, remaining: Int, is_complete: Bool }

// Runs a job over any stream of readings, and counts all the drops in its masks.
pub fn tally(
  label: Bitmap,
  barcode: Area,
  head: Head,
  allowed_missing: Size,
  readings: [Reading?],
) -> Tally {
  spec dots = label.dots_in(label.bounds())
  claim fails == not label.covers(barcode)
  claim if succeeds {
    result.total == dots
      and result.printed == result.drops
      and result.remaining == dots - result.drops
  }

  // A label is never called complete if it's short of more drops than are allowed.
  claim if succeeds and result.is_complete { result.drops >= dots - allowed_missing }

  var job = Job.new(label, barcode, head, allowed_missing), drops = 0
  for reading in readings { drops += job.tick(reading).mask.count() }

  Tally {
    drops,
    total: job.total(),
    printed: job.printed(),
    remaining: job.remaining(),
    is_complete: job.is_complete(),
  }
}

fn drops_from(mask: Mask, row: Row, dot: Dot) -> Int {
  claim 0 <= result <= max_nozzles
  claim (result > 0) == any n in 0..max_nozzles { hits(mask, row, n, dot) }
  claim if result > 1 {
    any n in 0..max_nozzles {
      any other in 0..n { hits(mask, row, n, dot) and hits(mask, row, other, dot) }
    }
  }

  var drops = 0
  for nozzle in 0..max_nozzles {
    invariant (drops > 0) == any n in 0..nozzle { hits(mask, row, n, dot) }

    drops += Int(hits(mask, row, nozzle, dot))
  }

  drops
}

fn hits(mask: Mask, row: Row, nozzle: Nozzle, dot: Dot) -> Bool {
  mask.has(nozzle) and row.dot_under(nozzle) == dot
}
