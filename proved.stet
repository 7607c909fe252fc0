// Laws about whole jobs, from the carton's side. This file is only here for its claims.
import ./wanderprint { Area, Bitmap, Dot, Head, Job, Mask, Nozzle, Reading, max_nozzles }
import ./src/geometry { Row }

pub data Outcome { drops: Int, is_complete: Bool }

// Runs a job over any stream of readings, and counts the drops that its masks put on one dot.
pub fn drops_on(
  dot: Dot,
  label: Bitmap,
  barcode: Area,
  head: Head,
  allowed_missing: Size,
  readings: [Reading?],
) -> Outcome {
  // No dot gets a second drop, and a blank one gets none.
  tested claim if succeeds { 0 <= result.drops <= Int(label.has(dot)) }

  // If the label is called complete, each of the barcode's dots has had its drop.
  tested claim if succeeds and result.is_complete and barcode.contains(dot) {
    result.drops == Int(label.has(dot))
  }

  var job = Job.new(label, barcode, head, allowed_missing), drops = 0
  for reading in readings {
    firing = job.tick(reading)
    if reading is some(now) {
      drops += drops_from(firing.mask, Row.at(now.pose, head.nozzles, head.pitch), dot)
    }
  }

  Outcome { drops, is_complete: job.is_complete() }
}

fn drops_from(mask: Mask, row: Row, dot: Dot) -> Int {
  claim 0 <= result <= max_nozzles
  claim (result > 0) == any n in 0..max_nozzles { hits(mask, row, n, dot) }
  claim if result > 1 {
    any n in 0..max_nozzles {
      any other in 0..n { hits(mask, row, n, dot) and hits(mask, row, other, dot) }
    }
  }

  var drops = 0
  for nozzle in 0..max_nozzles {
    invariant (drops > 0) == any n in 0..nozzle { hits(mask, row, n, dot) }

    drops += Int(hits(mask, row, nozzle, dot))
  }

  drops
}

fn hits(mask: Mask, row: Row, nozzle: Nozzle, dot: Dot) -> Bool {
  mask.has(nozzle) and row.dot_under(nozzle) == dot
}
