// Laws about the drops that each dot gets, and about a job's counts.
part of proved

pub data Outcome { drops: Int, is_given_up: Bool, is_unprinted: Bool, is_complete: Bool }

// Runs a job over any steps, and counts the drops that its masks put on one dot. That dot is given
// up if it's still waiting for its drop when an area around it is accepted.
pub fn drops_on(
  dot: Dot,
  label: Bitmap,
  barcode: Area,
  head: Head,
  allowed_missing: Size,
  steps: [Step],
) -> Outcome {
  claim fails == not label.covers(barcode)

  // No dot gets a second drop, and a blank one gets none.
  claim if succeeds { 0 <= result.drops <= Int(label.has(dot)) }

  // Nor does one that was given up, which is never one of the barcode's.
  claim if succeeds and result.is_given_up { result.drops == 0 and not barcode.contains(dot) }

  // A dot stays in the bitmap of unprinted dots until it has had its drop or is given up.
  claim if succeeds {
    result.is_unprinted == (label.has(dot) and result.drops == 0 and not result.is_given_up)
  }

  // If the label is called complete, each of the barcode's dots has had its drop.
  claim if succeeds and result.is_complete and barcode.contains(dot) {
    result.drops == Int(label.has(dot))
  }

  var job = Job.new(label, barcode, head, allowed_missing), drops = 0, is_given_up = false
  for step in steps {
    invariant drops >= 0
      and drops + Int(is_given_up) + Int(job.unprinted().has(dot)) == Int(label.has(dot))
    invariant job.head == head and job.barcode() == barcode
    invariant not (is_given_up and barcode.contains(dot))

    tick = match step {
      :tick(next) => next
      :give_up(area) => {
        _ = job.give_up(area) catch _ { continue }
        if area.contains(dot) and label.has(dot) and drops == 0 { is_given_up = true }
        continue
      }
    }

    spec was_needed = job.unprinted().has(dot)
    firing = run_tick(tick, edit job)
    prove firing.hold is not none or landing(tick, job) is not none
    if landing(tick, job) is some(pose) {
      new_drops = drops_from(firing.mask, Row.at(pose, head.nozzles, head.pitch), dot)

      // A tick that holds gives no drop, and a tick that gives none leaves the dot as it was.
      prove if firing.hold is not none { new_drops == 0 }
      prove if new_drops == 0 { was_needed == job.unprinted().has(dot) }
      drops += new_drops
    }
  }

  Outcome {
    drops,
    is_given_up,
    is_unprinted: job.unprinted().has(dot),
    is_complete: job.is_complete(),
  }
}

// Counts the drops that one mask puts on a dot.
fn drops_from(mask: Mask, row: Row, dot: Dot) -> Int {
  claim 0 <= result <= max_nozzles
  claim (result > 0) == any n in 0..max_nozzles { hits(mask, row, n, dot) }
  claim if result > 1 {
    any n in 0..max_nozzles {
      any other in 0..n { hits(mask, row, n, dot) and hits(mask, row, other, dot) }
    }
  }

  var drops = 0
  for nozzle in 0..max_nozzles {
    invariant (drops > 0) == any n in 0..nozzle { hits(mask, row, n, dot) }

    drops += Int(hits(mask, row, nozzle, dot))
  }

  drops
}

fn hits(mask: Mask, row: Row, nozzle: Nozzle, dot: Dot) -> Bool {
  mask.has(nozzle) and row.dot_under(nozzle) == dot
}

pub data Tally {
  drops: Int,
  returned: Int,
  total: Int,
  printed: Int,
  remaining: Int,
  given_up: Int,
  is_complete: Bool,
}

// Runs a job over any steps, and adds up the drops in its masks, and what `give_up` returns.
pub fn tally(
  label: Bitmap,
  barcode: Area,
  head: Head,
  allowed_missing: Size,
  steps: [Step],
) -> Tally {
  spec dots = label.dots_in(label.bounds())
  claim fails == not label.covers(barcode)
  claim if succeeds {
    result.total == dots
      and result.printed == result.drops
      and result.remaining == dots - result.drops
      and result.given_up == result.returned
  }

  // A label is never called complete if it's short of more drops than are allowed or given up.
  claim if succeeds and result.is_complete {
    result.drops >= dots - result.returned - allowed_missing
  }

  var job = Job.new(label, barcode, head, allowed_missing), drops = 0, returned = 0
  for step in steps {
    // The prover can find this by itself, but only by a long search.
    invariant drops == job.printed() and returned == job.given_up()

    match step {
      :tick(tick) => drops += run_tick(tick, edit job).mask.count()
      :give_up(area) => returned += job.give_up(area) catch _ { continue }
    }
  }

  Tally {
    drops,
    returned,
    total: job.total(),
    printed: job.printed(),
    remaining: job.remaining(),
    given_up: job.given_up(),
    is_complete: job.is_complete(),
  }
}
