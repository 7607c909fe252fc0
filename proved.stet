// Laws about whole jobs, from the carton's side. This file is only here for its proofs.

must be proved

import ./wanderprint {
  Area, Bitmap, Dot, Firing, Head, Job, Mask, Nozzle, Pose, Reading, Sample, Time, Timing,
  max_nozzles,
}
import ./src/firing { fires_once_each }
import ./src/geometry { Row }
import ./src/head { keeps_to_limit, nozzle_keeps_to_limit }
import ./src/proofs/lengths { is_within, moves_add }
import ./src/timing { Kept, timed_aim }

pub type Tick = plain(Reading?) | timed(Time, Sample?, Timing)
pub type Step = tick(Tick) | give_up(Area)

fn run_tick(tick: Tick, edit job: Job) -> Firing {
  spec before = (old job).unprinted()
  claim job.printed() == (old job).printed() + result.mask.count()
  claim job.given_up() == (old job).given_up()
  claim if result.hold is none {
    landing(tick, job) is some(pose)
      and fires_once_each(
        result.mask,
        Row.at(pose, job.head.nozzles, job.head.pitch),
        job.head.nozzles,
        before,
        job.unprinted(),
      )
  } else {
    result.mask == Mask {} and identical(job.unprinted(), before)
  }

  match tick {
    :plain(reading) => job.tick(reading)
    :timed(now, latest, settings) => job.timed_tick(now, latest, settings)
  }
}

// Where the head's drops land, in a tick that a job has just made.
fn landing(tick: Tick, job: Job) -> Pose? {
  match tick {
    :plain(reading) => reading?.pose
    :timed(_, _, settings) => if timed_aim(job.head, settings, job.kept) is :fire_at(pose) {
      pose
    } else {
      none
    }
  }
}

pub data Outcome { drops: Int, is_given_up: Bool, is_unprinted: Bool, is_complete: Bool }

// Runs a job over any steps, and counts the drops that its masks put on one dot. That dot is given
// up if it's still waiting for its drop when an area around it is accepted.
pub fn drops_on(
  dot: Dot,
  label: Bitmap,
  barcode: Area,
  head: Head,
  allowed_missing: Size,
  steps: [Step],
) -> Outcome {
  claim fails == not label.covers(barcode)

  // No dot gets a second drop, and a blank one gets none.
  claim if succeeds { 0 <= result.drops <= Int(label.has(dot)) }

  // Nor does one that was given up, which is never one of the barcode's.
  claim if succeeds and result.is_given_up { result.drops == 0 and not barcode.contains(dot) }

  // A dot stays in the bitmap of unprinted dots until it has had its drop or is given up.
  claim if succeeds {
    result.is_unprinted == (label.has(dot) and result.drops == 0 and not result.is_given_up)
  }

  // If the label is called complete, each of the barcode's dots has had its drop.
  claim if succeeds and result.is_complete and barcode.contains(dot) {
    result.drops == Int(label.has(dot))
  }

  var job = Job.new(label, barcode, head, allowed_missing), drops = 0, is_given_up = false
  for step in steps {
    invariant drops >= 0
      and drops + Int(is_given_up) + Int(job.unprinted().has(dot)) == Int(label.has(dot))
    invariant job.head == head and job.barcode() == barcode
    invariant not (is_given_up and barcode.contains(dot))

    tick = match step {
      :tick(next) => next
      :give_up(area) => {
        _ = job.give_up(area) catch _ { continue }
        if area.contains(dot) and label.has(dot) and drops == 0 { is_given_up = true }
        continue
      }
    }

    spec was_needed = job.unprinted().has(dot)
    firing = run_tick(tick, edit job)
    prove firing.hold is not none or landing(tick, job) is not none
    if landing(tick, job) is some(pose) {
      new_drops = drops_from(firing.mask, Row.at(pose, head.nozzles, head.pitch), dot)

      // A tick that holds gives no drop, and a tick that gives none leaves the dot as it was.
      prove if firing.hold is not none { new_drops == 0 }
      prove if new_drops == 0 { was_needed == job.unprinted().has(dot) }
      drops += new_drops
    }
  }

  Outcome {
    drops,
    is_given_up,
    is_unprinted: job.unprinted().has(dot),
    is_complete: job.is_complete(),
  }
}

pub data Tally {
  drops: Int,
  returned: Int,
  total: Int,
  printed: Int,
  remaining: Int,
  given_up: Int,
  is_complete: Bool,
}

// Runs a job over any steps, and adds up the drops in its masks, and what `give_up` returns.
pub fn tally(
  label: Bitmap,
  barcode: Area,
  head: Head,
  allowed_missing: Size,
  steps: [Step],
) -> Tally {
  spec dots = label.dots_in(label.bounds())
  claim fails == not label.covers(barcode)
  claim if succeeds {
    result.total == dots
      and result.printed == result.drops
      and result.remaining == dots - result.drops
      and result.given_up == result.returned
  }

  // A label is never called complete if it's short of more drops than are allowed or given up.
  claim if succeeds and result.is_complete {
    result.drops >= dots - result.returned - allowed_missing
  }

  var job = Job.new(label, barcode, head, allowed_missing), drops = 0, returned = 0
  for step in steps {
    // The prover can find this by itself, but only by a long search.
    invariant drops == job.printed() and returned == job.given_up()

    match step {
      :tick(tick) => drops += run_tick(tick, edit job).mask.count()
      :give_up(area) => returned += job.give_up(area) catch _ { continue }
    }
  }

  Tally {
    drops,
    returned,
    total: job.total(),
    printed: job.printed(),
    remaining: job.remaining(),
    given_up: job.given_up(),
    is_complete: job.is_complete(),
  }
}

// Runs a job over any steps, and returns whether the head may fire in one more timed tick.
pub fn may_fire_within_age_limit(
  label: Bitmap,
  head: Head,
  earlier: [Step],
  now: Time,
  latest: Sample?,
  timing: Timing,
) -> Bool {
  // Only if it has been handed a sample that is trusted and isn't too old. Handing in an old one
  // again, or one from the future, never helps.
  claim if succeeds and result {
    any sample: Sample {
      (latest == sample or was_handed(sample, earlier))
        and now - timing.max_age <= sample.time <= now
        and is_trusted(sample, head)
    }
  }

  var job = Job.new(label, label.bounds(), head)
  for at, step in earlier {
    invariant job.head == head
    invariant if job.kept.newest is some(newest) and is_trusted(newest, head) {
      was_handed(newest, earlier[..at])
    }

    match step {
      :tick(tick) => _ = run_tick(tick, edit job)
      :give_up(area) => _ = job.give_up(area) catch _ { continue }
    }
  }

  job.timed_tick(now, latest, timing).hold is none
}

spec fn is_trusted(sample: Sample, head: Head) -> Bool {
  sample.reading.uncertainty <= head.max_uncertainty
}

spec fn was_handed(sample: Sample, steps: [Step]) -> Bool {
  any step in steps { step is :tick(:timed(_, latest, _)) and latest == sample }
}

// Runs a job over any steps, and returns whether the last is a timed tick that may fire.
pub fn may_fire_after_clock_wait(label: Bitmap, head: Head, steps: [Step]) -> Bool {
  // If the clock has been seen to go back, it takes two samples from after the wait. So the speed
  // is never measured from one that was handed in before the step, or soon after it.
  claim if succeeds and result {
    any older: Sample {
      any newest: Sample {
        older.time < newest.time
          and is_trusted(older, head)
          and is_trusted(newest, head)
          and was_handed_since_wait(older, steps)
          and was_handed_since_wait(newest, steps)
      }
    }
  }

  var job = Job.new(label, label.bounds(), head), may_fire = false
  for at, step in steps {
    invariant job.head == head and job.kept.now == last_time(steps[..at])
    invariant job.kept.resume_time == end_of_wait(steps[..at]) + 1
    invariant if job.kept.older is some(older) and is_trusted(older, head) {
      was_handed_since_wait(older, steps[..at])
    }

    invariant if job.kept.newest is some(newest) and is_trusted(newest, head) {
      was_handed_since_wait(newest, steps[..at])
    }

    invariant if may_fire {
      job.kept.older is some(older)
        and job.kept.newest is some(newest)
        and is_trusted(older, head)
        and is_trusted(newest, head)
    }

    may_fire = false
    match step {
      :tick(tick) => may_fire = run_tick(tick, edit job).hold is none and tick is :timed(_, _, _)
      :give_up(area) => _ = job.give_up(area) catch _ { continue }
    }
  }

  may_fire
}

// Whether a sample has been handed in since the latest wait ended. Nothing has, during a wait.
spec fn was_handed_since_wait(sample: Sample, steps: [Step]) -> Bool {
  step = steps.last() else return false
  was_before = was_handed_since_wait(sample, steps[..steps.size - 1])
  :tick(:timed(now, latest, _)) = step else return was_before
  now > end_of_wait(steps) and (latest == sample or was_before)
}

// The last moment of the latest wait, or -1 if the clock has never been seen to go back.
spec fn end_of_wait(steps: [Step]) -> Int {
  step = steps.last() else return -1
  before = steps[..steps.size - 1]
  if step is :tick(:timed(now, _, timing)) and now < last_time(before) {
    now + timing.max_age
  } else {
    end_of_wait(before)
  }
}

// The time of the last timed tick, or 0 if there's been none.
spec fn last_time(steps: [Step]) -> Int {
  step = steps.last() else return 0
  if step is :tick(:timed(now, _, _)) { now } else { last_time(steps[..steps.size - 1]) }
}

// Makes two timed ticks in a row, and returns whether the head may fire in either.
pub fn may_fire_despite_stop(
  edit job: Job,
  now: Time,
  sample: Sample,
  timing: Timing,
  next: (Time, Sample?, Timing),
) -> Bool {
  spec is_stop = not is_trusted(sample, (old job).head)
  spec is_outdated = (old job).kept.newest is some(newest) and sample.time < newest.time

  // Whatever a stop's time, only a later sample can overrule it. No one sample can undo it, either.
  claim if is_stop and not is_outdated { not result }

  first = job.timed_tick(now, sample, timing)
  second = job.timed_tick(next.0, next.1, next.2)
  first.hold is none or second.hold is none
}

// Where a nozzle really is, which the package is never told.
pub data Place { x: Int, y: Int }

// Gives a job two readings, as one of its nozzles really moves from one place to another. Returns
// whether the head may fire after that.
pub fn plain_tick_allows_true_speed(
  edit job: Job,
  first: Reading,
  second: Reading,
  nozzle: Nozzle,
  from: Place,
  to: Place,
) -> Bool {
  spec head = old job.head
  require nozzle < job.head.nozzles

  // Readings that are honest can hide no more of its speed than their uncertainty allows.
  claim if result and is_honest(first, head, nozzle, from) and is_honest(second, head, nozzle, to) {
    is_within(to.x - from.x, to.y - from.y, head.max_travel + 2 * head.max_uncertainty)
  } by {
    errors_add_up(head, head.max_travel, first, second, nozzle, from, to)
  }

  _ = job.tick(first)
  job.tick(second).hold is none
}

// The same for a timed tick, where the nozzle's move is between the two samples that are kept.
pub fn timed_tick_allows_true_speed(
  edit job: Job,
  now: Time,
  latest: Sample?,
  timing: Timing,
  nozzle: Nozzle,
  from: Place,
  to: Place,
) -> Bool {
  spec head = old job.head
  require nozzle < job.head.nozzles

  claim if result {
    job.kept.newest is some(newest)
      and job.kept.older is some(older)
      and if is_honest(older.reading, head, nozzle, from)
          and is_honest(newest.reading, head, nozzle, to) {
            limit = head.max_travel * (newest.time - older.time) / timing.tick_length
            is_within(to.x - from.x, to.y - from.y, limit + 2 * head.max_uncertainty)
          }
  } by {
    if job.kept.newest is some(newest)
        and job.kept.older is some(older)
        and is_honest(older.reading, head, nozzle, from)
        and is_honest(newest.reading, head, nozzle, to) {
      spec limit = head.max_travel * (newest.time - older.time) / timing.tick_length
      errors_add_up(head, limit, older.reading, newest.reading, nozzle, from, to)
    }
  }

  job.timed_tick(now, latest, timing).hold is none
}

// Whether a nozzle is within a reading's uncertainty of where the reading puts it.
spec fn is_honest(reading: Reading, head: Head, nozzle: Nozzle, place: Place) -> Bool {
  row = Row.at(reading.pose, head.nozzles, head.pitch)
  is_within(place.x - row.x_of(nozzle), place.y - row.y_of(nozzle), reading.uncertainty)
}

proof fn errors_add_up(
  head: Head,
  limit: Size,
  first: Reading,
  second: Reading,
  nozzle: Nozzle,
  from: Place,
  to: Place,
) {
  spec before = Row.at(first.pose, head.nozzles, head.pitch)
  spec now = Row.at(second.pose, head.nozzles, head.pitch)
  spec (across, down) =
    (now.x_of(nozzle) - before.x_of(nozzle), now.y_of(nozzle) - before.y_of(nozzle))

  require nozzle < head.nozzles, keeps_to_limit(head, before, now, limit)
  require is_honest(first, head, nozzle, from), is_honest(second, head, nozzle, to)
  require first.uncertainty <= head.max_uncertainty, second.uncertainty <= head.max_uncertainty

  claim is_within(to.x - from.x, to.y - from.y, limit + 2 * head.max_uncertainty)

  spec (back_x, back_y) = (before.x_of(nozzle) - from.x, before.y_of(nozzle) - from.y)
  spec (on_x, on_y) = (to.x - now.x_of(nozzle), to.y - now.y_of(nozzle))
  nozzle_keeps_to_limit(head, before, now, limit, nozzle)
  moves_add(back_x, back_y, first.uncertainty, across, down, limit)
  moves_add(
    back_x + across,
    back_y + down,
    first.uncertainty + limit,
    on_x,
    on_y,
    second.uncertainty,
  )
}

// If the row's middle keeps a steady course, and the samples are honest about where it is, then an
// estimate that fires is within the uncertainty limit of where it really is when the drop lands.
pub proof fn steady_head_is_found(
  head: Head,
  timing: Timing,
  kept: Kept,
  older: Sample,
  newest: Sample,
  pose: Pose,
  from: Place,
  to: Place,
  landed: Place,
) {
  spec (first, second) = (older.reading, newest.reading)
  spec (gap, lead) = (newest.time - older.time, kept.now + timing.flight_time - newest.time)

  require kept.older == older,
    kept.newest == newest,
    timed_aim(head, timing, kept) == :fire_at(pose)
  require is_near(first.pose, from, first.uncertainty), is_near(second.pose, to, second.uncertainty)
  require (landed.x - to.x) * gap == (to.x - from.x) * lead
  require (landed.y - to.y) * gap == (to.y - from.y) * lead

  claim is_near(pose, landed, head.max_uncertainty)

  spec both = first.uncertainty + second.uncertainty
  errors_scale(second.pose.x - first.pose.x, to.x - from.x, landed.x - to.x, both, lead, gap)
  errors_scale(second.pose.y - first.pose.y, to.y - from.y, landed.y - to.y, both, lead, gap)
}

// An error in a measured change grows with the lead, and rounding adds nothing to that.
proof fn errors_scale(measured: Int, real: Int, onward: Int, error: Int, lead: Int, gap: Int) {
  require gap > 0, lead >= 0, (measured - real).abs() <= error, onward * gap == real * lead
  claim (measured * lead / gap - onward).abs() <= (error * lead).ceil_div(gap)
}

// This is measured along each axis.
spec fn is_near(pose: Pose, place: Place, limit: Int) -> Bool {
  (pose.x - place.x).abs() <= limit and (pose.y - place.y).abs() <= limit
}

fn drops_from(mask: Mask, row: Row, dot: Dot) -> Int {
  claim 0 <= result <= max_nozzles
  claim (result > 0) == any n in 0..max_nozzles { hits(mask, row, n, dot) }
  claim if result > 1 {
    any n in 0..max_nozzles {
      any other in 0..n { hits(mask, row, n, dot) and hits(mask, row, other, dot) }
    }
  }

  var drops = 0
  for nozzle in 0..max_nozzles {
    invariant (drops > 0) == any n in 0..nozzle { hits(mask, row, n, dot) }

    drops += Int(hits(mask, row, nozzle, dot))
  }

  drops
}

fn hits(mask: Mask, row: Row, nozzle: Nozzle, dot: Dot) -> Bool {
  mask.has(nozzle) and row.dot_under(nozzle) == dot
}
