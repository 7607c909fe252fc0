// Laws about the head's true speed and place, when its readings are honest.
part of proved

// Where a nozzle really is, which the package is never told.
pub data Place { x: Int, y: Int }

// Gives a job two readings, as one of its nozzles really moves from one place to another. Returns
// whether the head may fire after that.
pub fn plain_tick_allows_true_speed(
  edit job: Job,
  first: Reading,
  second: Reading,
  nozzle: Nozzle,
  from: Place,
  to: Place,
) -> Bool {
  spec head = old job.head
  require nozzle < job.head.nozzles

  // Readings that are honest can hide no more of its speed than their uncertainty allows.
  claim if result and is_honest(first, head, nozzle, from) and is_honest(second, head, nozzle, to) {
    is_within(to.x - from.x, to.y - from.y, head.max_travel + 2 * head.max_uncertainty)
  } by {
    errors_add_up(head, head.max_travel, first, second, nozzle, from, to)
  }

  _ = job.tick(first)
  job.tick(second).hold is none
}

// The same for a timed tick, where the nozzle's move is between the two samples that are kept.
pub fn timed_tick_allows_true_speed(
  edit job: Job,
  now: Time,
  latest: Sample?,
  timing: Timing,
  nozzle: Nozzle,
  from: Place,
  to: Place,
) -> Bool {
  spec head = old job.head
  require nozzle < job.head.nozzles

  claim if result {
    job.kept.newest is some(newest)
      and job.kept.older is some(older)
      and if is_honest(older.reading, head, nozzle, from)
          and is_honest(newest.reading, head, nozzle, to) {
            limit = head.max_travel * (newest.time - older.time) / timing.tick_length
            is_within(to.x - from.x, to.y - from.y, limit + 2 * head.max_uncertainty)
          }
  } by {
    if job.kept.newest is some(newest)
        and job.kept.older is some(older)
        and is_honest(older.reading, head, nozzle, from)
        and is_honest(newest.reading, head, nozzle, to) {
      spec limit = head.max_travel * (newest.time - older.time) / timing.tick_length
      errors_add_up(head, limit, older.reading, newest.reading, nozzle, from, to)
    }
  }

  job.timed_tick(now, latest, timing).hold is none
}

// Whether a nozzle is within a reading's uncertainty of where the reading puts it.
spec fn is_honest(reading: Reading, head: Head, nozzle: Nozzle, place: Place) -> Bool {
  row = Row.at(reading.pose, head.nozzles, head.pitch)
  is_within(place.x - row.x_of(nozzle), place.y - row.y_of(nozzle), reading.uncertainty)
}

proof fn errors_add_up(
  head: Head,
  limit: Size,
  first: Reading,
  second: Reading,
  nozzle: Nozzle,
  from: Place,
  to: Place,
) {
  spec before = Row.at(first.pose, head.nozzles, head.pitch)
  spec now = Row.at(second.pose, head.nozzles, head.pitch)
  spec (across, down) =
    (now.x_of(nozzle) - before.x_of(nozzle), now.y_of(nozzle) - before.y_of(nozzle))

  require nozzle < head.nozzles, keeps_to_limit(head, before, now, limit)
  require is_honest(first, head, nozzle, from), is_honest(second, head, nozzle, to)
  require first.uncertainty <= head.max_uncertainty, second.uncertainty <= head.max_uncertainty

  claim is_within(to.x - from.x, to.y - from.y, limit + 2 * head.max_uncertainty)

  spec (back_x, back_y) = (before.x_of(nozzle) - from.x, before.y_of(nozzle) - from.y)
  spec (on_x, on_y) = (to.x - now.x_of(nozzle), to.y - now.y_of(nozzle))
  nozzle_keeps_to_limit(head, before, now, limit, nozzle)
  moves_add(back_x, back_y, first.uncertainty, across, down, limit)
  moves_add(
    back_x + across,
    back_y + down,
    first.uncertainty + limit,
    on_x,
    on_y,
    second.uncertainty,
  )
}

// If the row's middle keeps a steady course, and the samples are honest about where it is, then an
// estimate that fires is within the uncertainty limit of where it really is when the drop lands.
pub proof fn steady_head_is_found(
  head: Head,
  timing: Timing,
  kept: Kept,
  older: Sample,
  newest: Sample,
  pose: Pose,
  from: Place,
  to: Place,
  landed: Place,
) {
  spec (first, second) = (older.reading, newest.reading)
  spec (gap, lead) = (newest.time - older.time, kept.now + timing.flight_time - newest.time)

  require kept.older == older,
    kept.newest == newest,
    timed_aim(head, timing, kept) == :fire_at(pose)
  require is_near(first.pose, from, first.uncertainty), is_near(second.pose, to, second.uncertainty)
  require (landed.x - to.x) * gap == (to.x - from.x) * lead
  require (landed.y - to.y) * gap == (to.y - from.y) * lead

  claim is_near(pose, landed, head.max_uncertainty)

  spec both = first.uncertainty + second.uncertainty
  errors_scale(second.pose.x - first.pose.x, to.x - from.x, landed.x - to.x, both, lead, gap)
  errors_scale(second.pose.y - first.pose.y, to.y - from.y, landed.y - to.y, both, lead, gap)
}

// An error in a measured change grows with the lead, and rounding adds nothing to that.
proof fn errors_scale(measured: Int, real: Int, onward: Int, error: Int, lead: Int, gap: Int) {
  require gap > 0, lead >= 0, (measured - real).abs() <= error, onward * gap == real * lead
  claim (measured * lead / gap - onward).abs() <= (error * lead).ceil_div(gap)
}

// This is measured along each axis.
spec fn is_near(pose: Pose, place: Place, limit: Int) -> Bool {
  (pose.x - place.x).abs() <= limit and (pose.y - place.y).abs() <= limit
}
