// Keeps the sensor's newest samples, and works out from them where the head is between samples.
//
// When the clock steps back, the samples are forgotten and a *wait* begins, in which none is kept.
// A sample that's too uncertain is a *stop*, which is how a caller ends the firing at once.
import ./geometry { Angle, Coordinate, Pose, full_turn }
import ./head {
  Aim, Distance, Head, Hold, Reading, is_slow_enough, is_too_uncertain, keeps_to_limit, row_at,
  trusted_pose,
}

// In microseconds, on any clock that the ticks and the samples share.
pub type Time = Int where 0 <= it <= 1_000_000_000_000_000

// Lengths of time, in microseconds.
pub type Period = Int where 1 <= it <= 1_000_000
pub type Delay = Int where 0 <= it <= 1_000_000

pub data Timing {
  // The time in which a nozzle may cover the head's `max_travel`.
  tick_length: Period,

  // The oldest that the newest sample may be, and the longest gap between two, for the head to
  // fire.
  max_age: Period,

  // How long a drop takes to land.
  flight_time: Delay = 0,
}

// A reading, with the time when it was taken.
pub data Sample { time: Time, reading: Reading }

// What a job remembers from its timed ticks.
pub type Kept {
  pub readonly older: Sample? = none,
  pub readonly newest: Sample? = none,

  // The time of the last timed tick.
  pub readonly now: Time = 0,

  // The first time after the latest wait. Until then, no sample is kept.
  pub readonly resume_time: Int = 0,
}
  where if newest is some(sample) { sample.time <= now and resume_time <= now },
    if older is some(first) { newest is some(second) and first.time < second.time }

pub const nothing_kept = Kept {}

// The times stay, so that a plain tick neither ends a wait nor hides a step back of the clock.
pub fn Kept.without_samples(self) -> Kept { Kept { now: @now, resume_time: @resume_time } }

// Returns what's kept after a timed tick that is handed `latest`.
pub fn keep(before: Kept, head: Head, timing: Timing, now: Time, latest: Sample?) -> Kept {
  claim result.now == now
  claim result.resume_time
    == if now < before.now { now + timing.max_age + 1 } else { before.resume_time }
  claim (result.older, result.newest)
    == if now < result.resume_time {
      (none, none)
    } else {
      samples_after(before, head, now, latest)
    }

  kept = before.at_tick(now, timing)
  if kept.is_waiting() { return kept }
  sample = latest else return kept
  if is_stop(head, sample) { kept.with_stop(sample) } else { kept.with_sample(sample) }
}

// A sample doesn't say which clock timed it. So when the clock goes back, the job waits until the
// sensor has had time to replace those from before the step.
fn Kept.at_tick(self, now: Time, timing: Timing) -> Kept {
  if now < @now {
    Kept { now, resume_time: now + timing.max_age + 1 }
  } else {
    Kept { ..self, now }
  }
}

fn Kept.is_waiting(self) -> Bool { @now < @resume_time }

fn is_stop(head: Head, sample: Sample) -> Bool { is_too_uncertain(head, sample.reading) }

// A sample is only kept if it's later than the newest, and no later than the present.
fn Kept.with_sample(self, sample: Sample) -> Kept {
  require not @is_waiting()

  if sample.time > @now { return self }
  if @newest is some(newest) and sample.time <= newest.time { return self }
  Kept { ..self, older: @newest, newest: sample }
}

// Only a later sample may overrule a stop. So one from the future is timed at the present, and one
// that ties with the newest takes its place.
fn Kept.with_stop(self, given: Sample) -> Kept {
  require not @is_waiting()

  stop = Sample { ..given, time: min(given.time, @now) }
  if @newest?.time == stop.time { Kept { ..self, newest: stop } } else { @with_sample(stop) }
}

// Returns where the head will be when a drop that is fired now lands, or why it may not fire.
pub fn timed_aim(head: Head, timing: Timing, kept: Kept) -> Aim {
  claim match result {
    :fire_at(pose) =>
      first_timed_hold(head, timing, kept) is none and is_estimate(pose, timing, kept)
    :hold(reason) => first_timed_hold(head, timing, kept) == reason
  }

  newest = kept.newest else return :hold(:no_reading)
  age = kept.now - newest.time
  if age > timing.max_age { return :hold(:no_reading) }
  to = trusted_pose(head, newest.reading) else return :hold(:uncertain)

  older = kept.older else return :hold(:speed_unknown)
  from = trusted_pose(head, older.reading) else return :hold(:speed_unknown)
  gap = newest.time - older.time
  if gap > timing.max_age { return :hold(:speed_unknown) }

  ahead = estimate(older.reading, newest.reading, gap, age + timing.flight_time)
  pose = trusted_pose(head, ahead) else return :hold(:uncertain)
  limit = head.max_travel * gap / timing.tick_length
  is_slow = is_slow_enough(head, row_at(head, from), row_at(head, to), limit)
  if is_slow { :fire_at(pose) } else { :hold(:too_fast) }
}

// A sample's age, plus a flight time.
type Lead = Int where 0 <= it <= 2_000_000

// Carries on the move between two readings for a further `lead`. Returns none if that's too far out
// for a Pose, or too uncertain for a Distance, and so for any head.
fn estimate(older: Reading, newest: Reading, gap: Period, lead: Lead) -> Reading? {
  spec exact = exact_estimate(older, newest, gap, lead)
  claim (result is not none) == (exact.is_in_range() and exact.uncertainty < 1 << 31)
  claim if result is some(found) {
    exact.is_at(found.pose) and exact.uncertainty == found.uncertainty
  }

  (from, to) = (older.pose, newest.pose)
  x = try Coordinate.of(to.x + (to.x - from.x) * lead / gap)
  y = try Coordinate.of(to.y + (to.y - from.y) * lead / gap)
  angle = (to.angle + shorter_turn(from.angle, to.angle) * lead / gap).floor_mod(full_turn)
  growth = ((older.uncertainty + newest.uncertainty) * lead).ceil_div(gap)
  Reading { pose: Pose { x, y, angle }, uncertainty: try Distance.of(newest.uncertainty + growth) }
}

// Clockwise is positive, and half a turn counts as clockwise.
fn shorter_turn(from: Angle, to: Angle) -> Int {
  claim -32_768 < result <= 32_768 and (from + result).floor_mod(65_536) == to

  clockwise = (to - from).floor_mod(full_turn)
  if clockwise <= full_turn / 2 { clockwise } else { clockwise - full_turn }
}

// The rest says what a timed tick has to do, for the claims to use. None of it is compiled.

// The older and the newest sample after a tick that's outside a wait.
spec fn samples_after(before: Kept, head: Head, now: Time, latest: Sample?) -> (Sample?, Sample?) {
  Sample { time, reading } = latest else return (before.older, before.newest)
  newest_time = before.newest?.time else -1
  if reading.uncertainty <= head.max_uncertainty {
    if newest_time < time <= now { (before.newest, latest) } else { (before.older, before.newest) }
  } else if time < newest_time {
    (before.older, before.newest)
  } else {
    stop = Sample { time: min(time, now), reading }
    (if stop.time == newest_time { before.older } else { before.newest }, stop)
  }
}

// The first reason for a timed tick to hold that applies.
pub spec fn first_timed_hold(head: Head, timing: Timing, kept: Kept) -> Hold? {
  newest = kept.newest else return :no_reading
  if newest.time + timing.max_age < kept.now { return :no_reading }
  if newest.reading.uncertainty > head.max_uncertainty { return :uncertain }
  first = kept.older else return :speed_unknown
  if first.reading.uncertainty > head.max_uncertainty or first.time + timing.max_age < newest.time {
    return :speed_unknown
  }

  (gap, lead) = (newest.time - first.time, kept.now + timing.flight_time - newest.time)
  exact = exact_estimate(first.reading, newest.reading, gap, lead)
  if exact.uncertainty > head.max_uncertainty or not exact.is_in_range() { return :uncertain }
  (from, to) = (row_at(head, first.reading.pose), row_at(head, newest.reading.pose))
  if keeps_to_limit(head, from, to, head.max_travel * gap / timing.tick_length) { return none }
  :too_fast
}

// Whether there are two samples, and a pose is where they lead by the time that a drop lands.
pub spec fn is_estimate(pose: Pose, timing: Timing, kept: Kept) -> Bool {
  newest = kept.newest else return false
  first = kept.older else return false
  (gap, lead) = (newest.time - first.time, kept.now + timing.flight_time - newest.time)
  exact_estimate(first.reading, newest.reading, gap, lead).is_at(pose)
}

spec data Estimate { x: Int, y: Int, angle: Int, uncertainty: Int }

spec fn Estimate.is_at(self, pose: Pose) -> Bool {
  @x == pose.x and @y == pose.y and @angle == pose.angle
}

spec fn Estimate.is_in_range(self) -> Bool { -(1 << 31) <= min(@x, @y) and max(@x, @y) < 1 << 31 }

spec fn exact_estimate(older: Reading, newest: Reading, gap: Int, lead: Int) -> Estimate {
  opaque

  require gap > 0

  (from, to) = (older.pose, newest.pose)
  Estimate {
    x: to.x + share(to.x - from.x, lead, gap),
    y: to.y + share(to.y - from.y, lead, gap),
    angle: (to.angle + share(shorter_turn(from.angle, to.angle), lead, gap)).floor_mod(65_536),
    uncertainty: newest.uncertainty
      + ((older.uncertainty + newest.uncertainty) * lead).ceil_div(gap),
  }
}

// A change × lead ÷ gap, rounded toward zero.
spec fn share(change: Int, lead: Int, gap: Int) -> Int {
  require gap > 0

  if change >= 0 { (change * lead).floor_div(gap) } else { -(-change * lead).floor_div(gap) }
}
