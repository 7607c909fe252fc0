// Keeps the sensor's newest samples, and works out from them where the head is between samples.
import ./geometry { Angle, Coordinate, Pose, full_turn }
import ./head { Distance, Head, Hold, Reading, is_slow_enough, row_at, trusted_pose }

// In microseconds, on any clock that the ticks and the samples share.
pub type Time = Int where 0 <= it <= 1_000_000_000_000_000

// Lengths of time, in microseconds.
pub type Period = Int where 1 <= it <= 1_000_000
pub type Delay = Int where 0 <= it <= 1_000_000

pub data Timing {
  // The time in which a nozzle may cover the head's `max_travel`.
  tick_length: Period,

  // The oldest that the newest sample may be, and the longest gap between two, for the head to
  // fire.
  max_age: Period,

  // How long a drop takes to land.
  flight_time: Delay = 0,
}

// A reading, with the time when it was taken.
pub data Sample { time: Time, reading: Reading }

// The samples that are kept after a timed tick, and that tick's time.
pub type Kept { pub readonly older: Sample?, pub readonly newest: Sample, pub readonly now: Time }
  where newest.time <= now and if older is some(sample) { sample.time < newest.time }

// Returns what's kept after a tick that is handed `latest`, or none if no sample is.
pub fn keep(before: Kept?, now: Time, latest: Sample?) -> Kept? {
  if before is some(kept) and kept.now <= now {
    if latest is some(sample) and kept.newest.time < sample.time <= now {
      return Kept { older: kept.newest, newest: sample, now }
    }

    return Kept { ..kept, now }
  }

  // Either there were no samples, or the clock has gone back and their ages are unknown.
  sample = try latest
  if sample.time <= now { Kept { older: none, newest: sample, now } } else { none }
}

pub type Aim = fire_at(Pose) | hold(Hold)

// Returns where the head will be when a drop that is fired now lands, or why it may not fire.
pub fn aim(head: Head, timing: Timing, samples: Kept?) -> Aim {
  kept = samples else return :hold(:no_reading)
  newest = kept.newest.reading
  age = kept.now - kept.newest.time
  if age > timing.max_age { return :hold(:no_reading) }
  to = trusted_pose(head, newest) else return :hold(:uncertain)

  older = kept.older else return :hold(:speed_unknown)
  from = trusted_pose(head, older.reading) else return :hold(:speed_unknown)
  gap = kept.newest.time - older.time
  if gap > timing.max_age { return :hold(:speed_unknown) }

  ahead = estimate(older.reading, newest, gap, age + timing.flight_time)
  pose = trusted_pose(head, ahead) else return :hold(:uncertain)
  limit = head.max_travel * gap / timing.tick_length
  is_slow = is_slow_enough(head, row_at(head, from), row_at(head, to), limit)
  if is_slow { :fire_at(pose) } else { :hold(:too_fast) }
}

// A sample's age, plus a flight time.
type Lead = Int where 0 <= it <= 2_000_000

// Carries on the move between two readings for a further `lead`. Returns none if that's too far out
// for a Pose, or too uncertain for a Distance, and so for any head.
fn estimate(older: Reading, newest: Reading, gap: Period, lead: Lead) -> Reading? {
  (from, to) = (older.pose, newest.pose)
  x = try Coordinate.of(to.x + (to.x - from.x) * lead / gap)
  y = try Coordinate.of(to.y + (to.y - from.y) * lead / gap)
  angle = (to.angle + shorter_turn(from.angle, to.angle) * lead / gap).floor_mod(full_turn)
  growth = ((older.uncertainty + newest.uncertainty) * lead).ceil_div(gap)
  Reading { pose: Pose { x, y, angle }, uncertainty: try Distance.of(newest.uncertainty + growth) }
}

// Clockwise is positive, and half a turn counts as clockwise.
fn shorter_turn(from: Angle, to: Angle) -> Int {
  clockwise = (to - from).floor_mod(full_turn)
  if clockwise <= full_turn / 2 { clockwise } else { clockwise - full_turn }
}
