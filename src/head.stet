// Describes the print head, and decides whether it's steady enough to fire.
import ./geometry { Nozzle, NozzleCount, Pitch, Pose, Row, Swing, one_dot, swing_is_enough }
import ./proofs/lengths { is_within, moves_add }

// A length in the same fixed point as a Coordinate.
pub type Distance = Int where 0 <= it < 1 << 31

pub data Head {
  nozzles: NozzleCount,
  pitch: Pitch = one_dot,

  // The furthest that any nozzle may have moved since the plain tick before, or in a timed tick's
  // `tick_length`, for the head to fire. It's measured between readings, so the true move between
  // them can be longer by twice `max_uncertainty`.
  max_travel: Distance,

  // The largest uncertainty that a reading may have, for the head to fire.
  max_uncertainty: Distance,
}

// What the position sensors report for one tick. The uncertainty is how far any nozzle may be from
// where the pose puts it, so it has to allow for an error in the angle too.
pub data Reading { pose: Pose, uncertainty: Distance }

// Why the head may not fire in a tick. A wait is the time after the clock steps back, in which
// timed ticks ignore their samples.
pub type Hold =
  | no_reading     // There's no reading, the newest sample is too old, or the job is in a wait.
  | uncertain      // The reading or the estimate is too uncertain, or is out of a pose's range.
  | speed_unknown  // There's no trusted reading from just before this one to measure from.
  | too_fast       // Part of the row has moved too far, by sliding or by twisting.

// What either kind of tick decides to do.
pub type Aim = fire_at(Pose) | hold(Hold)

pub fn is_too_uncertain(head: Head, reading: Reading) -> Bool {
  reading.uncertainty > head.max_uncertainty
}

// Returns the pose, if there's a reading that can be trusted.
pub fn trusted_pose(head: Head, reading: Reading?) -> Pose? {
  given = try reading
  if is_too_uncertain(head, given) { none } else { given.pose }
}

pub fn row_at(head: Head, pose: Pose) -> Row { Row.at(pose, head.nozzles, head.pitch) }

// Returns where a plain tick fires, or why it may not. `previous` is where the head was in the tick
// before, if that was a plain one with a trusted reading.
pub fn plain_aim(head: Head, swing: Swing, previous: Pose?, reading: Reading?) -> Aim {
  proved require swing == Swing.of(head.nozzles, head.pitch)
  claim match result {
    :fire_at(pose) => first_plain_hold(head, previous, reading) is none and pose == reading?.pose
    :hold(reason) => first_plain_hold(head, previous, reading) == reason
  }

  now = reading else return :hold(:no_reading)
  if is_too_uncertain(head, now) { return :hold(:uncertain) }
  from = previous else return :hold(:speed_unknown)
  to = now.pose
  is_slow = is_clearly_slow(head, swing, from, to)
    or is_slow_enough(head, row_at(head, from), row_at(head, to), head.max_travel)
  if is_slow { :fire_at(to) } else { :hold(:too_fast) }
}

// Whether the middle of the row has moved so little that there's room to spare for its turn. That
// settles most ticks without working out where the nozzles are.
inline fn is_clearly_slow(head: Head, swing: Swing, before: Pose, now: Pose) -> Bool {
  claim if result and swing == Swing.of(head.nozzles, head.pitch) {
    keeps_to_limit(head, row_at(head, before), row_at(head, now), head.max_travel)
  } by {
    room_for_swing_is_enough(head, before, now)
  }

  limit = head.max_travel - swing.between(before.angle, now.angle)
  (across, down) = ((now.x - before.x).abs(), (now.y - before.y).abs())
  across <= limit and down <= limit and across * across + down * down <= limit * limit
}

// The row is straight, so no nozzle moves further than the faster of its two ends.
pub fn is_slow_enough(head: Head, before: Row, now: Row, limit: Size) -> Bool {
  claim result == keeps_to_limit(head, before, now, limit)

  proof ends_are_fastest(head, before, now)
  stays_within(before, now, 0, limit) and stays_within(before, now, head.nozzles - 1, limit)
}

fn stays_within(before: Row, now: Row, nozzle: Nozzle, limit: Size) -> Bool {
  claim result == (travel_squared(before, now, nozzle) <= limit * limit)

  across = (now.x_of(nozzle) - before.x_of(nozzle)).abs()
  down = (now.y_of(nozzle) - before.y_of(nozzle)).abs()
  prove travel_squared(before, now, nozzle) == across * across + down * down

  // The first two tests are only for speed. Under a long limit, the squares don't fit in an Int.
  across <= limit
    and down <= limit
    and i128(across) * across + i128(down) * down <= i128(limit) * limit
}

// The first reason for a plain tick to hold that applies.
pub spec fn first_plain_hold(head: Head, previous: Pose?, reading: Reading?) -> Hold? {
  now = reading else return :no_reading
  if now.uncertainty > head.max_uncertainty { return :uncertain }
  before = previous else return :speed_unknown
  (from, to) = (row_at(head, before), row_at(head, now.pose))
  if keeps_to_limit(head, from, to, head.max_travel) { none } else { :too_fast }
}

// Whether every nozzle has moved no further than the limit, in a straight line.
pub spec fn keeps_to_limit(head: Head, before: Row, now: Row, limit: Int) -> Bool {
  every n in 0..head.nozzles { travel_squared(before, now, n) <= limit * limit }
}

spec fn travel_squared(before: Row, now: Row, nozzle: Int) -> Int {
  across = now.x - before.x + nozzle * (now.step_x - before.step_x)
  down = now.y - before.y + nozzle * (now.step_y - before.step_y)
  across * across + down * down
}

// The limit is on the distance between a nozzle's two places.
pub proof fn nozzle_keeps_to_limit(head: Head, before: Row, now: Row, limit: Size, nozzle: Nozzle) {
  spec across = now.x_of(nozzle) - before.x_of(nozzle)
  spec down = now.y_of(nozzle) - before.y_of(nozzle)

  require nozzle < head.nozzles, keeps_to_limit(head, before, now, limit)

  claim is_within(across, down, limit)

  prove travel_squared(before, now, nozzle) == across * across + down * down
}

proof fn room_for_swing_is_enough(head: Head, before: Pose, now: Pose) {
  spec swing = Swing.of(head.nozzles, head.pitch).between(before.angle, now.angle)
  spec (from, to) = (row_at(head, before), row_at(head, now))
  spec (across, down) = (now.x - before.x, now.y - before.y)

  require is_within(across, down, head.max_travel - swing)

  claim every n in 0..head.nozzles {
    travel_squared(from, to, n) <= head.max_travel * head.max_travel
  } by {
    spec (moved_x, moved_y) = (to.x_of(n) - from.x_of(n), to.y_of(n) - from.y_of(n))
    swing_is_enough(before, now, head.nozzles, head.pitch, n)
    moves_add(across, down, head.max_travel - swing, moved_x - across, moved_y - down, swing)
  }
}

proof fn ends_are_fastest(head: Head, before: Row, now: Row) {
  claim every n in 0..head.nozzles {
    travel_squared(before, now, n)
      <= max(travel_squared(before, now, 0), travel_squared(before, now, head.nozzles - 1))
  } by {
    is_convex(before, now, n, head.nozzles - 1)
  }
}

// The squared travel is a parabola in the nozzle's number, and it opens upward.
proof fn is_convex(before: Row, now: Row, n: Int, last: Int) {
  require 0 <= n <= last
  claim travel_squared(before, now, n)
    <= max(travel_squared(before, now, 0), travel_squared(before, now, last))

  spec turn_x = now.step_x - before.step_x
  spec turn_y = now.step_y - before.step_y
  spec bend = turn_x * turn_x + turn_y * turn_y
  spec slope = 2 * ((now.x - before.x) * turn_x + (now.y - before.y) * turn_y)

  // This is the parabola, multiplied out.
  prove travel_squared(before, now, n) == travel_squared(before, now, 0) + n * (slope + n * bend)
  parabola_peaks_at_an_end(slope, bend, n, last)
}

proof fn parabola_peaks_at_an_end(slope: Int, bend: Int, n: Int, last: Int) {
  require 0 <= n <= last, bend >= 0
  claim n * (slope + n * bend) <= max(0, last * (slope + last * bend))
}
