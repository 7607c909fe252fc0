import ./readings { reading_at, sample_at }

// These were kept by a tick at 250.
const two_samples = Kept { older: sample_at(100), newest: sample_at(200), now: 250 }

// This head only trusts an exact sample, so any other is a stop.
fn after_tick(before: Kept, now: Time, latest: Sample?) -> Kept {
  head = Head { nozzles: 1, max_travel: 0, max_uncertainty: 0 }
  keep(before, head, Timing { tick_length: 10, max_age: 100 }, now, latest)
}

test "the newest two samples are kept" {
  first = after_tick(nothing_kept, 100, sample_at(100))
  expect first == Kept { newest: sample_at(100), now: 100 }
  expect after_tick(first, 250, sample_at(200)) == two_samples
  expect after_tick(two_samples, 250, sample_at(201))
    == Kept { older: sample_at(200), newest: sample_at(201), now: 250 }
}

test "a trusted sample is ignored if it's from the future, or no later than the newest" {
  expect after_tick(two_samples, 300, sample_at(each(50, 150, 200, 301), x: 7))
    == Kept { ..two_samples, now: 300 }
  expect after_tick(nothing_kept, 300, sample_at(301)) == Kept { now: 300 }
}

test "a stop is timed no later than the present, and replaces a newest sample of the same time" {
  expect after_tick(two_samples, 250, sample_at(199, uncertainty: 1)) == two_samples
  expect after_tick(two_samples, 250, sample_at(200, uncertainty: 1))
    == Kept { ..two_samples, newest: sample_at(200, uncertainty: 1) }

  stopped = after_tick(two_samples, 250, sample_at(each(250, 251, 9000), uncertainty: 1))
  expect stopped == Kept { older: sample_at(200), newest: sample_at(250, uncertainty: 1), now: 250 }
  expect after_tick(stopped, 250, sample_at(9000, uncertainty: 1)) == stopped
  expect after_tick(nothing_kept, 300, sample_at(301, uncertainty: 1))
    == Kept { newest: sample_at(300, uncertainty: 1), now: 300 }
}

test "a tick with no sample keeps those that there are" {
  expect after_tick(two_samples, 300, none) == Kept { ..two_samples, now: 300 }
  expect after_tick(nothing_kept, 300, none) == Kept { now: 300 }
}

test "a tick that's earlier than the last forgets both samples, and starts a wait" {
  latest = each(none, some(sample_at(250)), some(sample_at(150)))
  expect after_tick(two_samples, 249, latest) == Kept { now: 249, resume_time: 350 }
}

test "an estimate's change is rounded toward zero, and its uncertainty up" {
  expect estimate(reading_at(90, 110, 110, 1), reading_at(100, 100, 100, 3), gap: 3, lead: 1)
    == reading_at(103, 97, 97, 5)
  expect estimate(reading_at(-90, -110, 90), reading_at(-100, -100, 100), gap: 3, lead: 2)
    == reading_at(-106, -94, 106)
}

test "an estimate turns the shorter way, clockwise on a tie, and wraps" {
  (from, to, expected) = each(
    (0, 32_768, 49_152),
    (32_768, 0, 16_384),
    (0, 32_769, 16_386),
    (65_000, 65_500, 214),
    (500, 100, 65_436),
    (100, 65_436, 65_336),
  )

  expect estimate(reading_at(0, 0, from), reading_at(0, 0, to), gap: 2, lead: 1)
    == reading_at(0, 0, expected)
}

const far = (1 << 31) - 1

// Aims a head that has the loosest limits, from samples that are a microsecond apart.
fn aim_loosely(older: Reading, newest: Reading, flight_time: Delay) -> Aim {
  head = Head { nozzles: 1, max_travel: far, max_uncertainty: far }
  first = after_tick(nothing_kept, 0, Sample { time: 0, reading: older })
  kept = after_tick(first, 1, Sample { time: 1, reading: newest })
  timed_aim(head, Timing { tick_length: 1, max_age: 1, flight_time }, kept)
}

test "an estimate may reach the edge of a pose's range, and is uncertain beyond it" {
  (x, y) = each((far, 0), (0, far), (-far - 1, 0), (0, -far - 1))
  (older, newest) =
    (reading_at(x - 2 * x.sign(), y - 2 * y.sign()), reading_at(x - x.sign(), y - y.sign()))
  expect aim_loosely(older, newest, 1) == :fire_at(Pose { x, y, angle: 0 })
  expect aim_loosely(older, newest, 2) == :hold(:uncertain)
}

test "an estimate that's too uncertain for a Distance holds any head" {
  (older, newest) = (reading_at(0, 0, uncertainty: 1), reading_at(0, 0, uncertainty: far / 2))
  expect aim_loosely(older, newest, 1) == :fire_at(newest.pose)
  expect aim_loosely(older, newest, each(2, 1_000_000)) == :hold(:uncertain)
}

test "an estimate that's both uncertain and too fast is reported as uncertain" {
  expect aim_loosely(reading_at(-far, 0), reading_at(far, 0), 0) == :hold(:too_fast)
  expect aim_loosely(reading_at(-far, 0), reading_at(far, 0), 1) == :hold(:uncertain)
}

test "the travel limit is scaled to the gap, and rounded down" {
  head = Head { nozzles: 1, max_travel: 10, max_uncertainty: 0 }
  timing = Timing { tick_length: 15, max_age: 100 }
  at_limit = Kept { older: sample_at(100), newest: sample_at(200, x: 66), now: 200 }
  expect timed_aim(head, timing, at_limit) == :fire_at(reading_at(66).pose)
  expect timed_aim(head, timing, Kept { ..at_limit, newest: sample_at(200, x: 67) })
    == :hold(:too_fast)

  // That gap was just at the age limit too.
  expect timed_aim(head, Timing { ..timing, max_age: 99 }, at_limit) == :hold(:speed_unknown)
}
