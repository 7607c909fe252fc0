import ./geometry { Pose }

fn sample_at(time: Time, x: Int = 0) -> Sample {
  Sample { time, reading: Reading { pose: Pose { x, y: 0, angle: 0 }, uncertainty: 0 } }
}

// These were kept by a tick at 250.
const two_samples = Kept { older: sample_at(100), newest: sample_at(200), now: 250 }

test "the newest two samples are kept" {
  first = keep(none, 100, sample_at(100))
  expect first == Kept { older: none, newest: sample_at(100), now: 100 }
  expect keep(first, 250, sample_at(200)) == two_samples
  expect keep(two_samples, 250, sample_at(201))
    == Kept { older: sample_at(200), newest: sample_at(201), now: 250 }
}

test "a sample is ignored if it's from the future, or no later than the newest" {
  expect keep(two_samples, 300, sample_at(each(50, 150, 200, 301), x: 7))
    == Kept { ..two_samples, now: 300 }
  expect keep(none, 300, sample_at(301)) is none
}

test "a tick with no sample keeps those that there are" {
  expect keep(two_samples, 300, none) == Kept { ..two_samples, now: 300 }
  expect keep(none, 300, none) is none
}

test "a tick that's earlier than the last forgets both samples, and then takes its own" {
  expect keep(two_samples, 249, none) is none
  expect keep(two_samples, 249, sample_at(250)) is none
  expect keep(two_samples, 249, sample_at(150))
    == Kept { older: none, newest: sample_at(150), now: 249 }
}
