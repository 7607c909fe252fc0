// Checks that settings which are chosen as README.md advises do what it says. The functions named
// advised_ are that advice, so change the two together. Times are in microseconds.
import wanderprint { Head, Job, Period, Pose, Reading, Sample, Timing, one_dot }
import ../src/samples { solid }

// The longest times between samples and between ticks, and the sensor's longest delay.
data Rates { sample_gap: Int, tick_gap: Int, delay: Int = 0 }

fn advised_max_age(rates: Rates) -> Period { rates.sample_gap + rates.delay + 25 }

// Sweeps 200 dots with a sensor that reports every 125, and returns how many print.
fn printed_with_fast_sensor(tick_gap: Period, max_age: Period) -> Int {
  label = solid(200, 1)
  head = Head { nozzles: 1, max_travel: one_dot, max_uncertainty: one_dot / 2 }
  var job = Job.new(label, label.bounds(), head)
  for now in 0..54_000 by tick_gap {
    time = now / 125 * 125
    pose = Pose { x: time * one_dot / 250 - 8 * one_dot, y: one_dot / 2, angle: 0 }
    latest = Sample { time, reading: Reading { pose, uncertainty: one_dot / 16 } }
    _ = job.timed_tick(now, latest, Timing { tick_length: tick_gap, max_age })
  }

  job.printed()
}

test "the advised age limit prints every dot with a sensor that's faster than the ticks" {
  tick_gap = each(250, 200)
  max_age = advised_max_age(Rates { sample_gap: 125, tick_gap })
  expect printed_with_fast_sensor(tick_gap, max_age) == 200
}

test "an age limit that's shorter than the gap between the kept samples prints nothing" {
  expect printed_with_fast_sensor(250, max_age: 150) == 0
}
