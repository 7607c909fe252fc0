// Compares the ink with where a steady head really is, while the printer's clock is being set back.
// Times are real ones, apart from those that are read from that clock.
import random
import wanderprint { Dot, Head, Job, Timing, one_dot }
import ../src/labels { solid }
import ../src/readings { sample_at }

const tick_gap = 80

data Setback { time: Int, size: Int }

fn clock_at(time: Int, setbacks: [Setback]) -> Int {
  1_000_000 + time - setbacks.sum(setback => if setback.time <= time { setback.size } else { 0 })
}

test "every drop lands on its own dot, whenever the clock is seen to go back" (seed: u64) {
  var rng = random.new(seed)
  (speed, sample_gap, delay) = (rng.between(50, 300), rng.between(40, 1200), rng.below(600))
  timing = Timing {
    tick_length: tick_gap,
    max_age: sample_gap + delay + tick_gap + rng.below(2) * rng.below(1000),
    flight_time: rng.below(200),
  }

  label = solid(200, 1)
  head = Head { nozzles: 1, max_travel: 2 * one_dot / 5, max_uncertainty: 0 }
  var job = Job.new(label, label.bounds(), head), setbacks = List<Setback>()
  var last_timed = 2000
  for time in 2000..32_000 by tick_gap {
    // The stroke ends undisturbed, for long enough that the head has to be firing again.
    if 2000 < time < 22_000 {
      if rng.below(20) == 0 {
        _ = job.tick(none)
        continue
      }

      // A step only shows if it's longer than the time between two timed ticks.
      if rng.below(40) == 0 {
        elapsed = time - last_timed
        size = elapsed + 1 + rng.below([100, 1000, 10_000][rng.below(3)])
        setbacks.push(Setback { time: time - rng.below(elapsed), size })
      }
    }

    last_timed = time
    taken = (time - delay) / sample_gap * sample_gap
    latest = sample_at(clock_at(taken, setbacks), speed * taken)
    landing = Dot { x: speed * (time + timing.flight_time) / one_dot, y: 0 }
    was_needed = job.unprinted().has(landing)
    firing = job.timed_tick(clock_at(time, setbacks), latest, timing)
    if firing.hold is none {
      expect firing.mask.count() == Int(was_needed) and not job.unprinted().has(landing)
    } else {
      expect time < 28_000
    }
  }
}
