import random
import ./wanderprint { full_turn, one_dot }
import ./src/labels { random_area, speckled }
import ./src/readings { reading_at, sample_at }

// Generated readings would almost never be slow enough to fire, so these ones rub a small label.
test "rubbing to and fro gives each dot that needs ink one drop" (seed: u64) {
  var rng = random.new(seed)
  label = speckled(4, 4, 2, seed)
  dot = Dot { x: rng.below(4), y: rng.below(4) }
  head = Head { nozzles: 12, pitch: one_dot / 2, max_travel: one_dot, max_uncertainty: 0 }
  angle = full_turn / 4 + rng.between(-2000, 2000)
  timing = Timing { tick_length: 1, max_age: 2 }

  // The way there is in plain ticks or in timed ones, and so is the way back.
  is_timed = [rng.below(2) == 0, rng.below(2) == 0]
  ticks = List.filled_by(32, tick => {
    x = ((tick - 16).abs() - 4) * one_dot / 2
    reading = reading_at(x, 2 * one_dot, angle)
    if not is_timed[tick / 16] { return Tick.plain(reading) }
    Tick.timed(tick, if tick % 2 == 0 { Sample { time: tick, reading } } else { none }, timing)
  })

  var steps = ticks.map(tick => Step.tick(tick))
  barcode = random_area(label, seed)
  outcome = drops_on(dot, label, barcode, head, 0, steps)
  expect outcome == Outcome {
    drops: Int(label.has(dot)),
    is_given_up: false,
    is_unprinted: false,
    is_complete: true,
  }

  // If the dot is given up first, the same rubbing only prints it if it's in the barcode.
  steps.insert(0, :give_up(Area { left: dot.x, top: dot.y, width: 1, height: 1 }))
  is_given_up = label.has(dot) and not barcode.contains(dot)
  expect drops_on(dot, label, barcode, head, 0, steps)
    == Outcome { ..outcome, drops: Int(label.has(dot) and not is_given_up), is_given_up }
}

test "the drops of one pass over a label are its printed dots" {
  label = Bitmap.from_rows(3, 2, [0b1010_0000, 0b0110_0000])
  head = Head { nozzles: 3, max_travel: one_dot, max_uncertainty: 0 }
  at_rest = Step.tick(:plain(reading_at(3 * one_dot / 2, 0)))
  top_row = Area { left: 0, top: 0, width: 3, height: 1 }
  expect tally(label, top_row, head, 2, [at_rest, at_rest, at_rest]) == Tally {
    drops: 2,
    returned: 0,
    total: 4,
    printed: 2,
    remaining: 2,
    given_up: 0,
    is_complete: true,
  }

  // The first request is refused, since the barcode isn't printed yet.
  all = Step.give_up(label.bounds())
  expect tally(label, top_row, head, 0, [at_rest, all, at_rest, all, all]) == Tally {
    drops: 2,
    returned: 2,
    total: 4,
    printed: 2,
    remaining: 2,
    given_up: 2,
    is_complete: true,
  }
}

// The uncertainty of the sensor in the tests below.
const noise = one_dot / 4

test "two honest readings can each hide their uncertainty's worth of speed" {
  head = Head { nozzles: 1, max_travel: one_dot, max_uncertainty: one_dot / 4 }
  label = Bitmap.blank(3, 1)
  var job = Job.new(label, label.bounds(), head)
  first = reading_at(one_dot / 4, 0, uncertainty: noise)
  second = reading_at(5 * one_dot / 4, 0, uncertainty: noise)
  (from, to) = (Place { x: 0, y: 0 }, Place { x: 3 * one_dot / 2, y: 0 })
  expect plain_tick_allows_true_speed(edit job, first, second, 0, from, to)

  // To be sure that no nozzle is really over a limit, a caller takes that much off `max_travel`.
  strict = Head { ..head, max_travel: one_dot - 2 * head.max_uncertainty }
  var strict_job = Job.new(label, label.bounds(), strict)
  expect not plain_tick_allows_true_speed(edit strict_job, first, second, 0, from, to)
}

test "a sample that's handed in at every tick lasts just until the age limit" {
  head = Head { nozzles: 1, max_travel: one_dot, max_uncertainty: 100 * one_dot }
  (label, timing) = (Bitmap.blank(1, 1), Timing { tick_length: 1, max_age: 20 })
  ticks =
    List.filled_by(21, now => Step.tick(:timed(now, sample_at(min(now, 1), 0, noise), timing)))
  expect may_fire_within_age_limit(label, head, ticks, 21, sample_at(1, 0, noise), timing)
  expect not may_fire_within_age_limit(label, head, ticks, 22, sample_at(1, 0, noise), timing)
}

test "two honest samples can hide as much of the move between them" {
  head = Head { nozzles: 1, max_travel: one_dot, max_uncertainty: one_dot / 4 }
  (label, timing) = (Bitmap.blank(1, 1), Timing { tick_length: 250, max_age: 2000 })
  (first, second) = (sample_at(0, one_dot / 4, noise), sample_at(1000, 17 * one_dot / 4, noise))
  (from, to) = (Place { x: 0, y: one_dot / 2 }, Place { x: 9 * one_dot / 2, y: one_dot / 2 })
  var job = Job.new(label, label.bounds(), head)
  _ = job.timed_tick(0, first, timing)
  expect timed_tick_allows_true_speed(edit job, 1000, second, timing, 0, from, to)
}

test "after the clock goes back, it takes two samples from after the wait to fire" {
  head = Head { nozzles: 1, max_travel: one_dot, max_uncertainty: one_dot }
  (label, timing) = (Bitmap.blank(1, 1), Timing { tick_length: 1, max_age: 2 })
  times: List<Time> = [10, 11, 10, 11, 12, 13, 14]
  ticks = times.map(now => Step.tick(:timed(now, sample_at(now, 0, noise), timing)))
  for at in 0..ticks.size {
    expect may_fire_after_clock_wait(label, head, ticks[..=at]) == (at is 1 | 6)
  }
}

test "a stop holds for its own tick and the next, unless a later sample is kept" {
  head = Head { nozzles: 1, max_travel: one_dot, max_uncertainty: one_dot }
  (label, timing) = (Bitmap.blank(1, 1), Timing { tick_length: 1, max_age: 20 })
  var job = Job.new(label, label.bounds(), head)
  for now in [0, 10] { _ = job.timed_tick(now, sample_at(now, 0, noise), timing) }
  time = each(9..=13)
  stop = sample_at(time, 0, uncertainty: one_dot + 1)
  expect may_fire_despite_stop(edit job, 11, stop, timing, (12, sample_at(12, 0, noise), timing))
    == (time < 10)
}
