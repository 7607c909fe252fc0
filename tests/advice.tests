// Checks that settings which are chosen as README.md advises do what it says. The names that begin
// with advised_ are that advice, so change the two together. Times are in microseconds.
import math { tau }
import random
import wanderprint { Angle, Distance, Head, Hold, Job, Period, Sample, Timing, full_turn, one_dot }
import ../src/labels { dots_of, no_barcode, solid }
import ../src/readings { reading_at, sample_at }

// The longest times between samples and between ticks, and the sensor's longest delay. Each one
// can be shorter by up to `jitter` percent.
data Rates { sample_gap: Int, tick_gap: Int, delay: Int = 0, jitter: Int = 0 }

fn Rates.shortest(self, longest: Int) -> Int { longest - longest * @jitter / 100 }

// The worst course is diagonal. Two nozzles' tracks can then pass either side of a dot's middle,
// and each is inside the dot for only the square root of 2, less 1, which is 0.414 of a dot.
const advised_max_travel = 2 * one_dot / 5

fn advised_max_age(rates: Rates) -> Period { rates.sample_gap + rates.tick_gap + rates.delay }

fn advised_max_uncertainty(rates: Rates, flight_time: Int, of_sensor: Distance) -> Distance {
  lead = rates.sample_gap + rates.delay + flight_time
  of_sensor + (2 * of_sensor * lead).ceil_div(rates.shortest(rates.sample_gap))
}

// A tick's time, and when the latest sample that has been reported by then was taken.
data Tick { now: Int, taken: Int? }

// Lists the ticks up to `end`. The ticks and the sensor start at unrelated moments.
fn Rates.ticks(self, end: Int, edit rng: random.Rng) -> List<Tick> {
  var ticks = List<Tick>(), now = rng.below(@tick_gap), taken: Int? = none
  var next = rng.below(@sample_gap), reported = next + @delay
  while now < end {
    while reported <= now {
      taken = next
      next += rng.between(@shortest(@sample_gap), @sample_gap)
      reported = next + rng.between(@shortest(@delay), @delay)
    }

    ticks.push(Tick { now, taken })
    now += rng.between(@shortest(@tick_gap), @tick_gap)
  }

  ticks
}

// Makes a level stroke at the speed limit. From its second sample on, it mustn't hold or skip.
fn expect_unbroken_stroke(rates: Rates, flight_time: Int, edit rng: random.Rng) {
  uncertainty = one_dot / 16
  max_uncertainty = advised_max_uncertainty(rates, flight_time, uncertainty)
  head = Head { nozzles: 1, max_travel: advised_max_travel, max_uncertainty }
  timing = Timing { tick_length: rates.tick_gap, max_age: advised_max_age(rates), flight_time }
  speed = head.max_travel / rates.tick_gap
  end = 2 * rates.delay + 8 * (rates.sample_gap + rates.tick_gap)
  label = solid(speed * (end + flight_time) / one_dot + 1, 1)

  var job = Job.new(label, label.bounds(), head), handed = Set<Int>(), landings = List<Int>()
  for Tick { now, taken } in rates.ticks(end, edit rng) {
    latest = taken.map(time => sample_at(time, speed * time, uncertainty))
    hold = job.timed_tick(now, latest, timing).hold
    if taken is some(time) { handed.add(time) }
    if handed.size >= 2 {
      expect hold is none
      landings.push(speed * (now + flight_time) / one_dot)
    }
  }

  expect job.printed() == landings[landings.size - 1] - landings[0] + 1
}

test "the advised limits never hold a steady head, at common rates and delays" {
  var rng = random.new(1)
  rates = Rates {
    sample_gap: each(20, 125, 250, 1000),
    tick_gap: each(32, 80, 200, 250, 1000, 1001),
    delay: each(0, 1, 300, 2500),
    jitter: each(0, 20),
  }

  expect_unbroken_stroke(rates, flight_time: 100, edit rng)
}

test "the advised limits never hold a steady head, at any rates and delays" (seed: u64) {
  var rng = random.new(seed)
  for _ in 0..10 {
    rates = Rates {
      sample_gap: rng.between(10, [100, 2000][rng.below(2)]),
      tick_gap: rng.between(20, [100, 2000][rng.below(2)]),
      delay: rng.below([1, 100, 3000][rng.below(3)]),
      jitter: rng.below(2) * rng.below(90),
    }

    expect_unbroken_stroke(rates, flight_time: rng.below(500), edit rng)
  }
}

// These are the numbers that README.md works through.
const worked = Rates { sample_gap: 1000, tick_gap: 80, delay: 300 }
const worked_flight_time = 150

// Sweeps 200 dots at those rates. Returns how many print, and the hold in each tick.
fn worked_stroke(max_uncertainty: Distance) -> (Int, List<Hold?>) {
  head = Head { nozzles: 1, max_travel: advised_max_travel, max_uncertainty }
  timing = Timing {
    tick_length: worked.tick_gap,
    max_age: advised_max_age(worked),
    flight_time: worked_flight_time,
  }

  var job = Job.new(solid(200, 1), no_barcode, head), holds = List<Hold?>()
  for now in 320..54_000 by worked.tick_gap {
    time = (now - worked.delay) / worked.sample_gap * worked.sample_gap
    latest = sample_at(time, time * one_dot / 250 - 8 * one_dot, uncertainty: one_dot / 16)
    holds.push(job.timed_tick(now, latest, timing).hold)
  }

  (job.printed(), holds)
}

test "the worked settings print every dot, and only hold until the second sample" {
  max_uncertainty = advised_max_uncertainty(worked, worked_flight_time, of_sensor: one_dot / 16)
  expect (advised_max_travel, advised_max_age(worked), max_uncertainty) == (26_214, 1380, 15_975)

  (printed, holds) = worked_stroke(max_uncertainty)
  expect printed == 200
  expect holds[..13].all(hold => hold == :speed_unknown) and holds[13..].all(hold => hold is none)
}

test "an uncertainty limit that's under the advised one holds a steady head" {
  (_, holds) = worked_stroke(max_uncertainty: 15_000)
  expect holds[13..].count(hold => hold == :uncertain) == 78
}

// Sweeps 200 dots with a sensor that reports every 125, and returns how many print.
fn printed_with_fast_sensor(tick_gap: Period, max_age: Period) -> Int {
  label = solid(200, 1)
  head = Head { nozzles: 1, max_travel: one_dot, max_uncertainty: one_dot / 2 }
  var job = Job.new(label, label.bounds(), head)
  for now in 0..54_000 by tick_gap {
    time = now / 125 * 125
    latest = sample_at(time, time * one_dot / 250 - 8 * one_dot, uncertainty: one_dot / 16)
    _ = job.timed_tick(now, latest, Timing { tick_length: tick_gap, max_age })
  }

  job.printed()
}

test "the advised age limit prints every dot with a sensor that's faster than the ticks" {
  tick_gap = each(250, 200)
  max_age = advised_max_age(Rates { sample_gap: 125, tick_gap })
  expect printed_with_fast_sensor(tick_gap, max_age) == 200
}

test "an age limit that's shorter than the gap between the kept samples prints nothing" {
  expect printed_with_fast_sensor(250, max_age: 150) == 0
}

// Makes one diagonal stroke over 10,000 dots. Returns how many print, and the hold in each tick
// from the second sample on.
fn diagonal_stroke(max_travel: Distance, tick_length: Period) -> (Int, List<Hold?>) {
  label = solid(100, 100)
  head = Head { nozzles: 320, max_travel, max_uncertainty: one_dot / 2 }
  var job = Job.new(label, label.bounds(), head), holds = List<Hold?>()
  for now in 0..25_000 by tick_length {
    time = now / 1000 * 1000
    x = time * one_dot / 128 - 50 * one_dot
    reading = reading_at(x, x, angle: 24_576)
    firing = job.timed_tick(now, Sample { time, reading }, Timing { tick_length, max_age: 1100 })
    if time > 0 { holds.push(firing.hold) }
  }

  (job.printed(), holds)
}

test "at the advised travel limit, a diagonal stroke prints every dot or holds as too fast" {
  (printed, holds) = diagonal_stroke(advised_max_travel, tick_length: 32)
  expect printed == 10_000 and holds.all(hold => hold is none)

  (rushed, rushed_holds) = diagonal_stroke(advised_max_travel, tick_length: 80)
  expect rushed == 0 and rushed_holds.all(hold => hold == :too_fast)
}

test "at a travel limit of one dot, a diagonal stroke leaves dots without holding" {
  (printed, holds) = diagonal_stroke(one_dot, tick_length: 80)
  expect printed == 10_000 - 1172 and holds.all(hold => hold is none)
}

// A steady, straight stroke. `course` is the way that it goes, and `angle` the way that the row
// points. `pace` is its speed, as a percentage of the travel limit.
data Stroke { course: Angle, angle: Angle, nozzles: Int, pace: Int = 100 }

fn direction(angle: Angle) -> (F64, F64) {
  radians = tau * F64(angle) / F64(full_turn)
  (radians.cos(), radians.sin())
}

fn toward_zero(value: F64) -> Int { value.trunc().to_int() else panic("a speed is finite") }

// Takes the row right across a solid label, with exact readings. It has to print each dot whose
// middle it passes over. Without any rates, the ticks are plain ones.
fn expect_no_skips(stroke: Stroke, rates: Rates?, edit rng: random.Rng) {
  label = solid(16, 16)
  head = Head { nozzles: stroke.nozzles, max_travel: advised_max_travel, max_uncertainty: 0 }
  used = rates else Rates { sample_gap: 1, tick_gap: 1 }
  timing = Timing { tick_length: used.tick_gap, max_age: advised_max_age(used) }

  // The speed is one unit short, since the limit on the move between two samples is rounded down.
  speed = head.max_travel * stroke.pace / 100 / used.tick_gap - 1
  (cos, sin) = direction(stroke.course)
  (across, down) = (toward_zero(cos * F64(speed)), toward_zero(sin * F64(speed)))

  // Halfway through, the row's middle is somewhere in the label's middle dots.
  (x, y) = (7 * one_dot + rng.below(2 * one_dot), 7 * one_dot + rng.below(2 * one_dot))
  halfway = 3 * timing.max_age + (14 + stroke.nozzles / 2) * one_dot / speed
  var job = Job.new(label, label.bounds(), head)
  for Tick { now, taken } in used.ticks(2 * halfway, edit rng) {
    time = taken else continue
    since = time - halfway
    reading = reading_at(x + across * since, y + down * since, stroke.angle)
    _ = if rates is none {
      job.tick(reading)
    } else {
      job.timed_tick(now, Sample { time, reading }, timing)
    }
  }

  // Both of these are distances to the side of the course, multiplied by the speed.
  (row_x, row_y) = direction(stroke.angle)
  reach = F64((stroke.nozzles - 1) * one_dot / 2) * (row_x * F64(down) - row_y * F64(across)).abs()
  skipped = dots_of(job.unprinted()).filter(dot => {
    (right, below) = (dot.x * one_dot + one_dot / 2 - x, dot.y * one_dot + one_dot / 2 - y)
    F64((right * down - below * across).abs()) <= reach
  })

  expect skipped.is_empty() and job.printed() > 0
}

// A row that's square to its course leaves the widest gaps between its nozzles' tracks.
test "at the advised travel limit, a stroke skips nothing in any of 256 directions" {
  var rng = random.new(1)
  rates = each(none, some(Rates { sample_gap: 25, tick_gap: 4 }))
  for course in 0..full_turn by 256 {
    stroke = Stroke { course, angle: (course + full_turn / 4) % full_turn, nozzles: 28 }
    expect_no_skips(stroke, rates, edit rng)
  }
}

test "within the advised travel limit, no steady, straight stroke skips a dot" (seed: u64) {
  var rng = random.new(seed)
  for _ in 0..10 {
    course = [rng.below(full_turn), rng.below(8) * full_turn / 8][rng.below(2)]
    slant = [rng.below(full_turn), full_turn / 4 + rng.between(-200, 200)][rng.below(2)]
    stroke = Stroke {
      course,
      angle: (course + slant) % full_turn,
      nozzles: rng.between(1, 40),
      pace: [100, rng.between(30, 100)][rng.below(2)],
    }

    rates = Rates {
      sample_gap: rng.between(1, 100),
      tick_gap: rng.between(1, 32),
      delay: rng.below(50),
      jitter: rng.below(2) * rng.below(50),
    }

    expect_no_skips(stroke, if rng.below(3) == 0 { none } else { rates }, edit rng)
  }
}
