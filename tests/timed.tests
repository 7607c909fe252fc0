// Timed ticks, as a caller sees them. Times are in microseconds.
import wanderprint {
  Area, Bitmap, Distance, Dot, Firing, Head, Hold, Job, Sample, Time, Timing, one_dot,
}
import ../src/labels { drawn, no_barcode, solid }
import ../src/readings { dots, over, reading_at, sample_at }

const head = Head { nozzles: 1, max_travel: one_dot, max_uncertainty: one_dot / 2 }

// Most strokes here cover 4 dots in 1,000. That's exactly the speed limit with the first of these
// timings, and well within it with the second.
const no_flight = Timing { tick_length: 250, max_age: 2000 }
const in_flight = Timing { tick_length: 80, max_age: 2000, flight_time: 100 }

// Uncertainties for a sample. The head trusts the first, and the second makes the sample a stop.
const slight = one_dot / 16
const too_much = one_dot

fn new_job(label: Bitmap = solid(16, 1), nozzles: Int = 1, pitch: Int = one_dot) -> Job {
  Job.new(label, no_barcode, Head { ..head, nozzles, pitch })
}

// Makes a timed tick, which has to fire just the given dot of the top row.
fn Job.fires(edit self, dot: Int, now: Time, latest: Sample?, timing: Timing) {
  expect @unprinted().has(Dot { x: dot, y: 0 })
  firing = @timed_tick(now, latest, timing)
  expect firing.hold is none and firing.mask.nozzles() == [0]
  expect not @unprinted().has(Dot { x: dot, y: 0 })
}

// Makes a timed tick, which has to hold.
fn Job.holds(edit self, reason: Hold, now: Time, latest: Sample?, timing: Timing) {
  expect @timed_tick(now, latest, timing) == Firing { hold: reason }
}

// A job whose head has reached dot 0 at time 1,000, at exactly the speed limit.
fn at_speed_limit(uncertainty: Distance = 0) -> Job {
  var job = new_job()
  job.holds(:speed_unknown, 0, sample_at(0, dots(-3.5), uncertainty), no_flight)
  job.fires(0, 1000, sample_at(1000, dots(0.5), uncertainty), no_flight)
  job
}

// A job whose head has reached dot 4 at time 1,000, with a sensor that isn't exact.
fn under_way() -> Job {
  var job = new_job(solid(200, 1))
  job.holds(:speed_unknown, 0, sample_at(0, dots(0.0), slight), in_flight)
  job.fires(4, 1000, sample_at(1000, dots(4.0), slight), in_flight)
  job
}

// A job whose clock has just been set back by 500, to 10,060.
fn stepped_back() -> Job {
  var job = new_job(solid(200, 1))
  job.holds(:speed_unknown, 10_000, sample_at(10_000, dots(32.0), slight), in_flight)
  job.holds(:speed_unknown, 10_480, sample_at(10_000, dots(32.0), slight), in_flight)
  job.holds(:no_reading, 10_060, sample_at(10_000, dots(32.0), slight), in_flight)
  job
}

test "ticks fire between samples, whether or not they're handed the last one again" {
  var job = at_speed_limit()
  latest: Sample? = each(none, some(sample_at(1000, dots(0.5))))
  for dot in 1..=8 { job.fires(dot, 1000 + 250 * dot, latest, no_flight) }
  expect (job.printed(), job.remaining()) == (9, 7)
}

test "a sample that's too old doesn't fire, and firing then takes two new ones" {
  var job = at_speed_limit()
  for dot in 1..=8 { job.fires(dot, 1000 + 250 * dot, none, no_flight) }
  job.holds(:no_reading, 3001, sample_at(1000, dots(0.5)), no_flight)
  job.holds(:speed_unknown, 3002, sample_at(3002, dots(9.5)), no_flight)
  job.fires(10, 3252, sample_at(3252, dots(10.5)), no_flight)
}

test "a sample that's too fast stays so when it's handed in again" {
  var job = new_job()
  job.holds(:speed_unknown, 0, sample_at(0, dots(-3.5)), no_flight)
  for now in [1000, 1250, 3000] {
    job.holds(:too_fast, now, sample_at(1000, dots(0.5) + 1), no_flight)
  }

  expect job.printed() == 0
}

test "a drop is fired ahead by its flight time, in either direction" {
  timing = Timing { ..no_flight, flight_time: 250 }
  var job = new_job()
  job.holds(:speed_unknown, 0, sample_at(0, dots(-3.5)), timing)
  job.fires(1, 1000, sample_at(1000, dots(0.5)), timing)
  job.fires(9, 3000, none, timing)
  expect job.unprinted() == drawn(["#.#######.######"])

  var leftward = new_job()
  leftward.holds(:speed_unknown, 0, sample_at(0, dots(11.5)), timing)
  leftward.fires(6, 1000, sample_at(1000, dots(7.5)), timing)
}

test "uncertainty grows with the lead" {
  var job = at_speed_limit(uncertainty: one_dot / 8)
  job.fires(6, 2500, none, no_flight)
  job.holds(:uncertain, 2501, none, no_flight)
}

test "an uncertain sample is kept, but isn't used to measure the speed" {
  var job = new_job()
  job.holds(:uncertain, 0, sample_at(0, dots(-3.5), too_much), no_flight)
  job.holds(:speed_unknown, 1000, sample_at(1000, dots(0.5)), no_flight)
}

test "an uncertain sample stops the firing at once, and later counts as no reading" {
  var job = at_speed_limit()
  job.holds(:uncertain, 1250, sample_at(1250, dots(1.5), too_much), no_flight)
  job.holds(:uncertain, 3250, none, no_flight)
  job.holds(:no_reading, 3251, none, no_flight)
}

test "samples that are out of order are ignored, and a clock that goes back forgets the rest" {
  var job = at_speed_limit()
  job.fires(1, 1250, sample_at(1000, dots(12.5)), no_flight)
  job.fires(2, 1500, sample_at(900, dots(12.5)), no_flight)
  job.fires(3, 1750, sample_at(1751, dots(12.5)), no_flight)
  job.holds(:no_reading, 1749, none, no_flight)
}

test "the estimate keeps turning through angle 0" {
  var job = new_job(solid(17, 3), nozzles: 3, pitch: 8 * one_dot)
  job.holds(:speed_unknown, 0, Sample { time: 0, reading: over(8, 1, angle: 65_036) }, no_flight)
  turned = Sample { time: 1000, reading: over(8, 1, angle: 500) }
  expect job.timed_tick(1000, turned, no_flight).mask.nozzles() == [0, 1, 2]
  expect job.unprinted() == drawn(["#################", ".#######.#######.", "#################"])
  expect job.timed_tick(1900, none, no_flight).mask.nozzles() == [0, 2]
  expect job.unprinted() == drawn([".################", ".#######.#######.", "################."])
}

test "a twist between two samples is too fast if the row's ends are" {
  var job = new_job(solid(17, 3), nozzles: 3, pitch: 8 * one_dot)
  job.holds(:speed_unknown, 0, Sample { time: 0, reading: over(8, 1, angle: 0) }, no_flight)
  job.holds(:too_fast, 1000, Sample { time: 1000, reading: over(8, 1, angle: 8192) }, no_flight)
}

test "the two kinds of tick share the dots, and forget each other's readings" {
  var job = at_speed_limit()
  expect job.tick(reading_at(dots(0.5))) == Firing { hold: :speed_unknown }
  expect job.tick(reading_at(dots(0.5))) == Firing {}
  expect job.tick(reading_at(dots(1.5))).mask.nozzles() == [0]
  expect job.unprinted() == drawn(["..##############"])
  job.holds(:no_reading, 1500, none, no_flight)
  expect job.tick(reading_at(dots(2.5))) == Firing { hold: :speed_unknown }
}

test "even a plain tick with no reading forgets the samples" {
  var job = at_speed_limit()
  expect job.tick(none) == Firing { hold: :no_reading }
  job.holds(:speed_unknown, 1250, sample_at(1000, dots(0.5)), no_flight)
}

test "each tick goes by its own settings" {
  var job = under_way()
  job.holds(:too_fast, 1250, none, Timing { ..in_flight, tick_length: 251 })
  job.holds(:speed_unknown, 1250, none, Timing { ..in_flight, max_age: 999 })
  job.fires(7, 1250, none, Timing { tick_length: 250, max_age: 1000, flight_time: 600 })
}

test "of several nozzles over one dot at the estimate, only the first fires" {
  var job = new_job(solid(200, 1), nozzles: 4, pitch: one_dot / 2)
  job.holds(:speed_unknown, 0, sample_at(0, dots(0.0), slight), in_flight)
  expect job.timed_tick(1000, sample_at(1000, dots(4.0), slight), in_flight).mask.nozzles()
    == [0, 1, 3]
  expect job.unprinted() == drawn(["###..." + "#".repeat(194)])
  expect job.timed_tick(1250, none, in_flight).mask.nozzles() == [3]
  expect job.unprinted() == drawn(["###...." + "#".repeat(193)])
}

test "the largest times and settings are exact" {
  timing = Timing { tick_length: 1_000_000, max_age: 1_000_000, flight_time: 1_000_000 }
  end = 1_000_000_000_000_000
  var job = new_job()
  _ = job.timed_tick(end - 2_000_000, sample_at(end - 2_000_000, dots(0.0)), timing)
  job.fires(3, end, sample_at(end - 1_000_000, dots(1.0)), timing)
}

test "two ticks at one time aren't a step back" {
  var job = new_job(solid(200, 1))
  job.holds(:speed_unknown, 0, sample_at(0, dots(0.0), slight), in_flight)
  job.fires(4, 1000, sample_at(500, dots(2.0), slight), in_flight)
  job.fires(5, 1000, sample_at(1000, dots(5.0), slight), in_flight)
}

test "after the clock steps back, samples are ignored for as long as the age limit" {
  var job = stepped_back()
  job.holds(:no_reading, 10_500, sample_at(10_500, dots(36.0), slight), in_flight)
  job.holds(:no_reading, 11_400, sample_at(10_500, dots(36.0), slight), in_flight)
  job.holds(:no_reading, 12_060, sample_at(11_500, dots(40.0), slight), in_flight)
  job.holds(:speed_unknown, 12_061, sample_at(11_500, dots(40.0), slight), in_flight)
  job.fires(44, 12_500, sample_at(12_500, dots(44.0), slight), in_flight)
  expect job.printed() == 1
}

test "a further step back replaces the wait, and plain ticks neither wait nor end it" {
  var job = stepped_back()
  job.holds(:no_reading, 100, none, in_flight)
  expect job.tick(reading_at(dots(0.5), uncertainty: slight)) == Firing { hold: :speed_unknown }
  expect job.tick(reading_at(dots(0.5), uncertainty: slight)).mask.nozzles() == [0]
  expect not job.unprinted().has(Dot { x: 0, y: 0 })
  job.holds(:no_reading, 2100, sample_at(2000, dots(8.0), slight), in_flight)
  job.holds(:speed_unknown, 2101, sample_at(2000, dots(8.0), slight), in_flight)
  job.fires(12, 3000, sample_at(3000, dots(12.0), slight), in_flight)
}

test "a step back is noticed with no sample kept, and across plain ticks" {
  var job = new_job()
  _ = job.timed_tick(1000, each(none, some(sample_at(1000, dots(4.0), slight))), in_flight)
  if each(false, true) { _ = job.tick(reading_at(dots(4.0))) }
  job.holds(:no_reading, 999, sample_at(999, dots(4.0), slight), in_flight)
  job.holds(:no_reading, 2999, sample_at(2999, dots(4.0), slight), in_flight)
  job.holds(:speed_unknown, 3000, sample_at(3000, dots(4.0), slight), in_flight)
}

test "a wait's length is the age limit of the tick that started it" {
  var job = stepped_back()
  later = Timing { ..in_flight, max_age: each(1, 1_000_000) }
  job.holds(:no_reading, 12_060, sample_at(12_060, dots(40.0), slight), later)
  job.holds(:speed_unknown, 12_061, sample_at(12_061, dots(40.0), slight), later)
}

test "giving up during a wait neither ends it nor lengthens it" {
  var job = under_way()
  job.holds(:no_reading, 900, none, in_flight)
  expect job.give_up(Area { left: 12, top: 0, width: 2, height: 1 }) == 2
  expect job.hint(over(12, 0).pose)?.target == Dot { x: 11, y: 0 }
  job.holds(:no_reading, 2900, sample_at(2900, dots(10.0), slight), in_flight)
  job.holds(:speed_unknown, 2901, sample_at(2900, dots(10.0), slight), in_flight)
  expect job.timed_tick(3400, sample_at(3400, dots(12.0), slight), in_flight) == Firing {}
  job.fires(14, 3900, none, in_flight)
  expect (job.printed(), job.remaining(), job.given_up()) == (2, 198, 2)
}

test "a wait can last beyond the largest time" {
  end = 1_000_000_000_000_000
  var job = new_job()
  job.holds(:speed_unknown, end, sample_at(end, dots(0.0), slight), in_flight)
  for now in [end - 1, end] {
    job.holds(:no_reading, now, sample_at(now, dots(0.0), slight), in_flight)
  }
}

test "a stop holds if it has the newest sample's time, or is timed after the present" {
  var job = under_way()
  job.holds(:uncertain, 1250, sample_at(each(1000, 1251, 9000), dots(4.0), too_much), in_flight)
  job.holds(:uncertain, 1500, sample_at(1000, dots(4.0), slight), in_flight)
  job.holds(:speed_unknown, 2000, sample_at(2000, dots(8.0), slight), in_flight)
  job.fires(12, 3000, sample_at(3000, dots(12.0), slight), in_flight)
  expect job.printed() == 2
}

test "a stop from the future holds even if the newest sample is timed at the present" {
  var job = under_way()
  job.holds(:uncertain, 1000, sample_at(1001, dots(4.0), too_much), in_flight)
  job.holds(:uncertain, 1250, none, in_flight)
}

test "a stop that's earlier than the newest sample is ignored" {
  var job = under_way()
  job.fires(5, 1250, sample_at(999, dots(4.0), too_much), in_flight)
}

test "a stop is ignored during a wait" {
  var job = stepped_back()
  job.holds(:no_reading, 12_060, sample_at(each(12_060, 20_000), dots(40.0), too_much), in_flight)
  job.holds(:no_reading, 12_061, none, in_flight)
}

test "a plain tick forgets a stop" {
  var job = under_way()
  job.holds(:uncertain, 1250, sample_at(1000, dots(4.0), too_much), in_flight)
  expect job.tick(reading_at(dots(4.0), uncertainty: slight)) == Firing { hold: :speed_unknown }
  job.holds(:speed_unknown, 1500, sample_at(1000, dots(4.0), slight), in_flight)
  job.fires(8, 2000, sample_at(2000, dots(8.0), slight), in_flight)
}

test "after a plain tick, a sample that's handed in again counts as one of the two" {
  var job = under_way()
  expect job.tick(reading_at(dots(4.0), uncertainty: too_much)) == Firing { hold: :uncertain }
  job.holds(:speed_unknown, 1920, sample_at(1000, dots(4.0), slight), in_flight)
  job.fires(8, 2000, sample_at(2000, dots(8.0), slight), in_flight)
}
