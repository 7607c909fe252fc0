// Timed ticks, as a caller sees them. Lengths are in dots, and times are in microseconds.
import wanderprint {
  Angle, Bitmap, Distance, Dot, Firing, Head, Hold, Job, Pose, Reading, Sample, Time, Timing,
  one_dot,
}
import ../src/labels { drawn, solid }

const head = Head { nozzles: 1, max_travel: one_dot, max_uncertainty: one_dot / 2 }
const usual = Timing { tick_length: 250, max_age: 2000 }

fn new_job(label: Bitmap = solid(16, 1), nozzles: Int = 1, pitch: Int = one_dot) -> Job {
  Job.new(label, label.bounds(), Head { ..head, nozzles, pitch })
}

fn at(x: F64, y: F64 = 0.5, angle: Angle = 0, uncertainty: Distance = 0) -> Reading {
  Reading { pose: Pose { x: fixed(x), y: fixed(y), angle }, uncertainty }
}

fn fixed(dots: F64) -> Int { (dots * 65_536.0).to_int() else panic("a length is finite") }

fn sample(time: Time, x: F64, uncertainty: Distance = 0) -> Sample {
  Sample { time, reading: at(x, uncertainty: uncertainty) }
}

// Makes a timed tick, which has to fire just the given dot of the top row.
fn Job.fires(edit self, dot: Int, now: Time, latest: Sample? = none, timing: Timing = usual) {
  expect @unprinted().has(Dot { x: dot, y: 0 })
  firing = @timed_tick(now, latest, timing)
  expect firing.hold is none and firing.mask.nozzles() == [0]
  expect not @unprinted().has(Dot { x: dot, y: 0 })
}

// A job whose head has reached dot 0 at time 1,000, at exactly the speed limit.
fn started(uncertainty: Distance = 0) -> Job {
  var job = new_job()
  expect job.timed_tick(0, sample(0, -3.5, uncertainty), usual) == Firing { hold: :speed_unknown }
  job.fires(0, 1000, sample(1000, 0.5, uncertainty))
  job
}

test "ticks fire between samples, whether or not they're handed the last one again" {
  var job = started()
  latest: Sample? = each(none, some(sample(1000, 0.5)))
  for dot in 1..=8 { job.fires(dot, 1000 + 250 * dot, latest) }
  expect (job.printed(), job.remaining()) == (9, 7)
}

test "a sample that's too old doesn't fire, and firing then takes two new ones" {
  var job = started()
  for dot in 1..=8 { job.fires(dot, 1000 + 250 * dot) }
  expect job.timed_tick(3001, sample(1000, 0.5), usual) == Firing { hold: :no_reading }
  expect job.timed_tick(3002, sample(3002, 9.5), usual) == Firing { hold: :speed_unknown }
  job.fires(10, 3252, sample(3252, 10.5))
}

test "a sample that's too fast stays so when it's handed in again" {
  var job = new_job()
  expect job.timed_tick(0, sample(0, -3.5), usual) == Firing { hold: :speed_unknown }
  for now in [1000, 1250, 3000] {
    expect job.timed_tick(now, sample(1000, 0.5 + 1.0 / 65_536.0), usual)
      == Firing { hold: :too_fast }
  }

  expect job.printed() == 0
}

test "a drop is fired ahead by its flight time, in either direction" {
  timing = Timing { ..usual, flight_time: 250 }
  var job = new_job()
  expect job.timed_tick(0, sample(0, -3.5), timing) == Firing { hold: :speed_unknown }
  job.fires(1, 1000, sample(1000, 0.5), timing)
  job.fires(9, 3000, none, timing)
  expect job.unprinted() == drawn(["#.#######.######"])

  var leftward = new_job()
  expect leftward.timed_tick(0, sample(0, 11.5), timing) == Firing { hold: :speed_unknown }
  leftward.fires(6, 1000, sample(1000, 7.5), timing)
}

test "uncertainty grows with the lead" {
  var job = started(uncertainty: one_dot / 8)
  job.fires(6, 2500)
  expect job.timed_tick(2501, none, usual) == Firing { hold: :uncertain }
}

test "an uncertain sample is kept, but isn't used to measure the speed" {
  var job = new_job()
  expect job.timed_tick(0, sample(0, -3.5, one_dot), usual) == Firing { hold: :uncertain }
  expect job.timed_tick(1000, sample(1000, 0.5), usual) == Firing { hold: :speed_unknown }
}

test "an uncertain sample stops the firing at once, and later counts as no reading" {
  var job = started()
  expect job.timed_tick(1250, sample(1250, 1.5, one_dot), usual) == Firing { hold: :uncertain }
  expect job.timed_tick(3250, none, usual) == Firing { hold: :uncertain }
  expect job.timed_tick(3251, none, usual) == Firing { hold: :no_reading }
}

test "samples that are out of order are ignored, and a clock that goes back forgets the rest" {
  var job = started()
  job.fires(1, 1250, sample(1000, 12.5))
  job.fires(2, 1500, sample(900, 12.5))
  job.fires(3, 1750, sample(1751, 12.5))
  expect job.timed_tick(1749, none, usual) == Firing { hold: :no_reading }
}

fn turned(time: Time, angle: Angle) -> Sample { Sample { time, reading: at(8.5, 1.5, angle) } }

test "the estimate keeps turning through angle 0" {
  var job = new_job(solid(17, 3), nozzles: 3, pitch: 8 * one_dot)
  expect job.timed_tick(0, turned(0, 65_036), usual) == Firing { hold: :speed_unknown }
  expect job.timed_tick(1000, turned(1000, 500), usual).mask.nozzles() == [0, 1, 2]
  expect job.unprinted() == drawn(["#################", ".#######.#######.", "#################"])
  expect job.timed_tick(1900, none, usual).mask.nozzles() == [0, 2]
  expect job.unprinted() == drawn([".################", ".#######.#######.", "################."])
}

test "a twist between two samples is too fast if the row's ends are" {
  var job = new_job(solid(17, 3), nozzles: 3, pitch: 8 * one_dot)
  expect job.timed_tick(0, turned(0, 0), usual) == Firing { hold: :speed_unknown }
  expect job.timed_tick(1000, turned(1000, 8192), usual) == Firing { hold: :too_fast }
}

test "the two kinds of tick share the dots, and forget each other's readings" {
  var job = started()
  expect job.tick(at(0.5)) == Firing { hold: :speed_unknown }
  expect job.tick(at(0.5)) == Firing {}
  expect job.tick(at(1.5)).mask.nozzles() == [0]
  expect job.unprinted() == drawn(["..##############"])
  expect job.timed_tick(1500, none, usual) == Firing { hold: :no_reading }
  expect job.tick(at(2.5)) == Firing { hold: :speed_unknown }
}

test "even a plain tick with no reading forgets the samples" {
  var job = started()
  expect job.tick(none) == Firing { hold: :no_reading }
  expect job.timed_tick(1250, sample(1000, 0.5), usual) == Firing { hold: :speed_unknown }
}

test "the largest times and settings are exact" {
  timing = Timing { tick_length: 1_000_000, max_age: 1_000_000, flight_time: 1_000_000 }
  end = 1_000_000_000_000_000
  var job = new_job()
  _ = job.timed_tick(end - 2_000_000, sample(end - 2_000_000, 0.0), timing)
  job.fires(3, end, sample(end - 1_000_000, 1.0), timing)
}

// The tests below have a longer label, drops that take time to land, and a sensor that isn't exact.
const in_flight = Timing { tick_length: 80, max_age: 2000, flight_time: 100 }

fn trusted(time: Time, x: F64) -> Sample { sample(time, x, one_dot / 16) }

fn Job.holds(edit self, reason: Hold, now: Time, latest: Sample?, timing: Timing = in_flight) {
  expect @timed_tick(now, latest, timing) == Firing { hold: reason }
}

// A job whose clock has just been set back by 500, to 10,060.
fn stepped_back() -> Job {
  var job = new_job(solid(200, 1))
  job.holds(:speed_unknown, 10_000, trusted(10_000, 32.0))
  job.holds(:speed_unknown, 10_480, trusted(10_000, 32.0))
  job.holds(:no_reading, 10_060, trusted(10_000, 32.0))
  job
}

test "after the clock steps back, samples are ignored for as long as the age limit" {
  var job = stepped_back()
  job.holds(:no_reading, 10_500, trusted(10_500, 36.0))
  job.holds(:no_reading, 11_400, trusted(10_500, 36.0))
  job.holds(:no_reading, 12_060, trusted(11_500, 40.0))
  job.holds(:speed_unknown, 12_061, trusted(11_500, 40.0))
  job.fires(44, 12_500, trusted(12_500, 44.0), in_flight)
  expect job.printed() == 1
}

test "a further step back replaces the wait, and plain ticks neither wait nor end it" {
  var job = stepped_back()
  job.holds(:no_reading, 100, none)
  expect job.tick(at(0.5, uncertainty: one_dot / 16)) == Firing { hold: :speed_unknown }
  expect job.tick(at(0.5, uncertainty: one_dot / 16)).mask.nozzles() == [0]
  expect not job.unprinted().has(Dot { x: 0, y: 0 })
  job.holds(:no_reading, 2100, trusted(2000, 8.0))
  job.holds(:speed_unknown, 2101, trusted(2000, 8.0))
  job.fires(12, 3000, trusted(3000, 12.0), in_flight)
}

test "a step back is noticed with no sample kept, and across plain ticks" {
  var job = new_job()
  _ = job.timed_tick(1000, each(none, some(trusted(1000, 4.0))), in_flight)
  if each(false, true) { _ = job.tick(at(4.0)) }
  job.holds(:no_reading, 999, trusted(999, 4.0))
  job.holds(:no_reading, 2999, trusted(2999, 4.0))
  job.holds(:speed_unknown, 3000, trusted(3000, 4.0))
}

test "a wait's length is the age limit of the tick that started it" {
  var job = stepped_back()
  later = Timing { ..in_flight, max_age: each(1, 1_000_000) }
  job.holds(:no_reading, 12_060, trusted(12_060, 40.0), later)
  job.holds(:speed_unknown, 12_061, trusted(12_061, 40.0), later)
}

test "a wait can last beyond the largest time" {
  end = 1_000_000_000_000_000
  var job = new_job()
  job.holds(:speed_unknown, end, trusted(end, 0.0))
  for now in [end - 1, end] { job.holds(:no_reading, now, trusted(now, 0.0)) }
}

fn stop(time: Time, x: F64) -> Sample { sample(time, x, one_dot) }

// A job whose head has reached dot 4 at time 1,000.
fn under_way() -> Job {
  var job = new_job(solid(200, 1))
  job.holds(:speed_unknown, 0, trusted(0, 0.0))
  job.fires(4, 1000, trusted(1000, 4.0), in_flight)
  job
}

test "a stop holds if it has the newest sample's time, or is timed after the present" {
  var job = under_way()
  job.holds(:uncertain, 1250, stop(each(1000, 1251, 9000), 4.0))
  job.holds(:uncertain, 1500, trusted(1000, 4.0))
  job.holds(:speed_unknown, 2000, trusted(2000, 8.0))
  job.fires(12, 3000, trusted(3000, 12.0), in_flight)
  expect job.printed() == 2
}

test "a stop from the future holds even if the newest sample is timed at the present" {
  var job = under_way()
  job.holds(:uncertain, 1000, stop(1001, 4.0))
  job.holds(:uncertain, 1250, none)
}

test "a stop that's earlier than the newest sample is ignored" {
  var job = under_way()
  job.fires(5, 1250, stop(999, 4.0), in_flight)
}

test "a stop is ignored during a wait" {
  var job = stepped_back()
  job.holds(:no_reading, 12_060, stop(each(12_060, 20_000), 40.0))
  job.holds(:no_reading, 12_061, none)
}

test "after a plain tick, a sample that's handed in again counts as one of the two" {
  var job = under_way()
  expect job.tick(at(4.0, uncertainty: one_dot)) == Firing { hold: :uncertain }
  job.holds(:speed_unknown, 1920, trusted(1000, 4.0))
  job.fires(8, 2000, trusted(2000, 8.0), in_flight)
}
