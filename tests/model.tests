// Compares a Job with a plain version of the rules, which keeps a set of dots and measures every
// nozzle's speed. The two share only Row.at, which geometry.tests compares with floating point.
import random
import wanderprint {
  Area, Bitmap, CannotGiveUp, Delay, Dot, Firing, Head, Hold, Job, Patch, Period, Pose, Reading,
  Sample, Timing, full_turn, one_dot,
}
import ../src/geometry { Row }
import ../src/labels { MediumSide, SmallSide, blotchy, dots_of, is_inside, random_area, speckled }

type Model {
  head: Head,
  needed: Set<Dot>,
  given_up: Set<Dot> = Set(),
  last: Reading? = none,

  // Every sample that has been accepted since they were last forgotten, with the newest last.
  samples: List<Sample> = [],
  last_time: Int = 0,
  wait_end: Int? = none,
}

fn Model.places(self, reading: Reading) -> List<(Int, Int)> {
  row = Row.at(reading.pose, @head.nozzles, @head.pitch)
  List.filled_by(@head.nozzles, n => (row.x + n * row.step_x, row.y + n * row.step_y))
}

fn Model.hold(self, reading: Reading?) -> Hold? {
  now = reading else return :no_reading
  if now.uncertainty > @head.max_uncertainty { return :uncertain }
  last = @last else return :speed_unknown
  if last.uncertainty > @head.max_uncertainty { return :speed_unknown }
  if @moves_further(last, now, @head.max_travel) { :too_fast } else { none }
}

fn Model.moves_further(self, from: Reading, to: Reading, limit: Int) -> Bool {
  before = @places(from)
  for nozzle, (x, y) in @places(to) {
    (across, down) = (i128(x - before[nozzle].0), i128(y - before[nozzle].1))
    if across * across + down * down > i128(limit) * limit { return true }
  }

  false
}

fn Model.fire(edit self, reading: Reading) -> List<Int> {
  var fired = List<Int>()
  for nozzle, (x, y) in @places(reading) {
    dot = Dot { x: x.floor_div(65536), y: y.floor_div(65536) }
    if @needed.swap_remove(dot) { fired.push(nozzle) }
  }

  fired
}

// Returns the reason to hold, and the nozzles that fire.
fn Model.tick(edit self, reading: Reading?) -> (Hold?, List<Int>) {
  hold = @hold(reading)
  @last = reading
  @samples.clear()
  if hold is none and reading is some(now) { (none, @fire(now)) } else { (hold, []) }
}

fn Model.timed_tick(edit self, now: Int, latest: Sample?, timing: Timing) -> (Hold?, List<Int>) {
  @last = none
  if now < @last_time {
    @samples.clear()
    @wait_end = now + timing.max_age
  }

  @last_time = now
  if @wait_end is some(end) and now <= end { return (:no_reading, []) }
  if latest is some(Sample { time, reading }) {
    is_stop = reading.uncertainty > @head.max_uncertainty
    sample = Sample { time: if is_stop and time > now { now } else { time }, reading }
    if is_stop and @samples.last()?.time == sample.time { _ = @samples.pop() }
    if sample.time <= now and @samples.all(kept => kept.time < sample.time) {
      @samples.push(sample)
    }
  }

  newest = @samples.last() else return (:no_reading, [])
  if now - newest.time > timing.max_age { return (:no_reading, []) }
  if newest.reading.uncertainty > @head.max_uncertainty { return (:uncertain, []) }
  older = @samples.get(@samples.size - 2) else return (:speed_unknown, [])
  (gap, lead) = (newest.time - older.time, now - newest.time + timing.flight_time)
  if older.reading.uncertainty > @head.max_uncertainty or gap > timing.max_age {
    return (:speed_unknown, [])
  }

  (from, to) = (older.reading.pose, newest.reading.pose)
  turns = [65536, 0, -65536].map(lap => to.angle - from.angle + lap)
  turn = turns.min_by(way => (way.abs(), -way)) else panic("there are three")
  (x, y) = (to.x + onward(to.x - from.x, lead, gap), to.y + onward(to.y - from.y, lead, gap))
  both = older.reading.uncertainty + newest.reading.uncertainty
  uncertainty = newest.reading.uncertainty + (both * lead + gap - 1) / gap
  if uncertainty > @head.max_uncertainty or i32.of(x) is none or i32.of(y) is none {
    return (:uncertain, [])
  }

  if @moves_further(older.reading, newest.reading, @head.max_travel * gap / timing.tick_length) {
    return (:too_fast, [])
  }

  angle = (to.angle + onward(turn, lead, gap)) & 0xffff
  (none, @fire(Reading { pose: Pose { x, y, angle }, uncertainty }))
}

fn onward(change: Int, lead: Int, gap: Int) -> Int { change.sign() * (change.abs() * lead / gap) }

fn Model.give_up(edit self, area: Area, bounds: Area, barcode: Area) -> Int {
  if area.left + area.width > bounds.width or area.top + area.height > bounds.height {
    fail CannotGiveUp.off_label
  }

  dots = @needed.keys().filter(dot => is_inside(dot, area))
  if dots.any(dot => is_inside(dot, barcode)) { fail CannotGiveUp.in_barcode }
  @needed.retain(dot => not is_inside(dot, area))
  @given_up.extend(dots)
  dots.size
}

fn Model.hint_target(self, barcode: Area, pose: Pose) -> Dot? {
  (x, y) = (pose.x.floor_div(65536), pose.y.floor_div(65536))
  dots = @needed.keys()
  dots.min_by(dot => {
    (not is_inside(dot, barcode), (dot.x - x).pow(2) + (dot.y - y).pow(2), dot.y, dot.x)
  })
}

fn Model.patches(self, bounds: Area, barcode: Area, side: Int) -> List<Patch> {
  var found = Map<Dot, Patch>()
  for dot in @needed {
    (left, top) = (dot.x / side * side, dot.y / side * side)
    (width, height) = (min(side, bounds.width - left), min(side, bounds.height - top))
    empty = Patch { area: Area { left, top, width, height }, dots: 0, barcode_dots: 0 }
    edit patch = found.get_or_insert(Dot { x: left, y: top }, empty)
    patch.dots += 1
    patch.barcode_dots += Int(is_inside(dot, barcode))
  }

  found.values().sorted_by(patch => {
    (-patch.barcode_dots, -patch.dots, patch.area.top, patch.area.left)
  })
}

// A job and its model, which get the same calls and have to give the same answers.
type Pair {
  job: Job,
  model: Model,
  bounds: Area,
  barcode: Area,
  allowed_missing: Size,
  total: Int,
  drops: Int = 0,
}

fn Pair.new(label: Bitmap, barcode: Area, head: Head, allowed_missing: Size = 0) -> Pair {
  dots = dots_of(label)
  Pair {
    job: Job.new(label, barcode, head, allowed_missing),
    model: Model { head, needed: Set.of(dots) },
    bounds: label.bounds(),
    barcode,
    allowed_missing,
    total: dots.size,
  }
}

fn Pair.tick(edit self, reading: Reading?) {
  firing = @job.tick(reading)
  expect outcome_of(firing) == @model.tick(reading)
  @drops += firing.mask.count()
}

fn Pair.timed_tick(edit self, now: Int, latest: Sample?, timing: Timing) {
  firing = @job.timed_tick(now, latest, timing)
  expect outcome_of(firing) == @model.timed_tick(now, latest, timing)
  @drops += firing.mask.count()
}

fn outcome_of(firing: Firing) -> (Hold?, List<Int>) {
  (firing.hold, firing.mask.nozzles().map(nozzle => Int(nozzle)))
}

// The area may be empty, in the barcode or a dot off the label.
fn Pair.give_up_any_area(edit self, edit rng: random.Rng) {
  (left, top) = (rng.below(@bounds.width + 1), rng.below(@bounds.height + 1))
  (width, height) = (rng.below(@bounds.width - left + 2), rng.below(@bounds.height - top + 2))
  area = Area { left, top, width, height }
  expected = @model.give_up(area, @bounds, @barcode) catch reason {
    found = @job.give_up(area) catch refusal {
      expect refusal == reason
      return
    }

    panic("gave up {found} dots, though {reason}")
  }

  expect @job.give_up(area) == expected
}

fn Pair.compare_counts(self) {
  (needed, given_up) = (@model.needed.size, @model.given_up.size)
  in_barcode = @model.needed.count(dot => is_inside(dot, @barcode))
  expect (@job.total(), @job.printed(), @job.remaining()) == (@total, @drops, @total - @drops)
  expect (@job.remaining(), @job.given_up()) == (needed + given_up, given_up)
  expect @job.barcode_remaining() == in_barcode
  expect @job.is_complete() == (in_barcode == 0 and needed <= @allowed_missing)
}

fn Pair.compare_dots(self) { expect Set.of(dots_of(@job.unprinted())) == @model.needed }

// Compares the hint from a pose, and the patches of the default side and of one other.
fn Pair.compare_guidance(self, pose: Pose, other_side: Int) {
  expect @job.hint(pose)?.target
    == if @job.is_complete() { none } else { @model.hint_target(@barcode, pose) }
  for side in [32, other_side] {
    expect @job.missed_patches(side) == @model.patches(@bounds, @barcode, side)
  }
}

// Moves the head on by a tick. Most moves are near the speed limit, and some jump or twist.
fn wander(pose: Pose, bounds: Area, edit rng: random.Rng) -> Pose {
  if rng.below(12) == 0 {
    x = rng.below((bounds.width + 20) * one_dot) - 10 * one_dot
    y = rng.below((bounds.height + 20) * one_dot) - 10 * one_dot
    return Pose { x, y, angle: rng.below(full_turn) }
  }

  twist = if rng.below(4) == 0 { rng.below(1001) - 500 } else { 0 }
  Pose {
    x: pose.x + rng.below(3 * one_dot) - 3 * one_dot / 2,
    y: pose.y + rng.below(3 * one_dot) - 3 * one_dot / 2,
    angle: (pose.angle + twist).floor_mod(full_turn),
  }
}

test "a job agrees with the plain rules" (width: SmallSide, height: SmallSide, seed: u64) {
  var rng = random.new(seed)
  label = speckled(width, height, 1 + rng.below(3), seed)
  barcode = random_area(label, seed)
  allowed_missing = rng.below(dots_of(label).size + 1)
  head = Head {
    nozzles: [1, 31, 32, 33, 1 + rng.below(100), 1024][rng.below(6)],
    pitch: [one_dot, 1 + rng.below(one_dot), 1 + rng.below(8 * one_dot)][rng.below(3)],
    max_travel: 3 * one_dot / 2,
    max_uncertainty: 17,
  }

  var pair = Pair.new(label, barcode, head, allowed_missing)
  var pose = Pose { x: width * one_dot / 2, y: height * one_dot / 2, angle: rng.below(full_turn) }
  for _ in 0..60 {
    pose = wander(pose, label.bounds(), edit rng)
    reading = if rng.below(20) == 0 {
      none
    } else {
      some(Reading { pose, uncertainty: rng.below(20) })
    }

    pair.tick(reading)
    pair.compare_counts()
  }

  pair.compare_dots()
}

// These strokes are long and smooth, and go between the ink and the blank parts of a larger label.
test "long strokes agree with the plain rules" (width: MediumSide, height: MediumSide, seed: u64) {
  set_time_limit(120s)
  var rng = random.new(seed)
  label = blotchy(width, height, seed)
  barcode = random_area(label, seed)
  head = Head {
    nozzles: [1, 17, 64, 1 + rng.below(200), 1 + rng.below(1024)][rng.below(5)],
    pitch: [one_dot, one_dot, 1 + rng.below(2 * one_dot), 1 + rng.below(8 * one_dot)][rng.below(4)],
    max_travel: [one_dot, 3 * one_dot, 40 * one_dot][rng.below(3)],
    max_uncertainty: 0,
  }

  var pair = Pair.new(label, barcode, head)
  for _ in 0..3 {
    var pose = Pose {
      x: rng.between(-20, width + 20) * one_dot,
      y: rng.between(-20, height + 20) * one_dot,
      angle: [rng.below(full_turn), rng.below(4) * full_turn / 4][rng.below(2)],
    }

    pace = head.max_travel * 2 / 3
    (across, down) = (rng.between(-pace, pace), rng.between(-pace, pace))
    max_turn = min(pace * 10_000 / (head.nozzles * head.pitch), 2000)
    turn = rng.between(-max_turn, max_turn)
    for _ in 0..50 {
      pose.x += across + rng.between(-4000, 4000)
      pose.y += down + rng.between(-4000, 4000)
      pose.angle = (pose.angle + turn).floor_mod(full_turn)
      pair.tick(Reading { pose, uncertainty: Int(rng.below(40) == 0) })
    }

    pair.compare_counts()
    pair.compare_guidance(pose, other_side: [64, 1 + rng.below(100)][rng.below(2)])
  }

  pair.compare_dots()
}

// Times are a few microseconds apart, so that ties and limits are often met exactly.
test "a mix of ticks agrees with the plain rules" (width: SmallSide, height: SmallSide, seed: u64) {
  var rng = random.new(seed)
  label = speckled(width, height, 1 + rng.below(3), seed)
  barcode = random_area(label, seed)
  head = Head {
    nozzles: [1, 33, 1 + rng.below(100)][rng.below(3)],
    pitch: [one_dot, 1 + rng.below(2 * one_dot)][rng.below(2)],
    max_travel: 3 * one_dot / 2,
    max_uncertainty: 17,
  }

  timing = Timing {
    tick_length: 1 + rng.below(4),
    max_age: 3 + rng.below(9),
    flight_time: rng.below(4),
  }

  var pair = Pair.new(label, barcode, head)
  var pose = Pose { x: width * one_dot / 2, y: height * one_dot / 2, angle: rng.below(full_turn) }
  var now = 1000, latest: Sample? = none, plain_ticks = 0
  for _ in 0..100 {
    now += if rng.below(30) == 0 { rng.between(-4, 12) } else { rng.below(3) }
    if rng.below(30) == 0 { plain_ticks = 1 + rng.below(3) }
    if plain_ticks > 0 or rng.below(2) == 0 {
      pose = wander(pose, label.bounds(), edit rng)
      reading = Reading { pose, uncertainty: rng.below(if rng.below(4) == 0 { 20 } else { 5 }) }
      latest = if rng.below(10) == 0 {
        none
      } else {
        Sample { time: now + rng.between(-3, 1), reading }
      }
    }

    if plain_ticks > 0 {
      plain_ticks -= 1
      pair.tick(latest?.reading)
    } else {
      pair.timed_tick(now, latest, timing)
    }

    pair.compare_counts()
  }

  pair.compare_dots()
}

// The head keeps near the ink, so that areas are often given up from under it in mid-stroke.
test "giving up between ticks agrees with the plain rules" (
  width: MediumSide,
  height: SmallSide,
  seed: u64,
) {
  set_time_limit(120s)
  var rng = random.new(seed)
  label = if seed % 2 == 0 {
    blotchy(width, height, seed)
  } else {
    speckled(width, height, 9, seed)
  }

  barcode = random_area(label, seed)
  allowed_missing = rng.below(dots_of(label).size + 1)
  head = Head { nozzles: 1 + rng.below(100), max_travel: 2 * one_dot, max_uncertainty: 0 }
  timing = Timing { tick_length: 1, max_age: 3 }

  var pair = Pair.new(label, barcode, head, allowed_missing)
  var pose = Pose { x: width * one_dot / 2, y: height * one_dot / 2, angle: rng.below(full_turn) }
  var is_timed = rng.below(2) == 0
  for now in 0..60 {
    if rng.below(5) == 0 { pair.give_up_any_area(edit rng) }
    if rng.below(15) == 0 { is_timed = not is_timed }
    pose = wander(pose, label.bounds(), edit rng)
    reading = Reading { pose, uncertainty: 0 }
    latest: Sample? = if rng.below(3) == 0 { none } else { Sample { time: now, reading } }
    if is_timed { pair.timed_tick(now, latest, timing) } else { pair.tick(reading) }
    pair.compare_counts()
  }

  pair.compare_dots()
  pair.compare_guidance(pose, other_side: 1 + rng.below(100))
}

test "timed ticks agree with the plain rules at any size" (
  head: Head,
  timing: Timing,
  older: Reading,
  newest: Reading,
  gap: Period,
  age: Delay,
) {
  label = speckled(9, 9, 1, 0)
  var pair = Pair.new(label, label.bounds(), head)
  pair.timed_tick(0, Sample { time: 0, reading: older }, timing)
  for now in [gap, gap + age] {
    pair.timed_tick(now, Sample { time: gap, reading: newest }, timing)
  }
}
