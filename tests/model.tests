// Compares a Job with a plain version of the rules, which keeps a set of dots and measures every
// nozzle's speed. The two share only Row.at, which geometry.tests compares with floating point.
import random
import wanderprint { Area, Dot, Firing, Head, Hold, Job, Patch, Pose, Reading, full_turn, one_dot }
import ../src/geometry { Row }
import ../src/samples { MediumSide, SmallSide, blotchy, dots_of, is_inside, random_area, speckled }

type Model { head: Head, needed: Set<Dot>, last: Reading? = none }

fn Model.places(self, reading: Reading) -> List<(Int, Int)> {
  row = Row.at(reading.pose, @head.nozzles, @head.pitch)
  List.filled_by(@head.nozzles, n => (row.x + n * row.step_x, row.y + n * row.step_y))
}

fn Model.hold(self, reading: Reading?) -> Hold? {
  now = reading else return :no_reading
  if now.uncertainty > @head.max_uncertainty { return :uncertain }
  last = @last else return :speed_unknown
  if last.uncertainty > @head.max_uncertainty { return :speed_unknown }
  before = @places(last)
  for nozzle, (x, y) in @places(now) {
    travel_squared = (x - before[nozzle].0).pow(2) + (y - before[nozzle].1).pow(2)
    if travel_squared > @head.max_travel.pow(2) { return :too_fast }
  }

  none
}

// Returns the reason to hold, and the nozzles that fire.
fn Model.tick(edit self, reading: Reading?) -> (Hold?, List<Int>) {
  hold = @hold(reading)
  @last = reading
  var fired = List<Int>()
  if hold is none and reading is some(now) {
    for nozzle, (x, y) in @places(now) {
      dot = Dot { x: x.floor_div(65536), y: y.floor_div(65536) }
      if @needed.swap_remove(dot) { fired.push(nozzle) }
    }
  }

  (hold, fired)
}

fn Model.hint_target(self, barcode: Area, pose: Pose) -> Dot? {
  (x, y) = (pose.x.floor_div(65536), pose.y.floor_div(65536))
  dots = @needed.keys()
  dots.min_by(dot => {
    (not is_inside(dot, barcode), (dot.x - x).pow(2) + (dot.y - y).pow(2), dot.y, dot.x)
  })
}

fn Model.patches(self, bounds: Area, barcode: Area, side: Int) -> List<Patch> {
  var found = Map<Dot, Patch>()
  for dot in @needed {
    (left, top) = (dot.x / side * side, dot.y / side * side)
    (width, height) = (min(side, bounds.width - left), min(side, bounds.height - top))
    empty = Patch { area: Area { left, top, width, height }, dots: 0, barcode_dots: 0 }
    edit patch = found.get_or_insert(Dot { x: left, y: top }, empty)
    patch.dots += 1
    patch.barcode_dots += Int(is_inside(dot, barcode))
  }

  found.values().sorted_by(patch => {
    (-patch.barcode_dots, -patch.dots, patch.area.top, patch.area.left)
  })
}

// Moves the head on by a tick. Most moves are near the speed limit, and some jump or twist.
fn wander(pose: Pose, bounds: Area, edit rng: random.Rng) -> Pose {
  if rng.below(12) == 0 {
    x = rng.below((bounds.width + 20) * one_dot) - 10 * one_dot
    y = rng.below((bounds.height + 20) * one_dot) - 10 * one_dot
    return Pose { x, y, angle: rng.below(full_turn) }
  }

  twist = if rng.below(4) == 0 { rng.below(1001) - 500 } else { 0 }
  Pose {
    x: pose.x + rng.below(3 * one_dot) - 3 * one_dot / 2,
    y: pose.y + rng.below(3 * one_dot) - 3 * one_dot / 2,
    angle: (pose.angle + twist).floor_mod(full_turn),
  }
}

test "a job agrees with the plain rules" (width: SmallSide, height: SmallSide, seed: u64) {
  var rng = random.new(seed)
  label = speckled(width, height, 1 + rng.below(3), seed)
  barcode = random_area(label, seed)
  total = dots_of(label).size
  allowed_missing = rng.below(total + 1)
  head = Head {
    nozzles: [1, 31, 32, 33, 1 + rng.below(100), 1024][rng.below(6)],
    pitch: [one_dot, 1 + rng.below(one_dot), 1 + rng.below(8 * one_dot)][rng.below(3)],
    max_travel: 3 * one_dot / 2,
    max_uncertainty: 17,
  }

  var job = Job.new(label, barcode, head, allowed_missing)
  var model = Model { head, needed: Set.of(dots_of(label)) }
  var pose = Pose { x: width * one_dot / 2, y: height * one_dot / 2, angle: rng.below(full_turn) }
  var drops = 0
  for _ in 0..60 {
    pose = wander(pose, label.bounds(), edit rng)
    reading = if rng.below(20) == 0 {
      none
    } else {
      some(Reading { pose, uncertainty: rng.below(20) })
    }

    Firing { mask, hold } = job.tick(reading)
    (expected_hold, expected_nozzles) = model.tick(reading)
    expect hold == expected_hold
    expect mask.nozzles().map(nozzle => Int(nozzle)) == expected_nozzles

    drops += mask.count()
    in_barcode = model.needed.count(dot => is_inside(dot, barcode))
    expect (job.total(), job.printed(), job.remaining()) == (total, drops, model.needed.size)
    expect job.barcode_remaining() == in_barcode
    expect job.is_complete() == (in_barcode == 0 and model.needed.size <= allowed_missing)
  }

  expect Set.of(dots_of(job.unprinted())) == model.needed
}

// These strokes are long and smooth, and go between the ink and the blank parts of a larger label.
test "long strokes agree with the plain rules" (width: MediumSide, height: MediumSide, seed: u64) {
  set_time_limit(120s)
  var rng = random.new(seed)
  label = blotchy(width, height, seed)
  barcode = random_area(label, seed)
  head = Head {
    nozzles: [1, 17, 64, 1 + rng.below(200), 1 + rng.below(1024)][rng.below(5)],
    pitch: [one_dot, one_dot, 1 + rng.below(2 * one_dot), 1 + rng.below(8 * one_dot)][rng.below(4)],
    max_travel: [one_dot, 3 * one_dot, 40 * one_dot][rng.below(3)],
    max_uncertainty: 0,
  }

  var job = Job.new(label, barcode, head), model = Model { head, needed: Set.of(dots_of(label)) }
  for _ in 0..3 {
    var pose = Pose {
      x: rng.between(-20, width + 20) * one_dot,
      y: rng.between(-20, height + 20) * one_dot,
      angle: [rng.below(full_turn), rng.below(4) * full_turn / 4][rng.below(2)],
    }

    pace = head.max_travel * 2 / 3
    (across, down) = (rng.between(-pace, pace), rng.between(-pace, pace))
    max_turn = min(pace * 10_000 / (head.nozzles * head.pitch), 2000)
    turn = rng.between(-max_turn, max_turn)
    for _ in 0..50 {
      pose.x += across + rng.between(-4000, 4000)
      pose.y += down + rng.between(-4000, 4000)
      pose.angle = (pose.angle + turn).floor_mod(full_turn)
      reading = Reading { pose, uncertainty: Int(rng.below(40) == 0) }
      Firing { mask, hold } = job.tick(reading)
      expect (hold, mask.nozzles().map(nozzle => Int(nozzle))) == model.tick(reading)
    }

    expect job.remaining() == model.needed.size
    expect job.barcode_remaining() == model.needed.count(dot => is_inside(dot, barcode))
    expect job.hint(pose)?.target == model.hint_target(barcode, pose)
    for side in [32, [64, 1 + rng.below(100)][rng.below(2)]] {
      expect job.missed_patches(side) == model.patches(label.bounds(), barcode, side)
    }
  }

  expect Set.of(dots_of(job.unprinted())) == model.needed
}
