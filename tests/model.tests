// Compares a Job with a plain version of the rules, which keeps a set of dots and measures every
// nozzle's speed. The two share only Row.at, which geometry.tests compares with floating point.
import random
import wanderprint { Area, Dot, Firing, Head, Hold, Job, Pose, Reading, full_turn, one_dot }
import ../src/geometry { Row }
import ../src/samples { SmallSide, dots_of, is_inside, random_area, speckled }

type Model { head: Head, needed: Set<Dot>, last: Reading? = none }

fn Model.places(self, reading: Reading) -> List<(Int, Int)> {
  row = Row.at(reading.pose, @head.nozzles, @head.pitch)
  List.filled_by(@head.nozzles, n => (row.x + n * row.step_x, row.y + n * row.step_y))
}

fn Model.hold(self, reading: Reading?) -> Hold? {
  now = reading else return :no_reading
  if now.uncertainty > @head.max_uncertainty { return :uncertain }
  last = @last else return :speed_unknown
  if last.uncertainty > @head.max_uncertainty { return :speed_unknown }
  before = @places(last)
  for nozzle, (x, y) in @places(now) {
    travel_squared = (x - before[nozzle].0).pow(2) + (y - before[nozzle].1).pow(2)
    if travel_squared > @head.max_travel.pow(2) { return :too_fast }
  }

  none
}

// Returns the reason to hold, and the nozzles that fire.
fn Model.tick(edit self, reading: Reading?) -> (Hold?, List<Int>) {
  hold = @hold(reading)
  @last = reading
  var fired = List<Int>()
  if hold is none and reading is some(now) {
    for nozzle, (x, y) in @places(now) {
      dot = Dot { x: x.floor_div(65536), y: y.floor_div(65536) }
      if @needed.swap_remove(dot) { fired.push(nozzle) }
    }
  }

  (hold, fired)
}

// Moves the head on by a tick. Most moves are near the speed limit, and some jump or twist.
fn wander(pose: Pose, bounds: Area, edit rng: random.Rng) -> Pose {
  if rng.below(12) == 0 {
    x = rng.below((bounds.width + 20) * one_dot) - 10 * one_dot
    y = rng.below((bounds.height + 20) * one_dot) - 10 * one_dot
    return Pose { x, y, angle: rng.below(full_turn) }
  }

  twist = if rng.below(4) == 0 { rng.below(1001) - 500 } else { 0 }
  Pose {
    x: pose.x + rng.below(3 * one_dot) - 3 * one_dot / 2,
    y: pose.y + rng.below(3 * one_dot) - 3 * one_dot / 2,
    angle: (pose.angle + twist).floor_mod(full_turn),
  }
}

test "a job agrees with the plain rules" (width: SmallSide, height: SmallSide, seed: u64) {
  var rng = random.new(seed)
  label = speckled(width, height, 1 + rng.below(3), seed)
  barcode = random_area(label, seed)
  total = dots_of(label).size
  allowed_missing = rng.below(total + 1)
  head = Head {
    nozzles: [1, 31, 32, 33, 1 + rng.below(100), 1024][rng.below(6)],
    pitch: [one_dot, 1 + rng.below(one_dot), 1 + rng.below(8 * one_dot)][rng.below(3)],
    max_travel: 3 * one_dot / 2,
    max_uncertainty: 17,
  }

  var job = Job.new(label, barcode, head, allowed_missing)
  var model = Model { head, needed: Set.of(dots_of(label)) }
  var pose = Pose { x: width * one_dot / 2, y: height * one_dot / 2, angle: rng.below(full_turn) }
  var drops = 0
  for _ in 0..60 {
    pose = wander(pose, label.bounds(), edit rng)
    reading = if rng.below(20) == 0 {
      none
    } else {
      some(Reading { pose, uncertainty: rng.below(20) })
    }

    Firing { mask, hold } = job.tick(reading)
    (expected_hold, expected_nozzles) = model.tick(reading)
    expect hold == expected_hold
    expect mask.nozzles().map(nozzle => Int(nozzle)) == expected_nozzles

    drops += mask.count()
    in_barcode = model.needed.count(dot => is_inside(dot, barcode))
    expect (job.total(), job.printed(), job.remaining()) == (total, drops, model.needed.size)
    expect job.barcode_remaining() == in_barcode
    expect job.is_complete() == (in_barcode == 0 and model.needed.size <= allowed_missing)
  }

  expect Set.of(dots_of(job.unprinted())) == model.needed
}
