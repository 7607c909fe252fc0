// Rubs on whole labels, up to the largest that the package takes, and prints how long that took.
// It exits with 1 if a label doesn't get exactly one drop for each dot that isn't given up.
import random
import wanderprint {
  Area, Bitmap, Dot, Head, Job, Pose, Reading, Side, full_turn, max_nozzles, max_side, one_dot,
}

// The head is 10 degrees off upright, and moves 0.6 of a dot in each tick.
const angle = full_turn * 80 / 360
const speed = one_dot * 6 / 10

data Rubbing { ticks: Int = 0, drops: Int = 0 }

// Sweeps back and forth over the label, in bands that overlap a little.
fn rub(edit job: Job) -> Rubbing {
  label = job.unprinted().bounds()
  band = job.head.nozzles * 95 / 100
  overhang = job.head.nozzles / 8
  steps = (label.width + 2 * overhang) * one_dot / speed
  var rubbing = Rubbing {}
  for sweep in 0..label.height.ceil_div(band) {
    y = (sweep * band + band / 2) * one_dot
    for step in 0..steps {
      x = (if sweep % 2 == 0 { step } else { steps - step }) * speed - overhang * one_dot
      firing = job.tick(Reading { pose: Pose { x, y, angle }, uncertainty: 0 })
      rubbing.drops += firing.mask.count()
      rubbing.ticks += 1
    }
  }

  rubbing
}

fn timed<T, E>(title: Str, work: fn() -> T fails E) -> T fails E {
  start = Clock.monotonic()
  answer = work()
  Console.print("  {title}: {Clock.monotonic() - start}")
  answer
}

// Rubs the label once, and returns the number of drops.
fn timed_rub(title: Str, edit job: Job) -> Int {
  start = Clock.monotonic()
  Rubbing { ticks, drops } = rub(edit job)
  each_tick = (Clock.monotonic() - start).micros() * 1000 / ticks
  Console.print("  {title}: {ticks} ticks of {each_tick} ns, {drops} drops")
  drops
}

// Prints a label in which about `percent` of the bytes are ink, and says whether it came out right.
fn prints_correctly(width: Side, height: Side, nozzles: Int, percent: Int) -> Bool {
  require width % 8 == 0

  Console.print("{width} by {height} dots, {percent}% ink, {nozzles} nozzles")
  var rng = random.new(1)
  rows =
    List.filled_by(width / 8 * height, _ => if rng.below(100) < percent { u8(0xff) } else { 0 })
  dots = 8 * rows.count(byte => byte != 0)
  barcode = Area { left: width / 8, top: height / 2, width: width * 3 / 4, height: height / 4 }
  head = Head { nozzles, max_travel: one_dot, max_uncertainty: 0 }

  start = Clock.monotonic()
  var job = Job.new(Bitmap.from_rows(width, height, rows), barcode, head)
  Console.print("  loading: {Clock.monotonic() - start}")

  // A search for one last dot in the far corner has to cross the whole label.
  var last_dot = Bitmap.blank(width, height)
  last_dot.add(Dot { x: width - 1, y: height - 1 })
  nearly_done = Job.new(last_dot, barcode, head)
  corner = Pose { x: 0, y: 0, angle }
  has_hint = timed("a hint to the far corner", () => nearly_done.hint(corner) is not none)

  mapped = timed("the map of patches", () => job.missed_patches().sum(patch => patch.dots))
  first_drops = timed_rub("first rub", edit job)
  later_drops = timed_rub("second rub", edit job)
  has_hint and mapped == dots and first_drops == dots and later_drops == 0 and job.is_complete()
}

// Gives up a tear and then all that is right of the barcode, on a solid label, and prints the rest.
fn gives_up_correctly(width: Side, height: Side, nozzles: Int) -> Bool {
  require width % 8 == 0

  Console.print("{width} by {height} dots, torn, {nozzles} nozzles")
  label = Bitmap.from_rows(width, height, List.filled(width / 8 * height, u8(0xff)))
  barcode = Area { left: 0, top: 0, width: 45, height }
  var job = Job.new(label, barcode, Head { nozzles, max_travel: one_dot, max_uncertainty: 0 })
  tear = Area { left: 501, top: 333, width: 300, height: 300 }
  rest = Area { left: barcode.width, top: 0, width: width - barcode.width, height }
  in_tear = timed("giving up 300 by 300", () => job.give_up(tear))
  in_rest = timed("giving up the rest", () => job.give_up(rest))
  drops = timed_rub("a rub", edit job)
  in_tear == 300 * 300
    and in_rest == rest.width * height - in_tear
    and drops == barcode.width * height
    and job.is_complete()
}

fn main() -> u8 {
  // The first two are shipping labels of 4 by 6 inches, at 300 dots to the inch.
  is_correct = prints_correctly(1200, 1800, 320, 25)
    and prints_correctly(1200, 1800, 320, 100)
    and prints_correctly(max_side, max_side, max_nozzles, 25)
    and gives_up_correctly(1200, 1800, 320)
    and gives_up_correctly(max_side, max_side, max_nozzles)

  if is_correct { 0 } else { 1 }
}
