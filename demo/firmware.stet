// Makes each of the package's calls as a printer's firmware would, on any input, and has to prove
// that none panics or hangs. slow/firmware.sh proves it again in a project that adds the package.

must not panic
must terminate

import wanderprint {
  Area, Bitmap, Dot, Head, Job, Mask, Nozzle, Pose, Reading, Sample, Side, Time, Timing, one_dot,
}

pub data Report { drops: Int, patches: Int, has_hint: Bool, is_complete: Bool }

// Returns none if the label is refused.
pub fn print_label(
  width: Side,
  height: Side,
  rows: [u8],
  barcode: Area,
  head: Head,
  readings: [Reading?],
  side: Side,
) -> Report? {
  var label = Bitmap.from_rows(width, height, rows) catch _ { return none }

  // The top left dot is always printed, to line the label up by.
  label.add(Dot { x: 0, y: 0 })
  var job = Job.new(label, barcode, head) catch _ { return none }
  var has_hint = false
  for reading in readings {
    mask = job.tick(reading).mask
    if not mask.is_empty() { Console.print("fire {mask.count()}: {mask.nozzles()}") }
    if reading is some(now) { has_hint = job.hint(now.pose) is not none }
  }

  patches = job.missed_patches(side).size
  Report { drops: job.printed(), patches, has_hint, is_complete: job.is_complete() }
}

// Runs each time that the nozzles can fire. The numbers come from a clock and a sensor's register.
pub fn on_timer(edit job: Job, timing: Timing, clock: Int, taken: Int, reading: Reading) -> Mask {
  now = Time.of(clock) else return Mask {}
  job.timed_tick(now, Time.of(taken).map(time => Sample { time, reading }), timing).mask
}

// Runs when the worker marks a tear on the display.
pub fn on_tear(edit job: Job, tear: Area) {
  dots = job.give_up(tear) catch reason {
    Console.print("Can't leave that out: {reason}")
    return
  }

  Console.print("Left out {dots} dots, and {job.given_up()} in all.")
}

// Returns a label with just one dot, for trying out a nozzle.
pub fn test_label(width: Side, height: Side, dot: Dot) -> Bitmap {
  var label = Bitmap.blank(width, height)
  if label.bounds().contains(dot) { label.add(dot) }
  label
}

// Takes a dot out of a label, and returns how many that leaves in an area.
pub fn touch_up(edit label: Bitmap, dot: Dot, area: Area) -> Int? {
  _ = label.remove(dot)
  if label.covers(area) { label.count_in(area) } else { none }
}

// Has a spare nozzle fire along with one that is weak.
pub fn back_up(edit mask: Mask, weak: Nozzle, spare: Nozzle) {
  if mask.has(weak) { mask.add(spare) }
}

pub fn show(job: Job, dot: Dot) {
  barcode = job.barcode()
  Console.print(
    "{job.remaining()} of {job.total()} dots left, {job.barcode_remaining()} in the barcode"
  )
  Console.print("The barcode ends at ({barcode.right()}, {barcode.bottom()}).")
  if job.unprinted().has(dot) { Console.print("This dot needs ink.") }
}

// `must terminate` only covers what main reaches, so it has to call everything above.
fn main() {
  barcode = Area { left: 0, top: 0, width: 3, height: 1 }
  head = Head { nozzles: 3, max_travel: one_dot, max_uncertainty: 0 }
  at_rest = Reading { pose: Pose { x: 3 * one_dot / 2, y: 0, angle: 0 }, uncertainty: 0 }
  if print_label(3, 2, [0b0010_0000, 0b0100_0000], barcode, head, [at_rest, at_rest], 32)
      is some(report) {
    Console.print("{report}")
  }

  dot = Dot { x: 1, y: 0 }
  var label = test_label(3, 2, dot), mask = Mask {}
  var job = Job.new(label, barcode, head) catch _ { return }
  _ = on_timer(edit job, Timing { tick_length: 80, max_age: 2000 }, 300, 0, at_rest)
  on_tear(edit job, barcode)
  show(job, dot)
  _ = touch_up(edit label, dot, barcode)
  back_up(edit mask, 0, 2)
}
