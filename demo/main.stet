// A simulated worker rubs a label onto a carton. They rush the first sweeps, and then follow the
// printer's hints to the places that they missed.
import wanderprint { Bitmap, Dot, Head, Hold, Job, Pose, Reading, full_turn, one_dot }
import ./picture

const head = Head { nozzles: 18, max_travel: one_dot, max_uncertainty: one_dot / 4 }
const upright = full_turn / 4
const steady = one_dot / 2

type Worker { job: Job, pose: Pose, ticks: Int = 0, holds: Map<Hold, Int> = Map() }

// This is the loop that a real printer runs: read the sensors, tick, and fire the mask.
fn Worker.tick(edit self, pose: Pose) {
  // Now and then the sensor slips on a strip of tape.
  uncertainty = if @ticks % 150 >= 142 { 2 * one_dot } else { one_dot / 10 }
  firing = @job.tick(Reading { pose, uncertainty })

  // A driver would send firing.mask.words to the nozzles here.
  if firing.hold is some(reason) { @holds.increment(reason) }
  @pose = pose
  @ticks += 1
}

// Slides the head in a straight line to the middle of a dot, while turning it to an angle.
fn Worker.slide(edit self, to: Dot, angle: Int, speed: Int) {
  start = @pose
  across = to.x * one_dot + one_dot / 2 - start.x
  down = to.y * one_dot + one_dot / 2 - start.y
  steps = (across * across + down * down).isqrt() / speed + 1
  for step in 1..=steps {
    @tick(Pose {
      x: start.x + across * step / steps,
      y: start.y + down * step / steps,
      angle: start.angle + (angle - start.angle) * step / steps,
    })
  }
}

fn Worker.report(self, label: Bitmap, title: Str) {
  Console.print("{title}: {@job.printed()} of {@job.total()} dots, after {@ticks} ticks")
  Console.print(picture.draw(label, @job.unprinted()))
}

fn main() {
  label = picture.shipping_label()
  job = Job.new(label, picture.barcode_area, head)
  var worker = Worker { job, pose: Pose { x: -4 * one_dot, y: 7 * one_dot, angle: upright } }

  worker.slide(Dot { x: 44, y: 9 }, upright + full_turn / 24, steady)
  worker.slide(Dot { x: 58, y: 8 }, upright + full_turn / 24, 4 * steady)
  worker.slide(Dot { x: 80, y: 6 }, upright, steady)
  worker.slide(Dot { x: 80, y: 24 }, upright, steady)
  worker.slide(Dot { x: -4, y: 28 }, upright - full_turn / 16, steady)
  worker.report(label, "Two hasty sweeps")
  for reason, ticks in worker.holds { Console.print("Held for {ticks} ticks: {reason}") }
  for patch in worker.job.missed_patches(16).first_items(3) {
    place = "({patch.area.left}, {patch.area.top})"
    Console.print("Missed near {place}: {patch.dots} dots, {patch.barcode_dots} in the barcode")
  }

  while worker.job.hint(worker.pose) is some(hint) {
    worker.slide(hint.target, worker.pose.angle, steady)
  }

  Console.print("")
  worker.report(label, "Following the hints")
  Console.print(if worker.job.is_complete() { "The label is complete." } else { "Keep going." })
}
