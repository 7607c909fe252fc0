// Times calls that the depot's load doesn't make, so that tuning for it doesn't slow them unseen.
import random
import wanderprint {
  Area, Bitmap, Head, Job, Mask, Pose, Reading, Side, full_turn, max_nozzles, max_pitch, one_dot,
}

const usual_head = Head { nozzles: 320, max_travel: one_dot, max_uncertainty: 0 }

// Prints the average time of a call, and the sum of the answers, which two builds should agree on.
fn timed<E>(title: Str, calls: Int, work: fn(Int) -> Int fails E) fails E {
  start = Clock.monotonic()
  var sum = 0
  for call in 0..calls { sum += work(call) }
  each_call = (Clock.monotonic() - start).micros() * 1000 / calls
  Console.print("{title.pad_end(36)}{"{each_call}".pad_start(10)} ns  ({sum})")
}

fn noise(width: Side, height: Side) -> List<u8> {
  var rng = random.new(1)
  rng.bytes((width + 7) / 8 * height)
}

fn start_job(width: Side, height: Side, rows: [u8], head: Head) -> Job {
  barcode = Area { left: width / 4, top: height / 4, width: width / 2, height: height / 2 }
  Job.new(Bitmap.from_rows(width, height, rows), barcode, head)
}

// Slides to the right at a speed, and starts again a little lower after 1,200 dots.
fn sliding(tick: Int, speed: Int) -> Reading {
  (x, lap) = (tick * speed % (1200 * one_dot), tick * speed / (1200 * one_dot))
  Reading { pose: Pose { x, y: lap * 37 % 1800 * one_dot, angle: full_turn / 5 }, uncertainty: 0 }
}

fn time_ticks(title: Str, head: Head, speed: Int) {
  var job = start_job(1200, 1800, noise(1200, 1800), head)
  timed(title, 50_000, tick => Int(job.tick(sliding(tick, speed)).mask.words[0]))
}

fn time_tiny_jobs() {
  rows = noise(8, 3)
  timed("a whole job of 8 by 3 dots", 100_000, _ => {
    var job = start_job(8, 3, rows, Head { ..usual_head, nozzles: 3 })
    var pose = Pose { x: 0, y: 3 * one_dot / 2, angle: full_turn / 4 }
    for _ in 0..12 {
      pose.x += one_dot / 2
      _ = job.tick(Reading { pose, uncertainty: 0 })
    }

    job.printed() + job.missed_patches().size + (job.hint(pose)?.right else 0)
  })
}

fn time_masks() {
  masks = List.filled_by(64, seed => {
    var mask = Mask {}, rng = random.new(seed)
    for _ in 0..seed / 2 { mask.add(rng.below(320)) }
    mask
  })

  timed("a mask's count", 1_000_000, call => masks[call % 64].count())
  timed("whether a mask is empty", 1_000_000, call => Int(masks[call % 64].is_empty()))
  timed("a mask's nozzles", 100_000, call => masks[call % 64].nozzles().size)
}

fn main() {
  time_tiny_jobs()
  time_ticks("a tick of 1 nozzle", Head { ..usual_head, nozzles: 1 }, one_dot / 2)
  time_ticks("a tick of 8 nozzles", Head { ..usual_head, nozzles: 8 }, one_dot / 2)
  time_ticks("a tick at the speed limit", usual_head, one_dot)
  time_ticks(
    "a tick at 40 dots a tick",
    Head { ..usual_head, max_travel: 50 * one_dot },
    40 * one_dot,
  )
  time_ticks("a tick of 8 nozzles to a dot", Head { ..usual_head, pitch: one_dot / 8 }, one_dot / 2)
  longest = Head { ..usual_head, nozzles: max_nozzles, pitch: max_pitch, max_travel: 50 * one_dot }
  time_ticks("a tick of the longest head", longest, one_dot / 2)
  time_ticks("the same at 40 dots a tick", longest, 40 * one_dot)

  for (width, height) in [(1201, 1800), (9, 32_000), (32_000, 9)] {
    rows = noise(width, height)
    timed(
      "loading {width} by {height}",
      50,
      _ => start_job(width, height, rows, usual_head).total(),
    )
  }

  job = start_job(1200, 1800, noise(1200, 1800), usual_head)
  timed("a hint from the middle of the ink", 10_000, call => {
    job.hint(Pose { x: (400 + call % 400) * one_dot, y: 900 * one_dot, angle: 0 })?.right else 0
  })

  for side in [2, 16, 64, 100, 32_000] {
    timed("patches of {side}", 10, _ => job.missed_patches(side).size)
  }

  time_masks()
}
