// Sweeps whole labels at a hand's real speed with timed ticks, and prints how long a tick took. It
// exits with 1 if one sweep of each band doesn't give every dot exactly one drop.
import wanderprint {
  Bitmap, Head, Job, Pose, Reading, Sample, Side, Timing, full_turn, max_nozzles, max_side, one_dot,
}

// The nozzles fire every 80 microseconds. The sensor takes a sample every 1,000, and is 300 late
// in reporting it.
const timing = Timing { tick_length: 80, max_age: 2000, flight_time: 150 }
const sample_gap = 1000
const latency = 300

// This is 0.3 m/s at 300 dots to the inch, in dots a second.
const top_speed = 3543

// A stroke starts and ends at rest, this many dots beyond the label.
const overhang = 20

// One stroke, which is fastest in its middle.
data Stroke { start: Int, duration: Int, from: Int, to: Int, y: Int }

fn Stroke.sample(self, time: Int) -> Sample {
  done = F64(time - @start) / F64(@duration)
  slid = F64(@to - @from) * done * done * (3.0 - 2.0 * done)
  x = @from + (slid.to_int() else panic("a stroke is finite"))
  pose = Pose { x, y: @y, angle: full_turn / 4 }
  Sample { time, reading: Reading { pose, uncertainty: one_dot / 16 } }
}

data Sweeping { now: Int = 0, ticks: Int = 0, drops: Int = 0 }

fn Sweeping.follow(edit self, stroke: Stroke, edit job: Job) {
  var latest: Sample? = none, next = stroke.start
  while @now < stroke.start + stroke.duration {
    if next + latency <= @now {
      latest = stroke.sample(next)
      next += sample_gap
    }

    @drops += job.timed_tick(@now, latest, timing).mask.count()
    @ticks += 1
    @now += timing.tick_length
  }
}

// Sweeps a solid label in bands, and says whether it came out right.
fn prints_correctly(width: Side, height: Side, nozzles: Int) -> Bool {
  label = Bitmap.from_rows(width, height, List.filled((width + 7) / 8 * height, u8(0xff)))
  head = Head { nozzles, max_travel: one_dot, max_uncertainty: one_dot / 2 }
  var job = Job.new(label, label.bounds(), head), sweeping = Sweeping {}
  var from = -overhang * one_dot, to = (width + overhang) * one_dot
  duration = (width + 2 * overhang) * 1_500_000 / top_speed

  start = Clock.monotonic()
  for top in 0..height by nozzles {
    y = top * one_dot + nozzles * one_dot / 2
    sweeping.follow(Stroke { start: sweeping.now, duration, from, to, y }, edit job)
    swap(edit from, edit to)
  }

  Sweeping { ticks, drops, .. } = sweeping
  each_tick = (Clock.monotonic() - start).micros() * 1000 / ticks
  Console.print("{width} by {height} dots, {nozzles} nozzles")
  Console.print("  {ticks} ticks of {each_tick} ns, {drops} drops")
  drops == width * height and job.is_complete()
}

fn main() -> u8 {
  is_correct =
    prints_correctly(1200, 1800, 320) and prints_correctly(max_side, max_side, max_nozzles)
  if is_correct { 0 } else { 1 }
}
