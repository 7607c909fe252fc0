// A depot's run of parcels, printed one after another. It prints a digest of all the package's
// answers, so that two builds can be compared. The argument is the number of parcels.
import random
import wanderprint { Bitmap, Dot, Head, Hint, Job, Pose, Reading, full_turn, one_dot }
import ./labels

const head = Head { nozzles: 320, max_travel: 3 * one_dot / 2, max_uncertainty: one_dot / 2 }
const max_tilt = full_turn * 30 / 360
const overhang = 100
const rubbing_ticks = 50_000

// The hand takes this many ticks to get from rest to a dot a tick.
const ticks_to_speed = 128

// How far along its stroke the hand is goes from 0 to 1 << this.
const fraction_bits = 28

data Tally { ticks: Int = 0, holds: Int = 0, strokes: Int = 0, drops: Int = 0, digest: u64 = 0 }

fn Tally.note(edit self, answer: Int) { @digest = (@digest +% u64.wrap(answer)) *% 0x100_0000_01b3 }

type Worker {
  job: Job,
  rng: random.Rng,
  tally: Tally,
  pose: Pose,

  // Whether the strokes run across the label with the head upright, or along it with the head flat.
  is_across: Bool,
}

// Returns what the sensors say, with a little jitter. One reading in a hundred is missing, one is
// uncertain, and one has slipped by a few dots, which makes two ticks too fast.
fn sensed(pose: Pose, noise: u64) -> Reading? {
  mishap = (Int(noise >> 48) * 100) >> 16
  if mishap == 0 { return none }
  slip = if mishap == 1 { 3 * one_dot } else { 0 }
  x = pose.x + Int(noise & 0x3fff) - 0x2000 + slip
  y = pose.y + Int((noise >> 16) & 0x3fff) - 0x2000
  angle = (pose.angle + Int((noise >> 32) & 7) - 4) & (full_turn - 1)
  Reading {
    pose: Pose { x, y, angle },
    uncertainty: if mishap == 2 { one_dot } else { one_dot / 8 },
  }
}

fn Worker.tick(edit self, pose: Pose) {
  firing = @job.tick(sensed(pose, @rng.next()))

  // This stands for sending the mask to the nozzles.
  var sent: u32 = 0
  for word in firing.mask.words[..head.nozzles / 32] { sent = sent.rotate_left(1) ^ word }
  @tally.note(Int(sent) + Int(@job.is_complete()))
  @tally.holds += Int(firing.hold is not none)
  @tally.ticks += 1
  if @tally.ticks % 300 == 0 { _ = @ask_for_hint(pose) }
}

fn Worker.ask_for_hint(edit self, pose: Pose) -> Hint? {
  hint = try @job.hint(pose)
  @tally.note(hint.target.y * labels.width + hint.target.x)
  hint
}

// Moves the hand from rest to a dot, along a curve that bows out by up to a tenth of its length,
// while it turns to a new tilt.
fn Worker.slide(edit self, to: Dot) {
  start = @pose
  (across, down) = (to.x * one_dot - start.x, to.y * one_dot - start.y)
  length = max((across * across + down * down).isqrt(), one_dot)
  bow = @rng.below(81) - 40
  (bow_x, bow_y) = (-down * bow / 100, across * bow / 100)

  // A short move only has time for a small turn.
  tilt = @rng.below(2 * max_tilt + 1) - max_tilt
  max_turn = 8 * length / one_dot
  square = if @is_across { full_turn / 4 } else { full_turn / 2 }
  turn = (square + tilt - start.angle).clamp(-max_turn, max_turn)

  top_speed = (one_dot << fraction_bits) / length
  var done = 0, speed = 0, pose = start
  while done < 1 << fraction_bits {
    speed = min(speed + top_speed / ticks_to_speed, top_speed)
    done += speed
    bulge = done - ((done * done) >> fraction_bits)
    pose = Pose {
      x: start.x + ((across * done + bow_x * bulge) >> fraction_bits),
      y: start.y + ((down * done + bow_y * bulge) >> fraction_bits),
      angle: start.angle + ((turn * done) >> fraction_bits),
    }

    @tick(pose)
  }

  @pose = pose
}

fn Worker.end_stroke(edit self) {
  patches = @job.missed_patches()
  @tally.note(patches.size)
  for patch in patches {
    @tally.note((patch.area.top * labels.width + patch.area.left) * 2048 + patch.dots)
  }

  @tally.strokes += 1
}

// Goes back and forth while working down the label and up again.
fn Worker.rub(edit self) {
  (length, breadth) = if @is_across {
    (labels.width, labels.height)
  } else {
    (labels.height, labels.width)
  }

  end = @tally.ticks + rubbing_ticks
  var band = 0, advance = 130, is_forward = true
  while @tally.ticks < end {
    along = if is_forward { length + overhang } else { -overhang }
    aside = band + @rng.below(41) - 20
    @slide(if @is_across { Dot { x: along, y: aside } } else { Dot { x: aside, y: along } })
    @end_stroke()
    if not (0 <= band + advance <= breadth + 60) { advance = -advance }
    band += advance
    is_forward = not is_forward
  }
}

// Goes to just before each dot that a hint points to, and sweeps over it.
fn Worker.touch_up(edit self) {
  (across, down) = if @is_across { (1, 0) } else { (0, 1) }
  while @ask_for_hint(@pose) is some(Hint { target, .. }) {
    @slide(Dot { x: target.x - 10 * across, y: target.y - 10 * down })
    @slide(Dot { x: target.x + 60 * across, y: target.y + 60 * down })
    @end_stroke()
  }
}

fn print_label(rows: [u8], parcel: Int, tally: Tally) -> Tally {
  label = Bitmap.from_rows(labels.width, labels.height, rows)
  is_across = parcel % 2 == 0
  var worker = Worker {
    job: Job.new(label, labels.barcode, head),
    rng: random.new(parcel),
    tally,
    pose: Pose { x: 0, y: 0, angle: if is_across { full_turn / 4 } else { full_turn / 2 } },
    is_across,
  }

  worker.rub()
  worker.touch_up()
  Tally { ..worker.tally, drops: tally.drops + worker.job.printed() }
}

fn main() {
  parcels = Env.args().first()?.to_int() else 400
  var rng = random.new(1), rows = List<u8>(), tally = Tally {}
  for parcel in 0..parcels {
    labels.draw(edit rows, edit rng)
    tally = print_label(rows, parcel, tally)
  }

  Console.print("{parcels} parcels, {tally.strokes} strokes, {tally.ticks} ticks")
  Console.print("{tally.holds} holds, {tally.drops} drops, digest {tally.digest.hex(16)}")
}
