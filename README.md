# wanderprint
Fires a handheld printer's nozzles as it is swept freely over a carton. Give it a one-bit label, and
then the head's position and angle at each tick. It returns the nozzles to fire, remembers which
dots are done, points the worker to what they've missed, and says when the label is complete.

## Using it
Add this folder to your program with `stet add ../wanderprint depot/wanderprint`.

```stet
import depot/wanderprint { Area, Bitmap, Head, Job, Pose, Reading, full_turn, one_dot }

fn main() {
  // A label of 8 by 3 dots, packed as in a binary PBM file. Its top two rows are the barcode.
  label = Bitmap.from_rows(8, 3, [0b1011_0101, 0b1011_0101, 0b0111_1110])
  barcode = Area { left: 0, top: 0, width: 8, height: 2 }
  head = Head { nozzles: 3, max_travel: 2 * one_dot / 5, max_uncertainty: one_dot / 4 }
  var job = Job.new(label, barcode, head)

  // Hold the row upright, and slide it to the right by a third of a dot in each tick.
  var pose = Pose { x: -one_dot, y: 3 * one_dot / 2, angle: full_turn / 4 }
  for _ in 0..20 {
    pose.x += one_dot / 3
    firing = job.tick(Reading { pose, uncertainty: one_dot / 10 })
    if not firing.mask.is_empty() { Console.print("fire {firing.mask.nozzles()}") }
  }

  Console.print("{job.printed()} of {job.total()} dots, complete: {job.is_complete()}")
  if job.hint(pose) is some(hint) { Console.print("go {hint.right} right and {hint.down} down") }
}
```

This prints the lines below.

```text
fire [0, 1]
fire [2]
fire [0, 1, 2]
fire [0, 1, 2]
fire [2]
fire [0, 1, 2]
13 of 16 dots, complete: false
go 2 right and 0 down
```

| Call | What it does |
|-|-|
| `Job.new(label, barcode, head, allowed_missing)` | Starts a label. `allowed_missing` is how many dots outside the barcode may be left out, and is 0 by default. |
| `tick(reading)` | Returns the `mask` to fire. If the head may not fire, the mask is empty, and `hold` says why. |
| `timed_tick(now, sample, timing)` | Does the same between the sensor's samples, [as below](#printing-between-samples). |
| `give_up(area)` | Leaves out a torn or taped patch, [as below](#giving-up-on-a-patch). |
| `is_complete()` | Says whether the worker can stop. |
| `hint(pose)` | Points to the nearest dot that needs ink, with the barcode's first. |
| `missed_patches(side)` | Lists the squares that still need ink, with the worst first. |
| `total()`, `printed()`, `remaining()`, `given_up()`, `barcode_remaining()` | Count dots. |
| `unprinted()` | Returns the bitmap of dots that still need ink. |

- **Lengths** are in 16.16 fixed point, so `one_dot` is 65,536. (0, 0) is the label's top left
  corner, and y grows downward. A pose is of the middle of the nozzle row.
- **Angles** go clockwise, with 65,536 to a turn. At 0, nozzle 0 is on the left. They're never
  negative, so wrap a sensor's angle with `n.floor_mod(full_turn)`.
- **Plain ticks,** made by `tick`, have to come at a steady rate, since speed is the distance moved
  since the last one. When the sensors have nothing new, pass `none`, and not the old reading.
  Firing takes two readings in a row, so at twice the sensors' rate nothing ever prints. To tick
  faster than they report, use `timed_tick`.
- **The speed limit** is on the readings, and each of two can be off by its uncertainty. So the head
  above can fire at a true 0.9 of a dot a tick. To rule out a true speed, take twice
  `max_uncertainty` off it, and use that as `max_travel`.
- **Use a `max_travel` of 2/5 of a dot,** which is `2 * one_dot / 5`. With exact readings and
  nozzles one dot apart, a steady, straight stroke within that limit skips nothing, in any
  direction. From its second reading on, it prints every dot whose middle the row passes over.
- **Skipped dots** aren't filled in. A higher limit or a noisy sensor can leave dots for another
  pass, without ever holding. At a limit of one dot, a diagonal stroke can miss one dot in six. They
  stay unprinted, and get hints.
- **A hint** leads the row's middle to a dot. With an even number of nozzles, the middle is between
  two of them, so the hint can be 0 right and 0 down while nothing fires. Tell the worker to rub.
- **Patches** with a small `side` are costly on a large label. Each square with ink takes 56 bytes,
  and even blank ones are looked at, which takes 4 s on the largest label at a `side` of 1.
- **A mask** has nozzle n in bit `n % 32` of `words[n / 32]`. Its dots count as printed at once.
- **Limits** come from the fixed point and the mask's size. A label has up to 32,000 dots a side. A
  head has up to 1,024 nozzles, at most 8 dots apart, and stays within 32,768 dots of the corner.
  A number outside its type's range panics in your code, so check one from a sensor with
  `Coordinate.of(n)` or `Distance.of(n)`, and pass `none` if it doesn't fit.

## Printing between samples
A sensor reports about 1,000 times a second, and a hand can cross several dots in that time. A timed
tick takes the present time and the sensor's latest sample, if any. It carries on the move between
the newest two samples, and fires where the head will be when the drops land.

```stet
import depot/wanderprint { Bitmap, Head, Job, Pose, Reading, Sample, Timing, one_dot }

// Stands for a sensor that reports every 1,000 microseconds, on a head that moves 4 dots in each.
fn latest_sample(now: Int) -> Sample {
  time = now / 1000 * 1000
  pose = Pose { x: time * one_dot / 250 - 8 * one_dot, y: one_dot / 2, angle: 0 }
  Sample { time, reading: Reading { pose, uncertainty: one_dot / 16 } }
}

fn main() {
  label = Bitmap.from_rows(16, 1, [0xff, 0xff])
  head = Head { nozzles: 1, max_travel: 2 * one_dot / 5, max_uncertainty: one_dot / 2 }
  var job = Job.new(label, label.bounds(), head)

  // The age limit is the time between samples, plus that between ticks. This sensor has no delay.
  timing = Timing { tick_length: 80, max_age: 1000 + 80, flight_time: 100 }
  for now in 0..7000 by 80 {
    firing = job.timed_tick(now, latest_sample(now), timing)
    if not firing.mask.is_empty() { Console.print("at {now}, fire {firing.mask.nozzles()}") }
  }

  Console.print("{job.printed()} of {job.total()} dots, complete: {job.is_complete()}")
}
```

It fires once for each dot, and ends with `16 of 16 dots, complete: true`.

**A head that brakes or swerves within the lead prints out of place, which the package can't know.**
The *lead* is the newest sample's age plus the flight time, and the *gap* is the time between the
two samples. At a steady braking of a, the error is a × lead × (lead + gap) ÷ 2. For 10 m/s² and a
gap of 1 ms, that's an eighth of a dot at 300 dpi with a lead of 1 ms, and 0.7 of a dot with 3 ms.
The dots still count as printed.

| Setting | What it is | How to choose it |
|-|-|-|
| `tick_length` | The time in which a nozzle may cover `max_travel`. | Use the longest time between your ticks, with the `max_travel` that's advised above. At 300 dpi, 2/5 of a dot in 80 µs is about 0.4 m/s. |
| `max_age` | The oldest that the newest sample may be, and the longest gap. | Add up the longest time between samples, the longest between ticks, and the sensor's longest delay in reporting a sample. That works whichever is faster. Any less can leave stripes, or print nothing, since a job only sees one sample in a tick. Any more lets the head fire blind for longer when the sensor stops. |
| `flight_time` | How long a drop takes to land. It's 0 by default. | Divide the height of the nozzles by the drops' speed, and add the driver's delay. If it's wrong, leftward and rightward sweeps don't line up. |

- **Times** are whole microseconds from 0 to 10^15, and the settings go up to 1,000,000. Check one
  from outside with `Time.of(n)`. Ticks needn't be evenly spaced.
- **Use one clock** for ticks and samples, and time a sample by when it was taken, not when it came.
  A trusted one from after `now` is ignored, so fetch the sample before you read the clock.
- **Use a clock that's never adjusted.** A step forward, or a step back that's too small to show
  between two ticks, can't be noticed, and puts ink out of place. If a timed tick is earlier than
  the last one, the job forgets its samples and waits for that tick's `max_age`. Timed ticks ignore
  their samples in the wait, and hold as no reading. After it, firing takes two samples.
- **Leave room in `max_uncertainty`.** The estimate's uncertainty is a sample's × (1 + 2 × lead ÷
  gap), if both have the same. So to fire with a lead of twice the gap, the limit has to be five
  times the sensor's uncertainty. With less, the head holds as uncertain before each new sample.
  For the gap, take the shortest time between samples. For the lead, add up the longest, the
  sensor's longest delay and the flight time. Round the limit up.
- **`none` doesn't stop a timed tick.** Like the same sample again, it only says that there's
  nothing new, and firing goes on until the age limit. To stop at once, as when the head is lifted
  or a reading doesn't fit, hand in a sample whose uncertainty is over the limit. Such a *stop* is
  only overruled by a later sample that the job has kept, so time it `now` to be sure. One from
  after `now` counts as timed then.
- **The speed limit** is on the move between the samples, which may be `max_travel` × gap ÷
  `tick_length`. Uncertainty doesn't count toward it.
- **Both kinds of tick** share a job's dots, but each forgets the other's readings. So after a
  switch, it takes two to fire. A sample that's handed in again counts as one of the two.

NOTES.md has the exact rules for the estimate and for each hold.

## Giving up on a patch
Where the carton is torn or taped, give up a rectangle of the label, in whole dots. You can do that
at any point in a job, even in the middle of a stroke. The dots in it that still need ink then never
fire, and are left out of the hints, the patches and `unprinted()`. There's no undo.

```stet
import depot/wanderprint { Area, Bitmap, Head, Job, one_dot }

fn on_tear(edit job: Job, tear: Area) {
  dots = job.give_up(tear) catch reason {
    Console.print("refused: {reason}")
    return
  }

  Console.print("gave up {dots} dots")
}

fn main() {
  label = Bitmap.from_rows(8, 4, [0xff, 0xff, 0xff, 0xff])
  barcode = Area { left: 0, top: 0, width: 2, height: 4 }
  var job = Job.new(label, barcode, Head { nozzles: 4, max_travel: one_dot, max_uncertainty: 0 })

  on_tear(edit job, Area { left: 5, top: 2, width: 3, height: 2 })
  on_tear(edit job, Area { left: 1, top: 0, width: 3, height: 1 })
  Console.print("{job.remaining()} dots remain, of which {job.given_up()} are given up")
}
```

```text
gave up 6 dots
refused: the area has barcode dots that still need ink
32 dots remain, of which 6 are given up
```

- **A refusal** is a `CannotGiveUp`, and changes nothing. It's `:off_label` if the area runs off the
  label, and `:in_barcode` if it has a barcode dot that still needs ink, since a label is never
  complete without those. You can then ask for just the part outside the barcode.
- **A complete barcode** was fully inked, and may still be too torn to scan. An area over its
  printed or blank dots is accepted, so check a tear against `barcode()` yourself.
- **Given-up dots** stay in `total()` and `remaining()`, and don't use up `allowed_missing`. So a
  complete label can lack everything but its barcode. Record `given_up()` along with it.
- **A display** can't take a dot for printed just because it has left `unprinted()`. The job only
  keeps a count of what was given up, so keep the areas if you want to draw them.
- **An area's numbers** go from 0 to 32,000. Check one from outside with `Extent.of(n)`.

## The demo and the benchmarks
In the demo, a worker rushes a small label, and then follows the hints. It draws the label before
and after.

    stet build demo/main.stet -o tmp/demo && tmp/demo
    stet build bench/depot/main.stet -o tmp/depot && time tmp/depot
    stet build bench/main.stet -o tmp/bench && tmp/bench
    stet build bench/timed.stet -o tmp/timed && tmp/timed
    stet build bench/unusual.stet -o tmp/unusual && tmp/unusual

The depot's run prints 400 shipping labels, of about 60,000 ticks each, with hints and lists of
patches. On a shared Xeon server it takes 2.6 to 3.7 s, and peaks at under 1 MB. Without AVX-512 it
takes about a third longer, so time it on your own processor. These are bench/main.stet's averages.

| Label | Nozzles | A tick on the first rub | A tick over finished dots | A hint to the far corner |
|-|-|-|-|-|
| 1,200 by 1,800, a quarter ink | 320 | 0.45 µs | 0.03 µs | 5 µs |
| 1,200 by 1,800, solid | 320 | 0.55 µs | 0.03 µs | 3 µs |
| 32,000 by 32,000, a quarter ink | 1,024 | 1.6 µs | 0.03 µs | 0.4 ms |

bench/timed.stet sweeps solid labels with timed ticks, in passes that peak at 0.3 m/s at 300 dpi.
One pass prints every dot under it. A tick averages 0.25 µs with 320 nozzles, and 1.1 µs with 1,024.

Giving up 300 by 300 dots takes about 40 µs, and nearly all of the largest label takes 0.2 s.

A job keeps a count of the dots in each tile of 32 by 32, which adds 3% to its bitmap's memory.
Hints and patches read those counts, and a tick only looks under the nozzles that are near a tile
with ink. So a tick's time depends on how much ink is left near the head. Patches are quickest at
the default `side` of 32.

## What's proved
These hold for every label, head and mix of plain ticks, timed ticks and giving up, and are proved
of the code that runs. The claims are in wanderprint.stet and proved.stet, or beside the code that
they're about.

- **Firing.** No dot is fired twice, in one tick or over a whole job, and no blank dot is fired. In
  a tick that doesn't hold, each dot under a nozzle that needs ink fires, from the lowest nozzle
  over it. In a timed tick, the nozzles are taken to be at the estimate.
- **Holding.** A plain tick holds exactly when one of these applies, and gives the first that does:
  there's no reading, it's too uncertain, the tick before wasn't a plain one with a reading within
  `max_uncertainty`, or some nozzle has broken the speed limit between the two readings. A tick of
  either kind that holds has an empty mask, and changes no dot and no count.
- **Timed ticks.** The samples that are kept, the wait, the estimate, and each hold and its reason
  are exactly as NOTES.md says. Each kind of tick forgets the other's readings.
- **A clock that goes back.** Once a timed tick has been earlier than the last, none fires until the
  wait is over, and two trusted samples with different times have been handed in since.
- **Stops.** A timed tick that's handed a sample over `max_uncertainty` doesn't fire, and nor does a
  timed tick that follows it directly, unless the sample is earlier than the newest that's kept.
- **Old samples.** A timed tick only fires if the job has been handed a sample that's within
  `max_uncertainty` and no older than `max_age`. Handing in an old one again doesn't help.
- **True speed.** Say that two readings are off by no more than their uncertainty, and the head
  fires. Then between them, no nozzle has really moved further than the speed limit plus twice
  `max_uncertainty`. For timed ticks, that limit is `max_travel` × gap ÷ `tick_length`.
- **True place.** Say the same of two samples, and that the row's middle keeps a steady speed and
  course. Then a timed tick that fires puts the middle within `max_uncertainty`, along each axis, of
  where it really is after `flight_time`. That says nothing of the angle or the row's ends.
- **Giving up.** It takes exactly the area's dots out of the bitmap, and returns how many. They
  never get a drop, and never count as printed. The readings and samples are left alone. It's
  refused exactly when the area runs off the label, or else has a barcode dot that needs ink, with
  that reason, and then nothing changes.
- **Counts.** The total is the label's dots, printed is the drops in all the masks, and given up is
  the sum of what `give_up` returned. Remaining is the dots left in the bitmap plus those given up,
  and printed plus remaining is the total. The barcode's count is the dots left in its area. A dot
  stays in the bitmap until it has had its drop or is given up, and no longer.
- **Completion.** A label is complete exactly when every dot of its barcode has had its drop, and no
  more than `allowed_missing` others still need ink. Given-up dots don't count toward that. A
  barcode area is refused exactly when it runs off the label.
- **Hints.** There's one exactly when the label isn't complete. Its target is the nearest dot that
  needs ink, among the barcode's while any of those does, and the first in reading order on a tie.
  Its offsets lead there. Both are measured in whole dots, from the dot under the head's middle.
- **Patches.** Each square that needs ink is listed once, with its true counts, and no other is.
  They're in order of barcode dots, then of all dots, and then in reading order.
- **Labels and masks.** Packed rows are refused exactly when their size is wrong, and otherwise the
  label has exactly their dots. `add` and `remove` change just the one dot. `Mask.nozzles` lists
  exactly the nozzles whose bits are set, in order, and `count` and `is_empty` agree with it.
- **The row's position.** Along each axis, every nozzle is within 1/32 of a dot of its true place
  for the pose, and it's over the dot whose square holds it.
- **No call panics** if its numbers are in their types' ranges, and you keep the dot for
  `Bitmap.add` and the area for `count_in` on the bitmap. Every call ends, and a tick never
  allocates. A program that adds the package can say `must not panic` and `must terminate`, as
  demo/firmware.stet does.

### Where the proofs stop
- The rules are about where the fixed point puts the nozzles, from the readings. The package can't
  know where the ink really lands, whether a reading or a time is honest, whether plain ticks are
  evenly spaced, or what the head has done between two readings or since the newest.
- A nozzle's measured travel can differ from its true one by the rounding of both of its places.
- Nothing proves that a sweep within the speed limit prints every dot that it crosses. A dot only
  fires if a nozzle is over it at a tick.
- A nozzle's true place is worked out from floating point's sine and cosine, which are taken as
  right. The build compares the fixed-point ones with them at every angle, and the proof rests on
  its verdict.
- The rules are about one `Job`. It can't be copied, but a second job for the same carton starts
  afresh. Its dots count as printed once their mask is returned, whether or not the driver fires it.
- The claims of Stet's own libraries are assumed, such as its sort's. Running out of memory isn't
  covered.

## What's only tested
- The numbers and the wording in a failure's message.
- That the wait is long enough. tests/clock.tests sets the clock back under a steady head, and
  checks where each drop really lands.
- That the advised settings work. tests/advice.tests checks that the age and uncertainty limits
  never hold a steady head, over many mixes of rates, delays and jitter. It also checks that the
  travel limit skips nothing, on strokes of many directions, slants and speeds.
- The demo's drawing, and its worker.
- The defaults for `pitch`, `allowed_missing`, `flight_time` and `side`.
- How long a call takes is only measured. Nothing proves that the shortcuts skip any work.

tests/model.tests also compares whole jobs with a plain version of the rules, on random rubbing, on
long strokes, on mixes of both kinds of tick and on giving up between them. The scripts check these:

| Script | What it checks |
|-|-|
| test/depot.sh | The depot's run gets the answers that it did before tuning. |
| test/full_size.sh | Labels up to the largest size print whole, with plain ticks and with timed ones, and finish with most of their dots given up. |
| test/guards.sh | No guard or loop needs a proof that a caller's `must` lines can't use. |
| test/no_copy.sh | A program that copies a `Job` is refused. |
| slow/firmware.sh | A new project adds the package, and proves demo/firmware.stet. Run it by hand. |
