# wanderprint
This package fires a handheld printer's nozzles as a worker sweeps it freely over a carton. You give
it a one-bit label, and then the head's position and angle as your sensor reports them. It tells you
which nozzles to fire, remembers which dots are done, points the worker to what they've missed, and
says when the label is complete. No dot is fired twice, and nothing fires while the head is too fast
or its position is uncertain.

## Printing a label
Start a `Job` for the label, and call `timed_tick` each time that the nozzles can fire. A sensor
only reports about 1,000 times a second, and a hand can cross several dots in that time. So the tick
carries on the move between the sensor's newest two *samples*, and fires at its *estimate* of where
the head will be when the drops land.

Add this folder to your program with `stet add ../wanderprint depot/wanderprint`. Then put this in
src/main.stet, and start it with `stet run`.

```stet
import depot/wanderprint { Area, Bitmap, Head, Job, Pose, Reading, Sample, Timing, one_dot }

// Stands for a sensor that takes a sample every 1,000 microseconds, and reports it 300 later. The
// head moves right by 4 dots between samples.
fn latest_sample(now: Int) -> Sample {
  time = (now - 300) / 1000 * 1000
  pose = Pose { x: time * one_dot / 250 - 8 * one_dot, y: one_dot / 2, angle: 0 }
  Sample { time, reading: Reading { pose, uncertainty: one_dot / 16 } }
}

fn main() {
  // The label is a solid line of 200 dots, packed as in a binary PBM file.
  label = Bitmap.from_rows(200, 1, List.filled(25, u8(0xff)))
  barcode = Area { left: 0, top: 0, width: 100, height: 1 }
  head = Head { nozzles: 1, max_travel: 2 * one_dot / 5, max_uncertainty: 15_975 }
  timing = Timing { tick_length: 80, max_age: 1380, flight_time: 150 }
  var job = Job.new(label, barcode, head), drops = 0, holds = 0

  for now in 320..54_000 by 80 {
    firing = job.timed_tick(now, latest_sample(now), timing)
    drops += firing.mask.count()  // A real printer hands the mask to its nozzles here.
    if firing.hold is not none { holds += 1 }
  }

  Console.print("{drops} drops, {holds} holds")
  Console.print("{job.printed()} of {job.total()} dots, complete: {job.is_complete()}")
}
```

It prints the lines below. The head holds its fire in the first 13 ticks, since it takes two samples
to know its speed.

```text
200 drops, 13 holds
200 of 200 dots, complete: true
```

| Call | What it does |
|-|-|
| `Job.new(label, barcode, head, allowed_missing)` | Starts a label. `allowed_missing` is how many dots outside the barcode may be left out, and is 0 by default. |
| `timed_tick(now, sample, timing)` | Returns the `mask` to fire. If the head may not fire, the mask is empty, and `hold` says why. |
| `tick(reading)` | Makes a *plain* tick, which has no times, and fires where the reading puts the head. |
| `give_up(area)` | Leaves out a torn or taped patch for good, and returns how many of its dots still needed ink. |
| `is_complete()` | Says whether the worker can stop. |
| `hint(pose)` | Points to the nearest dot that needs ink, with the barcode's first. |
| `missed_patches(side)` | Lists the squares that still need ink, with the worst first. |
| `total()`, `printed()`, `remaining()`, `given_up()`, `barcode_remaining()` | Count dots. |
| `unprinted()` | Returns the bitmap of dots that still need ink. |

Lengths are in 16.16 fixed point, so `one_dot` is 65,536. (0, 0) is the label's top left corner, and
y grows downward. A pose is of the middle of the nozzle row. Angles go clockwise, with 65,536 to a
turn, and at 0 nozzle 0 is on the left. Times are whole microseconds, and timed ticks needn't be
evenly spaced. A mask has nozzle n in bit `n % 32` of `words[n / 32]`.

## Choosing the settings
The example's sensor takes a sample every 1,000 µs, reports it 300 µs later, and is uncertain by
1/16 of a dot, which is 4,096. Its ticks come every 80 µs. Its settings follow from those numbers.

1. **Set `flight_time` to how long a drop takes to land.** Divide the height of the nozzles by the
   drops' speed, and add the driver's delay. The example has 150, and the default is 0. If it's
   wrong, leftward and rightward sweeps don't line up.
2. **Set `max_travel` to 2/5 of a dot,** which is 26,214, **and `tick_length` to the longest time
   between ticks,** which is 80. A nozzle may cover that distance in that time, or about 0.4 m/s at
   300 dpi. With exact readings and nozzles one dot apart, a steady, straight stroke within that
   limit skips nothing in any direction. From its second reading on, it prints every dot whose
   middle the row passes over. The same `max_travel` suits plain ticks.
3. **Set `max_age` to the sum of three longest times:** between samples, between ticks, and for the
   sensor to report. That's 1,000 + 80 + 300 = 1,380, and it works whichever of the two is faster.
   It limits both the newest sample's age and the time between the two samples. Any less can leave
   stripes or print nothing, since a job only sees one sample in a tick. Any more lets the head fire
   blind for longer when the sensor stops.
4. **Set `max_uncertainty` to the most that an estimate can have.** That's more than a sample has,
   since it grows with the *lead*, which is the newest sample's age plus the flight time.
   - For the longest lead, add the longest time between samples, the sensor's longest delay and the
     flight time. That's 1,000 + 300 + 150 = 1,450.
   - The *gap* is the time between the two samples. Take the shortest, which is 1,000.
   - Multiply the sensor's uncertainty by 1 + 2 × lead ÷ gap, and round up. That's 4,096 × 3.9,
     which comes to 15,975.

   With less, the head holds as uncertain before each new sample. At 15,000, the example does so in
   78 ticks.

The speed limit is on the readings, and each of two can be off by its uncertainty. So the true move
between them can be over the limit by twice `max_uncertainty`. To rule out a true speed in plain
ticks, take that much off it, and use the rest as `max_travel`.

## What to watch for
### Ink that's out of place or missing
A dot counts as printed as soon as its mask is returned, wherever its drop really lands.

- **A head that brakes or swerves within the lead prints out of place,** which the package can't
  know. At a steady braking of a, the error is a × lead × (lead + gap) ÷ 2. For 10 m/s² and a gap of
  1 ms, that's an eighth of a dot at 300 dpi with a lead of 1 ms, and 0.7 of a dot with 3 ms.
- **The estimate magnifies the error of a wild sample that claims to be certain.** It takes the
  error for a move, and carries it on. In one trial, a sample that was 8 dots out gave no hold, and
  put drops nearly 16 dots out. Reporting a slip is the sensor's task.
- **Skipped dots aren't filled in.** A higher `max_travel` or a noisy sensor can leave dots for
  another pass, without ever holding. At a limit of one dot, a diagonal stroke can miss one dot in
  six. They stay unprinted, and get hints.
- **A hint leads the row's middle to a dot.** With an even number of nozzles, the middle is between
  two of them, so the hint can be 0 right and 0 down while nothing fires. Tell the worker to rub.

### Clocks, stops and plain ticks
- **Use one clock for ticks and samples,** and time a sample by when it was taken, not when it came.
  A *trusted* sample, which is one within `max_uncertainty`, is ignored if it's from after `now`. So
  fetch the sample before you read the clock.
- **Use a clock that's never adjusted.** A step forward, or a step back that's too small to show
  between two ticks, can't be noticed, and puts ink out of place. If a timed tick is earlier than
  the last one, the job forgets its samples and *waits* for that tick's `max_age`. Timed ticks
  ignore their samples in the wait, and hold as no reading. After it, firing takes two samples.
- **`none` doesn't stop a timed tick.** Like the same sample again, it only says that there's
  nothing new, and firing goes on until the age limit. To stop at once, as when the head is lifted,
  hand in a sample whose uncertainty is over the limit. Such a *stop* is only overruled by a later
  sample that the job has kept, so time it `now` to be sure. One from after `now` counts as timed
  then.
- **Plain ticks have to come at a steady rate,** since speed is the distance moved since the last
  one. When the sensor has nothing new, pass `none`, and not the old reading. Firing takes two
  trusted readings in a row, so at twice the sensor's rate nothing ever prints.
- **Both kinds of tick share a job's dots, but each forgets the other's readings.** So after a
  switch, it takes two to fire. A sample that's handed in again counts as one of the two.

### Giving up on a patch
You can give up a rectangle of whole dots at any point, even in the middle of a stroke. The dots in
it that still need ink then never fire, and are left out of the hints, the patches and
`unprinted()`. There's no undo.

- **A refusal changes nothing.** The call fails with `CannotGiveUp.off_label` if the area runs off
  the label, or else with `in_barcode` if it has a barcode dot that still needs ink. You can then
  ask for just the part outside the barcode.
- **A complete barcode may still be too torn to scan.** An area over its printed or blank dots is
  accepted, so check a tear against `barcode()` yourself.
- **A complete label can lack everything but its barcode.** Given-up dots stay in `total()` and
  `remaining()`, and don't use up `allowed_missing`. Record `given_up()` along with it.
- **A dot that has left `unprinted()` may not be printed.** The job only keeps a count of what was
  given up, so keep the areas if you want to draw them.

### Limits
- **Firmware needs a heap and a C library.** A tick never allocates, but other calls do, so a
  `--freestanding` build is refused.
- **Sizes are limited by the fixed point and the mask.** A label has up to 32,000 dots a side, and
  an area's numbers go from 0 to 32,000. A head has up to 1,024 nozzles, at most 8 dots apart, and
  stays within 32,768 dots of the corner. Times go from 0 to 10^15. `tick_length` and `max_age` go
  from 1 to 1,000,000, and `flight_time` from 0 to 1,000,000.
- **A number outside its type's range panics in your code.** Check one from outside with
  `Coordinate.of(n)`, `Distance.of(n)`, `Time.of(n)` or `Extent.of(n)`, and wrap an angle with
  `n.floor_mod(full_turn)`. If a reading doesn't fit, give a timed tick a stop, or a plain one
  `none`.
- **Small patches are costly on a large label.** Each square with ink takes 56 bytes, and even blank
  ones are looked at, which takes 4 s or more on the largest label at a `side` of 1. They're
  quickest at the default of 32.

NOTES.md has the finer rules, such as how the estimate is rounded and which hold comes first.

## What's proved
These hold for every label, head and mix of plain ticks, timed ticks and giving up, and are proved
of the code that runs. The claims are in wanderprint.stet and laws/, or beside the code that they're
about.

- No dot is fired twice, in one tick or over a whole job, and no blank dot is fired. In a tick that
  doesn't hold, each dot under a nozzle that needs ink fires, from the lowest nozzle over it. In a
  timed tick, the nozzles are taken to be at the estimate.
- Each kind of tick holds exactly when NOTES.md says, for the reason that it gives, and then has an
  empty mask and changes no dot and no count. The samples that are kept, the wait and the estimate
  are exactly as this page and that one say. Each kind of tick forgets the other's readings.
- A timed tick only fires if the job has been handed a trusted sample that's no older than
  `max_age`. Once the clock has been seen to go back, none fires until the wait is over, and two
  trusted samples with different times have been handed in since. Neither a stop's tick nor a timed
  tick straight after it fires, unless the stop is earlier than the newest sample that's kept.
- If two readings are off by no more than their uncertainty, and the head fires, then between them
  no nozzle has really moved further than the speed limit plus twice `max_uncertainty`. For timed
  ticks, that limit is `max_travel` × gap ÷ `tick_length`.
- If two samples are as honest, and the row's middle keeps a steady speed and course, then a timed
  tick that fires puts the middle within `max_uncertainty`, along each axis, of where it really is
  after `flight_time`. That says nothing of the angle or the row's ends.
- Giving up takes exactly the area's dots out of the bitmap, and returns how many. They never get a
  drop or count as printed, and the readings and samples are left alone. It's refused exactly as
  described above.
- The total is the label's dots, printed is the drops in all the masks, and given up is the sum of
  what `give_up` returned. Remaining is the dots left in the bitmap plus those given up, and printed
  plus remaining is the total. The barcode's count is the dots left in its area. A dot stays in the
  bitmap until it has had its drop or is given up, and no longer.
- A label is complete exactly when every dot of its barcode has had its drop, and no more than
  `allowed_missing` others still need ink. A barcode area is refused exactly when it runs off the
  label.
- There's a hint exactly when the label isn't complete. It leads to the nearest dot that needs ink,
  among the barcode's while any of those does, and to the first in reading order on a tie. It's
  measured in whole dots, from the dot under the head's middle.
- The patches have each square that needs ink once, with its true counts, and no other. They're in
  order of barcode dots, then of all dots, and then in reading order.
- Packed rows are refused exactly when their size is wrong, and otherwise the label has exactly
  their dots. `add` and `remove` change just the one dot. `Mask.nozzles` lists exactly the nozzles
  whose bits are set, in order, and `count` and `is_empty` agree with it.
- Along each axis, every nozzle is put within 1/32 of a dot of its true place for the pose, and it's
  over the dot whose square holds it.
- No call panics if its numbers are in their types' ranges, and you keep the dot for `Bitmap.add`
  and the area for `count_in` on the bitmap. Every call ends, and a tick never allocates. Your
  program can say `must not panic` and `must terminate`, as demo/firmware.stet does.

The proofs are about where the fixed point puts the nozzles, from the readings. The package can't
know where the ink lands, whether a reading or a time is honest, whether plain ticks are evenly
spaced, or what the head did between two readings or since the newest. A nozzle's measured travel
can be off by the rounding of both of its places. The proofs cover one `Job`, which can't be copied,
but a second job for the same carton starts afresh. They assume the claims of Stet's own libraries,
and the build's comparison of each fixed-point sine with floating point's, which is taken as right.
They don't cover running out of memory.

## What's only tested
- The advised settings never hold a steady head, and the advised travel limit skips nothing.
  tests/advice.tests tries many rates, delays, directions and speeds. Nothing proves that a sweep
  prints every dot that it crosses, since a dot only fires if a nozzle is over it at a tick.
- The wait is long enough. tests/clock.tests sets the clock back under a steady head, and checks
  where each drop really lands.
- The wording of failures, the demo, and the defaults for `pitch`, `allowed_missing`, `flight_time`
  and `side` have ordinary tests.

tests/model.tests also compares whole jobs with a plain version of the rules. The scripts in test/
run the example above, print labels up to the largest size, and check the depot benchmark's answers.
They also check that a `Job` can't be copied, and that your `must` lines can clear every guard and
loop. To check the package, run these. The last proves demo/firmware.stet in a new project.

    stet prove --thorough
    stet test --thorough --scripts
    sh slow/firmware.sh

## The demo and the benchmarks
In the demo, a worker rushes a small label and then follows the hints. Run it with the line below,
and run bench/main.stet, bench/timed.stet, bench/unusual.stet or bench/depot/main.stet the same way.

    stet build demo/main.stet -o tmp/demo && tmp/demo

Speed is only measured. On a shared Xeon server, a tick over fresh ink averages 0.25 to 0.55 µs with
320 nozzles, and 1.1 to 1.6 µs with 1,024. Its time depends on how much ink is left near the head,
and a plain tick over finished dots takes 0.03 µs. On the largest label, a hint to the far corner
takes 0.4 ms, and giving up nearly everything takes 0.2 s. The depot's run prints 400 shipping
labels in about 3 s and under 1 MB. Without AVX-512 it takes about a third longer, so time it on
your own processor.
