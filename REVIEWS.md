# Reviews

## 2027-01-08, at e43c1d1
One small bug, in which the program breaks a promise of README.md. No rule of SPEC.md or NOTES.md
was seen to break.

### What was tried
All of it was from a new project that added the package.
- 6,000 random jobs against a separate model, optimized, with and without AVX-512, and 150 of them
  in a development build and in JavaScript. They had sides of 1 to 32,000, ink in the far corners,
  1 to 1,024 nozzles, both extremes of pitch and position, times up to 10^15, both kinds of tick and
  giving up in mid-stroke. Every mask, count, refusal, hint and list of patches agreed.
- The largest label, solid, for time. A million tied patches took 44 ms, a hint from the middle of a
  ring of ink 1 ms, and giving up a disc in 32,000 calls 0.2 s.
- Steady sweeps on several courses and at several speeds, with an exact sensor and a noisy one.
- Copying a job by `Frozen` or `List.filled`, and changing its head or bitmap. None compiles.
- README.md's three examples, the demo and slow/firmware.sh. All do what it says.

### Bug: with the advised settings, a sweep skips dots and never holds
README.md's advice on `tick_length` is to use the time between ticks and a `max_travel` of at most
one dot, "so that a head which would skip dots holds as too fast".

- **Input.** A solid label of 100 by 100, and `Head { nozzles: 320, max_travel: one_dot,
  max_uncertainty: 0 }`, with `Timing { tick_length: 80, max_age: 1100 }`. Make a timed tick at each
  `now` in `0..25000 by 80`. Its sample has `time = now / 1000 * 1000`, no uncertainty, an angle of
  24,576, and `x = y = 512 * time - 50 * one_dot`. That's one steady diagonal stroke over the whole
  label, at 0.88 of a dot a tick.
- **The right answer,** by that sentence, is that every dot prints, or else the head holds as too
  fast. But NOTES.md's exact rules allow no hold here, so the two pages can't both be kept.
- **What it did.** It never held once it had two samples, and left 1,172 of the 10,000 dots. They
  stay unprinted and get hints, so the counts are right, and the label isn't called complete.
- **Other inputs.** On the diagonal it leaves 64 dots at half the speed limit, and 1,682 at 99% of
  it. A stroke 10 degrees off level leaves 98 at 90%. Plain ticks skip too, though README.md only
  warns of a `max_travel` over one dot. So does a level stroke with a noisy sensor: at 9 dots a
  sample, with honest errors of 1/8 dot to each side in turn and a `max_uncertainty` of 1/2, one
  nozzle left 56 of 1,000 dots. None of the exact sweeps skipped any at 40% of the limit.

### Gaps for the owner to decide
Each follows README.md or NOTES.md, and could still hurt a user.
- **A barcode that's torn after it's printed.** Giving up the whole label is then accepted, and it's
  called complete. While any of the torn barcode dots needs ink it's refused, so the same tear ends
  in a finished label or a new one, by when the worker reports it.
- **Giving up has no ceiling.** With no barcode, one call completes a label with 0 dots printed.
- **A sample that says stop can be ignored.** An uncertain one with the same time as the newest is
  dropped, and that tick fired. One timed 1 µs after `now` gives no hold either.
- **A sensor that dies doesn't stop timed ticks at once.** At 10 dots a sample, with a `max_age` of
  2,000, 20 dots fired from the last sample on, and count as printed.
- **A repeated reading defeats a plain tick's speed limit.** A head at 5 times the limit, with each
  reading handed in twice, fired in every second tick.

## 2027-01-08, again, at ad13b21
Two small bugs in timed ticks. In both, the program keeps NOTES.md's exact rules, and breaks what
README.md tells a caller. No rule of SPEC.md was seen to break. The bug above is still open.

### What was tried
- A release for C that wraps the package, and says `must not panic`, `must terminate` and that its
  ticks never allocate. It passes.
- From C, 3,000 labels of up to 140 a side, printed with plain ticks by a worker who only follows
  the hints, rubs and gives up tears, with 2 to 1,024 nozzles that are 1/4 to 8 dots apart. All were
  completed, with the right counts. By floating-point geometry, each of 6.7 million drops was within
  1/32 of a dot that takes ink, and no two that were clear of a dot's edges shared one. Valgrind
  found nothing in 150 of those jobs.
- A clock that steps back, steps forward or sticks, one wild sample, and a switch of kinds of tick.
- The advice on `max_age` and `max_uncertainty`, in 360 mixes of sensor rate, delay, tick rate and
  flight time.
- Numbers just outside their ranges, and README.md's figures for braking and for the memory of
  patches. All are as it says. Patches of side 1 on the largest label took 5 to 7 s, against its 4.
- Wasm and other processors weren't run.

Below, the label is 200 by 1 and solid, and the head is `Head { nozzles: 1, max_travel: one_dot,
max_uncertainty: one_dot / 2 }`. It moves right along y = 0.5 at a steady 4 dots a millisecond, at
an angle of 0. Samples have an uncertainty of 1/16 dot, and x is in dots.

### Bug: after the clock steps back, a repeated sample puts ink several dots out of place
README.md says that the same sample again, like `none`, "only says that there's nothing new", and
that if the clock goes back, "the job forgets its samples, and holds until it has two again". Its
example hands in the latest sample at every tick.

- **Input.** Make these timed ticks, with the example's `Timing { tick_length: 80, max_age: 2000,
  flight_time: 100 }`. The clock is set back by 500 µs before the third.

  | `now` | Sample's time | Its x | What it did |
  |-|-|-|-|
  | 10,000 | 10,000 | 32 | Held |
  | 10,480 | 10,000 | 32 | Held |
  | 10,060 | 10,000 | 32 | Held |
  | 10,500 | 10,500 | 36 | Fired dot 36 |
  | 11,400 | 10,500 | 36 | Fired dot 44, though that drop lands at x = 40 |

- **The right answer** is that the last two hold, since there's been just one new sample since the
  clock went back. With `none` in place of each repeat, they do hold.
- **The harm.** In a whole stroke with a tick every 80 µs, that step put 7 drops from 0.5 to 3.9
  dots outside their dots, all in the barcode. They count as printed, and after a second pass the
  label was called complete. A step of 600 µs was up to 5.9 dots out. One of 5,000 did no harm.
- **Likewise,** README.md says that after a switch of kinds of tick, "it takes two new ones to
  fire". Hand in samples timed 0 at x = 0 and 1,000 at x = 4, make an uncertain plain tick, and
  repeat the second sample at 1,920. The first new one, at 2,000 with x = 8, fires.

### Bug: with the advised `max_age`, a sensor that's faster than the ticks can print nothing
README.md's advice on `max_age` is "the time between samples, plus the sensor's delay in reporting
one, and a little for jitter". It has a slower sensor in mind, but doesn't rule out a faster one.

- **Input.** The sensor reports every 125 µs with no delay, so use `Timing { tick_length: 250,
  max_age: 150 }`. Tick at each `now` in `0..54000 by 250`, with the latest sample, which has
  `time = now / 125 * 125` and x = time ÷ 250 − 8.
- **The right answer** is all 200 dots, since the head keeps to the speed limit, every sample is
  fresh and trusted, and the settings are as advised. A `max_age` of 250 prints them all.
- **What it did.** All 216 ticks held as speed unknown, and it printed nothing. With ticks and a
  `tick_length` of 200 µs, it printed 100 of the 200. The counts stay right. The advice worked in
  every mix whose ticks were at least as frequent as its samples.

### More gaps for the owner to decide
- **A wild sample's error is nearly doubled.** NOTES.md leaves slips to the sensor. With the first
  bug's settings, one sample that was 8 dots out, but claimed 1/16, gave no hold. It put 15 drops
  up to 15.8 dots out of place, and they count as printed.
- **A clock that steps forward isn't noticed.** A step of 500 µs put 3 drops up to 1.8 dots out.
  README.md doesn't ask for a clock that's never adjusted.
- **A tear in a barcode's white space is accepted.** Giving up just the gap between two unprinted
  bars returns 0, and isn't refused, though a scanner reads the gaps too.
- **Firmware needs a heap and a C library.** The wrapper is refused with `--freestanding`, since it
  allocates. README.md only promises that a tick doesn't, but its firmware demo may suggest more.
