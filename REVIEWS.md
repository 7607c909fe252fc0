# Reviews

## 2027-01-08, at e43c1d1
One small bug, in which the program breaks a promise of README.md. No rule of SPEC.md or NOTES.md
was seen to break.

### What was tried
All of it was from a new project that added the package.
- 6,000 random jobs against a separate model, optimized, with and without AVX-512, and 150 of them
  in a development build and in JavaScript. They had sides of 1 to 32,000, ink in the far corners,
  1 to 1,024 nozzles, both extremes of pitch and position, times up to 10^15, both kinds of tick and
  giving up in mid-stroke. Every mask, count, refusal, hint and list of patches agreed.
- The largest label, solid, for time. A million tied patches took 44 ms, a hint from the middle of a
  ring of ink 1 ms, and giving up a disc in 32,000 calls 0.2 s.
- Steady sweeps on several courses and at several speeds, with an exact sensor and a noisy one.
- Copying a job by `Frozen` or `List.filled`, and changing its head or bitmap. None compiles.
- README.md's three examples, the demo and slow/firmware.sh. All do what it says.

### Bug: with the advised settings, a sweep skips dots and never holds
README.md's advice on `tick_length` is to use the time between ticks and a `max_travel` of at most
one dot, "so that a head which would skip dots holds as too fast".

- **Input.** A solid label of 100 by 100, and `Head { nozzles: 320, max_travel: one_dot,
  max_uncertainty: 0 }`, with `Timing { tick_length: 80, max_age: 1100 }`. Make a timed tick at each
  `now` in `0..25000 by 80`. Its sample has `time = now / 1000 * 1000`, no uncertainty, an angle of
  24,576, and `x = y = 512 * time - 50 * one_dot`. That's one steady diagonal stroke over the whole
  label, at 0.88 of a dot a tick.
- **The right answer,** by that sentence, is that every dot prints, or else the head holds as too
  fast. But NOTES.md's exact rules allow no hold here, so the two pages can't both be kept.
- **What it did.** It never held once it had two samples, and left 1,172 of the 10,000 dots. They
  stay unprinted and get hints, so the counts are right, and the label isn't called complete.
- **Other inputs.** On the diagonal it leaves 64 dots at half the speed limit, and 1,682 at 99% of
  it. A stroke 10 degrees off level leaves 98 at 90%. Plain ticks skip too, though README.md only
  warns of a `max_travel` over one dot. So does a level stroke with a noisy sensor: at 9 dots a
  sample, with honest errors of 1/8 dot to each side in turn and a `max_uncertainty` of 1/2, one
  nozzle left 56 of 1,000 dots. None of the exact sweeps skipped any at 40% of the limit.

### Gaps for the owner to decide
Each follows README.md or NOTES.md, and could still hurt a user.
- **A barcode that's torn after it's printed.** Giving up the whole label is then accepted, and it's
  called complete. While any of the torn barcode dots needs ink it's refused, so the same tear ends
  in a finished label or a new one, by when the worker reports it.
- **Giving up has no ceiling.** With no barcode, one call completes a label with 0 dots printed.
- **A sample that says stop can be ignored.** An uncertain one with the same time as the newest is
  dropped, and that tick fired. One timed 1 µs after `now` gives no hold either.
- **A sensor that dies doesn't stop timed ticks at once.** At 10 dots a sample, with a `max_age` of
  2,000, 20 dots fired from the last sample on, and count as printed.
- **A repeated reading defeats a plain tick's speed limit.** A head at 5 times the limit, with each
  reading handed in twice, fired in every second tick.
