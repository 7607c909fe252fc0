# Notes

## Rules that must always hold
These hold with any mix of plain ticks, timed ticks and giving up.

1. No dot is fired twice, whether by two nozzles in one tick or on a later sweep.
2. Ink only goes where the label has a dot.
3. Printed plus remaining dots always equal the label's total.
4. Nothing fires while the head is moving too fast or its position is uncertain.
5. A label is never called complete while a dot in its barcode area is missing.
6. A slow, well-tracked head prints every dot under a nozzle that still needs ink. In a timed tick,
   that's where the estimate puts the nozzle.
7. Until the label is complete, the worker is pointed to a dot that still needs ink.
8. No call panics if it meets its `require` lines, and a caller can say `must not panic` of it.
9. Nothing fires when the newest sample is older than the age limit, however often it's handed in.
10. No tick allocates.
11. A dot that was given up never gets ink, and never counts as printed.
12. After the clock is seen to go back, no timed tick fires until the wait is over and two samples
    have been kept since.
13. A timed tick never fires when it's handed a sample over the uncertainty limit, unless that's
    earlier than the newest kept.
14. Settings chosen as README.md advises do what it says.

## Other rules
- Dots outside the barcode may be missing only if the caller allows it, or gives them up.
- The caller gives the limits on travel and on uncertainty. Exactly at any limit is allowed.
- Uncertainty doesn't count toward speed.
- A travel limit over 2/5 of a dot is allowed, though a sweep can then skip dots without holding.
- A jump in the readings doesn't stop the job. Reporting a slip is the sensor's task.
- A hint aims the row's middle, since no hand aims within a dot.
- A nozzle is over the dot whose square holds it. A square includes its top and left edges.
- Of several nozzles that are over one dot, the one with the lowest number fires.
- The speed limit applies to every nozzle, so a quick twist holds fire even if the middle is still.
- A label has one barcode area, which may be empty. One that runs off the label is refused.
- A complete label's leftover dots still print if the head passes over them, but get no hints.
- A blank label is complete from the start.
- Of equally near dots, a hint picks the first in reading order. Equal patches are listed that way.

### Giving up
- A dot needs ink if the label has it, and it's neither printed nor given up. Only those fire, get
  hints, or are in the patches and the bitmap. Only those are given up and counted by the call.
- Given-up dots stay in the total and the remaining count, but don't use up the allowance.
- A rectangle that runs off the label is refused, even an empty one, as a barcode area would be.
- A rectangle with a barcode dot that needs ink is refused whole. If it also runs off the label,
  that's the reason given. One over printed or blank barcode dots is accepted.
- A refusal changes nothing. There's no undo, and the readings and samples are left alone.
- A complete label's leftover dots can still be given up.

### Plain ticks
- They're evenly spaced, and have no times.
- The first trusted reading never fires, at the start or after a missing or uncertain one. A reading
  that is too fast is still trusted, so firing resumes in the first slow tick.
- A reading that is both uncertain and too fast is reported as uncertain.

### Timed ticks
- Times are whole microseconds, from 0 to 10^15, and ticks needn't be evenly spaced. The tick length
  and the age limit are from 1 to 1,000,000. The flight time is from 0, its default, to 1,000,000.
- A job keeps the newest two samples, even uncertain ones. It ignores a sample within the
  uncertainty limit that's timed after the present, or no later than the newest kept.
- A sample over that limit counts as timed at the present, if it's timed after it. If it then has
  the time of the newest kept, it takes that one's place. If it's earlier, it's ignored.
- A timed tick that's earlier than the last timed tick forgets both samples, and starts a wait, even
  with no sample kept or with plain ticks between the two. The wait lasts up to and including that
  tick's time plus its age limit. Every timed tick in it ignores its sample, and holds as no
  reading. A further step back replaces the wait. Plain ticks neither wait nor end it.
- The two kinds of tick share a job's dots, and each forgets the other's readings.
- The gap is the time between the two samples, and the lead is the newest's age plus the flight
  time. The estimate is the newest's x, y and angle, each plus its change between the samples ×
  lead ÷ gap, rounded toward zero. The angle changes the shorter way round, clockwise on a tie, and
  wraps.
- The estimate's uncertainty is the newest's, plus the sum of both samples' × lead ÷ gap,
  rounded up.
- The first of these holds that applies is given. With none, the head fires as a plain tick would at
  the estimate.
  1. No reading: no sample is kept, or the newest is older than the age limit.
  2. Uncertain: the newest is over the uncertainty limit.
  3. Speed unknown: there's no older sample, or it's over the uncertainty limit, or the gap is over
     the age limit.
  4. Uncertain: the estimate is over the uncertainty limit, or outside the range of a pose.
  5. Too fast: between the samples, some nozzle moved further than the travel limit × gap ÷ tick
     length, rounded down.
