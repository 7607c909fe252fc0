# Notes

## Rules that must always hold
These hold with any mix of plain ticks, timed ticks and giving up. A dot *needs ink* if the label
has it, and it's neither printed nor given up.

1. Only a dot that needs ink is fired, and by one nozzle. So none is fired twice.
2. A slow, well-tracked head prints every dot under a nozzle that needs ink. In a timed tick, that's
   where the estimate puts the nozzle.
3. Printed plus remaining dots always equal the label's total. A dot that was given up never counts
   as printed.
4. Nothing fires while the head is moving too fast or its position is uncertain. That includes a
   timed tick that's handed a stop, unless the stop is earlier than the newest sample that's kept.
5. A timed tick never fires when the newest sample is older than the age limit, however often it's
   handed in. After the clock is seen to go back, none fires until the wait is over and two samples
   have been kept since.
6. A label is never called complete while a dot in its barcode area is missing.
7. Until the label is complete, the worker is pointed to a dot that needs ink.
8. No call panics if it meets its `require` lines, and a caller can say `must not panic` and
   `must terminate` of it. No tick allocates.
9. Settings chosen as README.md advises do what it says.

## Other rules
- A value that's exactly at a limit is allowed.
- A dot's square includes its top and left edges.
- A barcode area or an area to give up may be empty, but is still refused if it runs off the label.
- A blank label is complete from the start.
- A complete label's leftover dots still print, are in its patches, and can be given up.

### Holds
A tick gives the first reason in this table that applies. With none, it fires. Uncertainty doesn't
count toward speed. A reading that's too fast is still trusted, so a jump doesn't stop the job, and
firing resumes in the first slow tick.

| Hold | In a plain tick | In a timed tick |
|-|-|-|
| No reading | It's handed none. | No sample is kept, or the newest is older than the age limit. |
| Uncertain | The reading is over the uncertainty limit. | The newest sample is over that limit. |
| Speed unknown | The tick before wasn't a plain one with a trusted reading. | There's no older sample, or it's over that limit, or the gap is over the age limit. |
| Uncertain | | The estimate is over that limit, or outside the range of a pose. |
| Too fast | Since the tick before, some nozzle moved further than the travel limit. | Between the samples, some nozzle moved further than the travel limit × gap ÷ tick length, rounded down. |

### Samples and the estimate
- A job keeps the newest two samples, even stops. It ignores one that's no later than the newest
  kept, except that a stop with the newest's time takes its place.
- A step back starts a wait even with no sample kept, or with plain ticks between the two timed
  ones. The wait lasts up to and including that tick's time plus its age limit, and a further step
  back replaces it. Plain ticks neither wait nor end it.
- The estimate is the newest's x, y and angle, each plus its change between the samples × lead ÷
  gap, rounded toward zero. The angle changes the shorter way round, clockwise on a tie, and wraps.
- The estimate's uncertainty is the newest's, plus the sum of both samples' × lead ÷ gap,
  rounded up.
