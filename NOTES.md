# Notes

## Open questions
SPEC.md is a short brief. These are the readings that were chosen, for the owner to confirm.

- **May a label be complete with dots missing outside the barcode?** SPEC.md only demands every dot
  in the barcode area. Here the caller says how many others may be missing, and the default is none.
- **How fast is too fast, and how uncertain is uncertain?** SPEC.md gives no numbers, so the caller
  has to give both limits. A head that is exactly at a limit may fire.
- **Who measures the speed?** The package does, from the readings of two ticks in a row. So ticks
  have to be evenly spaced, and a tick with no fresh reading has to be reported as one, since a
  repeated reading looks like a head at rest. A caller who ticks at twice the sensors' rate never
  prints. Readings with timestamps would remove both traps, but would change `tick`.
- **Should uncertainty count toward the speed?** It doesn't, so with a limit of 1 dot a tick and an
  uncertainty of 1/4, the head can fire at a true 1.5. Counting it would make the limit strict, but
  a head whose uncertainty is over half of its limit could then never fire, even at rest.
- **Should a speed limit of over one dot a tick be refused?** It isn't. A sweep at an allowed 1.5
  dots a tick skips a third of its dots, and no hold warns the worker to slow down.
- **Should a hint aim a nozzle, and not the row's middle?** It aims the middle. On a head with an
  even number of nozzles, it can say 0 right and 0 down until the worker moves a little.
- **Should one jump in the readings stop the job?** It only holds for that tick. If a sensor slips
  by 20 dots and still says that it's certain, the next slow tick prints that far out of place.

## Rules that must always hold
1. No dot is fired twice, whether by two nozzles in one tick or on a later sweep.
2. Ink only goes where the label has a dot.
3. Printed plus remaining dots always equal the label's total.
4. Nothing fires while the head is moving too fast or its position is uncertain.
5. A label is never called complete while a dot in its barcode area is missing.
6. A slow, well-tracked head prints every unprinted dot that is under a nozzle.
7. Until the label is complete, the worker is pointed to a dot that still needs ink.
8. No call panics if it meets its `require` lines, and a caller can say `must not panic` of it.

## Other rules
- A nozzle is over the dot whose square holds it. A square includes its top and left edges.
- Of several nozzles that are over one dot, the one with the lowest number fires.
- The speed limit applies to every nozzle, so a quick twist holds fire even if the middle is still.
- The first trusted reading never fires, at the start or after a missing or uncertain one. A reading
  that is too fast is still trusted, so firing resumes in the first slow tick.
- A reading that is both uncertain and too fast is reported as uncertain.
- A label has one barcode area, which may be empty. One that runs off the label is refused.
- A complete label's leftover dots still print if the head passes over them, but get no hints.
- A blank label is complete from the start.
- Of equally near dots, a hint picks the first in reading order. Equal patches are listed that way.
