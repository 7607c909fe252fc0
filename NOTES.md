# Notes

## Open questions
SPEC.md is a short brief. These are the readings that were chosen, for the owner to confirm.

- **May a label be complete with dots missing outside the barcode?** SPEC.md only demands every dot
  in the barcode area. Here the caller says how many others may be missing, and the default is none.
- **How fast is too fast, and how uncertain is uncertain?** SPEC.md gives no numbers, so the caller
  has to give both limits. A head that is exactly at a limit may fire.
- **Who measures the speed?** The package does, from the readings of two ticks in a row, and it
  doesn't add their uncertainty to the distance. So ticks have to be evenly spaced, and a tick with
  no fresh reading has to be reported as one, since a repeated reading looks like a head at rest.

## Rules that must always hold
1. No dot is fired twice, whether by two nozzles in one tick or on a later sweep.
2. Ink only goes where the label has a dot.
3. Printed plus remaining dots always equal the label's total.
4. Nothing fires while the head is moving too fast or its position is uncertain.
5. A label is never called complete while a dot in its barcode area is missing.
6. A slow, well-tracked head prints every unprinted dot that is under a nozzle.
7. Until the label is complete, the worker is pointed to a dot that still needs ink.
8. No call panics if it meets its `require` lines, and a caller can say `must not panic` of it.

## Other rules
- A nozzle is over the dot whose square holds it. A square includes its top and left edges.
- Of several nozzles that are over one dot, the one with the lowest number fires.
- The speed limit applies to every nozzle, so a quick twist holds fire even if the middle is still.
- The first trusted reading never fires, at the start or after a missing or uncertain one. A reading
  that is too fast is still trusted, so firing resumes in the first slow tick.
- A reading that is both uncertain and too fast is reported as uncertain.
- Dots that the head skips between two ticks aren't filled in. They stay in the remaining bitmap.
- A label has one barcode area, which may be empty. One that runs off the label is refused.
- A complete label's leftover dots still print if the head passes over them, but get no hints.
- A blank label is complete from the start.
- Of equally near dots, a hint picks the first in reading order. Equal patches are listed that way.
