# wanderprint
Fires a handheld printer's nozzles as it is swept freely over a carton. Give it a one-bit label, and
then the head's position and angle at each tick. It returns the nozzles to fire, remembers which
dots are done, points the worker to what they've missed, and says when the label is complete.

## Using it
Add this folder to your program with `stet add ../wanderprint depot/wanderprint`.

```stet
import depot/wanderprint { Area, Bitmap, Head, Job, Pose, Reading, full_turn, one_dot }

fn main() {
  // A label of 8 by 3 dots, packed as in a binary PBM file. Its top two rows are the barcode.
  label = Bitmap.from_rows(8, 3, [0b1011_0101, 0b1011_0101, 0b0111_1110])
  barcode = Area { left: 0, top: 0, width: 8, height: 2 }
  head = Head { nozzles: 3, max_travel: one_dot, max_uncertainty: one_dot / 4 }
  var job = Job.new(label, barcode, head)

  // Hold the row upright, and slide it to the right by half a dot in each tick.
  var pose = Pose { x: -one_dot, y: 3 * one_dot / 2, angle: full_turn / 4 }
  for _ in 0..12 {
    pose.x += one_dot / 2
    firing = job.tick(Reading { pose, uncertainty: one_dot / 10 })
    if not firing.mask.is_empty() { Console.print("fire {firing.mask.nozzles()}") }
  }

  Console.print("{job.printed()} of {job.total()} dots, complete: {job.is_complete()}")
  if job.hint(pose) is some(hint) { Console.print("go {hint.right} right and {hint.down} down") }
}
```

This prints the lines below.

```text
fire [0, 1]
fire [2]
fire [0, 1, 2]
fire [0, 1, 2]
fire [2]
fire [0, 1, 2]
13 of 16 dots, complete: false
go 2 right and 0 down
```

| Call | What it does |
|-|-|
| `Job.new(label, barcode, head, allowed_missing)` | Starts a label. `allowed_missing` is how many dots outside the barcode may be left out, and is 0 by default. |
| `tick(reading)` | Returns the `mask` to fire. If the head may not fire, the mask is empty, and `hold` says why. |
| `is_complete()` | Says whether the worker can stop. |
| `hint(pose)` | Points to the nearest dot that needs ink, with the barcode's first. |
| `missed_patches(side)` | Lists the squares that still need ink, with the worst first. |
| `total()`, `printed()`, `remaining()`, `barcode_remaining()` | Count dots. |
| `unprinted()` | Returns the bitmap of remaining dots. |

- **Lengths** are in 16.16 fixed point, so `one_dot` is 65,536. (0, 0) is the label's top left
  corner, and y grows downward. A pose is of the middle of the nozzle row.
- **Angles** go clockwise, with 65,536 to a turn. At 0, nozzle 0 is on the left.
- **Ticks** have to come at a steady rate, since speed is the distance moved since the last one.
  When the sensors have nothing new, pass `none`, and not the old reading.
- **A mask** has nozzle n in bit `n % 32` of `words[n / 32]`. Its dots count as printed at once.
- **Limits** come from the fixed point and the mask's size. A label has up to 32,000 dots a side. A
  head has up to 1,024 nozzles, at most 8 dots apart, and stays within 32,768 dots of the corner.
  A number outside its type's range panics in your code, so check one from a sensor with
  `Coordinate.of(n)`, `Angle.of(n)` or `Distance.of(n)`, and pass `none` if it doesn't fit.

## The demo and the benchmarks
In the demo, a worker rushes a small label, and then follows the hints. It draws the label before
and after.

    stet build demo/main.stet -o tmp/demo && tmp/demo
    stet build bench/depot/main.stet -o tmp/depot && time tmp/depot
    stet build bench/main.stet -o tmp/bench && tmp/bench
    stet build bench/unusual.stet -o tmp/unusual && tmp/unusual

The depot's run prints 400 shipping labels, of about 60,000 ticks each, with hints and lists of
patches. On a shared Xeon server it takes 2.6 to 3.7 s, and peaks at under 1 MB. Without AVX-512 it
takes about a third longer, so time it on your own processor. These are bench/main.stet's averages.

| Label | Nozzles | A tick on the first rub | A tick over finished dots | A hint to the far corner |
|-|-|-|-|-|
| 1,200 by 1,800, a quarter ink | 320 | 0.45 µs | 0.03 µs | 5 µs |
| 1,200 by 1,800, solid | 320 | 0.55 µs | 0.03 µs | 3 µs |
| 32,000 by 32,000, a quarter ink | 1,024 | 1.6 µs | 0.03 µs | 0.4 ms |

A job keeps a count of the dots in each tile of 32 by 32, which adds 3% to its bitmap's memory.
Hints and patches read those counts, and a tick only looks under the nozzles that are near a tile
with ink. So a tick's time depends on how much ink is left near the head. Patches are quickest at
the default `side` of 32.

## What's proved
These hold for every label, head and stream of readings, in any call that doesn't panic.

- The counts of printed and remaining dots add up to the total, which never changes.
- Nothing fires unless this tick's reading and the last are both certain enough. A tick that holds
  has an empty mask, and changes no dot and no count.
- If both readings are certain enough, and every nozzle has kept to the speed limit between them,
  the tick doesn't hold.
- A label is complete exactly when the count of its barcode's remaining dots is 0, and the count of
  all remaining dots is within what's allowed.
- A barcode area is refused exactly when it runs off the label.
- A tick always ends, and never allocates.

## What's only tested
These were proved before the package was tuned. They're now `tested claim`s, and still have to be
proved of the faster code. They're about where the readings put the nozzles, since the package can't
know where the ink really lands.

- No dot is fired twice, and no blank dot is fired at all.
- Nothing fires if any nozzle has broken the speed limit.
- In a tick that doesn't hold, each unprinted dot under a nozzle fires.
- The counts are right: printed is the number of drops in all the masks so far, and the others are
  numbers of dots in the bitmap. So a complete label has every dot in its barcode area.
- There's a hint exactly when the label isn't complete. Its target needs ink, and is in the barcode
  area while any dot there does.
- No call panics if it meets its `require` lines. Until that's proved again, a program that says
  `must not panic` can't expect to prove it of its calls to this package.

These have never been proved.

- Turning a pose into the row's position, which the claims take as given. Each nozzle is within 1/32
  of a dot of where floating point puts it, and the longest row is tried at every angle.
- Making a label from packed rows or single dots, and the order of the bits in a mask.
- Which reason a hold gives, that a hint's target is the nearest and its offsets lead there, and the
  list of patches.
- How long a tick takes, which is only measured.

tests/model.tests compares whole jobs with a plain version of the rules, on random rubbing and on
long strokes. test/depot.sh checks that the depot's run gets the answers that it did before tuning.
