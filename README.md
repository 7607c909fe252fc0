# wanderprint
Fires a handheld printer's nozzles as it is swept freely over a carton. Give it a one-bit label, and
then the head's position and angle at each tick. It returns the nozzles to fire, remembers which
dots are done, points the worker to what they've missed, and says when the label is complete.

## Using it
Add this folder to your program with `stet add ../wanderprint depot/wanderprint`.

```stet
import depot/wanderprint { Area, Bitmap, Head, Job, Pose, Reading, full_turn, one_dot }

fn main() {
  // A label of 8 by 3 dots, packed as in a binary PBM file. Its top two rows are the barcode.
  label = Bitmap.from_rows(8, 3, [0b1011_0101, 0b1011_0101, 0b0111_1110])
  barcode = Area { left: 0, top: 0, width: 8, height: 2 }
  head = Head { nozzles: 3, max_travel: one_dot, max_uncertainty: one_dot / 4 }
  var job = Job.new(label, barcode, head)

  // Hold the row upright, and slide it to the right by half a dot in each tick.
  var pose = Pose { x: -one_dot, y: 3 * one_dot / 2, angle: full_turn / 4 }
  for _ in 0..12 {
    pose.x += one_dot / 2
    firing = job.tick(Reading { pose, uncertainty: one_dot / 10 })
    if not firing.mask.is_empty() { Console.print("fire {firing.mask.nozzles()}") }
  }

  Console.print("{job.printed()} of {job.total()} dots, complete: {job.is_complete()}")
  if job.hint(pose) is some(hint) { Console.print("go {hint.right} right and {hint.down} down") }
}
```

This prints the lines below.

```text
fire [0, 1]
fire [2]
fire [0, 1, 2]
fire [0, 1, 2]
fire [2]
fire [0, 1, 2]
13 of 16 dots, complete: false
go 2 right and 0 down
```

| Call | What it does |
|-|-|
| `Job.new(label, barcode, head, allowed_missing)` | Starts a label. `allowed_missing` is how many dots outside the barcode may be left out, and is 0 by default. |
| `tick(reading)` | Returns the `mask` to fire. If the head may not fire, the mask is empty, and `hold` says why. |
| `is_complete()` | Says whether the worker can stop. |
| `hint(pose)` | Points to the nearest dot that needs ink, with the barcode's first. |
| `missed_patches(side)` | Lists the squares that still need ink, with the worst first. |
| `total()`, `printed()`, `remaining()`, `barcode_remaining()` | Count dots. |
| `unprinted()` | Returns the bitmap of remaining dots. |

- **Lengths** are in 16.16 fixed point, so `one_dot` is 65,536. (0, 0) is the label's top left
  corner, and y grows downward. A pose is of the middle of the nozzle row.
- **Angles** go clockwise, with 65,536 to a turn. At 0, nozzle 0 is on the left.
- **Ticks** have to come at a steady rate, since speed is the distance moved since the last one.
  When the sensors have nothing new, pass `none`, and not the old reading.
- **A mask** has nozzle n in bit `n % 32` of `words[n / 32]`. Its dots count as printed at once.
- **Limits** come from the fixed point and the mask's size. A label has up to 32,000 dots a side. A
  head has up to 1,024 nozzles, at most 8 dots apart, and stays within 32,768 dots of the corner.
  A number outside its type's range panics in your code, so check one from a sensor with
  `Coordinate.of(n)`, `Angle.of(n)` or `Distance.of(n)`, and pass `none` if it doesn't fit.

## The demo and the benchmark
In the demo, a worker rushes a small label, and then follows the hints. It draws the label before
and after.

    stet build demo/main.stet -o tmp/demo && tmp/demo
    stet build bench/main.stet -o tmp/bench && tmp/bench

These are the benchmark's average times on a Xeon server. Parts of a tick use vector instructions,
so time it on your own processor.

| Label | Nozzles | A tick on the first rub | A tick over finished dots | The slowest hint |
|-|-|-|-|-|
| 1,200 by 1,800, a quarter ink | 320 | 0.8 µs | 0.3 µs | 0.4 ms |
| 1,200 by 1,800, solid | 320 | 1.8 µs | 0.3 µs | 0.4 ms |
| 32,000 by 32,000, a quarter ink | 1,024 | 3 µs | 1.2 µs | 160 ms |

## What's proved
These hold for every label, head and stream of readings. They're about where the readings put the
nozzles, since the package can't know where the ink really lands.

- No dot is fired twice, and no blank dot is fired at all.
- Printed plus remaining dots equal the label's total. Printed is the number of drops in all the
  masks so far, and remaining is the number of dots in the bitmap.
- Nothing fires unless this tick's reading and the last are both certain enough, and every nozzle
  has kept to the speed limit between them. When that's so, each unprinted dot under a nozzle fires.
- A label is complete exactly when every dot in its barcode area has been fired, and no more than
  the allowed number of others are missing.
- There's a hint exactly when the label isn't complete. Its target needs ink, and is in the barcode
  area while any dot there does.
- No call panics if it meets its `require` lines, and a tick always ends and never allocates.

## What's only tested
- Turning a pose into the row's position, which the proofs take as given. Each nozzle is within 1/32
  of a dot of where floating point puts it, and the longest row is tried at every angle.
- Making a label from packed rows or single dots, and the order of the bits in a mask.
- Which reason a hold gives, that a hint's target is the nearest and its offsets lead there, and the
  list of patches.
- How long a tick takes, which is only measured.

tests/model.tests also compares whole jobs with a plain version of the rules, on random rubbing.
