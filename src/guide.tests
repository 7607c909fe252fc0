import random
import ./samples { SmallSide, dots_of, drawn, is_inside, random_area, speckled }

test "the nearest dot is the one that a full search finds" (
  width: SmallSide,
  height: SmallSide,
  seed: u64,
) {
  var rng = random.new(seed)
  label = speckled(width, height, 1 + rng.below(60), seed)
  for area in [label.bounds(), random_area(label, seed)] {
    candidates = dots_of(label).filter(dot => is_inside(dot, area))
    for _ in 0..20 {
      from = Dot { x: rng.below(width + 20) - 10, y: rng.below(height + 20) - 10 }
      expected =
        candidates.min_by(dot => ((dot.x - from.x).pow(2) + (dot.y - from.y).pow(2), dot.y, dot.x))
      expect nearest_dot(label, area, from) == expected
    }
  }
}

test "of equally near dots, the first in reading order is chosen" {
  middle = Dot { x: 1, y: 1 }
  cross = drawn([".#.", "#.#", ".#."])
  expect nearest_dot(cross, cross.bounds(), middle) == Dot { x: 1, y: 0 }
  tee = drawn(["...", "#.#", ".#."])
  expect nearest_dot(tee, tee.bounds(), middle) == Dot { x: 0, y: 1 }
}
