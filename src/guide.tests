import random
import ./bitmap { max_side }
import ./labels { SmallSide, blotchy, dots_of, drawn, is_inside, random_area, speckled }

fn plain_nearest(dots: [Dot], from: Dot) -> Dot? {
  dots.min_by(dot => ((dot.x - from.x).pow(2) + (dot.y - from.y).pow(2), dot.y, dot.x))
}

test "the nearest dot is the one that a full search finds" (
  width: SmallSide,
  height: SmallSide,
  seed: u64,
) {
  var rng = random.new(seed)
  label = speckled(width, height, 1 + rng.below(60), seed)
  tiled = Tiled.of(label)
  for area in [label.bounds(), random_area(label, seed)] {
    candidates = dots_of(label).filter(dot => is_inside(dot, area))
    for _ in 0..20 {
      from = Dot { x: rng.below(width + 20) - 10, y: rng.below(height + 20) - 10 }
      expect nearest_dot(tiled, area, from) == plain_nearest(candidates, from)
    }
  }
}

test "of equally near dots, the first in reading order is chosen" {
  middle = Dot { x: 1, y: 1 }
  cross = drawn([".#.", "#.#", ".#."])
  expect nearest_dot(Tiled.of(cross), cross.bounds(), middle) == Dot { x: 1, y: 0 }
  tee = drawn(["...", "#.#", ".#."])
  expect nearest_dot(Tiled.of(tee), tee.bounds(), middle) == Dot { x: 0, y: 1 }
}

test "a tie between tiles goes to the first in reading order" {
  dots = [Dot { x: 64, y: 31 }, Dot { x: 31, y: 64 }, Dot { x: 97, y: 64 }, Dot { x: 64, y: 97 }]
  var label = Bitmap.blank(130, 130)
  for dot in reverse dots {
    label.add(dot)
    expect nearest_dot(Tiled.of(label), label.bounds(), Dot { x: 64, y: 64 }) == dot
  }
}

test "the nearest dot of a long and mostly blank label" (is_wide: Bool, seed: u64) {
  set_time_limit(120s)
  var rng = random.new(seed)
  (long, short) = (1000 + rng.below(1500), 1 + rng.below(40))
  label = if is_wide { blotchy(long, short, seed) } else { blotchy(short, long, seed) }
  (tiled, dots) = (Tiled.of(label), dots_of(label))
  for area in [label.bounds(), random_area(label, seed)] {
    candidates = dots.filter(dot => is_inside(dot, area))
    for reach in [0, 0, 100, 100, 30_000] {
      x = rng.between(-reach, label.width + reach)
      from = Dot { x, y: rng.between(-reach, label.height + reach) }
      expect nearest_dot(tiled, area, from) == plain_nearest(candidates, from)
    }
  }
}

test "the furthest that a dot can be is still near enough to find" {
  (width, height) = each((max_side, 1), (1, max_side))
  var label = Bitmap.blank(width, height)
  dot = Dot { x: width - 1, y: height - 1 }
  label.add(dot)
  expect nearest_dot(Tiled.of(label), label.bounds(), Dot { x: -32_768, y: -32_768 }) == dot
}
