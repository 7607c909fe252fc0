import random
import ./geometry { Pitch, full_turn, one_dot }
import ./labels { random_area, speckled }

type Small = Int where 1 <= it <= 40

test "rows are printed once each" (
  width: Small,
  height: Small,
  nozzles: Small,
  pitch: Pitch,
  seed: u64,
) {
  var rng = random.new(seed)
  label = speckled(width, height, 2, seed)
  head = Head { nozzles, pitch, max_travel: 0, max_uncertainty: 0 }
  swing = Swing.of(nozzles, pitch)
  var progress = Progress.new(label, random_area(label, seed), head)
  for _ in 0..4 {
    (x, y) = (rng.below(width * one_dot), rng.below(height * one_dot))
    pose = Pose { x, y, angle: rng.below(full_turn) }
    _ = progress.print_row(head, swing, pose)
    expect progress.print_row(head, swing, pose).is_empty()
  }
}
