import random
import ./geometry { Pitch, Pose, full_turn, one_dot }
import ./samples { random_area, speckled }

type Small = Int where 1 <= it <= 40

// The labels are small, so that print_row's claims can be checked on every call.
test "rows are printed once each" (
  width: Small,
  height: Small,
  nozzles: Small,
  pitch: Pitch,
  seed: u64,
) {
  var rng = random.new(seed)
  label = speckled(width, height, 2, seed)
  var progress = Progress.new(label, random_area(label, seed), nozzles)
  for _ in 0..4 {
    (x, y) = (rng.below(width * one_dot), rng.below(height * one_dot))
    row = Row.at(Pose { x, y, angle: rng.below(full_turn) }, nozzles, pitch)
    _ = progress.print_row(row)
    expect progress.print_row(row).is_empty()
  }
}
