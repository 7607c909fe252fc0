import random
import ./bitmap { Dot }
import ./geometry { Pitch, Pose, full_turn }
import ./samples { SmallSide, solid, speckled }

fn plain_scan(label: Bitmap, row: Row, nozzles: NozzleCount) -> Mask {
  var found = Mask {}
  for nozzle in 0..nozzles {
    if label.has(row.dot_under(nozzle)) { found.add(nozzle) }
  }

  found
}

test "rows that cross the label" (
  width: SmallSide,
  height: SmallSide,
  nozzles: NozzleCount,
  pitch: Pitch,
  seed: u64,
) {
  var rng = random.new(seed)
  label = speckled(width, height, 2, seed)
  for _ in 0..10 {
    pose = Pose {
      x: rng.below(70 * one_dot),
      y: rng.below(70 * one_dot),
      angle: rng.below(full_turn),
    }

    row = Row.at(pose, nozzles, pitch)
    expect nozzles_over_dots(label, row, nozzles, u32.max_value())
      == plain_scan(label, row, nozzles)
  }
}

test "rows anywhere" (row: Row, nozzles: NozzleCount) {
  expect nozzles_over_dots(solid(40, 40), row, nozzles, u32.max_value())
    == plain_scan(solid(40, 40), row, nozzles)
}

test "a block that only just reaches the label isn't skipped" {
  label = solid(1, 1)
  (across, down) = each((1, 0), (-1, 0), (0, 1), (0, -1))
  (step_x, step_y) = (across * max_pitch, down * max_pitch)
  row = Row { x: -31 * step_x, y: -31 * step_y, step_x, step_y }
  expect nozzles_over_dots(label, row, 32, u32.max_value()).nozzles() == [31]
}

test "the far end of the longest label" {
  (width, height) = each((max_side, 2), (2, max_side))
  label = solid(width, height)
  for angle in 0..full_turn by full_turn / 16 {
    pose = Pose { x: width * one_dot - 1, y: height * one_dot - 1, angle }
    row = Row.at(pose, max_nozzles - 1, max_pitch)
    found = nozzles_over_dots(label, row, max_nozzles - 1, u32.max_value())
    expect found == plain_scan(label, row, max_nozzles - 1) and found.has(511)
  }
}
