import random
import ./geometry { Pitch, Pose, full_turn, max_nozzles, max_pitch }
import ./bitmap { max_side }
import ./labels { SmallSide, random_area, solid, speckled }

// The plain version takes one nozzle at a time.
fn plain_remove_under(edit label: Bitmap, row: Row, nozzles: NozzleCount) -> Mask {
  var mask = Mask {}
  for nozzle in 0..nozzles {
    if label.remove(row.dot_under(nozzle)) { mask.add(nozzle) }
  }

  mask
}

// Removes a row's dots both ways, expects the same outcome, and returns the mask.
fn compared(label: Bitmap, row: Row, nozzles: NozzleCount, barcode: Area) -> Mask {
  var tiled = Tiled.of(label), mask = Mask {}, scratch = List.filled(scratch_size(nozzles), u32(0))
  removed = tiled.remove_under(row, nozzles, all_blocks(nozzles), barcode, edit mask, edit scratch)

  var expected = copy label
  expect mask == plain_remove_under(edit expected, row, nozzles)
  expect tiled == Tiled.of(expected)
  expect removed.dots == mask.count()
  expect removed.in_barcode == label.count_in(barcode) - expected.count_in(barcode)
  mask
}

test "rows that cross the label" (
  width: SmallSide,
  height: SmallSide,
  nozzles: NozzleCount,
  pitch: Pitch,
  seed: u64,
) {
  var rng = random.new(seed)
  label = speckled(width, height, 2, seed)
  for _ in 0..10 {
    pose = Pose {
      x: rng.below(70 * one_dot),
      y: rng.below(70 * one_dot),
      angle: rng.below(full_turn),
    }

    _ = compared(label, Row.at(pose, nozzles, pitch), nozzles, random_area(label, seed))
  }
}

test "rows anywhere" (row: Row, nozzles: NozzleCount) {
  label = solid(40, 40)
  _ = compared(label, row, nozzles, label.bounds())
}

test "a row that only just reaches the label isn't skipped" {
  label = solid(1, 1)
  (across, down) = each((1, 0), (-1, 0), (0, 1), (0, -1))
  (step_x, step_y) = (across * max_pitch, down * max_pitch)
  last = each(31, max_nozzles - 1)
  row = Row { x: -last * step_x, y: -last * step_y, step_x, step_y }
  expect compared(label, row, last + 1, label.bounds()).nozzles() == [last]
}

test "a row far off one end of the longest label doesn't wrap around onto the other" {
  start = each(-32_768 * one_dot, -16_384 * one_dot)
  (wide, tall) = (solid(max_side, 1), solid(1, max_side))
  leftward = Row { x: start, y: 0, step_x: -max_pitch, step_y: 0 }
  upward = Row { x: 0, y: start, step_x: 0, step_y: -max_pitch }
  expect compared(wide, leftward, max_nozzles, wide.bounds()).is_empty()
  expect compared(tall, upward, max_nozzles, tall.bounds()).is_empty()
}

test "every nozzle of the largest head can fire at once" {
  label = solid(max_nozzles, 1)
  row = Row { x: 0, y: 0, step_x: one_dot, step_y: 0 }
  nozzles = each(1, 17, 993, max_nozzles)
  expect compared(label, row, nozzles, label.bounds()).count() == nozzles
}

test "the far end of the longest label" {
  (width, height) = each((max_side, 2), (2, max_side))
  label = solid(width, height)
  for angle in 0..full_turn by full_turn / 16 {
    pose = Pose { x: width * one_dot - 1, y: height * one_dot - 1, angle }
    row = Row.at(pose, max_nozzles - 1, max_pitch)
    expect compared(label, row, max_nozzles - 1, label.bounds()).has(511)
  }
}
