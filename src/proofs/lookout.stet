// Lemmas that a block which the lookout leaves out is over no dot.
part of lookout

// Whether there's no dot within the margin of a point, along both axes.
spec fn is_blank_near(bitmap: Bitmap, x: Int, y: Int) -> Bool {
  opaque

  every dot_y in (y - margin) >> 16..((y + margin) >> 16) + 1 {
    every dot_x in (x - margin) >> 16..((x + margin) >> 16) + 1 { not bitmap.is_set(dot_x, dot_y) }
  }
}

// The same, of a nozzle's place.
spec fn is_blank_around(bitmap: Bitmap, row: Row, n: Int) -> Bool {
  opaque

  is_blank_near(bitmap, row.x + n * row.step_x, row.y + n * row.step_y)
}

// The column or row of tiles that `tiles_along` gives for a position.
spec fn wrapped_tile(position: Int) -> Int { position.floor_mod(1 << 32) / (tile_side * one_dot) }

spec fn has_blank_corners(bitmap: Bitmap, left: Int, right: Int, top: Int, bottom: Int) -> Bool {
  is_blank_tile(bitmap, wrapped_tile(left), wrapped_tile(top))
    and is_blank_tile(bitmap, wrapped_tile(right), wrapped_tile(top))
    and is_blank_tile(bitmap, wrapped_tile(left), wrapped_tile(bottom))
    and is_blank_tile(bitmap, wrapped_tile(right), wrapped_tile(bottom))
}

// A box that is no larger than a tile is blank if the tiles at its corners are.
proof fn box_is_blank(
  bitmap: Bitmap,
  left: Int,
  right: Int,
  top: Int,
  bottom: Int,
  x: Int,
  y: Int,
) {
  require left <= x - margin, x + margin <= right, right - left <= tile_side * one_dot
  require top <= y - margin, y + margin <= bottom, bottom - top <= tile_side * one_dot
  require has_blank_corners(bitmap, left, right, top, bottom)
  claim is_blank_near(bitmap, x, y)

  prove every dot_y in (y - margin) >> 16..((y + margin) >> 16) + 1 {
    every dot_x in (x - margin) >> 16..((x + margin) >> 16) + 1 { not bitmap.is_set(dot_x, dot_y) }
  } by {
    is_in_an_end_tile(left, right, dot_x)
  }
}

proof fn is_in_an_end_tile(start: Int, end: Int, dot: Int) {
  require start >> 16 <= dot <= end >> 16, end - start <= tile_side * one_dot, 0 <= dot < max_side
  claim dot / tile_side == wrapped_tile(start) or dot / tile_side == wrapped_tile(end)
}

proof fn group_is_blank(bitmap: Bitmap, row: Row, first: Int, group: Int, member: Int) {
  spec (x, y) = (row.x + first * row.step_x, row.y + first * row.step_y)
  spec (across, down) = ((group - 1) * row.step_x, (group - 1) * row.step_y)
  spec (left, right) = (x + min(across, 0) - margin, x + max(across, 0) + margin)
  spec (top, bottom) = (y + min(down, 0) - margin, y + max(down, 0) + margin)

  require 0 <= member < group, (group - 1) * max(row.step_x.abs(), row.step_y.abs()) <= group_span

  claim if has_blank_corners(bitmap, left, right, top, bottom) {
    is_blank_around(bitmap, row, first + member)
  }

  if has_blank_corners(bitmap, left, right, top, bottom) {
    box_is_blank(bitmap, left, right, top, bottom, x + member * row.step_x, y + member * row.step_y)
  }
}

// While every nozzle is within the margin of where the look put it, the look still holds.
proof fn look_holds(lookout: Lookout, head: Head, bitmap: Bitmap, pose: Pose) {
  spec (from, nozzles, pitch) = (lookout.from, head.nozzles, head.pitch)
  spec row = Row.at(pose, nozzles, pitch)
  spec swing = Swing.of(nozzles, pitch).between(from.angle, pose.angle)
  spec slid =
    max((pose.x - from.x - lookout.offset_x).abs(), (pose.y - from.y - lookout.offset_y).abs())

  require lookout.is_right_for(head, bitmap), pose == from or slid + swing <= margin

  claim are_blocks_over_dots(lookout.blocks, bitmap, row, nozzles)

  spec looked = Row.at(from, nozzles, pitch)
  prove every n in 0..nozzles {
    if is_over_dot(bitmap, row, n) { has_bit32(lookout.blocks, n / 32) }
  } by {
    swing_is_enough(from, pose, nozzles, pitch, n)
    within_each_axis(
      row.x_of(n) - looked.x_of(n) - (pose.x - from.x),
      row.y_of(n) - looked.y_of(n) - (pose.y - from.y),
      swing,
    )

    blank_near_covers(
      bitmap,
      looked.x_of(n) + lookout.offset_x,
      looked.y_of(n) + lookout.offset_y,
      row.x_of(n),
      row.y_of(n),
    )
  }
}

proof fn blank_near_covers(bitmap: Bitmap, x: Int, y: Int, near_x: Int, near_y: Int) {
  require (near_x - x).abs() <= margin, (near_y - y).abs() <= margin
  claim not (is_blank_near(bitmap, x, y) and bitmap.is_set(near_x >> 16, near_y >> 16))
}

// Dots never come back, so printing can't spoil a look.
pub proof fn look_outlasts_printing(lookout: Lookout, head: Head, before: Bitmap, after: Bitmap) {
  require lookout.is_right_for(head, before), has_no_new_dots(after, before)
  claim lookout.is_right_for(head, after)
}
