// Remembers which blocks of 32 nozzles have any ink near them. A head only moves a little in each
// tick, and dots never come back, so one look at the tiles lasts for many ticks.

part proofs/lookout

import ./bitmap { Bitmap, max_side }
import ./firing { has_no_new_dots, is_over_dot }
import ./geometry { Nozzle, NozzleCount, Pose, Row, Step, Swing, one_dot, swing_is_enough }
import ./head { Head, row_at }
import ./proofs/lengths { within_each_axis }
import ./tiles {
  Tiled, all_blocks, are_blocks_over_dots, fixed_tile_shift, is_blank_tile, tile_side,
}

// How far each nozzle may stray along either axis before the tiles are looked at again. A wider
// margin makes for fewer looks, but more blocks to scan in each tick.
const margin = 6 * one_dot

// The look is taken ahead of the head, so that it lasts for nearly twice the margin.
const max_offset = margin - one_dot

type Offset = Int where -max_offset <= it <= max_offset

// Nozzles that are no further apart than this, with their margins, touch at most 2 by 2 tiles.
const group_span = tile_side * one_dot - 2 * margin

// At first `blocks` has all of the head's.
pub type Lookout {
  blocks: u32,
  from: Pose = Pose { x: 0, y: 0, angle: 0 },
  offset_x: Offset = 0,
  offset_y: Offset = 0,
}

// Each of `blocks` is one of the head's. A block that's left out has no dot within the margin of
// where its nozzles would be, if the head were at `from` and then moved on by the offset.
pub spec fn Lookout.is_right_for(self, head: Head, bitmap: Bitmap) -> Bool {
  opaque

  row = row_at(head, @from)
  (every number in 0..32 {
    if has_bit32(@blocks, number) { number * 32 < head.nozzles }
  })
    and every n in 0..head.nozzles {
      has_bit32(@blocks, n / 32)
        or is_blank_near(bitmap, row.x_of(n) + @offset_x, row.y_of(n) + @offset_y)
    }
}

pub fn Lookout.new(head: Head) -> Lookout {
  claim every bitmap: Bitmap { result.is_right_for(head, bitmap) }

  Lookout { blocks: all_blocks(head.nozzles) }
}

// Returns a bit for each block, which is set if any of its nozzles may be over a dot.
pub inline fn Lookout.blocks_near_ink(
  edit self,
  head: Head,
  swing: Swing,
  tiled: Tiled,
  pose: Pose,
) -> u32 {
  proved require @is_right_for(head, tiled.bitmap), swing == Swing.of(head.nozzles, head.pitch)
  claim @is_right_for(head, tiled.bitmap)
  claim are_blocks_over_dots(result, tiled.bitmap, row_at(head, pose), head.nozzles)

  slid = max((pose.x - @from.x - @offset_x).abs(), (pose.y - @from.y - @offset_y).abs())
  if slid + swing.between(@from.angle, pose.angle) > margin { @look(head, tiled, pose) }
  proof look_holds(self, head, tiled.bitmap, pose)
  @blocks
}

simd fn Lookout.look(edit self, head: Head, tiled: Tiled, pose: Pose) {
  claim @is_right_for(head, tiled.bitmap) and @from == pose

  // The head is expected to go as far again as it has since the last look.
  @offset_x = ((pose.x - @from.x) / 2).clamp(-max_offset, max_offset)
  @offset_y = ((pose.y - @from.y) / 2).clamp(-max_offset, max_offset)
  @from = pose
  row = row_at(head, pose)
  ahead = Row { ..row, x: row.x + @offset_x, y: row.y + @offset_y }
  @blocks = blocks_within_margin(tiled, ahead, head.nozzles)
  prove every n in 0..head.nozzles {
    has_bit32(@blocks, n / 32)
      or is_blank_near(tiled.bitmap, row.x_of(n) + @offset_x, row.y_of(n) + @offset_y)
  } by {
    unfold is_blank_around(tiled.bitmap, ahead, n)
  }
}

// Cuts each block into groups of nozzles that are close together, and looks around each group.
inline fn blocks_within_margin(tiled: Tiled, row: Row, nozzles: NozzleCount) -> u32 {
  claim every number in 0..32 {
    if has_bit32(result, number) { number * 32 < nozzles }
  }

  claim every n in 0..nozzles {
    has_bit32(result, n / 32) or is_blank_around(tiled.bitmap, row, n)
  }

  var group = 32
  while (group - 1) * max(row.step_x.abs(), row.step_y.abs()) > group_span {
    decreases group

    group /= 2
  }

  var blocks: u32 = 0
  for first in 0..nozzles by 16 * 32 {
    for nozzle in first..first + min(nozzles, 32) by group {
      invariant every n in 0..min(first + 16 * 32, nozzles) {
        if n < first or n % 32 < nozzle - first {
          has_bit32(blocks, n / 32) or is_blank_around(tiled.bitmap, row, n)
        }
      }

      inked = inked_around(tiled, row, nozzle, group)
      blocks |= u32(inked) << (first / 32)
    }
  }

  blocks & all_blocks(nozzles)
}

// Each lane takes the same group of another block, and looks at the corners of the box around it.
inline fn inked_around(tiled: Tiled, row: Row, first: Nozzle, group: Int) -> u16 {
  proved require 1 <= group <= 32
  proved require (group - 1) * max(row.step_x.abs(), row.step_y.abs()) <= group_span
  claim every lane in 0..16 {
    every member in 0..group {
      has_bit32(result, lane) or is_blank_around(tiled.bitmap, row, first + lane * 32 + member)
    }
  } by {
    group_is_blank(tiled.bitmap, row, first + lane * 32, group, member)
  }

  (x, y) = (row.x + first * row.step_x, row.y + first * row.step_y)
  (across, down) = ((group - 1) * row.step_x, (group - 1) * row.step_y)
  lefts = tiles_along(x + min(across, 0) - margin, row.step_x)
  rights = tiles_along(x + max(across, 0) + margin, row.step_x)
  tops = tiles_along(y + min(down, 0) - margin, row.step_y)
  bottoms = tiles_along(y + max(down, 0) + margin, row.step_y)
  tiled.inked_at(lefts, tops)
    | tiled.inked_at(rights, tops)
    | tiled.inked_at(lefts, bottoms)
    | tiled.inked_at(rights, bottoms)
}

// The column or row of tiles that a position is in, and those of 15 more that are a block apart.
// They wrap around, so that one before the label seems to be far past it. One that wraps all the
// way onto the label can only add a block to scan.
inline fn tiles_along(start: Int, step: Step) -> [u32; 16] {
  claim every lane in 0..16 { result[lane] == wrapped_tile(start + lane * 32 * step) }

  var tiles = [u32(0); 16]
  for lane in 0..16 {
    tiles[lane] = (u32.wrap(start) +% u32(lane) *% u32.wrap(32 * step)) >> fixed_tile_shift
  }

  tiles
}
