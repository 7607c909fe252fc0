// Remembers which blocks of 32 nozzles have any ink near them. A head only moves a little in each
// tick, and dots never come back, so one look at the tiles lasts for many ticks.
import ./geometry { NozzleCount, Pitch, Pose, Row, Step, Swing, one_dot }
import ./tiles { Tiled, all_blocks, tile_side }

// How far each nozzle may stray along either axis before the tiles are looked at again. A wider
// margin makes for fewer looks, but more blocks to scan in each tick.
const margin = 6 * one_dot

// The look is taken ahead of the head, so that it lasts for nearly twice the margin.
const max_lead = margin - one_dot

// Nozzles that are no further apart than this, with their margins, touch at most 2 by 2 tiles.
const group_span = tile_side * one_dot - 2 * margin

// A block that isn't in `blocks` has no dot within the margin of where its nozzles would be, if the
// head were at `from` and then moved on by the lead. At first it has them all.
pub type Lookout {
  pub readonly nozzles: NozzleCount,
  pub readonly pitch: Pitch,
  swing: Swing,
  blocks: u32,
  from: Pose = Pose { x: 0, y: 0, angle: 0 },
  lead_x: Lead = 0,
  lead_y: Lead = 0,
}

type Lead = Int where -max_lead <= it <= max_lead

pub fn Lookout.new(nozzles: NozzleCount, pitch: Pitch) -> Lookout {
  Lookout { nozzles, pitch, swing: Swing.of(nozzles, pitch), blocks: all_blocks(nozzles) }
}

// Returns a bit for each block, which is set if any of its nozzles may be over a dot. No dot may be
// added between calls.
pub inline fn Lookout.blocks_near_ink(edit self, tiled: Tiled, pose: Pose) -> u32 {
  slid = max((pose.x - @from.x - @lead_x).abs(), (pose.y - @from.y - @lead_y).abs())
  if slid + @swing.between(@from.angle, pose.angle) > margin { @look(tiled, pose) }
  @blocks
}

simd fn Lookout.look(edit self, tiled: Tiled, pose: Pose) {
  // The head is expected to go as far again as it has since the last look.
  @lead_x = ((pose.x - @from.x) / 2).clamp(-max_lead, max_lead)
  @lead_y = ((pose.y - @from.y) / 2).clamp(-max_lead, max_lead)
  @from = pose
  row = Row.at(pose, @nozzles, @pitch)
  @blocks =
    blocks_within_margin(tiled, Row { ..row, x: row.x + @lead_x, y: row.y + @lead_y }, @nozzles)
}

// Each lane takes a block, and looks at the four corners of the box around each of its groups.
inline fn blocks_within_margin(tiled: Tiled, row: Row, nozzles: NozzleCount) -> u32 {
  var group = 32
  while (group - 1) * max(row.step_x.abs(), row.step_y.abs()) > group_span { group /= 2 }

  (across, down) = ((group - 1) * row.step_x, (group - 1) * row.step_y)
  var blocks: u32 = 0
  for first in 0..nozzles by 16 * 32 {
    for nozzle in first..first + min(nozzles, 32) by group {
      (x, y) = (row.x + nozzle * row.step_x, row.y + nozzle * row.step_y)
      lefts = tiles_along(x + min(across, 0) - margin, row.step_x)
      rights = tiles_along(x + max(across, 0) + margin, row.step_x)
      tops = tiles_along(y + min(down, 0) - margin, row.step_y)
      bottoms = tiles_along(y + max(down, 0) + margin, row.step_y)
      inked = tiled.inked_at(lefts, tops)
        | tiled.inked_at(rights, tops)
        | tiled.inked_at(lefts, bottoms)
        | tiled.inked_at(rights, bottoms)
      blocks |= u32(inked) << (first / 32)
    }
  }

  blocks & all_blocks(nozzles)
}

// The column or row of tiles that a position is in, and those of 15 more that are a block apart.
// They wrap around, so that one before the label seems to be far past it. One that wraps all the
// way onto the label can only add a block to scan.
inline fn tiles_along(start: Int, step: Step) -> [u32; 16] {
  var tiles = [u32(0); 16]
  for lane in 0..16 {
    tiles[lane] = (u32.wrap(start) +% u32(lane) *% u32.wrap(32 * step)) >> 21
  }

  tiles
}
