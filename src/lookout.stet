// Remembers which blocks of 32 nozzles have any ink near them. A head only moves a little in each
// tick, and dots never come back, so one look at the tiles lasts for many ticks.
import ./geometry { NozzleCount, Pitch, Pose, Row, Swing, one_dot }
import ./tiles { Tiled, all_blocks, tile_side }

// How far each nozzle may stray along either axis before the tiles are looked at again. A wider
// margin makes for fewer looks, but more blocks to scan in each tick.
const margin = 8 * one_dot

// The look is taken ahead of the head, so that it lasts for nearly twice the margin.
const max_lead = margin - one_dot

// Nozzles that are no further apart than this, with their margins, touch at most 2 by 2 tiles.
const group_span = tile_side * one_dot - 2 * margin

// A block that isn't in `blocks` has no dot within the margin of where its nozzles would be, if the
// head were at `from` and then moved on by the lead. At first it has them all.
pub type Lookout {
  pub readonly nozzles: NozzleCount,
  pub readonly pitch: Pitch,
  swing: Swing,
  blocks: u32,
  from: Pose = Pose { x: 0, y: 0, angle: 0 },
  lead_x: Lead = 0,
  lead_y: Lead = 0,
}

type Lead = Int where -max_lead <= it <= max_lead

pub fn Lookout.new(nozzles: NozzleCount, pitch: Pitch) -> Lookout {
  Lookout { nozzles, pitch, swing: Swing.of(nozzles, pitch), blocks: all_blocks(nozzles) }
}

// Returns a bit for each block, which is set if any of its nozzles may be over a dot. No dot may be
// added between calls.
pub inline fn Lookout.blocks_near_ink(edit self, tiled: Tiled, pose: Pose) -> u32 {
  slid = max((pose.x - @from.x - @lead_x).abs(), (pose.y - @from.y - @lead_y).abs())
  if slid + @swing.between(@from.angle, pose.angle) > margin { @look(tiled, pose) }
  @blocks
}

simd fn Lookout.look(edit self, tiled: Tiled, pose: Pose) {
  // The head is expected to go as far again as it has since the last look.
  @lead_x = ((pose.x - @from.x) / 2).clamp(-max_lead, max_lead)
  @lead_y = ((pose.y - @from.y) / 2).clamp(-max_lead, max_lead)
  @from = pose
  row = Row.at(pose, @nozzles, @pitch)
  @blocks =
    blocks_within_margin(tiled, Row { ..row, x: row.x + @lead_x, y: row.y + @lead_y }, @nozzles)
}

fn blocks_within_margin(tiled: Tiled, row: Row, nozzles: NozzleCount) -> u32 {
  var group = 32
  while (group - 1) * max(row.step_x.abs(), row.step_y.abs()) > group_span { group /= 2 }

  // These are the edges of the box around a group, which moves along the row.
  (across, down) = ((group - 1) * row.step_x, (group - 1) * row.step_y)
  var left = row.x + min(across, 0) - margin, right = row.x + max(across, 0) + margin
  var top = row.y + min(down, 0) - margin, bottom = row.y + max(down, 0) + margin
  var blocks: u32 = 0
  for nozzle in 0..nozzles by group {
    is_inked = tiled.has_inked_corner(left >> 16, top >> 16, right >> 16, bottom >> 16)
    blocks |= u32(is_inked) << (nozzle / 32)
    (left, right) = (left + group * row.step_x, right + group * row.step_x)
    (top, bottom) = (top + group * row.step_y, bottom + group * row.step_y)
  }

  blocks
}
