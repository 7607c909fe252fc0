// Remembers which blocks of 32 nozzles have any ink near them. A head only moves a little in each
// tick, and dots never come back, so one look at the tiles lasts for many ticks.
import ./geometry { NozzleCount, Row, one_dot }
import ./tiles { Tiled, all_blocks, tile_side }

// How far each nozzle may stray along either axis before the tiles are looked at again. A wider
// margin makes for fewer looks, but more blocks to scan in each tick.
const margin = 8 * one_dot

// The look is taken ahead of the head, so that it lasts for nearly twice the margin.
const max_lead = margin - one_dot

// Nozzles that are no further apart than this, with their margins, touch at most 2 by 2 tiles.
const group_span = tile_side * one_dot - 2 * margin

// Where the first and the last nozzle are.
data Ends { first_x: Int, first_y: Int, last_x: Int, last_y: Int }

fn Ends.of(row: Row, nozzles: NozzleCount) -> Ends {
  last = nozzles - 1
  Ends { first_x: row.x, first_y: row.y, last_x: row.x_of(last), last_y: row.y_of(last) }
}

// A block that isn't in `blocks` has no dot within the margin of where `ends` puts its nozzles.
// At first it has them all, so that any ends will do.
pub type Lookout { ends: Ends = Ends { first_x: 0, first_y: 0, last_x: 0, last_y: 0 }, blocks: u32 }

pub fn Lookout.new(nozzles: NozzleCount) -> Lookout { Lookout { blocks: all_blocks(nozzles) } }

// Returns a bit for each block, which is set if any of its nozzles may be over a dot. Between
// calls, the head has to stay the same, and no dot may be added.
pub inline fn Lookout.blocks_near_ink(
  edit self,
  tiled: Tiled,
  row: Row,
  nozzles: NozzleCount,
) -> u32 {
  if not @covers(Ends.of(row, nozzles)) { @look(tiled, row, nozzles) }
  @blocks
}

// The row is straight, so no nozzle has strayed further than both of its ends.
inline fn Lookout.covers(self, now: Ends) -> Bool {
  // The margin is a power of two, so this tests that all four are from 0 to twice the margin.
  strayed = (now.first_x - @ends.first_x + margin)
    | (now.first_y - @ends.first_y + margin)
    | (now.last_x - @ends.last_x + margin)
    | (now.last_y - @ends.last_y + margin)
  0 <= strayed < 2 * margin
}

fn Lookout.look(edit self, tiled: Tiled, row: Row, nozzles: NozzleCount) {
  now = Ends.of(row, nozzles)
  lead_x =
    ((now.first_x + now.last_x - @ends.first_x - @ends.last_x) / 2).clamp(-max_lead, max_lead)
  lead_y =
    ((now.first_y + now.last_y - @ends.first_y - @ends.last_y) / 2).clamp(-max_lead, max_lead)
  ahead = Row { ..row, x: row.x + lead_x, y: row.y + lead_y }
  @ends = Ends.of(ahead, nozzles)
  @blocks = blocks_within_margin(tiled, ahead, nozzles)
}

fn blocks_within_margin(tiled: Tiled, row: Row, nozzles: NozzleCount) -> u32 {
  var group = 32
  while (group - 1) * max(row.step_x.abs(), row.step_y.abs()) > group_span { group /= 2 }

  // These are the edges of the box around a group, which moves along the row.
  (across, down) = ((group - 1) * row.step_x, (group - 1) * row.step_y)
  var left = row.x + min(across, 0) - margin, right = row.x + max(across, 0) + margin
  var top = row.y + min(down, 0) - margin, bottom = row.y + max(down, 0) + margin
  var blocks: u32 = 0
  for nozzle in 0..nozzles by group {
    is_inked = tiled.has_inked_corner(left >> 16, top >> 16, right >> 16, bottom >> 16)
    blocks |= u32(is_inked) << (nozzle / 32)
    (left, right) = (left + group * row.step_x, right + group * row.step_x)
    (top, bottom) = (top + group * row.step_y, bottom + group * row.step_y)
  }

  blocks
}
