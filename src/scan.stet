// Removes the dots under a row of nozzles, 32 nozzles at a time, with vector instructions.
//
// Most blocks of nozzles are over no dot, so a first pass only asks that, as cheaply as it can. A
// second pass does the rest of the work, for the few blocks that the first one found.
part of tiles

// How many dots were removed, and how many of those were in the barcode area.
pub data Removed { dots: Int = 0, in_barcode: Int = 0 }

// Removes each dot that is under a nozzle in `blocks`, and puts the first nozzle over it in the
// mask, which has to be empty. `blocks` has to have each of the head's blocks that is over a dot,
// and none that the head lacks. `scratch` has to be of the head's `scratch_size`.
pub inline fn Tiled.remove_under(
  edit self,
  row: Row,
  nozzles: NozzleCount,
  blocks: u32,
  barcode: Area,
  edit mask: Mask,
  edit scratch: [u32],
) -> Removed {
  if not is_near_label(row) { return Removed {} }
  var waiting = propose(@bitmap, row, blocks, edit mask)
  if waiting == 0 { return Removed {} }
  mask.words[(nozzles - 1) / 32] &= u32.max_value() >> (-nozzles & 31)

  first = Block.first(row)
  var removed = Removed {}
  while waiting != 0 {
    number = waiting.trailing_zeros()
    waiting &= waiting - 1
    block = first.moved_on(row, number)
    is_first = block.past_last_dot(row) | u32(number == 0)
    fired = mask.words[number] & block.inside(@bitmap.bounds()) & is_first
    mask.words[number] = fired
    if fired == 0 { continue }
    removed.in_barcode += (fired & block.inside(barcode)).count_ones()
    removed.dots = append_bits(block, fired, @bitmap.width, edit scratch, removed.dots)
    uncount(block, fired, tiles_in(@bitmap.width), edit @counts)
  }

  // One loop clears them all, since each loop whose length varies costs a mispredicted branch.
  @bitmap.clear_bits(scratch[..removed.dots])
  removed
}

// There's room for a dot under each nozzle, and for a whole vector to be stored after the last.
pub fn scratch_size(nozzles: NozzleCount) -> Size { nozzles + 16 }

// A bit for each block of 32 nozzles that a head has.
pub fn all_blocks(nozzles: NozzleCount) -> u32 { low_bits((nozzles + 31) / 32) }

// Puts each nozzle that is over a dot in the mask, along with some that are off the label or off
// the end of the head. Returns the blocks that have any.
inline fn propose(bitmap: Bitmap, row: Row, blocks: u32, edit mask: Mask) -> u32 {
  simd.enable_gathers()
  simd512.enable()
  last_word = u32(bitmap.words.size - 1)
  first = Block.first(row)
  var waiting = blocks, found: u32 = 0
  while waiting != 0 {
    number = waiting.trailing_zeros()
    waiting &= waiting - 1
    block = first.moved_on(row, number)

    // Each nozzle's dot is shifted to the sign. One that is off the label may load any word.
    var under = [i32(0); 32]
    for lane in 0..32 {
      at = block.bit_of(lane, bitmap.width)
      under[lane] = i32.wrap(bitmap.words[min(at >> 5, last_word)] <<% Int(~at & 31))
    }

    over_dots = masks.bitmask_x32(lane => under[lane] < 0)
    mask.words[number] = over_dots
    found |= u32(over_dots != 0) << number
  }

  found
}

// Stores where each fired dot is in the bitmap, from `end` on, and returns the new end.
inline fn append_bits(block: Block, fired: u32, width: Side, edit bits: [u32], end: Int) -> Int {
  var new_end = end
  for half in 0..2 {
    var ats = [u32(0); 16]
    for lane in 0..16 { ats[lane] = block.bit_of(half * 16 + lane, width) }
    new_end = filters.append_selected_u32(ats, u16.wrap(fired >> (half * 16)), edit bits, new_end)
  }

  new_end
}

// Takes the fired dots, of which there has to be one, off their tiles' counts.
inline fn uncount(block: Block, fired: u32, columns: Int, edit counts: [u32]) {
  var tiles = [u32(0); 32]
  for lane in 0..32 {
    tiles[lane] = (block.ys[lane] >> 21) * u32(columns) + (block.xs[lane] >> 21)
  }

  // The tiles of the first dot and the last are usually all there are, and they take no branch.
  var waiting = uncount_tile(tiles, fired.trailing_zeros(), fired, edit counts)
  waiting = uncount_tile(tiles, 31 - fired.leading_zeros(), waiting, edit counts)
  while waiting != 0 {
    decreases waiting

    waiting = uncount_tile(tiles, waiting.trailing_zeros(), waiting, edit counts)
  }
}

// Takes the waiting dots that are in one lane's tile off its count, and returns the rest.
inline fn uncount_tile(tiles: [u32; 32], lane: Lane32, waiting: u32, edit counts: [u32]) -> u32 {
  tile = tiles[lane]
  in_tile = waiting & masks.bitmask_x32(other => tiles[other] == tile)
  counts[tile] -= u32(in_tile.count_ones())
  waiting ^ in_tile
}

// Where 32 nozzles are, modulo 2^32. A nozzle that is left of the label or above it seems to be far
// out on the other side, so one comparison tests both edges.
data Block { xs: [u32; 32], ys: [u32; 32] }

// A row is under 8,192 dots long. So if it starts outside these limits it can't reach the label,
// and if it starts inside them, none of its nozzles is far enough out to wrap around onto it.
inline fn is_near_label(row: Row) -> Bool {
  -16_384 * one_dot <= row.x < 49_152 * one_dot and -16_384 * one_dot <= row.y < 49_152 * one_dot
}

inline fn Block.first(row: Row) -> Block {
  claim result.is_at(row, 0)

  var xs = [u32(0); 32], ys = [u32(0); 32]
  for lane in 0..32 {
    xs[lane] = u32.wrap(row.x) +% u32(lane) *% u32.wrap(row.step_x)
    ys[lane] = u32.wrap(row.y) +% u32(lane) *% u32.wrap(row.step_y)
  }

  Block { xs, ys }
}

inline fn Block.moved_on(self, row: Row, blocks: Lane32) -> Block {
  proved require @is_at(row, 0)
  claim result.is_at(row, blocks)

  (across, down) = (u32.wrap(blocks * (32 * row.step_x)), u32.wrap(blocks * (32 * row.step_y)))
  var xs = [u32(0); 32], ys = [u32(0); 32]
  for lane in 0..32 {
    (xs[lane], ys[lane]) = (@xs[lane] +% across, @ys[lane] +% down)
  }

  Block { xs, ys }
}

// Which of a bitmap's bits is under a nozzle, if it's on the bitmap.
inline fn Block.bit_of(self, lane: Lane32, width: Side) -> u32 {
  (@ys[lane] >> 16) * u32(width) + (@xs[lane] >> 16)
}

inline fn Block.inside(self, area: Area) -> u32 {
  masks.bitmask_x32(lane => {
    ((@xs[lane] >> 16) -% u32(area.left) < u32(area.width))
      & ((@ys[lane] >> 16) -% u32(area.top) < u32(area.height))
  })
}

// Returns the nozzles that aren't over the same dot as the one before. The row is straight, so
// nozzles that share a dot are always next to each other.
inline fn Block.past_last_dot(self, row: Row) -> u32 {
  (step_x, step_y) = (u32.wrap(row.step_x), u32.wrap(row.step_y))
  masks.bitmask_x32(lane => {
    (@xs[lane] ^ (@xs[lane] -% step_x)) | (@ys[lane] ^ (@ys[lane] -% step_y)) >= one_dot
  })
}

pub spec fn is_over_dot(bitmap: Bitmap, row: Row, nozzle: Nozzle) -> Bool {
  bitmap.is_set(row.dot_under(nozzle).x, row.dot_under(nozzle).y)
}

// Whether a nozzle is over a dot, and no nozzle with a lower number is over the same one.
pub spec fn is_first_over_dot(bitmap: Bitmap, row: Row, nozzle: Nozzle) -> Bool {
  is_over_dot(bitmap, row, nozzle)
    and every other in 0..nozzle { row.dot_under(other) != row.dot_under(nozzle) }
}
