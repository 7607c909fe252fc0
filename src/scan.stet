// Removes the dots under a row of nozzles, 32 nozzles at a time, with vector instructions.
//
// Most blocks of nozzles are over no dot, so a first pass only asks that, as cheaply as it can. A
// second pass does the rest of the work, for the few blocks that the first one found.
part of tiles

// How many dots were removed, and how many of those were in the barcode area.
pub data Removed { dots: Int = 0, in_barcode: Int = 0 }

// Removes each dot that is under a nozzle in `blocks`, and puts the first nozzle over it in the
// mask.
pub inline fn Tiled.remove_under(
  edit self,
  row: Row,
  nozzles: NozzleCount,
  blocks: u32,
  barcode: Area,
  edit mask: Mask,
  edit scratch: [u32],
) -> Removed {
  spec before = old @bitmap
  proved require mask == Mask {}, scratch.size == scratch_size(nozzles), @bitmap.covers(barcode)
  proved require are_blocks_over_dots(blocks, @bitmap, row, nozzles)
  claim prints_row(mask, row, nozzles, before, @bitmap)
  claim @bitmap.width == before.width and @bitmap.height == before.height
  claim result.dots == mask.count() and 0 <= result.dots <= max_nozzles
  claim @bitmap.dots_in(@bitmap.bounds()) == before.dots_in(before.bounds()) - result.dots
  claim @bitmap.dots_in(barcode) == before.dots_in(barcode) - result.in_barcode
  claim 0 <= result.in_barcode <= max_nozzles

  if not is_near_label(row) {
    proof far_row_is_idle(@bitmap, row, nozzles)
    return Removed {}
  }

  spec scan = Scan { bitmap: @bitmap, row, nozzles }
  found = propose(@bitmap, row, nozzles, blocks, edit mask)
  if found == 0 {
    proof idle_scan_is_right(scan, mask)
    return Removed {}
  }

  removed = confirm(@bitmap, row, nozzles, found, barcode, edit mask, edit @counts, edit scratch)

  // One loop clears them all, since each loop whose length varies costs a mispredicted branch.
  proof listed_bits_fit(scan, scratch[..removed.dots])
  @bitmap.clear_bits(scratch[..removed.dots])
  proof {
    listed_dots_are_cleared(scan, scratch[..removed.dots], @bitmap)
    counts_are_right_again(scan, @counts, @bitmap)
    scan_is_right(scan, mask, @bitmap)
    drops_are_dots(scan, @bitmap, bounds_of(before.bounds()))
    drops_are_dots(scan, @bitmap, bounds_of(barcode))
  }

  removed
}

// There's room for a dot under each nozzle, and for a whole vector to be stored after the last.
pub fn scratch_size(nozzles: NozzleCount) -> Size { nozzles + 16 }

// A bit for each block of 32 nozzles that a head has.
pub fn all_blocks(nozzles: NozzleCount) -> u32 { low_bits((nozzles + 31) / 32) }

// How far a head's nozzles fall short of a whole number of blocks.
inline fn spare_lanes(nozzles: NozzleCount) -> Lane32 { (-nozzles).floor_mod(32) }

// Puts each nozzle that is over a dot in the mask, along with some that are off the label. Returns
// the blocks that may have any.
inline fn propose(
  bitmap: Bitmap,
  row: Row,
  nozzles: NozzleCount,
  blocks: u32,
  edit mask: Mask,
) -> u32 {
  spec scan = Scan { bitmap, row, nozzles }
  proved require is_near_label(row), mask == Mask {}
  proved require are_blocks_over_dots(blocks, bitmap, row, nozzles)
  claim scan.is_waiting_for(result, mask) and scan.fires_only_in(result, 0)

  simd.enable_gathers()
  simd512.enable()
  first = Block.first(row)
  var waiting = blocks, found: u32 = 0
  while waiting != 0 {
    invariant waiting & ~blocks == 0
    invariant every number in 0..32 { has_bit32(found, number) == (mask.words[number] != 0) }
    invariant every number in 0..32 {
      if has_bit32(blocks, number) and not has_bit32(waiting, number) {
        scan.is_probed_word(mask.words[number], number)
      } else {
        mask.words[number] == 0
      }
    }

    decreases waiting

    proof lowest_bit_goes(waiting)
    number = waiting.trailing_zeros()
    waiting &= waiting - 1
    block = first.moved_on(row, number)
    over_dots = block.over_dots(bitmap)
    proof block_is_probed(scan, block, number, over_dots)
    mask.words[number] = over_dots
    found |= u32(over_dots != 0) << number
  }

  // The last block may have lanes past the head's last nozzle, which mustn't fire.
  spec probed = mask
  mask.words[(nozzles - 1) / 32] &= u32.max_value() >> spare_lanes(nozzles)
  proof first_pass_is_right(scan, blocks, found, probed, mask)
  found
}

// Leaves only the nozzles that have to fire in the mask. It takes their dots off the tiles' counts,
// and lists their bits.
inline fn confirm(
  bitmap: Bitmap,
  row: Row,
  nozzles: NozzleCount,
  found: u32,
  barcode: Area,
  edit mask: Mask,
  edit counts: [u32],
  edit bits: [u32],
) -> Removed {
  spec scan = Scan { bitmap, row, nozzles }
  proved require is_near_label(row), bitmap.covers(barcode), bits.size == scratch_size(nozzles)
  proved require scan.is_waiting_for(found, mask), scan.fires_only_in(found, 0)
  proved require scan.is_uncounted(0, counts)
  claim scan.is_waiting_for(0, mask)
  claim scan.has_reached(max_nozzles, barcode, result, counts, bits)

  first = Block.first(row)
  var waiting = found, removed = Removed {}
  spec var done = 0
  proof unfold scan.is_listed(0, bits[..0])
  while waiting != 0 {
    invariant 0 <= done <= 32 and every number in 0..done { not has_bit32(waiting, number) }
    invariant scan.is_waiting_for(waiting, mask) and scan.fires_only_in(waiting, done * 32)
    invariant waiting <= found and 0 <= removed.in_barcode <= 32 * (found - waiting)
    invariant scan.has_reached(done * 32, barcode, removed, counts, bits)
    decreases waiting

    spec (was_waiting, proposed) = (waiting, mask)
    proof lowest_bit_goes(waiting)
    number = waiting.trailing_zeros()
    waiting &= waiting - 1
    proof idle_nozzles_are_passed(scan, done * 32, number * 32, barcode, removed, counts, bits)
    spec done = number + 1

    block = first.moved_on(row, number)
    is_first = block.past_last_dot(row) | u32(number == 0)
    fired = mask.words[number] & block.inside(bitmap.bounds()) & is_first
    mask.words[number] = fired
    proof block_is_confirmed(scan, block, number, was_waiting, proposed, fired)
    proof block_stops_waiting(scan, number, was_waiting, waiting, proposed, mask)
    if fired == 0 {
      proof zero_word_is_idle(scan, number)
      proof idle_nozzles_are_passed(scan, number * 32, done * 32, barcode, removed, counts, bits)
      continue
    }

    proof barcode_drops_are_counted(scan, block, number, fired, barcode)
    removed.in_barcode += (fired & block.inside(barcode)).count_ones()

    spec listed = bits[..removed.dots]
    proof word_has_the_drops(scan, number, fired)
    removed.dots = append_bits(block, fired, bitmap.width, edit bits, removed.dots)
    proof block_is_listed(scan, block, number, fired, listed, bits[..removed.dots])

    spec before = counts
    proof block_can_be_uncounted(scan, block, number, fired, counts)
    uncount(block.tiles(tiles_in(bitmap.width)), fired, edit counts)
    proof block_is_uncounted(scan, block, number, fired, before, counts)
  }

  proof idle_nozzles_are_passed(scan, done * 32, max_nozzles, barcode, removed, counts, bits)
  removed
}

// Stores where each fired dot is in the bitmap, from `end` on, and returns the new end.
inline fn append_bits(block: Block, fired: u32, width: Side, edit bits: [u32], end: Int) -> Int {
  proved require 0 <= end, end + fired.count_ones() + 16 <= bits.size
  claim result == end + fired.count_ones()
  claim is_appended((old bits)[..end], bits[..result], block, fired, width)

  middle = append_half(block, 0, fired, width, edit bits, end)
  append_half(block, 16, fired, width, edit bits, middle)
}

inline fn append_half(
  block: Block,
  first: Int,
  fired: u32,
  width: Side,
  edit bits: [u32],
  end: Int,
) -> Int {
  proved require first == 0 or first == 16, 0 <= end, end + 16 <= bits.size
  claim result == end + u16.wrap(fired >> first).count_ones()
  claim every i in 0..end { bits[i] == (old bits)[i] }
  claim every lane in first..first + 16 {
    if has_bit32(fired, lane) {
      any i in end..result { bits[i] == block.bit_of(lane, width) }
    }
  }

  claim every i in end..result {
    any lane in first..first + 16 {
      has_bit32(fired, lane) and bits[i] == block.bit_of(lane, width)
    }
  }

  var ats = [u32(0); 16]
  for lane in 0..16 { ats[lane] = block.bit_of(first + lane, width) }
  prove every lane in first..first + 16 {
    ats[lane - first] == block.bit_of(lane, width)
      and has_bit32(u16.wrap(fired >> first), lane - first) == has_bit32(fired, lane)
  }

  append_lanes(ats, u16.wrap(fired >> first), edit bits, end)
}

inline fn append_lanes(ats: [u32; 16], lanes: u16, edit bits: [u32], end: Int) -> Int {
  proved require 0 <= end, end + 16 <= bits.size
  claim result == end + lanes.count_ones()
  claim every i in 0..end { bits[i] == (old bits)[i] }
  claim every lane in 0..16 {
    if has_bit32(lanes, lane) {
      any i in end..result { bits[i] == ats[lane] }
    }
  }

  claim every i in end..result {
    any lane in 0..16 { has_bit32(lanes, lane) and bits[i] == ats[lane] }
  }

  // It's proved that there's room, and that's tested so that there's no guard.
  if end < 0 or end > bits.size - 16 { return end }
  filters.append_selected_u32(ats, lanes, edit bits, end)
}

// Takes the fired dots, of which there has to be one, off their tiles' counts.
inline fn uncount(tiles: [u32; 32], fired: u32, edit counts: [u32]) {
  proved require fired != 0, can_uncount(tiles, fired, counts)
  claim every tile in 0..counts.size {
    counts[tile] == (old counts)[tile] - count_among(tiles, fired, tile)
  }

  // The tiles of the first dot and the last are usually all there are, and they take no branch.
  var waiting = uncount_tile(tiles, fired.trailing_zeros(), fired, edit counts)
  waiting = uncount_tile(tiles, 31 - fired.leading_zeros(), waiting, edit counts)
  while waiting != 0 {
    invariant can_uncount(tiles, waiting, counts)
    invariant every tile in 0..counts.size {
      counts[tile] - count_among(tiles, waiting, tile)
        == (old counts)[tile] - count_among(tiles, fired, tile)
    }

    decreases waiting

    // The lowest bit has gone already, but taking it off again shows a caller that the loop ends.
    waiting = uncount_tile(tiles, waiting.trailing_zeros(), waiting, edit counts) & (waiting - 1)
  }
}

// Takes the waiting dots that are in one lane's tile off its count, and returns the rest.
inline fn uncount_tile(tiles: [u32; 32], lane: Lane32, waiting: u32, edit counts: [u32]) -> u32 {
  proved require tiles[lane] < counts.size, can_uncount(tiles, waiting, counts)
  claim can_uncount(tiles, result, counts)
  claim every tile in 0..counts.size {
    counts[tile] - count_among(tiles, result, tile)
      == (old counts)[tile] - count_among(tiles, waiting, tile)
  }

  claim if waiting != 0 and lane == waiting.trailing_zeros() { result & (waiting - 1) == result }

  tile = tiles[lane]
  in_tile = waiting & lanes_in(tiles, tile)
  prove every other in 0..counts.size {
    count_among(tiles, waiting ^ in_tile, other)
      == if other == tile { 0 } else { count_among(tiles, waiting, other) }
  } by {
    one_tile_leaves(tiles, waiting, tile, other)
  }

  // It's proved that the tile is there and has enough dots. This form needs no guard to say so.
  if tile < counts.size { counts[tile] = counts[tile] -% u32(in_tile.count_ones()) }
  waiting ^ in_tile
}

inline fn lanes_in(tiles: [u32; 32], tile: u32) -> u32 {
  claim every lane in 0..32 { has_bit32(result, lane) == (tiles[lane] == tile) }

  masks.bitmask_x32(lane => tiles[lane] == tile)
}

// Where 32 nozzles are, modulo 2^32. A nozzle that is left of the label or above it seems to be far
// out on the other side, so one comparison tests both edges.
data Block { xs: [u32; 32], ys: [u32; 32] }

// A row is under 8,192 dots long. So if it starts outside these limits it can't reach the label,
// and if it starts inside them, none of its nozzles is far enough out to wrap around onto it.
inline fn is_near_label(row: Row) -> Bool {
  -16_384 * one_dot <= row.x < 49_152 * one_dot and -16_384 * one_dot <= row.y < 49_152 * one_dot
}

inline fn Block.first(row: Row) -> Block {
  claim result.is_at(row, 0)

  var xs = [u32(0); 32], ys = [u32(0); 32]
  for lane in 0..32 {
    xs[lane] = u32.wrap(row.x) +% u32(lane) *% u32.wrap(row.step_x)
    ys[lane] = u32.wrap(row.y) +% u32(lane) *% u32.wrap(row.step_y)
  }

  Block { xs, ys }
}

inline fn Block.moved_on(self, row: Row, blocks: Lane32) -> Block {
  proved require @is_at(row, 0)
  claim result.is_at(row, blocks)

  (across, down) = (u32.wrap(blocks * (32 * row.step_x)), u32.wrap(blocks * (32 * row.step_y)))
  var xs = [u32(0); 32], ys = [u32(0); 32]
  for lane in 0..32 {
    (xs[lane], ys[lane]) = (@xs[lane] +% across, @ys[lane] +% down)
  }

  Block { xs, ys }
}

// Which of a bitmap's bits is under a nozzle, if it's on the bitmap.
inline fn Block.bit_of(self, lane: Lane32, width: Side) -> u32 {
  (@ys[lane] >> dot_shift) * u32(width) + (@xs[lane] >> dot_shift)
}

// Returns the nozzles that are over a dot. One that is off the label may load any word.
inline fn Block.over_dots(self, bitmap: Bitmap) -> u32 {
  claim every lane in 0..32 {
    at = @bit_of(lane, bitmap.width)
    if at < bitmap.words.size * 32 { has_bit32(result, lane) == bit(bitmap.words, at) }
  }

  last_word = u32(bitmap.words.size - 1)
  var under = [i32(0); 32]
  for lane in 0..32 {
    under[lane] = bit_as_sign(bitmap.words, last_word, @bit_of(lane, bitmap.width))
  }

  masks.bitmask_x32(lane => under[lane] < 0)
}

inline fn bit_as_sign(words: [u32], last_word: u32, at: u32) -> i32 {
  proved require last_word == words.size - 1
  claim if at < words.size * 32 { (result < 0) == bit(words, at) }

  i32.wrap(words[min(at >> 5, last_word)] <<% Int(~at & 31))
}

// Which tile is under a nozzle, if it's on a bitmap that has so many columns of them.
inline fn Block.tile_of(self, lane: Lane32, columns: Extent) -> u32 {
  (@ys[lane] >> fixed_tile_shift) * u32(columns) + (@xs[lane] >> fixed_tile_shift)
}

inline fn Block.tiles(self, columns: Extent) -> [u32; 32] {
  claim every lane in 0..32 { result[lane] == @tile_of(lane, columns) }

  var tiles = [u32(0); 32]
  for lane in 0..32 { tiles[lane] = @tile_of(lane, columns) }
  tiles
}

inline fn Block.inside(self, area: Area) -> u32 {
  masks.bitmask_x32(lane => {
    ((@xs[lane] >> dot_shift) -% u32(area.left) < u32(area.width))
      & ((@ys[lane] >> dot_shift) -% u32(area.top) < u32(area.height))
  })
}

// Returns the nozzles that aren't over the same dot as the one before. The row is straight, so
// nozzles that share a dot are always next to each other.
inline fn Block.past_last_dot(self, row: Row) -> u32 {
  (step_x, step_y) = (u32.wrap(row.step_x), u32.wrap(row.step_y))
  masks.bitmask_x32(lane => {
    (@xs[lane] ^ (@xs[lane] -% step_x)) | (@ys[lane] ^ (@ys[lane] -% step_y)) >= one_dot
  })
}

// Whether some blocks include each of a head's that is over a dot, and none that the head lacks.
pub spec fn are_blocks_over_dots(
  blocks: u32,
  bitmap: Bitmap,
  row: Row,
  nozzles: NozzleCount,
) -> Bool {
  (every number in 0..32 {
    if has_bit32(blocks, number) { number * 32 < nozzles }
  })
    and every n in 0..nozzles {
      if is_over_dot(bitmap, row, n) { has_bit32(blocks, n / 32) }
    }
}
