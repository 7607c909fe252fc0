// Lemmas for each step of a scan, in its first pass and its second.
part of tiles

// Whether a scan has counted, listed and uncounted the drops of the nozzles before `end`.
spec fn Scan.has_reached(
  self,
  end: Int,
  barcode: Area,
  removed: Removed,
  counts: [u32],
  bits: [u32],
) -> Bool {
  removed.dots == @drops(end, bounds_of(@bitmap.bounds()))
    and removed.in_barcode == @drops(end, bounds_of(barcode))
    and removed.dots <= bits.size
    and @is_listed(end, bits[..removed.dots])
    and @is_uncounted(end, counts)
}

// The first pass leaves each block that has a drop waiting.
proof fn first_pass_is_right(scan: Scan, blocks: u32, found: u32, probed: Mask, mask: Mask) {
  spec last = (scan.nozzles - 1) / 32

  require are_blocks_over_dots(blocks, scan.bitmap, scan.row, scan.nozzles)
  require every number in 0..32 {
    has_bit32(found, number) == (probed.words[number] != 0)
      and if has_bit32(blocks, number) {
        scan.is_probed_word(probed.words[number], number)
      } else {
        probed.words[number] == 0
      }
  }

  require every number in 0..32 {
    mask.words[number]
      == if number == last {
        probed.words[last] & (u32.max_value() >> spare_lanes(scan.nozzles))
      } else {
        probed.words[number]
      }
  }

  claim scan.is_waiting_for(found, mask) and scan.fires_only_in(found, 0)

  prove every n in 0..max_nozzles {
    if scan.fires(n) { has_bit32(found, n / 32) }
  } by {
    fires_if_past_last_dot(scan, n)
  }
}

// The second pass keeps just the proposed nozzles that have to fire.
proof fn block_is_confirmed(
  scan: Scan,
  block: Block,
  number: Lane32,
  waiting: u32,
  mask: Mask,
  fired: u32,
) {
  require block.is_at(scan.row, number), is_near_label(scan.row)
  require scan.is_waiting_for(waiting, mask), has_bit32(waiting, number)
  require fired
    == mask.words[number]
      & block.inside(scan.bitmap.bounds())
      & (block.past_last_dot(scan.row) | u32(number == 0))
  claim scan.is_fired_word(fired, number)

  prove scan.is_proposed_word(mask.words[number], number)

  inside_is_right(block, scan.row, number, scan.bitmap.bounds())
  past_last_dot_is_right(block, scan.row, number)
  prove every lane in 0..32 { has_bit32(fired, lane) == scan.fires(number * 32 + lane) } by {
    fires_if_past_last_dot(scan, number * 32 + lane)
  }
}

proof fn block_stops_waiting(
  scan: Scan,
  number: Lane32,
  waiting: u32,
  rest: u32,
  before: Mask,
  after: Mask,
) {
  require scan.is_waiting_for(waiting, before), scan.is_fired_word(after.words[number], number)
  require every other in 0..32 {
    has_bit32(rest, other) == (has_bit32(waiting, other) and other != number)
      and (other == number or after.words[other] == before.words[other])
  }

  claim scan.is_waiting_for(rest, after)
}

// Nozzles that don't fire take no work.
proof fn idle_nozzles_are_passed(
  scan: Scan,
  start: Int,
  end: Int,
  barcode: Area,
  removed: Removed,
  counts: [u32],
  bits: [u32],
) {
  require 0 <= start <= end, every n in start..end { not scan.fires(n) }
  require scan.has_reached(start, barcode, removed, counts, bits)
  claim scan.has_reached(end, barcode, removed, counts, bits)
}

proof fn zero_word_is_idle(scan: Scan, number: Int) {
  require scan.is_fired_word(0, number)
  claim every n in number * 32..number * 32 + 32 { not scan.fires(n) }
}

// A block's drops are all on the label, and there are no more of them so far than nozzles.
proof fn word_has_the_drops(scan: Scan, number: Lane32, fired: u32) {
  spec all = bounds_of(scan.bitmap.bounds())

  require scan.is_fired_word(fired, number)

  claim scan.drops(number * 32 + 32, all) == scan.drops(number * 32, all) + fired.count_ones()
  claim scan.drops(number * 32 + 32, all) <= scan.nozzles

  block_is_counted(scan, number, fired, all, 32)
  prove every n in scan.nozzles..max_nozzles { not scan.fires(n) }
  drops_grow(scan, scan.nozzles, max_nozzles, all)
}

proof fn barcode_drops_are_counted(
  scan: Scan,
  block: Block,
  number: Lane32,
  fired: u32,
  barcode: Area,
) {
  require block.is_at(scan.row, number), is_near_label(scan.row), scan.bitmap.covers(barcode)
  require scan.is_fired_word(fired, number)
  claim scan.drops(number * 32 + 32, bounds_of(barcode))
    == scan.drops(number * 32, bounds_of(barcode)) + (fired & block.inside(barcode)).count_ones()

  inside_is_right(block, scan.row, number, barcode)
  block_is_counted(scan, number, fired & block.inside(barcode), bounds_of(barcode), 32)
}

// Whether `after` is `before`, followed by the bits that are under some of a block's lanes.
spec fn is_appended(before: [u32], after: [u32], block: Block, lanes: u32, width: Side) -> Bool {
  before.size <= after.size
    and (every i in 0..before.size { after[i] == before[i] })
    and (every lane in 0..32 {
      if has_bit32(lanes, lane) {
        any i in before.size..after.size { after[i] == block.bit_of(lane, width) }
      }
    })
    and every i in before.size..after.size {
      any lane in 0..32 {
        has_bit32(lanes, lane) and after[i] == block.bit_of(lane, width)
      }
    }
}

proof fn block_is_listed(
  scan: Scan,
  block: Block,
  number: Lane32,
  fired: u32,
  before: [u32],
  after: [u32],
) {
  spec (start, end) = (number * 32, number * 32 + 32)

  require block.is_at(scan.row, number), is_near_label(scan.row), scan.is_fired_word(fired, number)
  require scan.is_listed(start, before), is_appended(before, after, block, fired, scan.bitmap.width)

  claim scan.is_listed(end, after)

  prove every lane in 0..32 {
    if has_bit32(fired, lane) {
      block.bit_of(lane, scan.bitmap.width) == scan.bit_under(start + lane)
    }
  } by {
    fires_if_past_last_dot(scan, start + lane)
  }
}

// How many of some lanes are in a tile.
spec fn count_among(tiles: [u32; 32], lanes: u32, tile: Int) -> Int {
  opaque

  if 0 <= tile <= u32.max_value() { (lanes & lanes_in(tiles, u32(tile))).count_ones() } else { 0 }
}

// Whether the counts have a tile for each of some lanes, and enough in each to take those off.
spec fn can_uncount(tiles: [u32; 32], lanes: u32, counts: [u32]) -> Bool {
  (every lane in 0..32 {
    if has_bit32(lanes, lane) { tiles[lane] < counts.size }
  }) and every tile in 0..counts.size { count_among(tiles, lanes, tile) <= counts[tile] }
}

proof fn one_tile_leaves(tiles: [u32; 32], waiting: u32, tile: u32, other: Int) {
  spec in_tile = waiting & lanes_in(tiles, tile)
  claim count_among(tiles, waiting, tile) == in_tile.count_ones()
  claim count_among(tiles, waiting ^ in_tile, other)
    == if other == tile { 0 } else { count_among(tiles, waiting, other) }

  if 0 <= other <= u32.max_value() and other != tile {
    others_are_kept(waiting, lanes_in(tiles, tile), lanes_in(tiles, u32(other)))
  }
}

proof fn others_are_kept(word: u32, taken: u32, others: u32) {
  require every k in 0..32 { not (has_bit32(taken, k) and has_bit32(others, k)) }
  claim (word ^ (word & taken)) & others == word & others by bits
}

// A nozzle that fires is within a tile's bounds exactly when its lane has that tile.
proof fn lane_has_its_tile(scan: Scan, block: Block, number: Lane32, lane: Lane32, tile: Int) {
  spec (n, columns) = (number * 32 + lane, tiles_in(scan.bitmap.width))

  require block.is_at(scan.row, number), is_near_label(scan.row), scan.fires(n), 0 <= tile

  claim block.tile_of(lane, columns) < columns * tiles_in(scan.bitmap.height)
  claim (block.tile_of(lane, columns) == tile) == scan.hits(n, tile_bounds(scan.bitmap, tile))
}

proof fn tile_drops_are_counted(scan: Scan, block: Block, number: Lane32, fired: u32, tile: u32) {
  spec tiles = block.tiles(tiles_in(scan.bitmap.width))
  spec bounds = tile_bounds(scan.bitmap, tile)

  require block.is_at(scan.row, number), is_near_label(scan.row), scan.is_fired_word(fired, number)

  claim scan.drops(number * 32 + 32, bounds)
    == scan.drops(number * 32, bounds) + count_among(tiles, fired, tile)

  block_is_counted(scan, number, fired & lanes_in(tiles, tile), bounds, 32)
}

proof fn tile_has_its_drops(scan: Scan, end: Int, tile: Int) {
  spec bounds = tile_bounds(scan.bitmap, tile)

  require 0 <= end <= max_nozzles, 0 <= tile

  claim scan.drops(end, bounds) <= bounds.dots(scan.bitmap)
  claim bounds.dots(scan.bitmap) == dots_in_tile(scan.bitmap, tile)

  drops_grow(scan, end, max_nozzles, bounds)
  drops_are_dots(scan, scan.bitmap, bounds)
}

// No count goes below zero, since a tile has a dot for each of its drops.
proof fn block_can_be_uncounted(
  scan: Scan,
  block: Block,
  number: Lane32,
  fired: u32,
  counts: [u32],
) {
  spec tiles = block.tiles(tiles_in(scan.bitmap.width))
  spec size = tiles_in(scan.bitmap.width) * tiles_in(scan.bitmap.height)

  require block.is_at(scan.row, number), is_near_label(scan.row), scan.is_fired_word(fired, number)
  require scan.is_uncounted(number * 32, counts)

  claim can_uncount(tiles, fired, counts)

  prove every lane in 0..32 {
    if has_bit32(fired, lane) { tiles[lane] < size }
  } by {
    lane_has_its_tile(scan, block, number, lane, 0)
  }

  prove every tile in 0..counts.size { count_among(tiles, fired, tile) <= counts[tile] } by {
    if tile < size {
      tile_drops_are_counted(scan, block, number, fired, u32(tile))
      tile_has_its_drops(scan, number * 32 + 32, tile)
    } else {
      others_are_kept(fired, fired, lanes_in(tiles, u32(tile)))
    }
  }
}

proof fn block_is_uncounted(
  scan: Scan,
  block: Block,
  number: Lane32,
  fired: u32,
  before: [u32],
  after: [u32],
) {
  spec tiles = block.tiles(tiles_in(scan.bitmap.width))

  require block.is_at(scan.row, number), is_near_label(scan.row), scan.is_fired_word(fired, number)
  require scan.is_uncounted(number * 32, before), after.size == before.size
  require every tile in 0..after.size {
    after[tile] == before[tile] - count_among(tiles, fired, tile)
  }

  claim scan.is_uncounted(number * 32 + 32, after)

  prove every tile in 0..tiles_in(scan.bitmap.width) * tiles_in(scan.bitmap.height) {
    after[tile]
      == dots_in_tile(scan.bitmap, tile)
        - scan.drops(number * 32 + 32, tile_bounds(scan.bitmap, tile))
  } by {
    tile_drops_are_counted(scan, block, number, fired, u32(tile))
  }
}
