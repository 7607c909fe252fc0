// Lemmas that tie a block's lanes to its nozzles, and say how far a scan has got.
part of tiles

// Whether a block has the places of one run of 32 nozzles.
spec fn Block.is_at(self, row: Row, number: Int) -> Bool {
  opaque

  every lane in 0..32 {
    @xs[lane] == (row.x + (number * 32 + lane) * row.step_x).floor_mod(1 << 32)
      and @ys[lane] == (row.y + (number * 32 + lane) * row.step_y).floor_mod(1 << 32)
  }
}

// Whether a lane's place is that of a dot along one axis, and its place a step back is another's.
spec fn is_place_of(place: u32, step: Step, dot: Int, last_dot: Int) -> Bool {
  place >> 16 == dot.floor_mod(65_536)
    and (place -% u32.wrap(step)) >> 16 == last_dot.floor_mod(65_536)
    and -25_000 < dot < 58_000
    and (dot - last_dot).abs() <= 9
}

proof fn lane_is_right(block: Block, row: Row, number: Lane32, lane: Lane32) {
  spec n = number * 32 + lane

  require block.is_at(row, number), is_near_label(row)

  claim is_place_of(block.xs[lane], row.step_x, dot_x(row, n), dot_x(row, n - 1))
  claim is_place_of(block.ys[lane], row.step_y, dot_y(row, n), dot_y(row, n - 1))
}

spec fn Scan.is_on_label(self, n: Int) -> Bool {
  0 <= dot_x(@row, n) < @bitmap.width and 0 <= dot_y(@row, n) < @bitmap.height
}

spec fn Scan.is_over(self, n: Int) -> Bool { @bitmap.is_set(dot_x(@row, n), dot_y(@row, n)) }

// Which of the bitmap's bits is under a nozzle.
spec fn Scan.bit_under(self, n: Int) -> Int {
  opaque

  dot_y(@row, n) * @bitmap.width + dot_x(@row, n)
}

proof fn inside_is_right(block: Block, row: Row, number: Lane32, area: Area) {
  require block.is_at(row, number),
    is_near_label(row),
    area.right() <= max_side,
    area.bottom() <= max_side
  claim every lane in 0..32 {
    has_bit32(block.inside(area), lane)
      == bounds_of(area).has(dot_x(row, number * 32 + lane), dot_y(row, number * 32 + lane))
  }
}

proof fn past_last_dot_is_right(block: Block, row: Row, number: Lane32) {
  require block.is_at(row, number), is_near_label(row)
  claim every lane in 0..32 {
    has_bit32(block.past_last_dot(row), lane)
      == not is_same_dot(row, number * 32 + lane, number * 32 + lane - 1)
  } by {
    spec (x, y) = (block.xs[lane], block.ys[lane])
    lane_is_right(block, row, number, lane)
    high_halves_differ(x, x -% u32.wrap(row.step_x), y, y -% u32.wrap(row.step_y))
  }
}

proof fn high_halves_differ(x: u32, last_x: u32, y: u32, last_y: u32) {
  claim ((x ^ last_x) | (y ^ last_y) >= one_dot)
    == (x >> 16 != last_x >> 16 or y >> 16 != last_y >> 16) by bits
}

// Whether a word says which of a block's nozzles are over a dot, for those that are on the label.
spec fn Scan.is_probed_word(self, word: u32, number: Int) -> Bool {
  every lane in 0..32 {
    if @is_on_label(number * 32 + lane) { has_bit32(word, lane) == @is_over(number * 32 + lane) }
  }
}

proof fn block_is_probed(scan: Scan, block: Block, number: Lane32, word: u32) {
  require block.is_at(scan.row, number),
    is_near_label(scan.row),
    word == block.over_dots(scan.bitmap)
  claim scan.is_probed_word(word, number)
}

// The same, but only for the nozzles that the head has, and with none that it lacks.
spec fn Scan.is_proposed_word(self, word: u32, number: Int) -> Bool {
  every lane in 0..32 {
    n = number * 32 + lane
    if n >= @nozzles {
      not has_bit32(word, lane)
    } else if @is_on_label(n) {
      has_bit32(word, lane) == @is_over(n)
    }
  }
}

// Whether each waiting block has its proposed nozzles, and each other block has its final ones.
spec fn Scan.is_waiting_for(self, waiting: u32, mask: Mask) -> Bool {
  opaque

  every number in 0..32 {
    if has_bit32(waiting, number) {
      @is_proposed_word(mask.words[number], number)
    } else {
      @is_fired_word(mask.words[number], number)
    }
  }
}

// Whether the nozzles that fire are all in some blocks.
spec fn Scan.fires_only_in(self, blocks: u32, start: Int) -> Bool {
  every n in start..max_nozzles {
    if @fires(n) { has_bit32(blocks, n / 32) }
  }
}

// Whether a list has the bits of the dots that the nozzles before `end` fire at, and no others.
spec fn Scan.is_listed(self, end: Int, bits: [u32]) -> Bool {
  opaque

  (every n in 0..end {
    if @fires(n) {
      any i in 0..bits.size { bits[i] == @bit_under(n) }
    }
  })
    and every i in 0..bits.size {
      any n in 0..end { @fires(n) and bits[i] == @bit_under(n) }
    }
}

spec fn tile_bounds(bitmap: Bitmap, tile: Int) -> Bounds {
  opaque

  (left, top) =
    (tile % tiles_in(bitmap.width) * tile_side, tile / tiles_in(bitmap.width) * tile_side)
  Bounds {
    top,
    bottom: min(top + tile_side, bitmap.height),
    left,
    right: min(left + tile_side, bitmap.width),
  }
}

// Whether the drops of the nozzles before `end` have been taken off their tiles' counts.
spec fn Scan.is_uncounted(self, end: Int, counts: [u32]) -> Bool {
  opaque

  tiles = tiles_in(@bitmap.width) * tiles_in(@bitmap.height)
  counts.size == tiles + 31 and every tile in 0..tiles {
    counts[tile] == dots_in_tile(@bitmap, tile) - @drops(end, tile_bounds(@bitmap, tile))
  }
}
