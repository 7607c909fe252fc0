// Lemmas that a finished scan has printed its row, and has left the counts right.
part of tiles

proof fn far_row_is_idle(bitmap: Bitmap, row: Row, nozzles: NozzleCount) {
  require not is_near_label(row)
  claim prints_row(Mask {}, row, nozzles, bitmap, bitmap)
}

proof fn idle_scan_is_right(scan: Scan, mask: Mask) {
  require scan.is_waiting_for(0, mask), scan.fires_only_in(0, 0)
  claim prints_row(mask, scan.row, scan.nozzles, scan.bitmap, scan.bitmap) and mask.count() == 0

  scan_is_right(scan, mask, scan.bitmap)
  drops_grow(scan, 0, max_nozzles, bounds_of(scan.bitmap.bounds()))
}

proof fn listed_bits_fit(scan: Scan, bits: [u32]) {
  require scan.is_listed(max_nozzles, bits)
  claim every at in bits { at < scan.bitmap.words.size * 32 }
}

proof fn dot_is_listed(scan: Scan, bits: [u32], x: Int, y: Int) {
  spec at = y * scan.bitmap.width + x

  require scan.is_listed(max_nozzles, bits), 0 <= x < scan.bitmap.width, 0 <= y < scan.bitmap.height

  claim scan.inks(max_nozzles, x, y) == any i in 0..bits.size { bits[i] == at }
}

proof fn listed_dots_are_cleared(scan: Scan, bits: [u32], after: Bitmap) {
  require scan.is_listed(max_nozzles, bits), is_cleared(after.words, scan.bitmap.words, bits)
  require after.width == scan.bitmap.width, after.height == scan.bitmap.height
  claim scan.leaves(after)

  prove every y in 0..after.height {
    every x in 0..after.width {
      after.is_set(x, y) == (scan.bitmap.is_set(x, y) and not scan.inks(max_nozzles, x, y))
    }
  } by {
    dot_is_listed(scan, bits, x, y)
  }
}

proof fn counts_are_right_again(scan: Scan, counts: [u32], after: Bitmap) {
  require scan.is_uncounted(max_nozzles, counts), scan.leaves(after)
  require after.width == scan.bitmap.width, after.height == scan.bitmap.height
  claim are_tile_counts(counts, after)

  prove every tile in 0..tiles_in(after.width) * tiles_in(after.height) {
    counts[tile] == dots_in_tile(after, tile)
  } by {
    drops_are_dots(scan, after, tile_bounds(scan.bitmap, tile))
  }
}

// If a nozzle is over a dot, then it or an earlier one fires at that dot.
proof fn some_nozzle_inks(scan: Scan, n: Int) {
  require 0 <= n < scan.nozzles, scan.is_over(n)
  decreases n
  claim scan.inks(max_nozzles, dot_x(scan.row, n), dot_y(scan.row, n))

  if not scan.fires(n) { some_nozzle_inks(scan, n - 1) }
}

proof fn mask_has_the_drops(scan: Scan, mask: Mask, blocks: Int) {
  require scan.is_fired_mask(mask), 0 <= blocks <= 32
  decreases blocks
  claim mask.words[..blocks].sum(word => word.count_ones())
    == scan.drops(blocks * 32, bounds_of(scan.bitmap.bounds()))

  if blocks > 0 {
    mask_has_the_drops(scan, mask, blocks - 1)
    word_has_the_drops(scan, blocks - 1, mask.words[blocks - 1])
  }
}

// What the bitmap has at a nozzle's dot, before the scan and after it.
proof fn nozzle_is_served(scan: Scan, after: Bitmap, n: Nozzle) {
  require scan.leaves(after)
  claim scan.fires(n) == (n < scan.nozzles and is_first_over_dot(scan.bitmap, scan.row, n))
  claim if n < scan.nozzles { not is_over_dot(after, scan.row, n) }

  if n < scan.nozzles and scan.is_over(n) { some_nozzle_inks(scan, n) }
}

proof fn only_fired_dots_go(scan: Scan, mask: Mask, after: Bitmap, x: Int, y: Int) {
  spec row = scan.row

  require scan.leaves(after), every n in 0..max_nozzles { mask.has(n) == scan.fires(n) }

  claim if after.is_set(x, y) {
    scan.bitmap.is_set(x, y)
  } else if scan.bitmap.is_set(x, y) {
    any n in 0..max_nozzles {
      mask.has(n) and row.dot_under(n).x == x and row.dot_under(n).y == y
    }
  }

  unfold scan.leaves(after)
}

proof fn scan_is_right(scan: Scan, mask: Mask, after: Bitmap) {
  spec (before, row, nozzles) = (scan.bitmap, scan.row, scan.nozzles)

  require scan.is_waiting_for(0, mask), scan.leaves(after)

  claim prints_row(mask, row, nozzles, before, after)
  claim mask.count() == scan.drops(max_nozzles, bounds_of(before.bounds()))

  mask_has_the_drops(scan, mask, 32)
  prove every n in 0..max_nozzles { mask.has(n) == scan.fires(n) }

  prove every n in 0..max_nozzles {
    mask.has(n) == (n < nozzles and is_first_over_dot(before, row, n))
  }

  prove every n in 0..nozzles { not is_over_dot(after, row, n) } by {
    nozzle_is_served(scan, after, n)
  }

  prove every y in 0..before.height {
    every x in 0..before.width {
      if after.is_set(x, y) {
        before.is_set(x, y)
      } else if before.is_set(x, y) {
        any n in 0..max_nozzles {
          mask.has(n) and row.dot_under(n).x == x and row.dot_under(n).y == y
        }
      }
    }
  } by {
    only_fired_dots_go(scan, mask, after, x, y)
  }

  prove after.width == before.width and after.height == before.height

  prove fires_once_each(mask, row, nozzles, before, after)
}
