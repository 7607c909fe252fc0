// What a scan has to do, a nozzle at a time, and lemmas that count its drops.
part of tiles

// A row of nozzles over a bitmap, before any of its dots is removed.
spec data Scan { bitmap: Bitmap, row: Row, nozzles: NozzleCount }

spec fn Scan.fires(self, n: Int) -> Bool {
  opaque

  0 <= n < @nozzles and is_first_over_dot(@bitmap, @row, n)
}

// Whether a word has the nozzles that fire in one block.
spec fn Scan.is_fired_word(self, word: u32, number: Int) -> Bool {
  every lane in 0..32 { has_bit32(word, lane) == @fires(number * 32 + lane) }
}

spec fn Scan.is_fired_mask(self, mask: Mask) -> Bool {
  every number in 0..32 { @is_fired_word(mask.words[number], number) }
}

// The dot that a nozzle is over. These keep the multiplication out of most proofs.
spec fn dot_x(row: Row, n: Int) -> Int {
  opaque

  (row.x + n * row.step_x) >> 16
}

spec fn dot_y(row: Row, n: Int) -> Int {
  opaque

  (row.y + n * row.step_y) >> 16
}

spec fn is_same_dot(row: Row, n: Int, other: Int) -> Bool {
  dot_x(row, n) == dot_x(row, other) and dot_y(row, n) == dot_y(row, other)
}

// The row is straight, so a nozzle that shares its dot with any earlier one shares it with the
// last.
proof fn fires_if_past_last_dot(scan: Scan, n: Int) {
  spec row = scan.row
  claim scan.fires(n)
    == (0 <= n < scan.nozzles
      and scan.bitmap.is_set(dot_x(row, n), dot_y(row, n))
      and (n == 0 or not is_same_dot(row, n, n - 1)))
}

// An area with no limits on its edges.
spec data Bounds { top: Int, bottom: Int, left: Int, right: Int }

spec fn bounds_of(area: Area) -> Bounds {
  Bounds { top: area.top, bottom: area.bottom(), left: area.left, right: area.right() }
}

spec fn Bounds.has(self, x: Int, y: Int) -> Bool { @left <= x < @right and @top <= y < @bottom }

spec fn Bounds.dots(self, bitmap: Bitmap) -> Int {
  bitmap.dots_in_rows(@top, @bottom, @left, @right)
}

spec fn Scan.hits(self, n: Int, bounds: Bounds) -> Bool {
  @fires(n) and bounds.has(dot_x(@row, n), dot_y(@row, n))
}

// The number of drops that the nozzles before `end` put within some bounds.
spec fn Scan.drops(self, end: Int, bounds: Bounds) -> Int {
  decreases end
  claim 0 <= result <= max(end, 0)

  if end <= 0 { 0 } else { @drops(end - 1, bounds) + Int(@hits(end - 1, bounds)) }
}

proof fn drops_grow(scan: Scan, start: Int, end: Int, bounds: Bounds) {
  require 0 <= start <= end
  decreases end - start
  claim scan.drops(start, bounds) <= scan.drops(end, bounds)
  claim (scan.drops(start, bounds) == scan.drops(end, bounds))
    == every n in start..end { not scan.hits(n, bounds) }

  if start < end { drops_grow(scan, start, end - 1, bounds) }
}

// A block's drops are the ones of a word that has a bit for each.
proof fn block_is_counted(scan: Scan, number: Int, word: u32, bounds: Bounds, size: Int) {
  require 0 <= number, 0 <= size <= 32
  require every lane in 0..32 {
    has_bit32(word, lane) == scan.hits(number * 32 + lane, bounds)
  }

  decreases size
  claim scan.drops(number * 32 + size, bounds)
    == scan.drops(number * 32, bounds) + (word & low_bits(size)).count_ones()

  if size > 0 {
    block_is_counted(scan, number, word, bounds, size - 1)
    one_more_low_bit(word, size)
  }
}

// Whether some bounds are cut into two others.
spec fn is_cut(whole: Bounds, first: Bounds, second: Bounds) -> Bool {
  (first == Bounds { ..whole, right: second.left }
      and second == Bounds { ..whole, left: second.left }
      and whole.left <= second.left <= whole.right)
    or (first == Bounds { ..whole, bottom: second.top }
      and second == Bounds { ..whole, top: second.top }
      and whole.top <= second.top <= whole.bottom)
}

proof fn drops_split(scan: Scan, end: Int, whole: Bounds, first: Bounds, second: Bounds) {
  require is_cut(whole, first, second)
  decreases end
  claim scan.drops(end, whole) == scan.drops(end, first) + scan.drops(end, second)

  if end > 0 { drops_split(scan, end - 1, whole, first, second) }
}

// Whether a nozzle before `end` puts a drop on a dot.
spec fn Scan.inks(self, end: Int, x: Int, y: Int) -> Bool {
  any n in 0..end { @fires(n) and dot_x(@row, n) == x and dot_y(@row, n) == y }
}

// A dot gets at most one drop, and a blank one gets none.
proof fn drops_on_one_dot(scan: Scan, end: Int, x: Int, y: Int) {
  require 0 <= end <= max_nozzles
  decreases end
  claim scan.drops(end, Bounds { top: y, bottom: y + 1, left: x, right: x + 1 })
    == Int(scan.inks(end, x, y))
  claim if scan.inks(end, x, y) { scan.bitmap.is_set(x, y) }

  if end > 0 { drops_on_one_dot(scan, end - 1, x, y) }
}

// Whether `after` has the bitmap's dots, apart from those that get a drop.
spec fn Scan.leaves(self, after: Bitmap) -> Bool {
  opaque

  after.width == @bitmap.width and after.height == @bitmap.height and every y in 0..after.height {
    every x in 0..after.width {
      after.is_set(x, y) == (@bitmap.is_set(x, y) and not @inks(max_nozzles, x, y))
    }
  }
}

// Any area has a dot for each of its drops, and loses just that many.
proof fn drops_are_dots(scan: Scan, after: Bitmap, bounds: Bounds) {
  spec drops = scan.drops(max_nozzles, bounds)

  decreases (bounds.bottom - bounds.top, bounds.right - bounds.left)

  claim drops <= bounds.dots(scan.bitmap)
  claim if scan.leaves(after) { bounds.dots(after) == bounds.dots(scan.bitmap) - drops }

  if bounds.bottom <= bounds.top {
    drops_grow(scan, 0, max_nozzles, bounds)
  } else {
    spec (above, last) =
      (Bounds { ..bounds, bottom: bounds.bottom - 1 }, Bounds { ..bounds, top: bounds.bottom - 1 })
    drops_are_dots(scan, after, above)
    drops_are_dots_in_row(scan, after, bounds.bottom - 1, bounds.left, bounds.right)
    drops_split(scan, max_nozzles, bounds, above, last)
  }
}

proof fn drops_are_dots_in_row(scan: Scan, after: Bitmap, y: Int, left: Int, right: Int) {
  spec line = Bounds { top: y, bottom: y + 1, left, right }
  spec drops = scan.drops(max_nozzles, line)

  decreases right - left

  claim drops <= scan.bitmap.dots_in_row(y, left, right)
  claim if scan.leaves(after) {
    after.dots_in_row(y, left, right) == scan.bitmap.dots_in_row(y, left, right) - drops
  }

  if right <= left {
    drops_grow(scan, 0, max_nozzles, line)
  } else {
    drops_are_dots_in_row(scan, after, y, left, right - 1)
    drops_on_one_dot(scan, max_nozzles, right - 1, y)
    drops_split(
      scan,
      max_nozzles,
      line,
      Bounds { ..line, right: right - 1 },
      Bounds { ..line, left: right - 1 },
    )
  }
}
