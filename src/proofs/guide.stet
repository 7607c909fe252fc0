// Lemmas that a search passes over no dot that is nearer than the best so far.
part of guide

// The search of an area for the dot that is nearest to `from`.
spec data Search { bitmap: Bitmap, area: Area, from: Dot }

spec fn Search.has(self, x: Int, y: Int) -> Bool {
  @area.left <= x < @area.right() and @area.top <= y < @area.bottom() and @bitmap.is_set(x, y)
}

spec fn rank(x: Int, y: Int, from: Dot) -> Int {
  opaque

  distance_squared(x, y, from) * (1 << distance_shift) + y * (1 << 15) + x
}

// Whether a rank is that of one of the area's dots, or says that none has been found.
spec fn Search.is_found(self, best: Int) -> Bool {
  (x, y) = (best % (1 << 15), best / (1 << 15) % (1 << 15))
  best == no_dot or (0 <= best < no_dot and @has(x, y) and best == rank(x, y, @from))
}

// Whether a rank is as low as that of any of the area's dots within some edges.
spec fn Search.is_best_in(self, best: Int, top: Int, bottom: Int, left: Int, right: Int) -> Bool {
  every y in top..bottom {
    every x in left..right {
      if @has(x, y) { best <= rank(x, y, @from) }
    }
  }
}

// How far a position is from the nearest one in `start..end`.
spec fn gap_between(position: Int, start: Int, end: Int) -> Int {
  max(0, max(start - position, position - (end - 1)))
}

// No dot within some edges can win, if those are all beyond the best.
proof fn beyond_is_beaten(
  search: Search,
  best: Int,
  across: Gap,
  down: Gap,
  top: Int,
  bottom: Int,
  left: Int,
  right: Int,
) {
  require is_beyond(across, down, best)
  require across <= gap_between(search.from.x, left, right),
    down <= gap_between(search.from.y, top, bottom)
  claim search.is_best_in(best, top, bottom, left, right)

  prove every y in top..bottom {
    every x in left..right {
      if search.has(x, y) { best <= rank(x, y, search.from) }
    }
  } by {
    is_further(search.from, best, across, down, x, y)
  }
}

proof fn is_further(from: Dot, best: Int, across: Gap, down: Gap, x: Int, y: Int) {
  require is_beyond(across, down, best), 0 <= x, 0 <= y
  require across <= (x - from.x).abs(), down <= (y - from.y).abs()
  claim best <= rank(x, y, from)

  products_grow(across, (x - from.x).abs(), across, (x - from.x).abs())
}

// Blank tiles have no dot to find.
proof fn blanks_are_beaten(search: Search, best: Int, row: Int, start: Int, end: Int) {
  require are_blank_tiles(search.bitmap, row, start, end)
  claim search.is_best_in(
    best,
    row * tile_side,
    (row + 1) * tile_side,
    start * tile_side,
    end * tile_side,
  )

  prove every y in row * tile_side..(row + 1) * tile_side {
    every x in start * tile_side..end * tile_side { not search.bitmap.is_set(x, y) }
  } by {
    blank_tile_has_no_dot(search.bitmap, x, y)
  }
}

// On each side of `from`, a line's dots rank in order of their distance.
proof fn nearer_in_line(from: Dot, y: Int, near: Int, far: Int) {
  require from.x <= near <= far or far <= near < from.x
  claim rank(near, y, from) <= rank(far, y, from)
}

// The lowest rank is that of the nearest dot, and of the first in reading order among equals.
proof fn best_is_nearest(search: Search, best: Int) {
  spec (near_x, near_y) = (best % (1 << 15), best / (1 << 15) % (1 << 15))

  require search.is_found(best), search.is_best_in(best, 0, max_side, 0, max_side)
  require is_within_reach(search.from)

  claim every y in search.area.top..search.area.bottom() {
    every x in search.area.left..search.area.right() {
      if search.bitmap.is_set(x, y) {
        best != no_dot and comes_first(near_x, near_y, x, y, search.from)
      }
    }
  }
}
