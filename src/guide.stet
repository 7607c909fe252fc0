// Finds the nearest dot that the worker has missed.

part proofs/guide

import ./bitmap { Area, Bitmap, Dot, Extent, max_side }
import ./bitwise { highest_bit_is_last, low_bits }
import ./proofs/lengths { products_grow }
import ./tiles { Tiled, are_blank_tiles, blank_tile_has_no_dot, tile_shift, tile_side, tiles_in }

// Where to move the head next. `right` and `down` are in whole dots along the label's axes, and
// are negative for left and up.
pub data Hint { target: Dot, right: Int, down: Int, is_barcode: Bool }

// A dot's rank has its squared distance in the high bits, and then 15 bits each of y and x. So the
// lowest rank is the nearest dot's, and of equally near ones, that of the first in reading order.
const distance_shift = 30
const no_dot = Int.max_value()

// Returns the dot in an area that is set and nearest to `from`. Of equally near ones, it returns
// the first in reading order.
pub simd fn nearest_dot(tiled: Tiled, area: Area, from: Dot) -> Dot? {
  require tiled.bitmap.covers(area), is_within_reach(from)
  claim if result is some(dot) { is_within_reach(dot) }
  claim if result is some(dot) {
    is_nearest(dot, tiled.bitmap, area, from)
  } else {
    every y in area.top..area.bottom() {
      every x in area.left..area.right() { not tiled.bitmap.is_set(x, y) }
    }
  }

  // The rows of tiles are searched outward, until they are further away than the best dot so far.
  spec search = Search { bitmap: tiled.bitmap, area, from }
  (top, bottom) = (area.top / tile_side, tiles_in(area.bottom()))
  middle = (from.y >> tile_shift).clamp(top, bottom)
  var best = no_dot
  for step in 0..max(bottom - middle, middle - top) {
    invariant search.is_best_in(
      best,
      (middle - step) * tile_side,
      (middle + step) * tile_side,
      0,
      max_side,
    )

    (above, below) = (middle - 1 - step, middle + step)
    may_be_above = above >= top and not is_beyond(0, gap_to(above, from.y), best)
    may_be_below = below < bottom and not is_beyond(0, gap_to(below, from.y), best)
    prove if not may_be_above {
      search.is_best_in(best, 0, (above + 1) * tile_side, 0, max_side)
    } by {
      if above >= top {
        beyond_is_beaten(
          search,
          best,
          0,
          gap_to(above, from.y),
          0,
          (above + 1) * tile_side,
          0,
          max_side,
        )
      }
    }

    prove if not may_be_below {
      search.is_best_in(best, below * tile_side, max_side, 0, max_side)
    } by {
      if below < bottom {
        beyond_is_beaten(
          search,
          best,
          0,
          gap_to(below, from.y),
          below * tile_side,
          max_side,
          0,
          max_side,
        )
      }
    }

    if not (may_be_above or may_be_below) { break }
    if may_be_below { best = search_row(tiled, area, from, below, best) }
    if may_be_above { best = search_row(tiled, area, from, above, best) }
  }

  proof best_is_nearest(search, best)
  if best == no_dot { none } else { Dot { x: best & 0x7fff, y: (best >> 15) & 0x7fff } }
}

// Searches a row of tiles outward in the same way, and returns the new best rank.
inline fn search_row(tiled: Tiled, area: Area, from: Dot, row: Int, best_so_far: Int) -> Int {
  spec search = Search { bitmap: tiled.bitmap, area, from }
  spec top = row * tile_side
  spec bottom = top + tile_side
  require tiled.bitmap.covers(area), is_within_reach(from), 0 <= row < tiled.rows()
  proved require search.is_found(best_so_far)
  claim search.is_found(result) and result <= best_so_far
  claim search.is_best_in(result, top, bottom, 0, max_side)

  (left, right) = (area.left / tile_side, tiles_in(area.right()))
  middle = (from.x >> tile_shift).clamp(left, right)
  down = gap_to(row, from.y)
  var best = best_so_far, start = middle, end = middle
  while tiled.first_inked(row, start, right) is some(column) {
    invariant middle <= start <= right
    invariant search.is_best_in(best, top, bottom, middle * tile_side, start * tile_side)
    decreases right - start

    proof blanks_are_beaten(search, best, row, start, column)
    if is_beyond(gap_to(column, from.x), down, best) {
      proof beyond_is_beaten(
        search,
        best,
        gap_to(column, from.x),
        down,
        top,
        bottom,
        column * tile_side,
        max_side,
      )
      break
    }

    best = search_tile(tiled, area, from, column, row, best)
    start = column + 1
  }

  proof if are_blank_tiles(tiled.bitmap, row, start, right) {
    blanks_are_beaten(search, best, row, start, right)
  }

  while tiled.last_inked(row, left, end) is some(column) {
    invariant left <= end <= middle
    invariant search.is_best_in(best, top, bottom, end * tile_side, max_side)
    decreases end

    proof blanks_are_beaten(search, best, row, column + 1, end)
    if is_beyond(gap_to(column, from.x), down, best) {
      proof beyond_is_beaten(
        search,
        best,
        gap_to(column, from.x),
        down,
        top,
        bottom,
        0,
        (column + 1) * tile_side,
      )
      break
    }

    best = search_tile(tiled, area, from, column, row, best)

    // The column is always before `end`, but a caller's `must terminate` can't see that.
    end = min(column, end - 1)
  }

  proof if are_blank_tiles(tiled.bitmap, row, left, end) {
    blanks_are_beaten(search, best, row, left, end)
  }

  best
}

// Searches the part of a tile that is in an area, outward again, and returns the new best rank.
fn search_tile(
  tiled: Tiled,
  area: Area,
  from: Dot,
  column: Int,
  row: Int,
  best_so_far: Int,
) -> Int {
  spec search = Search { bitmap: tiled.bitmap, area, from }
  spec left = column * tile_side
  spec right = left + tile_side
  require 0 <= column < tiled.columns(), 0 <= row < tiled.rows(), is_within_reach(from)
  proved require search.is_found(best_so_far)
  claim search.is_found(result) and result <= best_so_far
  claim search.is_best_in(result, row * tile_side, (row + 1) * tile_side, left, right)

  part = tiled.area_of(column, row).overlap(area) else return best_so_far
  across = gap_to(column, from.x)
  middle = from.y.clamp(part.top, part.bottom())
  var best = best_so_far
  for y in middle..part.bottom() {
    invariant search.is_best_in(best, middle, y, left, right)

    if is_beyond(across, y - from.y, best) {
      proof beyond_is_beaten(search, best, across, y - from.y, y, part.bottom(), left, right)
      break
    }

    best = min(best, search_line(tiled.bitmap, part, y, from))
  }

  for y in reverse part.top..middle {
    // The lines below the middle are done, and the searched part now grows upward.
    invariant search.is_best_in(best, y, part.bottom(), left, right)

    if is_beyond(across, from.y - y, best) {
      proof beyond_is_beaten(search, best, across, from.y - y, part.top, y + 1, left, right)
      break
    }

    best = min(best, search_line(tiled.bitmap, part, y, from))
  }

  best
}

// Returns the lowest rank among the dots in one line of a part of a tile.
inline fn search_line(bitmap: Bitmap, part: Area, y: Extent, from: Dot) -> Int {
  spec search = Search { bitmap, area: part, from }
  proved require bitmap.covers(part), 1 <= part.width <= tile_side, part.top <= y < part.bottom()
  proved require is_within_reach(from)
  claim search.is_found(result)
  claim every x in part.left..part.right() {
    if bitmap.is_set(x, y) { result <= rank(x, y, from) }
  }

  dots = bitmap.run(part.left, y, part.width)
  if dots == 0 { return no_dot }
  to_left = dots & low_bits((from.x - part.left).clamp(0, tile_side))
  to_right = dots ^ to_left
  spec (on_left, on_right) =
    (part.left + 31 - to_left.leading_zeros(), part.left + to_right.trailing_zeros())

  proof if to_left != 0 { highest_bit_is_last(to_left) }
  prove every x in part.left..part.right() {
    if bitmap.is_set(x, y) {
      if x < from.x {
        to_left != 0 and rank(on_left, y, from) <= rank(x, y, from)
      } else {
        to_right != 0 and rank(on_right, y, from) <= rank(x, y, from)
      }
    }
  } by {
    nearer_in_line(from, y, if x < from.x { on_left } else { on_right }, x)
  }

  min(
    if to_left == 0 { no_dot } else { rank_of(part.left + 31 - to_left.leading_zeros(), y, from) },
    if to_right == 0 { no_dot } else { rank_of(part.left + to_right.trailing_zeros(), y, from) },
  )
}

fn rank_of(x: Extent, y: Extent, from: Dot) -> Int {
  require is_within_reach(from)
  claim result == rank(x, y, from)
  claim 0 <= result < no_dot and result % (1 << 15) == x and result / (1 << 15) % (1 << 15) == y

  squared = (x - from.x) * (x - from.x) + (y - from.y) * (y - from.y)
  (squared << distance_shift) + (y << 15) + x
}

// A distance along one axis, from the dot under a pose to one of a label's.
type Gap = Int where 0 <= it < 1 << 16

// How far a position is from the nearest dot of a row or a column of tiles.
fn gap_to(tile: Int, position: Int) -> Gap {
  require 0 <= tile <= max_side / tile_side, -32_768 <= position < 32_768

  max(0, max(tile * tile_side - position, position - (tile * tile_side + tile_side - 1)))
}

// Whether a place that is this far across and down is further away than the best dot.
fn is_beyond(across: Gap, down: Gap, best: Int) -> Bool {
  across * across + down * down > best >> distance_shift
}

// This holds for the dot under any Pose, and for every dot of a label.
fn is_within_reach(dot: Dot) -> Bool { -32_768 <= dot.x < 32_768 and -32_768 <= dot.y < 32_768 }

// Whether a dot is set and in an area, and comes first of all those that are.
pub spec fn is_nearest(dot: Dot, bitmap: Bitmap, area: Area, from: Dot) -> Bool {
  area.contains(dot) and bitmap.is_set(dot.x, dot.y) and every y in area.top..area.bottom() {
    every x in area.left..area.right() {
      if bitmap.is_set(x, y) { comes_first(dot.x, dot.y, x, y, from) }
    }
  }
}

// Whether one dot is nearer than another, or is as near and no later in reading order.
spec fn comes_first(x: Int, y: Int, other_x: Int, other_y: Int, from: Dot) -> Bool {
  (distance, other) = (distance_squared(x, y, from), distance_squared(other_x, other_y, from))
  distance < other or (distance == other and (y < other_y or (y == other_y and x <= other_x)))
}

spec fn distance_squared(x: Int, y: Int, from: Dot) -> Int {
  opaque

  (x - from.x) * (x - from.x) + (y - from.y) * (y - from.y)
}
