// Finds the nearest dot that the worker has missed.
import ./bitmap { Area, Bitmap, Dot, Extent, low_bits }
import ./tiles { Tiled, tile_side, tiles_in }

// Where to move the head next. `right` and `down` are in whole dots along the label's axes, and
// are negative for left and up.
pub data Hint { target: Dot, right: Int, down: Int, is_barcode: Bool }

// A dot's rank has its squared distance in the high bits, and then 15 bits each of y and x. So the
// lowest rank is the nearest dot's, and of equally near ones, that of the first in reading order.
const distance_shift = 30
const no_dot = Int.max_value()

// Returns the dot in an area that is set and nearest to `from`. Of equally near ones, it returns
// the first in reading order.
pub simd fn nearest_dot(tiled: Tiled, area: Area, from: Dot) -> Dot? {
  require tiled.bitmap.covers(area), is_within_reach(from)
  tested claim if result is some(dot) {
    area.contains(dot) and tiled.bitmap.is_set(dot.x, dot.y)
  } else {
    every y in area.top..area.bottom() {
      every x in area.left..area.right() { not tiled.bitmap.is_set(x, y) }
    }
  }

  // The rows of tiles are searched outward, until they are further away than the best dot so far.
  (top, bottom) = (area.top / tile_side, tiles_in(area.bottom()))
  middle = (from.y >> 5).clamp(top, bottom)
  var best = no_dot
  for step in 0..max(bottom - middle, middle - top) {
    (above, below) = (middle - 1 - step, middle + step)
    may_be_above = above >= top and not is_beyond(0, gap_to(above, from.y), best)
    may_be_below = below < bottom and not is_beyond(0, gap_to(below, from.y), best)
    if not (may_be_above or may_be_below) { break }
    if may_be_below { best = search_row(tiled, area, from, below, best) }
    if may_be_above { best = search_row(tiled, area, from, above, best) }
  }

  if best == no_dot { none } else { Dot { x: best & 0x7fff, y: (best >> 15) & 0x7fff } }
}

// Searches a row of tiles outward in the same way, and returns the new best rank.
inline fn search_row(tiled: Tiled, area: Area, from: Dot, row: Int, best_so_far: Int) -> Int {
  (left, right) = (area.left / tile_side, tiles_in(area.right()))
  middle = (from.x >> 5).clamp(left, right)
  down = gap_to(row, from.y)
  var best = best_so_far, start = middle, end = middle
  while tiled.first_inked(row, start, right) is some(column) {
    if is_beyond(gap_to(column, from.x), down, best) { break }
    best = search_tile(tiled, area, from, column, row, best)
    start = column + 1
  }

  while tiled.last_inked(row, left, end) is some(column) {
    if is_beyond(gap_to(column, from.x), down, best) { break }
    best = search_tile(tiled, area, from, column, row, best)
    end = column
  }

  best
}

// Searches the part of a tile that is in an area, outward again, and returns the new best rank.
fn search_tile(
  tiled: Tiled,
  area: Area,
  from: Dot,
  column: Int,
  row: Int,
  best_so_far: Int,
) -> Int {
  part = tiled.area_of(column, row).overlap(area) else return best_so_far
  across = gap_to(column, from.x)
  middle = from.y.clamp(part.top, part.bottom())
  var best = best_so_far
  for y in middle..part.bottom() {
    if is_beyond(across, y - from.y, best) { break }
    best = min(best, search_line(tiled.bitmap, part, y, from))
  }

  for y in reverse part.top..middle {
    if is_beyond(across, from.y - y, best) { break }
    best = min(best, search_line(tiled.bitmap, part, y, from))
  }

  best
}

// Returns the lowest rank among the dots in one line of a part of a tile.
inline fn search_line(bitmap: Bitmap, part: Area, y: Extent, from: Dot) -> Int {
  dots = bitmap.run(part.left, y, part.width)
  if dots == 0 { return no_dot }
  to_left = dots & low_bits((from.x - part.left).clamp(0, tile_side))
  to_right = dots ^ to_left
  min(
    if to_left == 0 { no_dot } else { rank_of(part.left + 31 - to_left.leading_zeros(), y, from) },
    if to_right == 0 { no_dot } else { rank_of(part.left + to_right.trailing_zeros(), y, from) },
  )
}

fn rank_of(x: Extent, y: Extent, from: Dot) -> Int {
  require is_within_reach(from)

  distance_squared = (x - from.x) * (x - from.x) + (y - from.y) * (y - from.y)
  (distance_squared << distance_shift) + (y << 15) + x
}

// How far a position is from the nearest dot of a row or a column of tiles.
fn gap_to(tile: Int, position: Int) -> Int {
  max(0, max(tile * tile_side - position, position - (tile * tile_side + tile_side - 1)))
}

// Whether a place that is this far across and down is further away than the best dot.
fn is_beyond(across: Int, down: Int, best: Int) -> Bool {
  across * across + down * down > best >> distance_shift
}

// This holds for the dot under any Pose, and for every dot of a label.
fn is_within_reach(dot: Dot) -> Bool { -32_768 <= dot.x < 32_768 and -32_768 <= dot.y < 32_768 }
