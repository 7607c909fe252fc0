// A bitmap with a count of the dots in each tile of 32 by 32, so that a search can skip the blank
// parts, and a large area can be counted without reading it.

part scan, proofs/blocks, proofs/outcome, proofs/scan, proofs/steps, proofs/tiles

import masks { Lane32 }
import cpu/filters
import cpu/simd
import cpu/simd512
import ./bitmap {
  Area, Bitmap, Extent, Side, blank_rows, is_cleared, is_without_area, max_dots, max_side,
  part_has_fewer, shared_dots_go, split_across, word_is_counted, zero_means_blank,
}
import ./bitwise { bit, highest_bit_is_last, low_bits, lowest_bit_goes, one_more_low_bit }
import ./firing { fires_once_each, is_first_over_dot, is_over_dot, prints_row }
import ./geometry { Nozzle, NozzleCount, Row, Step, dot_shift, max_nozzles, one_dot }
import ./mask { Mask }

// A line of a tile is read as one word, so a tile can be no wider than this.
pub const tile_side = 1 << tile_shift

// These shifts give the column or row of tiles that a dot is in, or a position in fixed point.
pub const tile_shift = 5
pub const fixed_tile_shift = dot_shift + tile_shift

// The most tiles that a row or a column can have.
pub const max_tiles = (max_side + tile_side - 1) / tile_side

// The counts are in reading order, and end with 31 spare ones, so that any 32 can be read at once.
// They would fit in 16 bits, but vectors can't gather those.
pub type Tiled { pub readonly bitmap: Bitmap, counts: List<u32> }
  where counts.size == tiles_in(bitmap.width) * tiles_in(bitmap.height) + 31
  claim are_tile_counts(@counts, @bitmap)

// The number of tiles that it takes to cover a length.
pub fn tiles_in(dots: Extent) -> Int { (dots + tile_side - 1) / tile_side }

pub fn Tiled.of(take bitmap: Bitmap) -> Tiled {
  claim identical(result.bitmap, old bitmap)

  counts = count_tiles(bitmap)
  Tiled { bitmap, counts }
}

// Counts 16 tiles side by side, one in each lane.
simd fn count_tiles(bitmap: Bitmap) -> List<u32> {
  claim result.size == tiles_in(bitmap.width) * tiles_in(bitmap.height) + 31
  claim are_tile_counts(result, bitmap)

  columns = tiles_in(bitmap.width)
  var counts = List.filled(columns * tiles_in(bitmap.height) + 31, u32(0))
  for row in 0..tiles_in(bitmap.height) {
    for first in 0..columns by 16 {
      // Every tile before this one, in reading order, has its count.
      invariant are_counted(counts, bitmap, row * columns + min(first, columns))

      sums = count_16_tiles(bitmap, first * tile_side, row * tile_side)

      // Lanes that are off the bitmap spill zeros into the next row, which is counted later.
      spec before = counts
      for lane in 0..16 { counts[row * columns + first + lane] = sums[lane] }
      proof more_are_counted(before, counts, bitmap, first, row)
    }
  }

  counts
}

inline fn count_16_tiles(bitmap: Bitmap, left: Extent, top: Extent) -> [u32; 16] {
  proved require left < bitmap.width, top < bitmap.height
  claim every lane in 0..16 {
    result[lane]
      == dots_in_columns(bitmap, left + lane * tile_side, top, min(top + tile_side, bitmap.height))
  }

  var on_bitmap = [u32(0); 16], sums = [u32(0); 16]
  for lane in 0..16 {
    on_bitmap[lane] = low_bits((bitmap.width - left - lane * tile_side).clamp(0, tile_side))
  }

  for y in top..min(top + tile_side, bitmap.height) {
    invariant every lane in 0..16 { sums[lane] <= (y - top) * tile_side }

    dots = bitmap.long_run(left, y)
    prove every lane in 0..16 {
      dots_in_columns(bitmap, left + lane * tile_side, top, y + 1)
        == dots_in_columns(bitmap, left + lane * tile_side, top, y)
          + (dots[lane] & on_bitmap[lane]).count_ones()
    } by {
      line_is_counted(bitmap, dots[lane], left + lane * tile_side, top, y)
    }

    for lane in 0..16 {
      sums[lane] += u32((dots[lane] & on_bitmap[lane]).count_ones())
    }
  }

  sums
}

pub fn Tiled.columns(self) -> Int { tiles_in(@bitmap.width) }
pub fn Tiled.rows(self) -> Int { tiles_in(@bitmap.height) }

// The part of the bitmap that a tile covers. Those at the right and the bottom may be cut short.
pub fn Tiled.area_of(self, column: Int, row: Int) -> Area {
  require 0 <= column < @columns(), 0 <= row < @rows()

  (left, top) = (column * tile_side, row * tile_side)
  (width, height) = (min(tile_side, @bitmap.width - left), min(tile_side, @bitmap.height - top))
  Area { left, top, width, height }
}

pub fn Tiled.count(self, column: Int, row: Int) -> Int {
  require 0 <= column < @columns(), 0 <= row < @rows()
  claim result == @bitmap.dots_in(@area_of(column, row))

  proof tile_is_counted(self, column, row)
  @counts[row * @columns() + column]
}

// Returns a bit for each of up to 32 tiles in a row, which is set if the tile has a dot.
pub inline fn Tiled.inked(self, column: Int, row: Int, size: Int) -> u32 {
  require 0 <= row < @rows(), 0 <= column, 1 <= size <= 32, column + size <= @columns()
  claim every lane in 0..32 {
    has_bit32(result, lane) == (lane < size and not is_blank_tile(@bitmap, column + lane, row))
  } by {
    zero_count_means_blank(self, column + lane, row)
  }

  at = row * @columns() + column
  counts = @counts[at..at + 32]
  masks.bitmask_x32(lane => counts[lane] != 0) & low_bits(size)
}

// Returns the first column in `start..end` whose tile in a row has a dot.
pub inline fn Tiled.first_inked(self, row: Int, start: Int, end: Int) -> Int? {
  require 0 <= row < @rows(), 0 <= start <= end <= @columns()
  claim are_blank_tiles(@bitmap, row, start, result else end)
  claim if result is some(column) { start <= column < end }

  for column in start..end by 32 {
    inked = @inked(column, row, min(end - column, 32))
    if inked != 0 { return column + inked.trailing_zeros() }
  }

  none
}

// Returns the last column in `start..end` whose tile in a row has a dot.
pub inline fn Tiled.last_inked(self, row: Int, start: Int, end: Int) -> Int? {
  require 0 <= row < @rows(), 0 <= start <= end <= @columns()
  claim are_blank_tiles(@bitmap, row, (result else start - 1) + 1, end)
  claim if result is some(column) { start <= column < end }

  var column = end
  while column > start {
    // A caller's `must not panic` needs this short form, to see that each read is in range.
    invariant start <= column <= end
    invariant are_blank_tiles(@bitmap, row, column, end)

    size = min(column - start, 32)
    column -= size
    inked = @inked(column, row, size)

    proof if inked != 0 { highest_bit_is_last(inked) }
    if inked != 0 { return column + 31 - inked.leading_zeros() }
  }

  none
}

// Returns a bit for each of 16 tiles, which is set if it's on the bitmap and has a dot.
pub inline fn Tiled.inked_at(self, columns: [u32; 16], rows: [u32; 16]) -> u16 {
  claim every lane in 0..16 {
    has_bit32(result, lane) or is_blank_tile(@bitmap, columns[lane], rows[lane])
  } by {
    zero_count_means_blank(self, columns[lane], rows[lane])
  }

  simd.enable_gathers()
  (across, down, last) = (u32(@columns()), u32(@rows()), u32(@counts.size - 1))

  // A lane that is off the bitmap loads any count, and ignores it.
  var counts = [u32(0); 16]
  for lane in 0..16 {
    counts[lane] = @counts[min(rows[lane] *% across +% columns[lane], last)]
  }

  masks.bitmask_x16(lane => (counts[lane] != 0) & (columns[lane] < across) & (rows[lane] < down))
}

// Counts the dots that are set in an area.
pub fn Tiled.count_in(self, area: Area) -> Int {
  require @bitmap.covers(area)
  claim result == @bitmap.dots_in(area)
  claim 0 <= result
  claim result <= max_dots

  var count = 0
  for row in area.top >> tile_shift..tiles_in(area.bottom()) {
    invariant count == @bitmap.dots_in_rows(area.top, cut_down(area, row), area.left, area.right())

    spec (above, top, bottom) = (count, cut_down(area, row), cut_down(area, row + 1))
    for column in area.left >> tile_shift..tiles_in(area.right()) {
      // A caller's `must not panic` needs this short form, to see that the sum fits. Each tile
      // before this one has added at most a u32.
      invariant 0 <= count <= (row * max_tiles + column) * u32.max_value()
      invariant count
        == above + @bitmap.dots_in_rows(top, bottom, area.left, cut_across(area, column))

      count += @count_in_tile(column, row, area)
    }
  }

  count
}

// Counts the dots of one tile that are in an area.
pub fn Tiled.count_in_tile(self, column: Int, row: Int, area: Area) -> Int {
  require 0 <= column < @columns(), 0 <= row < @rows()
  require @bitmap.covers(area)
  claim result == @bitmap.dots_in_rows(
    cut_down(area, row),
    cut_down(area, row + 1),
    cut_across(area, column),
    cut_across(area, column + 1),
  )
  claim 0 <= result <= u32.max_value()

  proof {
    blank_rows(
      @bitmap,
      cut_down(area, row),
      cut_down(area, row + 1),
      cut_across(area, column),
      cut_across(area, column + 1),
    )
    if @area_of(column, row).overlap(area) is some(shared) {
      part_has_fewer(@bitmap, shared, @area_of(column, row))
    }
  }

  dots = @count(column, row)
  if dots == 0 { return 0 }
  tile = @area_of(column, row)
  part = tile.overlap(area) else return 0
  if part == tile { return dots }
  var count = 0
  for y in part.top..part.bottom() {
    invariant count == @bitmap.dots_in_rows(part.top, y, part.left, part.right())
    invariant 0 <= count <= (y - part.top) * tile_side

    proof word_is_counted(@bitmap, @bitmap.run(part.left, y, part.width), y, part.left, part.width)
    count += @bitmap.run(part.left, y, part.width).count_ones()
  }

  count
}

// Clears every dot in an area.
pub fn Tiled.clear_area(edit self, area: Area) {
  require @bitmap.covers(area)
  claim is_without_area(@bitmap, old @bitmap, area)

  for row in area.top >> tile_shift..tiles_in(area.bottom()) {
    invariant is_without_area(@bitmap, old @bitmap, Area {
      ..area,
      height: cut_down(area, row) - area.top,
    })

    spec (before, top, bottom) = (@bitmap, cut_down(area, row), cut_down(area, row + 1))
    for column in area.left >> tile_shift..tiles_in(area.right()) {
      invariant is_without_area(@bitmap, before, Area {
        left: area.left,
        top,
        width: cut_across(area, column) - area.left,
        height: bottom - top,
      })

      @clear_in_tile(column, row, area)
    }
  }
}

// Clears the dots of one tile that are in an area.
fn Tiled.clear_in_tile(edit self, column: Int, row: Int, area: Area) {
  require 0 <= column < @columns(), 0 <= row < @rows()
  require @bitmap.covers(area)
  claim is_without_area(@bitmap, old @bitmap, @area_of(column, row).overlap(area)
    else Area { ..area, width: 0 })

  spec before = self
  part = @area_of(column, row).overlap(area) else return
  dots = @count_in_tile(column, row, area)
  proof zero_means_blank(@bitmap, part)
  if dots == 0 { return }
  tile = row * @columns() + column
  @bitmap.clear_area(part)

  // Tiled's claim shows that this never wraps, and this form needs no guard to say so.
  @counts[tile] = @counts[tile] -% u32(dots)
  prove every other in 0..tiles_in(@bitmap.width) * tiles_in(@bitmap.height) {
    @counts[other] == dots_in_tile(@bitmap, other)
  } by {
    one_tile_loses(@bitmap, before.bitmap, part, column, row, other)
  }
}

pub spec fn is_blank_tile(bitmap: Bitmap, column: Int, row: Int) -> Bool {
  opaque

  every y in row * tile_side..(row + 1) * tile_side {
    every x in column * tile_side..(column + 1) * tile_side { not bitmap.is_set(x, y) }
  }
}

pub spec fn are_blank_tiles(bitmap: Bitmap, row: Int, start: Int, end: Int) -> Bool {
  every column in start..end { is_blank_tile(bitmap, column, row) }
}

// Whether each tile has the right count.
spec fn are_tile_counts(counts: [u32], bitmap: Bitmap) -> Bool {
  are_counted(counts, bitmap, tiles_in(bitmap.width) * tiles_in(bitmap.height))
}

// Whether the first tiles do.
spec fn are_counted(counts: [u32], bitmap: Bitmap, end: Int) -> Bool {
  end <= counts.size and every tile in 0..end { counts[tile] == dots_in_tile(bitmap, tile) }
}

// The number of dots in the tile that has a given place in reading order.
spec fn dots_in_tile(bitmap: Bitmap, tile: Int) -> Int {
  opaque

  (left, top) =
    (tile % tiles_in(bitmap.width) * tile_side, tile / tiles_in(bitmap.width) * tile_side)
  dots_in_columns(bitmap, left, top, min(top + tile_side, bitmap.height))
}

// The number of dots in a strip that is as wide as a tile, or is cut short by the bitmap's edge.
spec fn dots_in_columns(bitmap: Bitmap, left: Int, top: Int, bottom: Int) -> Int {
  bitmap.dots_in_rows(top, bottom, left, min(left + tile_side, bitmap.width))
}

// Where a row of tiles starts within an area, or the nearest edge if it starts outside.
pub spec fn cut_down(area: Area, row: Int) -> Int {
  min(max(row * tile_side, area.top), area.bottom())
}

pub spec fn cut_across(area: Area, column: Int) -> Int {
  min(max(column * tile_side, area.left), area.right())
}
