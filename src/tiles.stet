// A bitmap with a count of the dots in each tile of 32 by 32, so that a search can skip the blank
// parts, and a large area can be counted without reading it.

part scan

import masks { Lane32 }
import cpu/filters
import cpu/simd
import cpu/simd512
import ./bitmap { Area, Bitmap, Extent, Side, low_bits }
import ./geometry { Nozzle, NozzleCount, Row, one_dot }
import ./mask { Mask }

pub const tile_side = 32

// The counts are in reading order, and end with 31 spare ones, so that any 32 can be read at once.
// They would fit in 16 bits, but vectors can't gather those.
pub type Tiled { pub readonly bitmap: Bitmap, counts: List<u32> }
  where counts.size == tiles_in(bitmap.width) * tiles_in(bitmap.height) + 31
  tested claim every row in 0..@rows() {
    every column in 0..@columns() {
      @count(column, row) == @bitmap.dots_in(@area_of(column, row))
    }
  }

// The number of tiles that it takes to cover a length.
pub fn tiles_in(dots: Extent) -> Int { (dots + tile_side - 1) / tile_side }

pub fn Tiled.of(take bitmap: Bitmap) -> Tiled {
  counts = count_tiles(bitmap)
  Tiled { bitmap, counts }
}

// Counts 16 tiles side by side, one in each lane.
simd fn count_tiles(bitmap: Bitmap) -> List<u32> {
  columns = tiles_in(bitmap.width)
  var counts = List.filled(columns * tiles_in(bitmap.height) + 31, u32(0))
  for row in 0..tiles_in(bitmap.height) {
    for first in 0..columns by 16 {
      sums = count_16_tiles(bitmap, first * tile_side, row * tile_side)

      // Lanes that are off the bitmap spill zeros into the next row, which is counted later.
      for lane in 0..16 { counts[row * columns + first + lane] = sums[lane] }
    }
  }

  counts
}

inline fn count_16_tiles(bitmap: Bitmap, left: Extent, top: Extent) -> [u32; 16] {
  var on_bitmap = [u32(0); 16], sums = [u32(0); 16]
  for lane in 0..16 {
    on_bitmap[lane] = low_bits((bitmap.width - left - lane * tile_side).clamp(0, tile_side))
  }

  for y in top..min(top + tile_side, bitmap.height) {
    dots = bitmap.long_run(left, y)
    for lane in 0..16 {
      sums[lane] += u32((dots[lane] & on_bitmap[lane]).count_ones())
    }
  }

  sums
}

pub fn Tiled.columns(self) -> Int { tiles_in(@bitmap.width) }
pub fn Tiled.rows(self) -> Int { tiles_in(@bitmap.height) }

// The part of the bitmap that a tile covers. Those at the right and the bottom may be cut short.
pub fn Tiled.area_of(self, column: Int, row: Int) -> Area {
  (left, top) = (column * tile_side, row * tile_side)
  (width, height) = (min(tile_side, @bitmap.width - left), min(tile_side, @bitmap.height - top))
  Area { left, top, width, height }
}

pub fn Tiled.count(self, column: Int, row: Int) -> Int { @counts[row * @columns() + column] }

// Returns a bit for each of up to 32 tiles in a row, which is set if the tile has a dot.
pub inline fn Tiled.inked(self, column: Int, row: Int, size: Int) -> u32 {
  at = row * @columns() + column
  counts = @counts[at..at + 32]
  masks.bitmask_x32(lane => counts[lane] != 0) & low_bits(size)
}

// Returns the first column in `start..end` whose tile in a row has a dot.
pub inline fn Tiled.first_inked(self, row: Int, start: Int, end: Int) -> Int? {
  for column in start..end by 32 {
    inked = @inked(column, row, min(end - column, 32))
    if inked != 0 { return column + inked.trailing_zeros() }
  }

  none
}

// Returns the last column in `start..end` whose tile in a row has a dot.
pub inline fn Tiled.last_inked(self, row: Int, start: Int, end: Int) -> Int? {
  var column = end
  while column > start {
    size = min(column - start, 32)
    column -= size
    inked = @inked(column, row, size)
    if inked != 0 { return column + 31 - inked.leading_zeros() }
  }

  none
}

// Returns a bit for each of 16 tiles, which is set if it's on the bitmap and has a dot.
pub inline fn Tiled.inked_at(self, columns: [u32; 16], rows: [u32; 16]) -> u16 {
  simd.enable_gathers()
  (across, down, last) = (u32(@columns()), u32(@rows()), u32(@counts.size - 1))

  // A lane that is off the bitmap loads any count, and ignores it.
  var counts = [u32(0); 16]
  for lane in 0..16 {
    counts[lane] = @counts[min(rows[lane] * across + columns[lane], last)]
  }

  masks.bitmask_x16(lane => (counts[lane] != 0) & (columns[lane] < across) & (rows[lane] < down))
}

// Counts the dots that are set in an area.
pub fn Tiled.count_in(self, area: Area) -> Int {
  require @bitmap.covers(area)
  tested claim result == @bitmap.dots_in(area)

  var count = 0
  for row in area.top >> 5..tiles_in(area.bottom()) {
    for column in area.left >> 5..tiles_in(area.right()) {
      count += @count_in_tile(column, row, area)
    }
  }

  count
}

// Counts the dots of one tile that are in an area.
pub fn Tiled.count_in_tile(self, column: Int, row: Int, area: Area) -> Int {
  dots = @count(column, row)
  if dots == 0 { return 0 }
  tile = @area_of(column, row)
  part = tile.overlap(area) else return 0
  if part == tile { return dots }
  var count = 0
  for y in part.top..part.bottom() { count += @bitmap.run(part.left, y, part.width).count_ones() }
  count
}
