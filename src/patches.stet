// Lists the squares of the label that still need ink.

part proofs/patches

import sorted/numbers
import ./bitmap { Area, Bitmap, Dot, Side, count_fits, max_side, zero_means_blank }
import ./bitwise { low_bits, lowest_bit_goes }
import ./proofs/lengths { products_grow }
import ./tiles { Tiled, is_blank_tile, max_tiles, tile_side }

// A square of the label that still needs ink. `dots` includes the `barcode_dots`.
pub data Patch { area: Area, dots: Int, barcode_dots: Int }

// Cuts a bitmap into squares, and lists those that have a dot, with the worst first.
pub simd fn list(tiled: Tiled, barcode: Area, side: Side) -> List<Patch> {
  require tiled.bitmap.covers(barcode)
  claim are_patches(result, tiled.bitmap, barcode, side)

  grid = Grid.new(tiled.bitmap.width, tiled.bitmap.height, side)
  var keys = if side == tile_side {
    tile_keys(tiled, barcode, grid)
  } else {
    square_keys(tiled, barcode, grid)
  }

  spec (sheet, unsorted) = (Sheet { bitmap: tiled.bitmap, barcode, grid }, keys)
  numbers.sort_u64s(edit keys)
  proof sorting_keeps_the_keys(sheet, unsorted, keys)
  patches = keys.map(key => grid.patch_of(key))
  proof sorted_keys_give_the_patches(sheet, keys, patches)
  patches
}

// When the squares are the tiles, their counts are already known.
inline fn tile_keys(tiled: Tiled, barcode: Area, grid: Grid) -> List<u64> {
  spec sheet = Sheet { bitmap: tiled.bitmap, barcode, grid }
  proved require sheet.is_whole(), grid.side == tile_side
  claim sheet.are_keys_before(result, 0, grid.rows())

  var keys = List<u64>()
  prove grid.columns() == tiled.columns() and grid.rows() == tiled.rows()
  for row in 0..tiled.rows() {
    // Each tile adds at most one key, so there are no more keys than tiles that have been passed.
    invariant sheet.are_keys_before(keys, 0, row) and keys.size <= row * max_tiles

    has_barcode = row * tile_side < barcode.bottom() and (row + 1) * tile_side > barcode.top
    for first in 0..tiled.columns() by 32 {
      invariant sheet.are_keys_before(keys, min(first, tiled.columns()), row)
      invariant keys.size <= row * max_tiles + min(first, tiled.columns())

      size = min(tiled.columns() - first, 32)
      var inked = tiled.inked(first, row, size)
      prove every k in 0..32 {
        has_bit32(inked, k) == (k < size and sheet.dots(first + k, row) != 0)
      } by {
        if k < size { square_is_tile(sheet, tiled, first + k, row) }
      }

      spec var next = first
      while inked != 0 {
        invariant first <= next <= first + size and sheet.are_keys_before(keys, next, row)
        invariant keys.size <= row * max_tiles + next
        invariant inked <= low_bits(size)
        invariant every k in 0..32 {
          has_bit32(inked, k)
            == (next <= first + k and k < size and sheet.dots(first + k, row) != 0)
        }

        decreases inked

        proof lowest_bit_goes(inked)
        column = first + inked.trailing_zeros()
        prove every other in next..column { sheet.dots(other, row) == 0 } by {
          prove not has_bit32(inked, other - first)
        }

        inked &= inked - 1
        proof {
          blanks_need_no_keys(sheet, keys, next, column, row)
          square_is_tile(sheet, tiled, column, row)
          counts_fit(sheet, column, row)
        }

        barcode_dots = if has_barcode { tiled.count_in_tile(column, row, barcode) } else { 0 }
        key = grid.key_of(column, row, tiled.count(column, row), barcode_dots)
        proof key_is_added(sheet, keys, key, column, row)
        keys.push(key)
        spec next = column + 1
      }
    }
  }

  keys
}

fn square_keys(tiled: Tiled, barcode: Area, grid: Grid) -> List<u64> {
  spec sheet = Sheet { bitmap: tiled.bitmap, barcode, grid }
  require grid.width == tiled.bitmap.width, grid.height == tiled.bitmap.height
  require tiled.bitmap.covers(barcode)
  claim sheet.are_keys_before(result, 0, grid.rows())

  var keys = List<u64>()
  for row in 0..grid.rows() {
    for column in 0..grid.columns() {
      invariant sheet.are_keys_before(keys, column, row) and keys.size <= row * max_side + column

      proof counts_fit(sheet, column, row)
      area = grid.area_of(column, row)
      dots = tiled.count_in(area)
      if dots == 0 { continue }

      barcode_dots = match area.overlap(barcode) {
        some(both) => if both == area { dots } else { tiled.count_in(both) }
        none => 0
      }

      key = grid.key_of(column, row, dots, barcode_dots)
      keys.push(key)
    }
  }

  keys
}

// A label that is cut into squares. Numbers sort much faster than records, so each patch is packed
// into a key, in which the worst is the lowest. From the top, a key has the barcode dots and then
// all the dots, each with its bits flipped, and then the row and the column. Larger squares need
// more bits for their counts and fewer for their places, and it never comes to more than 64.
type Grid { width: Side, height: Side, side: Side, count_bits: Bits, place_bits: Bits }
  claim @place_bits <= 15 and @count_bits + @place_bits <= 32
  claim @side * @side < 1 << @count_bits
  claim (max(@width, @height) - 1) / @side < 1 << @place_bits

type Bits = Int where 0 <= it <= 30

fn Grid.new(width: Side, height: Side, side: Side) -> Grid {
  last_place = (max(width, height) - 1) / side
  Grid {
    width,
    height,
    side,
    count_bits: (side * side).bit_width(),
    place_bits: last_place.bit_width(),
  }
}

fn Grid.columns(self) -> Int { @width.ceil_div(@side) }
fn Grid.rows(self) -> Int { @height.ceil_div(@side) }

spec fn Grid.has(self, column: Int, row: Int) -> Bool {
  0 <= column < @columns() and 0 <= row < @rows()
}

inline fn Grid.area_of(self, column: Int, row: Int) -> Area {
  proved require @has(column, row)

  // The square is proved to be on the grid, and is limited to it so that there's no guard.
  (left, top) = (min(column * @side, @width), min(row * @side, @height))
  Area { left, top, width: min(@side, @width - left), height: min(@side, @height - top) }
}

inline fn Grid.key_of(self, column: Int, row: Int, dots: Int, barcode_dots: Int) -> u64 {
  proved require @has(column, row), 0 <= barcode_dots <= dots < 1 << @count_bits
  claim @fits(result) and @column_of(result) == column and @row_of(result) == row
  claim @dots_of(result) == dots and @barcode_dots_of(result) == barcode_dots

  proof square_is_on_the_grid(self, column, row)
  counts =
    packed(flipped(u64(barcode_dots), @count_bits), flipped(u64(dots), @count_bits), @count_bits)
  packed(packed(counts, u64(row), @place_bits), u64(column), @place_bits)
}

inline fn Grid.patch_of(self, key: u64) -> Patch {
  proved require @has(@column_of(key), @row_of(key))

  Patch {
    area: @area_of(@column_of(key), @row_of(key)),
    dots: @dots_of(key),
    barcode_dots: @barcode_dots_of(key),
  }
}

inline fn Grid.column_of(self, key: u64) -> Int { Int(key & ones(@place_bits)) }
inline fn Grid.row_of(self, key: u64) -> Int { Int((key >> @place_bits) & ones(@place_bits)) }
inline fn Grid.counts_of(self, key: u64) -> u64 { (key >> @place_bits) >> @place_bits }

inline fn Grid.dots_of(self, key: u64) -> Int {
  Int(flipped(@counts_of(key) & ones(@count_bits), @count_bits))
}

inline fn Grid.barcode_dots_of(self, key: u64) -> Int {
  Int(flipped((@counts_of(key) >> @count_bits) & ones(@count_bits), @count_bits))
}

inline fn packed(high: u64, low: u64, low_size: Bits) -> u64 {
  proved require low < 1 << low_size, high < 1 << (64 - low_size)
  claim result >> low_size == high and result & ones(low_size) == low
  claim result == high * (1 << low_size) + low

  (high <<% low_size) | low
}

inline fn flipped(number: u64, size: Bits) -> u64 {
  proved require number < 1 << size
  claim result == (1 << size) - 1 - number

  number ^ ones(size)
}

inline fn ones(count: Bits) -> u64 { (u64(1) << count) - 1 }

// Whether a list has just the squares that have a dot, each once, with the worst first.
pub spec fn are_patches(patches: [Patch], bitmap: Bitmap, barcode: Area, side: Side) -> Bool {
  opaque

  (every patch in patches { is_patch(patch, bitmap, barcode, side) })
    and (every i in 1..patches.size { is_worse(patches[i - 1], patches[i]) })
    and every y in 0..bitmap.height {
      every x in 0..bitmap.width {
        if bitmap.is_set(x, y) {
          any patch in patches { patch.area.contains(Dot { x, y }) }
        }
      }
    }
}

// Whether a patch is one of the squares, cut short at the bitmap's edge, and has its true counts.
spec fn is_patch(patch: Patch, bitmap: Bitmap, barcode: Area, side: Side) -> Bool {
  area = patch.area
  area.left % side == 0
    and area.top % side == 0
    and area.width == min(side, bitmap.width - area.left)
    and area.height == min(side, bitmap.height - area.top)
    and patch.dots == bitmap.dots_in(area) > 0
    and patch.barcode_dots == dots_in_both(bitmap, area, barcode)
}

spec fn dots_in_both(bitmap: Bitmap, area: Area, other: Area) -> Int {
  if area.overlap(other) is some(both) { bitmap.dots_in(both) } else { 0 }
}

// Whether a patch lacks more barcode dots than another, or else more dots, or else is read first.
spec fn is_worse(patch: Patch, other: Patch) -> Bool {
  if patch.barcode_dots != other.barcode_dots { return patch.barcode_dots > other.barcode_dots }
  if patch.dots != other.dots { return patch.dots > other.dots }
  if patch.area.top != other.area.top { return patch.area.top < other.area.top }
  patch.area.left < other.area.left
}
