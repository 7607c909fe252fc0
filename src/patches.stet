// Lists the squares of the label that still need ink.
import sorted/numbers
import ./bitmap { Area, Side }
import ./tiles { Tiled, tile_side }

// A square of the label that still needs ink. `dots` includes the `barcode_dots`.
pub data Patch { area: Area, dots: Int, barcode_dots: Int }

// Cuts a bitmap into squares, and lists those that have a dot, with the worst first.
pub simd fn list(tiled: Tiled, barcode: Area, side: Side) -> List<Patch> {
  require tiled.bitmap.covers(barcode)

  grid = Grid.new(tiled.bitmap.width, tiled.bitmap.height, side)
  var keys = if side == tile_side {
    tile_keys(tiled, barcode, grid)
  } else {
    square_keys(tiled, barcode, grid)
  }

  numbers.sort_u64s(edit keys)
  keys.map(key => grid.patch_of(key))
}

// When the squares are the tiles, their counts are already known.
inline fn tile_keys(tiled: Tiled, barcode: Area, grid: Grid) -> List<u64> {
  var keys = List<u64>()
  for row in 0..tiled.rows() {
    has_barcode = row * tile_side < barcode.bottom() and (row + 1) * tile_side > barcode.top
    for first in 0..tiled.columns() by 32 {
      var inked = tiled.inked(first, row, min(tiled.columns() - first, 32))
      while inked != 0 {
        column = first + inked.trailing_zeros()
        inked &= inked - 1
        barcode_dots = if has_barcode { tiled.count_in_tile(column, row, barcode) } else { 0 }
        keys.push(grid.key_of(column, row, tiled.count(column, row), barcode_dots))
      }
    }
  }

  keys
}

fn square_keys(tiled: Tiled, barcode: Area, grid: Grid) -> List<u64> {
  var keys = List<u64>()
  for row in 0..grid.height.ceil_div(grid.side) {
    for column in 0..grid.width.ceil_div(grid.side) {
      area = grid.area_of(column, row)
      dots = tiled.count_in(area)
      if dots == 0 { continue }
      barcode_dots = match area.overlap(barcode) {
        some(both) => if both == area { dots } else { tiled.count_in(both) }
        none => 0
      }

      keys.push(grid.key_of(column, row, dots, barcode_dots))
    }
  }

  keys
}

// A label that is cut into squares. Numbers sort much faster than records, so each patch is packed
// into a key, in which the worst is the lowest. From the top, a key has the barcode dots and then
// all the dots, each with its bits flipped, and then the row and the column. Larger squares need
// more bits for their counts and fewer for their places, and it never comes to more than 64.
data Grid { width: Side, height: Side, side: Side, count_bits: Bits, place_bits: Bits }

type Bits = Int where 0 <= it <= 30

fn Grid.new(width: Side, height: Side, side: Side) -> Grid {
  last_place = (max(width, height) - 1) / side
  Grid {
    width,
    height,
    side,
    count_bits: (side * side).bit_width(),
    place_bits: last_place.bit_width(),
  }
}

inline fn Grid.area_of(self, column: Int, row: Int) -> Area {
  (left, top) = (column * @side, row * @side)
  Area { left, top, width: min(@side, @width - left), height: min(@side, @height - top) }
}

inline fn Grid.key_of(self, column: Int, row: Int, dots: Int, barcode_dots: Int) -> u64 {
  flip = ones(@count_bits)
  counts = ((u64(barcode_dots) ^ flip) << @count_bits) | (u64(dots) ^ flip)
  (((counts << @place_bits) | u64(row)) << @place_bits) | u64(column)
}

inline fn Grid.patch_of(self, key: u64) -> Patch {
  (column, row) = (key & ones(@place_bits), (key >> @place_bits) & ones(@place_bits))
  counts = ~(key >> (2 * @place_bits))
  Patch {
    area: @area_of(Int(column), Int(row)),
    dots: Int(counts & ones(@count_bits)),
    barcode_dots: Int((counts >> @count_bits) & ones(@count_bits)),
  }
}

inline fn ones(count: Bits) -> u64 { (u64(1) << count) - 1 }
