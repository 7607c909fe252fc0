// Lists the squares of the label that still need ink.
import sorted/numbers
import ./bitmap { Area, Side }
import ./tiles { Tiled, tile_side }

// A square of the label that still needs ink. `dots` includes the `barcode_dots`.
pub data Patch { area: Area, dots: Int, barcode_dots: Int }

// Cuts a bitmap into squares, and lists those that have a dot, with the worst first.
pub fn list(tiled: Tiled, barcode: Area, side: Side) -> List<Patch> {
  require tiled.bitmap.covers(barcode)

  if side == tile_side { list_tiles(tiled, barcode) } else { list_squares(tiled, barcode, side) }
}

fn list_squares(tiled: Tiled, barcode: Area, side: Side) -> List<Patch> {
  var found = List<Patch>()
  for top in 0..tiled.bitmap.height by side {
    for left in 0..tiled.bitmap.width by side {
      width = min(side, tiled.bitmap.width - left)
      area = Area { left, top, width, height: min(side, tiled.bitmap.height - top) }
      dots = tiled.count_in(area)
      if dots == 0 { continue }
      barcode_dots = if area.overlap(barcode) is some(both) { tiled.count_in(both) } else { 0 }
      found.push(Patch { area, dots, barcode_dots })
    }
  }

  found.sort_by_int(patch => -(patch.barcode_dots * (side * side + 1) + patch.dots))
  found
}

// The squares are the tiles, so their counts are already known.
simd fn list_tiles(tiled: Tiled, barcode: Area) -> List<Patch> {
  var keys = List<u64>()
  for row in 0..tiled.rows() {
    for first in 0..tiled.columns() by 32 {
      var inked = tiled.inked(first, row, min(tiled.columns() - first, 32))
      while inked != 0 {
        column = first + inked.trailing_zeros()
        inked &= inked - 1
        barcode_dots = tiled.count_in_tile(column, row, barcode)
        keys.push(key_of(barcode_dots, tiled.count(column, row), row, column))
      }
    }
  }

  numbers.sort_u64s(edit keys)
  keys.map(key => patch_of(tiled, key))
}

// Packs a tile's patch into four 16-bit fields, so that the worst patch has the lowest key.
fn key_of(barcode_dots: Int, dots: Int, row: Int, column: Int) -> u64 {
  (u64(~u16(barcode_dots)) << 48) | (u64(~u16(dots)) << 32) | (u64(row) << 16) | u64(column)
}

fn patch_of(tiled: Tiled, key: u64) -> Patch {
  Patch {
    area: tiled.area_of(u16.wrap(key), u16.wrap(key >> 16)),
    dots: ~u16.wrap(key >> 32),
    barcode_dots: ~u16.wrap(key >> 48),
  }
}
