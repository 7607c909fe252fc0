// Lemmas that tie the tiles' counts to the bitmap.
part of tiles

proof fn tile_is_counted(tiled: Tiled, column: Int, row: Int) {
  spec tile = row * tiled.columns() + column

  require 0 <= column < tiled.columns(), 0 <= row < tiled.rows()

  claim 0 <= tile < tiled.counts.size - 31
    and tiled.counts[tile] == tiled.bitmap.dots_in(tiled.area_of(column, row))
}

// A tile is blank if its count is 0, or if it's off the bitmap.
proof fn zero_count_means_blank(tiled: Tiled, column: Int, row: Int) {
  spec tile = row * tiled.columns() + column

  require 0 <= column, 0 <= row

  claim if column < tiled.columns() and row < tiled.rows() {
    0 <= tile < tiled.counts.size - 31
      and (tiled.counts[tile] == 0) == is_blank_tile(tiled.bitmap, column, row)
  } else {
    is_blank_tile(tiled.bitmap, column, row)
  }

  if column < tiled.columns() and row < tiled.rows() {
    zero_means_blank(tiled.bitmap, tiled.area_of(column, row))
  }
}

pub proof fn blank_tile_has_no_dot(bitmap: Bitmap, x: Int, y: Int) {
  claim not (bitmap.is_set(x, y) and is_blank_tile(bitmap, x / tile_side, y / tile_side))
}

// The bits of a word that are on the bitmap are the next line of a strip.
proof fn line_is_counted(bitmap: Bitmap, word: u32, left: Int, top: Int, y: Int) {
  spec size = min(max(bitmap.width - left, 0), tile_side)

  require 0 <= left, 0 <= top <= y < bitmap.height
  require every k in 0..32 {
    has_bit32(word, k) == bit(bitmap.words, y * bitmap.width + left + k)
  }

  claim dots_in_columns(bitmap, left, top, y + 1)
    == dots_in_columns(bitmap, left, top, y) + (word & low_bits(size)).count_ones()

  word_is_counted(bitmap, word, y, left, size)
}

// Storing the counts of 16 more tiles leaves the earlier ones alone.
proof fn more_are_counted(before: [u32], after: [u32], bitmap: Bitmap, first: Int, row: Int) {
  spec columns = tiles_in(bitmap.width)
  spec (start, top) = (row * columns + first, row * tile_side)

  require 0 <= first < columns,
    0 <= row < tiles_in(bitmap.height),
    0 <= start,
    start + 16 <= after.size
  require are_counted(before, bitmap, start), every tile in 0..start { after[tile] == before[tile] }
  require every lane in 0..16 {
    after[start + lane] == dots_in_columns(
      bitmap,
      (first + lane) * tile_side,
      top,
      min(top + tile_side, bitmap.height),
    )
  }

  claim are_counted(after, bitmap, row * columns + min(first + 16, columns))
}

// Clearing part of one tile takes that part's dots off its count, and off no other's.
proof fn one_tile_loses(
  after: Bitmap,
  before: Bitmap,
  part: Area,
  column: Int,
  row: Int,
  tile: Int,
) {
  spec columns = tiles_in(before.width)
  spec bounds = tile_bounds(before, tile)
  spec (top, bottom, left, right) = (bounds.top, bounds.bottom, bounds.left, bounds.right)

  require is_without_area(after, before, part), before.covers(part)
  require 0 <= column < columns, 0 <= row, 0 <= tile
  require column * tile_side <= part.left, part.right() <= (column + 1) * tile_side
  require row * tile_side <= part.top, part.bottom() <= (row + 1) * tile_side

  claim dots_in_tile(after, tile)
    == dots_in_tile(before, tile)
      - if tile == row * columns + column { before.dots_in(part) } else { 0 }

  prove (tile == row * columns + column) == (tile % columns == column and tile / columns == row)
  shared_dots_go(after, before, part, top, bottom, left, right)
}
