// Lemmas that each square with a dot gets one key, and that keys sort as their patches should.
part of patches

// A bitmap, with its barcode area and the grid that cuts it.
spec data Sheet { bitmap: Bitmap, barcode: Area, grid: Grid }

spec fn Sheet.is_whole(self) -> Bool {
  @grid.width == @bitmap.width and @grid.height == @bitmap.height and @bitmap.covers(@barcode)
}

// The number of dots in a square, and of those that are in the barcode area.
spec fn Sheet.dots(self, column: Int, row: Int) -> Int {
  opaque

  if @grid.has(column, row) { @bitmap.dots_in(@grid.area_of(column, row)) } else { 0 }
}

spec fn Sheet.barcode_dots(self, column: Int, row: Int) -> Int {
  opaque

  if @grid.has(column, row) {
    dots_in_both(@bitmap, @grid.area_of(column, row), @barcode)
  } else {
    0
  }
}

// Whether a key is that of a square which has a dot.
spec fn Sheet.is_key(self, key: u64) -> Bool {
  (column, row) = (@grid.column_of(key), @grid.row_of(key))
  @grid.fits(key)
    and @grid.has(column, row)
    and @grid.dots_of(key) == @dots(column, row) > 0
    and @grid.barcode_dots_of(key) == @barcode_dots(column, row)
}

// Whether a key has no bits above its four parts.
spec fn Grid.fits(self, key: u64) -> Bool {
  opaque

  @counts_of(key) >> @count_bits < 1 << @count_bits
}

spec fn is_earlier(column: Int, row: Int, end_column: Int, end_row: Int) -> Bool {
  row < end_row or (row == end_row and column < end_column)
}

// Whether a list has one key for each square with a dot that comes before a given square.
spec fn Sheet.are_keys_before(self, keys: [u64], end_column: Int, end_row: Int) -> Bool {
  opaque

  (every key in keys {
    @is_key(key) and is_earlier(@grid.column_of(key), @grid.row_of(key), end_column, end_row)
  })
    and keys.all_distinct(key => key)
    and every row in 0..@grid.rows() {
      every column in 0..@grid.columns() {
        if is_earlier(column, row, end_column, end_row) and @dots(column, row) > 0 {
          any key in keys { @grid.column_of(key) == column and @grid.row_of(key) == row }
        }
      }
    }
}

proof fn square_is_on_the_grid(grid: Grid, column: Int, row: Int) {
  require grid.has(column, row)
  claim 0 <= column * grid.side < grid.width and 0 <= row * grid.side < grid.height
  claim column < 1 << grid.place_bits and row < 1 << grid.place_bits
}

// A square's counts fit in its key.
proof fn counts_fit(sheet: Sheet, column: Int, row: Int) {
  spec area = sheet.grid.area_of(column, row)

  require sheet.is_whole(), sheet.grid.has(column, row)

  claim sheet.dots(column, row) == sheet.bitmap.dots_in(area) and sheet.bitmap.covers(area)
  claim sheet.barcode_dots(column, row) == dots_in_both(sheet.bitmap, area, sheet.barcode)
  claim 0 <= sheet.barcode_dots(column, row) <= sheet.dots(column, row) < 1 << sheet.grid.count_bits

  products_grow(area.height, sheet.grid.side, area.width, sheet.grid.side)
}

proof fn key_is_added(sheet: Sheet, keys: [u64], key: u64, column: Int, row: Int) {
  require sheet.are_keys_before(keys, column, row), sheet.is_key(key)
  require sheet.grid.column_of(key) == column, sheet.grid.row_of(key) == row
  claim sheet.are_keys_before(keys + [key], column + 1, row)
}

proof fn blanks_need_no_keys(sheet: Sheet, keys: [u64], start: Int, end: Int, row: Int) {
  require sheet.are_keys_before(keys, start, row), start <= end
  require every column in start..end { sheet.dots(column, row) == 0 }
  claim sheet.are_keys_before(keys, end, row)
}

// When the squares are the tiles, they have the tiles' counts.
proof fn square_is_tile(sheet: Sheet, tiled: Tiled, column: Int, row: Int) {
  spec area = tiled.area_of(column, row)
  spec barcode = sheet.barcode

  require sheet.is_whole(), identical(sheet.bitmap, tiled.bitmap), sheet.grid.side == tile_side
  require 0 <= column < tiled.columns(), 0 <= row < tiled.rows()

  claim sheet.grid.has(column, row) and sheet.dots(column, row) == tiled.count(column, row)
  claim (sheet.dots(column, row) == 0) == is_blank_tile(tiled.bitmap, column, row)
  claim sheet.barcode_dots(column, row) == tiled.count_in_tile(column, row, barcode)
  claim if row * tile_side >= barcode.bottom() or (row + 1) * tile_side <= barcode.top {
    sheet.barcode_dots(column, row) == 0
  }

  zero_means_blank(tiled.bitmap, area)
}

// A lower key has more barcode dots, or else more dots, or else an earlier place.
proof fn parts_are_in_order(grid: Grid, key: u64, later: u64) {
  require key < later, grid.fits(later)
  claim grid.barcode_dots_of(key) > grid.barcode_dots_of(later)
    or (grid.barcode_dots_of(key) == grid.barcode_dots_of(later)
      and (grid.dots_of(key) > grid.dots_of(later)
        or (grid.dots_of(key) == grid.dots_of(later)
          and is_earlier(
            grid.column_of(key),
            grid.row_of(key),
            grid.column_of(later),
            grid.row_of(later),
          ))))

  small_number_is_kept(grid.counts_of(later) >> grid.count_bits, grid.count_bits)
}

proof fn small_number_is_kept(number: u64, size: Bits) {
  require number < 1 << size
  claim number & ones(size) == number
}

proof fn keys_are_in_order(sheet: Sheet, key: u64, later: u64) {
  spec grid = sheet.grid

  require sheet.is_key(key), sheet.is_key(later), key < later

  claim is_worse(grid.patch_of(key), grid.patch_of(later))

  parts_are_in_order(grid, key, later)
}

proof fn key_has_a_patch(sheet: Sheet, key: u64) {
  spec grid = sheet.grid

  require sheet.is_whole(), sheet.is_key(key)

  claim is_patch(grid.patch_of(key), sheet.bitmap, sheet.barcode, grid.side)

  counts_fit(sheet, grid.column_of(key), grid.row_of(key))
  index_splits(grid.column_of(key), 0, grid.side)
  index_splits(grid.row_of(key), 0, grid.side)
}

// A dot that is set makes its square's count more than 0.
proof fn dot_is_in_a_square(sheet: Sheet, x: Int, y: Int) {
  spec column = x / sheet.grid.side
  spec row = y / sheet.grid.side

  require sheet.is_whole(), sheet.bitmap.is_set(x, y)

  claim sheet.grid.has(column, row)
    and sheet.grid.area_of(column, row).contains(Dot { x, y })
    and sheet.dots(column, row) > 0

  zero_means_blank(sheet.bitmap, sheet.grid.area_of(column, row))
}

proof fn sorting_keeps_the_keys(sheet: Sheet, keys: [u64], sorted: [u64]) {
  require sheet.are_keys_before(keys, 0, sheet.grid.rows()), is_permutation(sorted, keys)
  claim sheet.are_keys_before(sorted, 0, sheet.grid.rows())
  claim sorted.all_distinct(key => key) and every key in sorted { sheet.is_key(key) }
}

proof fn dot_has_a_patch(sheet: Sheet, keys: [u64], patches: [Patch], x: Int, y: Int) {
  spec grid = sheet.grid

  require sheet.is_whole(), sheet.are_keys_before(keys, 0, grid.rows()), sheet.bitmap.is_set(x, y)
  require patches.size == keys.size
  require every i in 0..keys.size {
    sheet.is_key(keys[i]) and patches[i] == grid.patch_of(keys[i])
  }

  claim any patch in patches { patch.area.contains(Dot { x, y }) }

  dot_is_in_a_square(sheet, x, y)
}

proof fn sorted_keys_give_the_patches(sheet: Sheet, keys: [u64], patches: [Patch]) {
  spec bitmap = sheet.bitmap

  require sheet.is_whole(),
    sheet.are_keys_before(keys, 0, sheet.grid.rows()),
    keys.all_distinct(key => key)
  require patches.size == keys.size, every i in 1..keys.size { keys[i - 1] <= keys[i] }
  require every i in 0..keys.size {
    sheet.is_key(keys[i]) and patches[i] == sheet.grid.patch_of(keys[i])
  }

  claim are_patches(patches, bitmap, sheet.barcode, sheet.grid.side)

  prove every i in 0..keys.size {
    is_patch(patches[i], bitmap, sheet.barcode, sheet.grid.side)
  } by {
    key_has_a_patch(sheet, keys[i])
  }

  prove every i in 1..keys.size { is_worse(patches[i - 1], patches[i]) } by {
    keys_are_in_order(sheet, keys[i - 1], keys[i])
  }

  prove every y in 0..bitmap.height {
    every x in 0..bitmap.width {
      if bitmap.is_set(x, y) {
        any patch in patches { patch.area.contains(Dot { x, y }) }
      }
    }
  } by {
    dot_has_a_patch(sheet, keys, patches, x, y)
  }
}
