// Looks under 32 nozzles at a time, with vector instructions. It only reads the bitmap, so the
// nozzles don't have to wait for each other.
import masks
import cpu/simd
import ./bitmap { Bitmap, Side, low_bits, max_side }
import ./geometry { NozzleCount, Nozzle, Row, Step, max_nozzles, max_pitch, one_dot }
import ./mask { Mask, mask_words }

// Each nozzle in a block of 32 is less than this far from the block's first, along either axis.
const block_span = 32 * max_pitch

// Where a block that touches the label can start. From there, its nozzles' positions fit in an i32.
type BlockStart = Int where -block_span <= it < max_side * one_dot + block_span

// Returns the nozzles in some blocks that are over a dot that is set. Several may share a dot.
pub simd fn nozzles_over_dots(bitmap: Bitmap, row: Row, nozzles: NozzleCount, blocks: u32) -> Mask {
  tested claim every n in 0..max_nozzles {
    result.has(n) == (n < nozzles and has_bit32(blocks, n / 32) and is_over_dot(bitmap, row, n))
  }

  simd.enable_gathers()
  var found = Mask {}
  var waiting = blocks & low_bits((nozzles + 31) / 32)
  while waiting != 0 {
    block = waiting.trailing_zeros()
    waiting &= waiting - 1
    x = row.x_of(block * 32)
    y = row.y_of(block * 32)
    if is_near(x, bitmap.width) and is_near(y, bitmap.height) {
      in_head = u32.max_value() >> max(block * 32 + 32 - nozzles, 0)
      found.words[block] = scan_block(bitmap, x, y, row.step_x, row.step_y) & in_head
    }
  }

  found
}

inline fn is_near(start: Int, side: Side) -> Bool {
  -block_span <= start < side * one_dot + block_span
}

inline fn scan_block(
  bitmap: Bitmap,
  x: BlockStart,
  y: BlockStart,
  step_x: Step,
  step_y: Step,
) -> u32 {
  claim every k in 0..32 {
    has_bit32(result, k) == bitmap.is_set((x + k * step_x) >> 16, (y + k * step_y) >> 16)
  }

  (width, height) = (i32(bitmap.width), i32(bitmap.height))
  last_word = u32(bitmap.words.size - 1)
  masks.bitmask_x32(lane => {
    column = (i32(x) + i32(lane) * i32(step_x)) >> 16
    line = (i32(y) + i32(lane) * i32(step_y)) >> 16
    is_on_label = (column >= 0) & (column < width) & (line >= 0) & (line < height)

    // Every lane has to load something. One that is off the label loads any word, and ignores it.
    at = u32.wrap(line * width + column)
    word = bitmap.words[min(at >> 5, last_word)]
    is_on_label & ((word >> Int(at & 31)) & 1 == 1)
  })
}

pub spec fn is_over_dot(bitmap: Bitmap, row: Row, nozzle: Nozzle) -> Bool {
  bitmap.is_set(row.dot_under(nozzle).x, row.dot_under(nozzle).y)
}
