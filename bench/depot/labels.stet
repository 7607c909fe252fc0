// Makes up shipping labels, about a fifth ink, as rows that are packed as in a PBM file.
import random
import wanderprint { Area }

pub const width = 1200
pub const height = 1800
pub const barcode = Area { left: 104, top: 1300, width: 1000, height: 400 }

const row_size = width / 8

// Draws a new label over the last one.
pub fn draw(edit rows: List<u8>, edit rng: random.Rng) {
  rows.clear()
  rows.grow_by(row_size * height, 0)
  for top in 260..1240 by 56 { draw_text(edit rows, top, 28 + rng.below(18), edit rng) }
  for left in [5, 55, 105] {
    draw_block(edit rows, left, 20 + rng.below(10), 120 + rng.below(60))
  }

  draw_barcode(edit rows, edit rng)
}

// Each letter is 3 bytes wide, and has 7 slices of 5 rows. Its strokes are 4 dots thick.
fn draw_text(edit rows: [u8], top: Int, letters: Int, edit rng: random.Rng) {
  strokes: [u8; 4] = [0x00, 0x0f, 0xf0, 0xff]
  for slice in 0..7 {
    y = top + slice * 5
    for letter in 0..letters {
      if (letter + top) % 7 == 0 { continue }
      shape = rng.below(32)
      at = y * row_size + 6 + letter * 3
      (rows[at], rows[at + 1]) = (strokes[shape % 4], strokes[shape / 4 % 4])
      rows[at + 2] = if shape < 16 { 0xf0 } else { 0 }
    }

    repeat_row(edit rows, y, 5)
  }
}

// `left` and `size` are in bytes.
fn draw_block(edit rows: [u8], left: Int, size: Int, lines: Int) {
  for y in 40..40 + lines {
    rows[y * row_size + left..y * row_size + left + size].fill(0xff)
  }
}

fn draw_barcode(edit rows: [u8], edit rng: random.Rng) {
  var left = barcode.left
  while left < barcode.right() {
    right = min(left + 3 + 3 * rng.below(4), barcode.right())
    for x in left..right { rows[barcode.top * row_size + x / 8] |= u8(0x80) >> (x % 8) }
    left = right + 3 + 3 * rng.below(4)
  }

  repeat_row(edit rows, barcode.top, barcode.height)
}

fn repeat_row(edit rows: [u8], y: Int, times: Int) {
  for below in 1..times {
    rows.copy_items(y * row_size, (y + below) * row_size, row_size)
  }
}
