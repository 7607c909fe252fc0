// Lemmas that packed rows are loaded dot for dot.
part of pbm

spec fn is_clear_from(words: [u32], start: Int) -> Bool {
  every i in start..words.size * 32 { not bit(words, i) }
}

// Whether `after` is `before` up to `at`, then has a row's first `size` dots, and then is clear.
spec fn is_unpacked(after: [u32], before: [u32], row: [u8], size: Int, at: Int) -> Bool {
  after.size == before.size and every i in 0..after.size * 32 {
    bit(after, i) == if i < at { bit(before, i) } else { i < at + size and packed_bit(row, i - at) }
  }
}

// The same, of one word, whose lowest bit is `offset` dots into the row.
spec fn is_unpacked_word(after: u32, before: u32, row: [u8], size: Int, offset: Int) -> Bool {
  every k in 0..32 {
    has_bit32(after, k)
      == if offset + k < 0 {
        has_bit32(before, k)
      } else {
        offset + k < size and packed_bit(row, offset + k)
      }
  }
}

proof fn mirror_reverses_bytes(word: u32) {
  claim every k in 0..32 {
    has_bit32(mirror_bytes(word), k) == ((u8.wrap(word >> (k / 8 * 8)) >> (7 - k % 8)) & 1 == 1)
  } by bits
}

proof fn mirrored_bit_is_packed(row: [u8], at: Size, word: u32, k: Int) {
  require 0 <= k < 32,
    every byte in 0..4 { u8.wrap(word >> (8 * byte)) == (row.get(at + byte) else 0) }
  claim has_bit32(mirror_bytes(word), k) == packed_bit(row, at * 8 + k)

  mirror_reverses_bytes(word)
  prove u8.wrap(word >> (8 * (k / 8))) == (row.get(at + k / 8) else 0)
}

proof fn row_is_added(after: [u32], before: [u32], rows: [u8], width: Side, row: Size) {
  spec row_size = (width + 7) / 8

  require 0 <= row * row_size,
    (row + 1) * row_size <= rows.size,
    (row + 1) * width <= after.size * 32
  require has_rows(before, rows, width, row)
  require is_unpacked(after, before, rows[row * row_size..(row + 1) * row_size], width, row * width)

  claim has_rows(after, rows, width, row + 1)
}
