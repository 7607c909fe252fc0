// Unpacks rows that are packed as in a binary PBM file, into a bitmap's words.

part proofs/pbm

import ./bitmap { Side }
import ./bitwise { bit, low_bits }

// Returns words in which the rows follow each other with no padding, lowest bit first.
pub inline fn unpack_rows(rows: [u8], width: Side, height: Side) -> List<u32> {
  require rows.size == (width + 7) / 8 * height
  claim result.size == (width * height + 31) / 32
  claim has_rows(result, rows, width, height)

  row_size = (width + 7) / 8
  var words = List.filled((width * height + 31) / 32, u32(0))
  if width % 8 == 0 {
    // With no spare bits, the rows are like a single long one.
    unpack(rows, width * height, edit words, 0)
  } else {
    for y in 0..height {
      // The rows above are loaded, and the rest are still blank.
      invariant has_rows(words, rows, width, y) and is_clear_from(words, y * width)

      spec before = words
      unpack(rows[y * row_size..(y + 1) * row_size], width, edit words, y * width)
      proof row_is_added(words, before, rows, width, y)
    }
  }

  words
}

// Copies a packed row of `size` dots to the bits that start at `at`.
simd fn unpack(row: [u8], size: Size, edit words: [u32], at: Size) {
  require row.size == (size + 7) / 8, at + size <= words.size * 32
  proved require is_clear_from(words, at)
  claim is_unpacked(words, old words, row, size, at)

  whole = size / 32
  unpack_words(row, whole, edit words, at)
  if size % 32 == 0 { return }
  unpack_rest(row, whole, size % 32, edit words, at)
}

// Copies the first `whole` runs of 32 dots.
inline fn unpack_words(row: [u8], whole: Size, edit words: [u32], at: Size) {
  proved require whole * 4 <= row.size, at + whole * 32 <= words.size * 32, is_clear_from(words, at)
  claim every word in 0..words.size {
    is_unpacked_word(words[word], (old words)[word], row, whole * 32, word * 32 - at)
  }

  (first, shift) = (at / 32, at % 32)
  if shift == 0 {
    for i in 0..whole { words[first + i] = word_at(row, i * 4) }
  } else if whole > 0 {
    words[first] |= word_at(row, 0) <<% shift
    for i in 1..whole { words[first + i] = joined(row, i, shift) }

    words[first + whole] = word_at(row, whole * 4 - 4) >> (32 - shift)
  }
}

// Copies the `size` dots that follow those runs.
inline fn unpack_rest(row: [u8], whole: Size, size: Size, edit words: [u32], at: Size) {
  spec start = at + whole * 32
  proved require is_clear_from(words, start)
  proved require 0 < size < 32,
    row.size == whole * 4 + (size + 7) / 8,
    start + size <= words.size * 32
  claim every i in 0..words.size * 32 {
    bit(words, i) == (bit(old words, i) or (start <= i < start + size and packed_bit(row, i - at)))
  }

  (word, shift) = (at / 32 + whole, at % 32)
  rest = last_word_at(row, whole * 4) & low_bits(size)
  words[word] |= rest <<% shift
  if shift + size > 32 { words[word + 1] = rest >> (32 - shift) }
}

// Returns the end of one run of 32 dots in the low `shift` bits, and then the start of the next.
inline fn joined(row: [u8], run: Size, shift: Int) -> u32 {
  require 1 <= run, run * 4 + 4 <= row.size, 0 < shift < 32
  claim every k in 0..32 {
    has_bit32(result, k) == packed_bit(row, run * 32 - shift + k)
  }

  (word_at(row, run * 4) <<% shift) | (word_at(row, run * 4 - 4) >> (32 - shift))
}

// Like `word_at`, but pads the row with blanks.
inline fn last_word_at(row: [u8], at: Size) -> u32 {
  require at <= row.size
  claim every k in 0..32 { has_bit32(result, k) == packed_bit(row, at * 8 + k) } by {
    mirrored_bit_is_packed(row, at, u32.wrap(row[at..].load_le64_padded()), k)
  }

  mirror_bytes(u32.wrap(row[at..].load_le64_padded()))
}

// Returns 32 dots of a packed row, with the leftmost in the lowest bit.
inline fn word_at(row: [u8], at: Size) -> u32 {
  require at + 4 <= row.size
  claim every k in 0..32 { has_bit32(result, k) == packed_bit(row, at * 8 + k) } by {
    mirrored_bit_is_packed(row, at, row.load_le32(at), k)
  }

  mirror_bytes(row.load_le32(at))
}

// Reverses the bits within each byte.
inline fn mirror_bytes(word: u32) -> u32 {
  halves = ((word >> 4) & 0x0f0f_0f0f) | ((word & 0x0f0f_0f0f) <<% 4)
  pairs = ((halves >> 2) & 0x3333_3333) | ((halves & 0x3333_3333) <<% 2)
  ((pairs >> 1) & 0x5555_5555) | ((pairs & 0x5555_5555) <<% 1)
}

// Whether the words have the dots of the first rows.
spec fn has_rows(words: [u32], rows: [u8], width: Int, height: Int) -> Bool {
  every y in 0..height {
    every x in 0..width {
      bit(words, y * width + x) == is_packed_dot(rows, width, x, y)
    }
  }
}

// Whether a dot is ink, in rows that are packed as in a binary PBM file.
pub spec fn is_packed_dot(rows: [u8], width: Int, x: Int, y: Int) -> Bool {
  packed_bit(rows, y * ((width + 7) / 8) * 8 + x)
}

// Each byte's highest bit comes first.
spec fn packed_bit(bytes: [u8], at: Int) -> Bool {
  opaque

  0 <= at < bytes.size * 8 and (bytes[at / 8] >> (7 - at % 8)) & 1 == 1
}
