// Lemmas that tie a bitmap's words to its dots.
part of bitmap

proof fn one_more_bit(word: u32, shift: Int, size: Int) {
  require 0 <= shift < 32, 1 <= size <= 32, shift + size <= 32
  claim ((word >> shift) & low_bits(size)).count_ones()
    == ((word >> shift) & low_bits(size - 1)).count_ones()
      + Int(has_bit32(word, shift + size - 1)) by bits
}

// Counting the ones in part of a word is the same as counting its bits one at a time.
proof fn run_is_counted(words: [u32], from: Int, at: Size, size: Size) {
  require from <= at < words.size * 32, at % 32 + size <= 32
  decreases size
  claim bits_in(words, from, at + size)
    == bits_in(words, from, at) + ((words[at / 32] >> (at % 32)) & low_bits(size)).count_ones()

  if size > 0 {
    run_is_counted(words, from, at, size - 1)
    one_more_bit(words[at / 32], at % 32, size)
  }
}

// Removing a dot takes one from the count of each area that it's in, and leaves the others alone.
pub proof fn removal_is_counted(after: Bitmap, before: Bitmap, dot: Dot, area: Area) {
  require is_without(after, before, dot), before.is_set(dot.x, dot.y)
  claim after.dots_in(area) == before.dots_in(area) - Int(area.contains(dot))

  removal_from_rows(after, before, dot, area.top, area.bottom(), area.left, area.right())
}

proof fn removal_from_rows(
  after: Bitmap,
  before: Bitmap,
  dot: Dot,
  top: Int,
  bottom: Int,
  left: Int,
  right: Int,
) {
  require is_without(after, before, dot), before.is_set(dot.x, dot.y)
  decreases bottom - top
  claim after.dots_in_rows(top, bottom, left, right)
    == before.dots_in_rows(top, bottom, left, right)
      - Int(left <= dot.x < right and top <= dot.y < bottom)

  if top < bottom {
    removal_from_rows(after, before, dot, top, bottom - 1, left, right)
    removal_from_row(after, before, dot, bottom - 1, left, right)
  }
}

proof fn removal_from_row(after: Bitmap, before: Bitmap, dot: Dot, y: Int, left: Int, right: Int) {
  require is_without(after, before, dot), before.is_set(dot.x, dot.y)
  decreases right - left
  claim after.dots_in_row(y, left, right)
    == before.dots_in_row(y, left, right) - Int(left <= dot.x < right and y == dot.y)

  if left < right { removal_from_row(after, before, dot, y, left, right - 1) }
}

// An area's count is 0 exactly when none of its dots is set.
pub proof fn zero_means_blank(bitmap: Bitmap, area: Area) {
  claim (bitmap.dots_in(area) == 0) == every y in area.top..area.bottom() {
    every x in area.left..area.right() { not bitmap.is_set(x, y) }
  }

  blank_rows(bitmap, area.top, area.bottom(), area.left, area.right())
}

proof fn blank_rows(bitmap: Bitmap, top: Int, bottom: Int, left: Int, right: Int) {
  decreases bottom - top
  claim (bitmap.dots_in_rows(top, bottom, left, right) == 0) == every y in top..bottom {
    every x in left..right { not bitmap.is_set(x, y) }
  }

  if top < bottom { blank_rows(bitmap, top, bottom - 1, left, right) }
}
