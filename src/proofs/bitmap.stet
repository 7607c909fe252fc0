// Lemmas that tie a bitmap's words to its dots.
part of bitmap

// Counting the ones in part of a word is the same as counting its bits one at a time.
proof fn run_is_counted(words: [u32], from: Int, at: Size, size: Size) {
  require from <= at < words.size * 32, at % 32 + size <= 32
  decreases size
  claim bits_in(words, from, at + size)
    == bits_in(words, from, at) + ((words[at / 32] >> (at % 32)) & low_bits(size)).count_ones()

  if size > 0 {
    run_is_counted(words, from, at, size - 1)
    one_more_low_bit(words[at / 32] >> (at % 32), size)
  }
}

// An area's count is 0 exactly when none of its dots is set.
pub proof fn zero_means_blank(bitmap: Bitmap, area: Area) {
  claim (bitmap.dots_in(area) == 0) == every y in area.top..area.bottom() {
    every x in area.left..area.right() { not bitmap.is_set(x, y) }
  }

  blank_rows(bitmap, area.top, area.bottom(), area.left, area.right())
}

pub proof fn blank_rows(bitmap: Bitmap, top: Int, bottom: Int, left: Int, right: Int) {
  decreases bottom - top
  claim (bitmap.dots_in_rows(top, bottom, left, right) == 0) == every y in top..bottom {
    every x in left..right { not bitmap.is_set(x, y) }
  }

  if top < bottom { blank_rows(bitmap, top, bottom - 1, left, right) }
}

// If a word has a bit for each of some dots in a row, its ones are their count.
pub proof fn word_is_counted(bitmap: Bitmap, word: u32, y: Int, left: Int, size: Int) {
  require 0 <= size <= 32
  require every k in 0..size { has_bit32(word, k) == bitmap.is_set(left + k, y) }
  decreases size
  claim (word & low_bits(size)).count_ones() == bitmap.dots_in_row(y, left, left + size)

  if size > 0 {
    word_is_counted(bitmap, word, y, left, size - 1)
    one_more_low_bit(word, size)
  }
}

// An area's count is the sum of those of its left and right parts.
pub proof fn split_across(bitmap: Bitmap, top: Int, bottom: Int, left: Int, cut: Int, right: Int) {
  require left <= cut <= right
  decreases bottom - top
  claim bitmap.dots_in_rows(top, bottom, left, right)
    == bitmap.dots_in_rows(top, bottom, left, cut) + bitmap.dots_in_rows(top, bottom, cut, right)

  if top < bottom {
    split_across(bitmap, top, bottom - 1, left, cut, right)
    split_row(bitmap, bottom - 1, left, cut, right)
  }
}

proof fn split_row(bitmap: Bitmap, y: Int, left: Int, cut: Int, right: Int) {
  require left <= cut <= right
  decreases right - cut
  claim bitmap.dots_in_row(y, left, right)
    == bitmap.dots_in_row(y, left, cut) + bitmap.dots_in_row(y, cut, right)

  if cut < right { split_row(bitmap, y, left, cut, right - 1) }
}

// It's also the sum of those of its upper and lower parts.
pub proof fn split_down(bitmap: Bitmap, top: Int, cut: Int, bottom: Int, left: Int, right: Int) {
  require top <= cut <= bottom
  decreases bottom - cut
  claim bitmap.dots_in_rows(top, bottom, left, right)
    == bitmap.dots_in_rows(top, cut, left, right) + bitmap.dots_in_rows(cut, bottom, left, right)

  if cut < bottom { split_down(bitmap, top, cut, bottom - 1, left, right) }
}

// A part of an area has no more dots than the whole.
pub proof fn part_has_fewer(bitmap: Bitmap, part: Area, whole: Area) {
  require whole.left <= part.left, part.right() <= whole.right()
  require whole.top <= part.top, part.bottom() <= whole.bottom()
  claim bitmap.dots_in(part) <= bitmap.dots_in(whole)

  split_down(bitmap, whole.top, part.top, whole.bottom(), whole.left, whole.right())
}

// An area has no more dots than it has room for.
pub proof fn count_fits(bitmap: Bitmap, top: Int, bottom: Int, left: Int, right: Int) {
  require top <= bottom, left <= right
  decreases bottom - top
  claim bitmap.dots_in_rows(top, bottom, left, right) <= (bottom - top) * (right - left)

  if top < bottom { count_fits(bitmap, top, bottom - 1, left, right) }
}

// Clearing an area takes just the dots that they share off the count of any other.
pub proof fn shared_dots_go(
  after: Bitmap,
  before: Bitmap,
  area: Area,
  top: Int,
  bottom: Int,
  left: Int,
  right: Int,
) {
  spec shared = before.dots_in_rows(
    max(top, area.top),
    min(bottom, area.bottom()),
    max(left, area.left),
    min(right, area.right()),
  )

  require is_without_area(after, before, area)
  decreases bottom - top

  claim after.dots_in_rows(top, bottom, left, right)
    == before.dots_in_rows(top, bottom, left, right) - shared

  if top < bottom {
    shared_dots_go(after, before, area, top, bottom - 1, left, right)
    shared_dots_go_from_row(after, before, area, bottom - 1, left, right)
  }
}

proof fn shared_dots_go_from_row(
  after: Bitmap,
  before: Bitmap,
  area: Area,
  y: Int,
  left: Int,
  right: Int,
) {
  spec shared = before.dots_in_row(y, max(left, area.left), min(right, area.right()))

  require is_without_area(after, before, area)
  decreases right - left

  claim after.dots_in_row(y, left, right)
    == before.dots_in_row(y, left, right) - if area.top <= y < area.bottom() { shared } else { 0 }

  if left < right {
    shared_dots_go_from_row(after, before, area, y, left, right - 1)
  }
}
