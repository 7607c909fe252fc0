// One-bit pictures: the label, and the part of it that still needs ink.

part proofs/bitmap

import ./bitwise { bit, low_bits, one_more_low_bit }
import ./pbm { is_packed_dot, unpack_rows }

// A position in 16.16 fixed point stops short of 32,768 dots, and the head needs room to overhang.
pub const max_side = 32_000
pub const max_dots = max_side * max_side

pub type Side = Int where 1 <= it <= max_side
pub type Extent = Int where 0 <= it <= max_side

// A square of the label's grid, which may be off the label. (0, 0) is the top left one.
pub data Dot { x: Int, y: Int }

// A rectangle of dots, which may be empty.
pub data Area { left: Extent, top: Extent, width: Extent, height: Extent }

pub fn Area.right(self) -> Int { @left + @width }
pub fn Area.bottom(self) -> Int { @top + @height }

pub fn Area.contains(self, dot: Dot) -> Bool {
  @left <= dot.x < @right() and @top <= dot.y < @bottom()
}

// Returns the dots that two areas share, if there are any.
internal fn Area.overlap(self, other: Area) -> Area? {
  left = max(@left, other.left)
  top = max(@top, other.top)
  width = min(@right(), other.right()) - left
  height = min(@bottom(), other.bottom()) - top
  if width > 0 and height > 0 { Area { left, top, width, height } } else { none }
}

// Both the code and the claims about patches call `overlap`, so it needs a law of its own.
pub proof fn overlap_has_the_shared_dots(area: Area, other: Area, dot: Dot) {
  claim (area.overlap(other) is some(both) and both.contains(dot))
    == (area.contains(dot) and other.contains(dot))
}

// The rows follow each other with no padding, and each word's lowest bit comes first.
pub type Bitmap {
  pub readonly width: Side,
  pub readonly height: Side,
  pub readonly words: List<u32>,
} where words.size == (width * height + 31) / 32

// The rows that were given don't have the number of bytes that the width and height call for.
pub data WrongSize { expected: Int, found: Int }

WrongSize is Shown {
  fn text(self) -> Text {
    "the label's rows should take {@expected} bytes, but take {@found}"
  }
}

pub fn Bitmap.blank(width: Side, height: Side) -> Bitmap {
  claim result.width == width and result.height == height
  claim every y in 0..height {
    every x in 0..width { not result.is_set(x, y) }
  }

  Bitmap { width, height, words: List.filled((width * height + 31) / 32, u32(0)) }
}

// Reads rows that are packed as in a binary PBM file. Each row starts on a new byte, the highest
// bit is the leftmost dot, and 1 is ink. The spare bits at the end of a row are ignored.
pub fn Bitmap.from_rows(width: Side, height: Side, rows: [u8]) -> Bitmap fails WrongSize {
  claim fails == (rows.size != (width + 7) / 8 * height)
  claim if succeeds {
    result.width == width and result.height == height and every y in 0..height {
      every x in 0..width { result.is_set(x, y) == is_packed_dot(rows, width, x, y) }
    }
  }

  expected = (width + 7) / 8 * height
  if rows.size != expected { fail WrongSize { expected, found: rows.size } }
  Bitmap { width, height, words: unpack_rows(rows, width, height) }
}

pub fn Bitmap.bounds(self) -> Area { Area { left: 0, top: 0, width: @width, height: @height } }

// Whether the whole area is on the bitmap.
pub fn Bitmap.covers(self, area: Area) -> Bool {
  area.right() <= @width and area.bottom() <= @height
}

// Whether a dot is set. One that is off the bitmap never is.
pub fn Bitmap.has(self, dot: Dot) -> Bool {
  claim result == @is_set(dot.x, dot.y)

  if not @bounds().contains(dot) { return false }
  at = dot.y * @width + dot.x
  (@words[at >> 5] >> (at & 31)) & 1 == 1
}

pub fn Bitmap.add(edit self, dot: Dot) {
  require @bounds().contains(dot)
  claim @width == old @width and @height == old @height
  claim every y in 0..@height {
    every x in 0..@width {
      @is_set(x, y) == ((old self).is_set(x, y) or (x == dot.x and y == dot.y))
    }
  }

  at = dot.y * @width + dot.x
  @words[at >> 5] |= u32(1) << (at & 31)
}

// Clears a dot, and returns true if it was set.
pub fn Bitmap.remove(edit self, dot: Dot) -> Bool {
  claim result == (old self).is_set(dot.x, dot.y)
  claim is_without(self, old self, dot)
  claim result or identical(self, old self)

  if not @has(dot) { return false }
  at = dot.y * @width + dot.x
  clear_bit(edit @words, at)
  true
}

// Clears the dots whose places in reading order are given.
internal inline fn Bitmap.clear_bits(edit self, bits: [u32]) {
  proved require every at in bits { at < @words.size * 32 }
  claim @width == old @width and @height == old @height
  claim is_cleared(@words, old @words, bits)

  for at in bits {
    // This is proved to be true, and is tested so that there's no guard (see wanderprint.stet).
    if at < @words.size * 32 { clear_bit(edit @words, at) }
  }
}

// Clears every dot in an area.
internal fn Bitmap.clear_area(edit self, area: Area) {
  require @covers(area)
  claim is_without_area(self, old self, area)

  for y in area.top..area.bottom() {
    invariant is_without_area(self, old self, Area { ..area, height: y - area.top })

    clear_run(edit @words, y * @width + area.left, y * @width + area.right())
  }
}

// Counts the dots that are set in an area.
pub fn Bitmap.count_in(self, area: Area) -> Int {
  require @covers(area)
  claim result == @dots_in(area)
  claim 0 <= result <= max_dots

  var count = 0
  for y in area.top..area.bottom() {
    invariant count == @dots_in_rows(area.top, y, area.left, area.right())

    count += count_bits(@words, y * @width + area.left, y * @width + area.right())
  }

  count
}

// Returns a bit for each of up to 32 dots in a row, with the leftmost in the lowest bit.
internal inline fn Bitmap.run(self, left: Int, y: Int, size: Int) -> u32 {
  require 0 <= y < @height, 0 <= left, 1 <= size <= 32, left + size <= @width
  claim every k in 0..32 { has_bit32(result, k) == (k < size and @is_set(left + k, y)) }

  at = y * @width + left
  both = u64(@words[at >> 5]) | (u64(@words[(at + size - 1) >> 5]) << 32)
  u32.wrap(both >> (at & 31)) & low_bits(size)
}

// Returns the 512 bits that start at a dot. They run on into the next rows, and end with zeros.
internal inline fn Bitmap.long_run(self, left: Int, y: Int) -> [u32; 16] {
  require 0 <= y < @height, 0 <= left < @width
  claim every lane in 0..16 {
    every k in 0..32 {
      has_bit32(result[lane], k) == bit(@words, y * @width + left + lane * 32 + k)
    }
  }

  at = y * @width + left
  words = @words[at >> 5..]
  var low = [u32(0); 16], high = [u32(0); 16]
  if words.size > 16 {
    for lane in 0..16 { (low[lane], high[lane]) = (words[lane], words[lane + 1]) }
  } else {
    for lane in 0..16 {
      (low[lane], high[lane]) = (words.get(lane) else 0, words.get(lane + 1) else 0)
    }
  }

  shift = at & 31
  for lane in 0..16 {
    low[lane] = (low[lane] >> shift) | ((high[lane] <<% 1) <<% (31 - shift))
  }

  low
}

// Counts the bits that are set in `from..to`, a word at a time.
fn count_bits(words: [u32], from: Size, to: Size) -> Int {
  require from <= to <= words.size * 32
  claim result == bits_in(words, from, to)
  claim 0 <= result <= to - from

  var count = 0, at = from
  while at < to {
    invariant from <= at <= to and 0 <= count <= 32 * (at - from)
    invariant count == bits_in(words, from, at)

    size = min(32 - at % 32, to - at)
    proof run_is_counted(words, from, at, size)
    count += bits_at(words, at, size).count_ones()
    at += size
  }

  count
}

// Clears the bits in `from..to`, a word at a time.
fn clear_run(edit words: [u32], from: Size, to: Size) {
  require from <= to <= words.size * 32
  claim every i in 0..words.size * 32 {
    bit(words, i) == (bit(old words, i) and not (from <= i < to))
  }

  var at = from
  while at < to {
    size = min(32 - at % 32, to - at)
    words[at / 32] &= ~(low_bits(size) <<% (at % 32))
    at += size
  }
}

fn clear_bit(edit words: [u32], at: Size) {
  require at < words.size * 32
  claim every i in 0..words.size * 32 { bit(words, i) == (bit(old words, i) and i != at) }

  words[at >> 5] &= ~(u32(1) << (at & 31))
}

// Returns a run of bits that lies within one word.
fn bits_at(words: [u32], at: Size, size: Size) -> u32 {
  require at < words.size * 32, at % 32 + size <= 32
  claim every k in 0..32 { has_bit32(result, k) == (k < size and bit(words, at + k)) }

  (words[at / 32] >> (at % 32)) & low_bits(size)
}

// The claims here and in the other modules are written in these terms, which are never compiled.

// Whether `after` has exactly the bits of `before`, apart from some that it doesn't have.
pub spec fn is_cleared(after: [u32], before: [u32], bits: [u32]) -> Bool {
  after.size == before.size and every at in 0..before.size * 32 {
    bit(after, at) == (bit(before, at) and every i in 0..bits.size { bits[i] != at })
  }
}

spec fn bits_in(words: [u32], from: Int, to: Int) -> Int {
  decreases to - from
  claim 0 <= result <= max(to - from, 0)

  if to <= from { 0 } else { bits_in(words, from, to - 1) + Int(bit(words, to - 1)) }
}

pub spec fn Bitmap.is_set(self, x: Int, y: Int) -> Bool {
  0 <= x < @width and 0 <= y < @height and bit(@words, y * @width + x)
}

// Whether `after` has exactly the dots of `before`, apart from one that it doesn't have.
pub spec fn is_without(after: Bitmap, before: Bitmap, dot: Dot) -> Bool {
  after.width == before.width and after.height == before.height and every y in 0..before.height {
    every x in 0..before.width {
      after.is_set(x, y) == (before.is_set(x, y) and not (x == dot.x and y == dot.y))
    }
  }
}

// Whether `after` has exactly the dots of `before` that are outside an area.
pub spec fn is_without_area(after: Bitmap, before: Bitmap, area: Area) -> Bool {
  after.width == before.width and after.height == before.height and every y in 0..before.height {
    every x in 0..before.width {
      after.is_set(x, y) == (before.is_set(x, y) and not area.contains(Dot { x, y }))
    }
  }
}

// The number of dots that are set in an area, counted one at a time.
pub spec fn Bitmap.dots_in(self, area: Area) -> Int {
  @dots_in_rows(area.top, area.top + area.height, area.left, area.left + area.width)
}

internal spec fn Bitmap.dots_in_rows(self, top: Int, bottom: Int, left: Int, right: Int) -> Int {
  decreases bottom - top
  claim result >= 0

  if bottom <= top { return 0 }
  @dots_in_rows(top, bottom - 1, left, right) + @dots_in_row(bottom - 1, left, right)
}

internal spec fn Bitmap.dots_in_row(self, y: Int, left: Int, right: Int) -> Int {
  decreases right - left
  claim 0 <= result <= max(right - left, 0)

  if right <= left {
    0
  } else {
    @dots_in_row(y, left, right - 1) + Int(@is_set(right - 1, y))
  }
}
