// Helpers and lemmas about the bits of any word.

// Returns a word with its lowest `count` bits set.
pub fn low_bits(count: Int) -> u32 {
  require 0 <= count <= 32
  claim every k in 0..32 { has_bit32(result, k) == (k < count) }

  u32((u64(1) << count) - 1)
}

// One bit of a run of words, in which each word's lowest bit comes first.
internal spec fn bit(words: [u32], at: Int) -> Bool {
  0 <= at < words.size * 32 and has_bit32(words[at / 32], at % 32)
}

// The step of a loop that visits a word's bits in order.
pub proof fn lowest_bit_goes(word: u32) {
  spec lowest = word.trailing_zeros()

  require word != 0

  claim lowest < 32 and has_bit32(word, lowest) and every k in 0..lowest { not has_bit32(word, k) }
  claim every k in 0..32 {
    has_bit32(word & (word - 1), k) == (has_bit32(word, k) and k != lowest)
  }
}

pub proof fn highest_bit_is_last(word: u32) {
  spec highest = 31 - word.leading_zeros()

  require word != 0

  claim 0 <= highest
    and has_bit32(word, highest)
    and every k in highest + 1..32 { not has_bit32(word, k) }
}

pub proof fn one_more_low_bit(word: u32, size: Int) {
  require 1 <= size <= 32
  claim (word & low_bits(size)).count_ones()
    == (word & low_bits(size - 1)).count_ones() + Int(has_bit32(word, size - 1)) by bits
}
