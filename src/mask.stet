// The set of nozzles that fire in one tick.

part proofs/mask

import masks
import ./bitwise { low_bits, lowest_bit_goes, one_more_low_bit }
import ./geometry { Nozzle, max_nozzles }

pub const mask_words = max_nozzles / 32

// Nozzle n is bit n % 32 of words[n / 32], counting from the lowest bit.
pub data Mask { words: [u32; mask_words] = [0; mask_words] }

pub fn Mask.has(self, nozzle: Nozzle) -> Bool {
  claim result == has_bit32(@words[nozzle / 32], nozzle % 32)

  (@words[nozzle >> 5] >> (nozzle & 31)) & 1 == 1
}

pub fn Mask.add(edit self, nozzle: Nozzle) {
  claim every other in 0..max_nozzles { @has(other) == ((old self).has(other) or other == nozzle) }
  claim @count() == (old self).count() + Int(not (old self).has(nozzle))

  @words[nozzle >> 5] |= u32(1) << (nozzle & 31)
}

pub simd fn Mask.count(self) -> Int { @words.sum(word => word.count_ones()) }

// A mask's count is the number of nozzles that it has.
pub proof fn count_is_of_nozzles(mask: Mask) {
  claim mask.count() == mask.nozzles_before(max_nozzles).size

  words_are_counted(mask, mask_words)
}

pub fn Mask.is_empty(self) -> Bool {
  claim result == every nozzle in 0..max_nozzles { not @has(nozzle) }

  @words.all(word => word == 0)
}

// Lists the nozzles in order. A driver that can't allocate reads `words` instead.
pub simd fn Mask.nozzles(self) -> List<Nozzle> {
  claim result == @nozzles_before(max_nozzles)
  claim every nozzle in 0..max_nozzles { result.has(nozzle) == @has(nozzle) }
  claim every i in 1..result.size { result[i - 1] < result[i] }

  var nozzles = List<Nozzle>(), waiting = masks.bitmask_x32(word => @words[word] != 0)
  if waiting != 0 { nozzles.reserve(@count()) }
  spec var done = 0
  while waiting != 0 {
    invariant 0 <= done <= 32 and nozzles == @nozzles_before(done * 32)
    invariant every k in 0..32 { has_bit32(waiting, k) == (k >= done and @words[k] != 0) }
    decreases waiting

    word = waiting.trailing_zeros()
    waiting &= waiting - 1
    proof gap_adds_none(self, done * 32, word * 32)
    spec done = word + 1
    spec var next = 0
    var bits = @words[word]
    while bits != 0 {
      invariant 0 <= next <= 32 and nozzles == @nozzles_before(word * 32 + next)
      invariant every k in 0..32 {
        has_bit32(bits, k) == (k >= next and has_bit32(@words[word], k))
      }

      decreases bits

      proof gap_in_word_adds_none(self, word, next, bits.trailing_zeros())
      spec next = bits.trailing_zeros() + 1
      nozzles.push(word * 32 + bits.trailing_zeros())
      bits &= bits - 1
    }

    proof gap_in_word_adds_none(self, word, next, 32)
  }

  proof gap_adds_none(self, done * 32, max_nozzles)
  proof list_is_exact(self, max_nozzles)
  nozzles
}

// The mask's nozzles that are below `end`, found one at a time.
pub spec fn Mask.nozzles_before(self, end: Int) -> [Nozzle] {
  require 0 <= end <= max_nozzles
  decreases end
  claim result.size <= end

  if end == 0 { return [] }
  earlier = @nozzles_before(end - 1)
  if @has(end - 1) { earlier + [Nozzle(end - 1)] } else { earlier }
}
