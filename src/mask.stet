// The set of nozzles that fire in one tick.
import masks
import ./geometry { Nozzle, max_nozzles }

pub const mask_words = max_nozzles / 32

// Nozzle n is bit n % 32 of words[n / 32], counting from the lowest bit.
pub data Mask { words: [u32; mask_words] = [0; mask_words] }

pub fn Mask.has(self, nozzle: Nozzle) -> Bool { (@words[nozzle >> 5] >> (nozzle & 31)) & 1 == 1 }

pub fn Mask.add(edit self, nozzle: Nozzle) {
  claim every other in 0..max_nozzles { @has(other) == ((old self).has(other) or other == nozzle) }
  claim @count() == (old self).count() + Int(not (old self).has(nozzle))

  @words[nozzle >> 5] |= u32(1) << (nozzle & 31)
}

pub simd fn Mask.count(self) -> Int { @words.sum(word => word.count_ones()) }

pub fn Mask.is_empty(self) -> Bool { @words.all(word => word == 0) }

// Lists the nozzles in order. A driver that can't allocate reads `words` instead.
pub simd fn Mask.nozzles(self) -> List<Nozzle> {
  var nozzles = List<Nozzle>(), waiting = masks.bitmask_x32(word => @words[word] != 0)
  if waiting != 0 { nozzles.reserve(@count()) }
  while waiting != 0 {
    word = waiting.trailing_zeros()
    waiting &= waiting - 1
    var bits = @words[word]
    while bits != 0 {
      nozzles.push(word * 32 + bits.trailing_zeros())
      bits &= bits - 1
    }
  }

  nozzles
}
