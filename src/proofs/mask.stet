// Lemmas that tie a mask's words to its list of nozzles.
part of mask

proof fn gap_adds_none(mask: Mask, start: Int, end: Int) {
  require 0 <= start <= end <= max_nozzles, every nozzle in start..end { not mask.has(nozzle) }
  decreases end - start
  claim mask.nozzles_before(end) == mask.nozzles_before(start)

  if start < end { gap_adds_none(mask, start, end - 1) }
}

proof fn gap_in_word_adds_none(mask: Mask, word: Int, start: Int, end: Int) {
  require 0 <= word < mask_words, 0 <= start <= end <= 32
  require every k in start..end { not has_bit32(mask.words[word], k) }
  claim mask.nozzles_before(word * 32 + end) == mask.nozzles_before(word * 32 + start)

  prove every nozzle in word * 32 + start..word * 32 + end { not mask.has(nozzle) } by {
    prove not has_bit32(mask.words[word], nozzle - word * 32)
  }

  gap_adds_none(mask, word * 32 + start, word * 32 + end)
}

proof fn list_is_exact(mask: Mask, end: Int) {
  spec listed = mask.nozzles_before(end)

  require 0 <= end <= max_nozzles
  decreases end

  claim every nozzle in 0..max_nozzles { listed.has(nozzle) == (nozzle < end and mask.has(nozzle)) }
  claim every i in 0..listed.size { listed[i] < end }
  claim every i in 1..listed.size { listed[i - 1] < listed[i] }

  if end > 0 { list_is_exact(mask, end - 1) }
}

proof fn words_are_counted(mask: Mask, words: Int) {
  require 0 <= words <= mask_words
  decreases words
  claim mask.words[..words].sum(word => word.count_ones()) == mask.nozzles_before(words * 32).size

  if words > 0 {
    words_are_counted(mask, words - 1)
    bits_are_counted(mask, words - 1, 32)
  }
}

proof fn bits_are_counted(mask: Mask, word: Int, size: Int) {
  require 0 <= word < mask_words, 0 <= size <= 32
  decreases size
  claim mask.nozzles_before(word * 32 + size).size
    == mask.nozzles_before(word * 32).size + (mask.words[word] & low_bits(size)).count_ones()

  if size > 0 {
    bits_are_counted(mask, word, size - 1)
    one_more_low_bit(mask.words[word], size)
  }
}
