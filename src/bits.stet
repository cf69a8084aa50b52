// Facts about the bits of words, which several modules' proofs share.

pub spec fn is_within(word: u64, mask: u64) -> Bool { word & ~mask == 0 }

// Each of the first word's bits is higher than all of the second one's.
pub spec fn is_above(high: u64, low: u64) -> Bool { is_within(low, (high -% 1) & ~high) }

// Words are ordered by their higher field, and then by their lower one.
internal proof fn fields_order(a: u64, b: u64, high: u64, low: u64) {
  require is_above(high, low)

  claim (a & (high | low) < b & (high | low))
    == (a & high < b & high or (a & high == b & high and a & low < b & low))
}

// The same, for two words that are each put together from a high part and a low one.
internal proof fn pairs_order(
  a_high: u64,
  a_low: u64,
  b_high: u64,
  b_low: u64,
  high: u64,
  low: u64,
) {
  require is_above(high, low)
  require is_within(a_high, high),
    is_within(b_high, high),
    is_within(a_low, low),
    is_within(b_low, low)

  claim (a_high | a_low < b_high | b_low)
    == (a_high < b_high or (a_high == b_high and a_low < b_low))
}

// Every bit from the lowest up to the word's highest.
internal fn up_to_highest(word: u64) -> u64 {
  claim is_within(word, result), result & (result +% 1) == 0

  if word == 0 { 0 } else { u64.max_value() >> word.leading_zeros() }
}

internal proof fn mask_twice(word: u64, fine: u64, coarse: u64) {
  require is_within(coarse, fine)

  claim word & fine & coarse == word & coarse
}

// Two fields can be put in one word, and taken out again.
internal proof fn fields_join(high: u64, low: u64, high_mask: u64, low_mask: u64) {
  require is_above(high_mask, low_mask), is_within(high, high_mask), is_within(low, low_mask)

  claim is_within(high | low, high_mask | low_mask), high_mask & low_mask == 0
  claim (high | low) & high_mask == high,
    (high | low) & ~high_mask == low,
    (high | low) & low_mask == low
}

internal proof fn above_is_apart(high: u64, low: u64) {
  claim if is_above(high, low) { high & low == 0 }
}

internal spec fn are_increasing(words: [u64]) -> Bool {
  every j in 0..words.size {
    every i in 0..j { words[i] < words[j] }
  }
}

internal proof fn shift_keeps_order(a: u64, b: u64, shift: Int) {
  require 0 <= shift < 64

  claim if a <= b { a >> shift <= b >> shift }
}

internal proof fn halves_agree(a: u64, b: u64, mask: u64) {
  require a & mask == b & mask, a & ~mask == b & ~mask

  claim a == b
}

internal proof fn mask_is_squeezed(mask: u64, a: u64, b: u64) {
  require is_within(mask, a), is_within(mask, b), is_within(a & b, mask)

  claim a & b == mask
}

internal proof fn union_is_within(word: u64, a: u64, b: u64, mask: u64) {
  claim if is_within(word, a | b) and is_within(a, mask) and is_within(b, mask) {
    is_within(word, mask)
  }
}

// How many bits there are from the word's lowest to its highest.
internal fn width_of(word: u64) -> Int {
  claim 0 <= result <= 64

  if word == 0 { 0 } else { word.bit_width() - word.trailing_zeros() }
}

internal fn highest_bit(word: u64) -> u64 { word & ~(up_to_highest(word) >> 1) }

internal proof fn widths_join(a: u64, b: u64) {
  claim (a | b).bit_width() == max(a.bit_width(), b.bit_width())
}

internal proof fn unions_are_within(a: u64, b: u64, a_mask: u64, b_mask: u64) {
  require is_within(a, a_mask), is_within(b, b_mask)

  claim is_within(a | b, a_mask | b_mask), a | b <= a_mask | b_mask
}

internal proof fn shift_narrows(word: u64, shift: Int) {
  require 0 <= shift < 64

  claim (word >> shift).bit_width() == max(word.bit_width() - shift, 0) by bits
}
