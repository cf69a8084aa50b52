// Why numbers are in the order of their patterns.
part of numbering

internal spec fn Part.number_of(self, word: u64) -> Int {
  claim result >= 0

  @numbers.get(Int.wrap((word & @mask) >> @shift)) else no_number
}

spec fn position_in(patterns: [u64], pattern: u64, stride: Int) -> Int {
  if patterns.find(pattern) is some(at) { at * stride } else { no_number }
}

// A pattern's number is its position, times the stride.
spec fn Part.counts_by(self, stride: Int) -> Bool {
  are_increasing(@patterns) and every word: u64 {
    @number_of(word) == position_in(@patterns, word & @mask, stride)
  }
}

proof fn shift_loses_nothing(a: u64, b: u64, mask: u64, shift: Int) {
  require is_within(a, mask), is_within(b, mask), 0 <= shift < 64, shift <= mask.trailing_zeros()

  claim (a >> shift == b >> shift) == (a == b) by { cases shift }
}

proof fn shifted_word_fits(word: u64, mask: u64, shift: Int) {
  require shift == if mask == 0 { 0 } else { mask.trailing_zeros() },
    width_of(mask) <= max_part_bits

  claim (word & mask) >> shift < 1 << width_of(mask)

  shift_keeps_order(word & mask, mask, shift)
  prove (mask >> shift).bit_width() == width_of(mask) by { cases shift }
}

proof fn number_is_made_of_parts(numbering: Numbering, word: u64) {
  spec high = numbering.high.patterns.find(word & numbering.high.mask)
  spec low = numbering.low.patterns.find(word & numbering.low.mask)

  claim if high is some(i) and low is some(j) {
    numbering.number_of(word) == i * (1 << numbering.low_bits) + j
  } else {
    not numbering.has(word)
  }
}

internal proof fn numbers_are_in_order(numbering: Numbering, a: u64, b: u64) {
  require numbering.has(a), numbering.has(b)

  claim (numbering.number_of(a) < numbering.number_of(b))
    == (a & numbering.mask() < b & numbering.mask())

  number_is_made_of_parts(numbering, a)
  number_is_made_of_parts(numbering, b)
  fields_order(a, b, numbering.high.mask, numbering.low.mask)
}

proof fn number_gives_pattern(numbering: Numbering, word: u64) {
  spec number = numbering.number_of(word)

  claim if numbering.has(word) {
    numbering.high.patterns.get(number >> numbering.low_bits) == word & numbering.high.mask
      and numbering.low.patterns.get(number & ((1 << numbering.low_bits) - 1))
        == word & numbering.low.mask
  }

  number_is_made_of_parts(numbering, word)
}

internal proof fn pattern_undoes_number(numbering: Numbering, word: u64) {
  require numbering.has(word)

  claim numbering.has_pattern(u32(numbering.number_of(word))), numbering.has_pattern(0)
  claim numbering.pattern_of(u32(numbering.number_of(word))) == word & numbering.mask()

  number_gives_pattern(numbering, word)
}

internal proof fn low_part_is_enough(numbering: Numbering, word: u64) {
  claim if numbering.high.mask == 0 and numbering.has(word) {
    numbering.number_of(word) == numbering.low.number_of(word)
  }

  if numbering.high.patterns.find(0) is some(at) { prove at == 0 or numbering.high.patterns[0] < 0 }
}

proof fn whole_axes_are_vouched_for(numbering: Numbering, layout: Layout) {
  spec high = numbering.high
  spec low = numbering.low

  require not layout.cuts_an_axis(high.mask), not layout.cuts_an_axis(low.mask)
  require every pattern in high.patterns { is_pattern(layout.axes, high.mask, pattern) }
  require every pattern in low.patterns { is_pattern(layout.axes, low.mask, pattern) }

  claim numbering.vouches_for(layout)

  prove every word: u64 {
    every axis in layout.axes {
      not numbering.has(word) or axis.span & numbering.mask() == 0 or axis.names(word)
    }
  } by {
    number_is_made_of_parts(numbering, word)
    if is_within(axis.span, high.mask) { mask_twice(word, high.mask, axis.span) }
    if is_within(axis.span, low.mask) { mask_twice(word, low.mask, axis.span) }
  }
}
