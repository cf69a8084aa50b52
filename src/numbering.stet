// Numbers the patterns that a layout's keys can have in some of their bits, in order and with few
// gaps. Most words aren't keys, so a set of these numbers is small enough to stay in a core's
// cache.
part proofs/numbering

import ./bits {
  are_increasing, fields_order, is_above, is_within, mask_twice, shift_keeps_order, width_of,
}
import ./layout { Layout, is_pattern }

// A part's table takes up to 4 MB, though only the entries of real patterns are read.
const max_part_bits = 20

// A bit for each number takes up to 2 MB.
internal const max_numbers = 1 << 24

const no_number: u32 = max_numbers

// A pattern's number is the sum of a lookup for its high bits and one for its low bits.
internal type Numbering {
  internal readonly size: Int where 0 <= it <= max_numbers,
  // Whether no classification is cut in two, so that only real codes' patterns have numbers.
  internal readonly is_exact: Bool,
  internal readonly high: Part,
  internal readonly low: Part,
  // How many of a number's bits come from the low part.
  low_bits: Int where 0 <= it < 32,
}
  claim is_above(@high.mask, @low.mask), @low.patterns.size <= 1 << @low_bits
  claim @high.counts_by(1 << @low_bits), @low.counts_by(1)

internal type Part {
  internal readonly mask: u64,
  shift: Int where 0 <= it < 64,
  numbers: List<u32>,
  patterns: List<u64>,
}
  claim every word: u64 { (word & @mask) >> @shift < @numbers.size }

internal spec fn Numbering.mask(self) -> u64 { @high.mask | @low.mask }

internal spec fn Numbering.number_of(self, word: u64) -> Int {
  claim result >= 0

  @high.number_of(word) + @low.number_of(word)
}

internal spec fn Numbering.has_pattern(self, number: u32) -> Bool {
  Int(number) >> @low_bits < @high.patterns.size
    and Int(number) & ((1 << @low_bits) - 1) < @low.patterns.size
}

internal spec fn Numbering.pattern_of(self, number: u32) -> u64 {
  (@high.patterns.get(Int(number) >> @low_bits) else 0)
    | (@low.patterns.get(Int(number) & ((1 << @low_bits) - 1)) else 0)
}

internal spec fn Numbering.has(self, word: u64) -> Bool { @number_of(word) < @size }

// A word that has a number names a node of each classification that's in the numbered bits.
internal spec fn Numbering.vouches_for(self, layout: Layout) -> Bool {
  every word: u64 {
    if @has(word) {
      every axis in layout.axes { axis.span & @mask() == 0 or axis.names(word) }
    }
  }
}

// Returns none if the bits are too far apart or have too many patterns, or if there are too few
// items for the tables to be worth making.
internal fn Numbering.of(layout: Layout, mask: u64, item_count: Int) -> Numbering? {
  claim if result is some(numbering) { numbering.mask() == mask and numbering.size > 0 }
  claim if result is some(numbering) {
    every word: u64 {
      if layout.names(word) { numbering.has(word) }
    }
  }

  claim if result is some(numbering) and numbering.is_exact { numbering.vouches_for(layout) }

  low_mask = try low_part_of(layout, mask)
  high_mask = mask & ~low_mask
  if (1 << widest_part(mask, low_mask)) / 32 > item_count { return none }
  if layout.pattern_count(mask) > max_numbers { return none }

  (highs, lows) = (layout.patterns(high_mask), layout.patterns(low_mask))
  prove layout.names(0), highs.has(0), lows.has(0)
  low_bits = (lows.size - 1).bit_width()
  size = (i128(highs.size - 1) << low_bits) + lows.size
  if size > max_numbers { return none }
  numbering = Numbering {
    size: Int(size),
    is_exact: not layout.cuts_an_axis(high_mask) and not layout.cuts_an_axis(low_mask),
    high: Part(high_mask, highs, 1 << low_bits),
    low: Part(low_mask, lows, 1),
    low_bits,
  }

  prove every word: u64 {
    numbering.has(word) == (highs.has(word & high_mask) and lows.has(word & low_mask))
  }

  proof if numbering.is_exact { whole_axes_are_vouched_for(numbering, layout) }
  numbering
}

// Has no number for any pattern.
internal fn Numbering.empty() -> Numbering {
  Numbering { size: 0, is_exact: false, high: Part(0, [], 1), low: Part(0, [], 1), low_bits: 0 }
}

// Divides the mask between two classifications if it can, and otherwise in the middle.
fn low_part_of(layout: Layout, mask: u64) -> u64? {
  claim if result is some(part) { widest_part(mask, part) <= max_part_bits }
  claim if result is some(part) { is_within(part, mask) and is_above(mask & ~part, part) }

  var best = mask
  for axis in layout.axes {
    low = mask & (axis.span -% 1) & ~axis.span
    if widest_part(mask, low) < widest_part(mask, best) { best = low }
  }

  if widest_part(mask, best) <= max_part_bits { return best }
  half = mask & ((u64(1) << (mask.trailing_zeros() + width_of(mask) / 2)) - 1)
  if widest_part(mask, half) <= max_part_bits { half } else { none }
}

fn widest_part(mask: u64, low: u64) -> Int { max(width_of(low), width_of(mask & ~low)) }

fn Part.new(mask: u64, patterns: [u64], stride: Size) -> Part {
  proved require are_increasing(patterns), every pattern in patterns { is_within(pattern, mask) }
  proved require width_of(mask) <= max_part_bits, (patterns.size - 1) * stride <= max_numbers
  claim result.mask == mask, result.patterns == patterns, result.counts_by(stride)

  shift = if mask == 0 { 0 } else { mask.trailing_zeros() }
  var numbers = List.filled(1 << width_of(mask), no_number)
  prove every word: u64 { (word & mask) >> shift < numbers.size } by {
    shifted_word_fits(word, mask, shift)
  }

  for at, pattern in patterns {
    invariant every word: u64 {
      (numbers.get(Int.wrap((word & mask) >> shift)) else no_number)
        == position_in(patterns[..at], word & mask, stride)
    }

    prove every word: u64 {
      ((word & mask) >> shift == pattern >> shift) == (word & mask == pattern)
    } by {
      shift_loses_nothing(word & mask, pattern, mask, shift)
    }

    prove pattern & mask == pattern, (pattern & mask) >> shift < numbers.size
    numbers[Int(pattern >> shift)] = u32(at * stride)
  }

  Part { mask, shift, numbers, patterns }
}

internal inline fn Part.number(self, word: u64) -> Int {
  claim result == @number_of(word)

  @numbers[(word & @mask) >> @shift]
}

// It's at least `size` for a pattern that has no number.
internal inline fn Numbering.number(self, word: u64) -> Int {
  claim result == @number_of(word)

  @high.number(word) + @low.number(word)
}

// Undoes `number`.
internal inline fn Numbering.pattern(self, number: u32) -> u64 {
  proved require @has_pattern(number)
  claim result == @pattern_of(number)

  @high.patterns[Int(number) >> @low_bits] | @low.patterns[Int(number) & ((1 << @low_bits) - 1)]
}
