// The patterns that a layout's keys can have in some of their bits. The fast paths use them to
// number cells and to share work among cores.
part of layout

// What the classification's codes can have in the mask's bits, in order.
fn Axis.patterns(self, mask: u64) -> List<u64> {
  claim are_increasing(result)
  claim every digits in @digits { result.has(digits & mask) }
  claim every pattern in result { @can_have(mask, pattern) }

  prove every at, digits in @digits { is_within(digits, @span) } by {
    digits_fit(self, at, @edges.size - 1)
  }

  prove every digits in @digits { @can_have(mask, digits & mask) }
  if mask & @span == 0 { return [0] }
  in_order(@sorted_digits.map(digits => digits & mask))
}

// Sorts the words, and drops any that's repeated.
fn in_order(take words: List<u64>) -> List<u64> {
  claim are_increasing(result), every word: u64 { result.has(word) == words.has(word) }

  if not words.is_sorted() { words.sort() }
  words.dedup()
  words
}

// What the layout's keys can have in the mask's bits, in order.
internal fn Layout.patterns(self, mask: u64) -> List<u64> {
  claim are_increasing(result), every pattern in result { is_pattern(@axes, mask, pattern) }
  claim every word: u64 {
    if @names(word) { result.has(word & mask) }
  }

  var patterns: List<u64> = [0]
  for at, axis in @axes {
    invariant are_patterns(@axes[..at], mask, patterns)

    lows = axis.patterns(mask)
    next = combined(patterns, lows)
    proof patterns_grow(self, at, mask, patterns, lows, next)
    patterns = next
  }

  patterns
}

// It's in the mask's bits, and names a node of each classification that the mask keeps whole.
internal spec fn is_pattern(axes: [Axis], mask: u64, pattern: u64) -> Bool {
  is_within(pattern, mask)
    and every axis in axes { not is_within(axis.span, mask) or axis.names(pattern) }
}

// Each of the high patterns with each of the low ones.
fn combined(highs: [u64], lows: [u64]) -> List<u64> {
  claim are_pairs(result, highs, lows)
  claim if keep_order(highs, lows) { are_increasing(result) }

  var pairs = List<u64>()
  for high in highs {
    spec before = pairs
    for j, low in lows {
      invariant pairs.size == before.size + j, before.is_prefix_of(pairs)
      invariant every k in 0..j { pairs[before.size + k] == high | lows[k] }

      pairs.push(high | low)
    }
  }

  pairs
}

// It can be as high as 2^64.
internal fn Layout.pattern_count(self, mask: u64) -> i128 {
  claim result >= 0

  var count: i128 = 1
  for axis in @axes {
    count = count.checked_mul(axis.patterns(mask).size) else panic("each pattern is a word")
  }

  count
}

// Whether the mask has some of a classification's bits but not all of them.
internal fn Layout.cuts_an_axis(self, mask: u64) -> Bool {
  @axes.any(axis => axis.span & mask != 0 and axis.span & ~mask != 0)
}
