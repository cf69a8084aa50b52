// Why a layout's patterns can be listed one classification at a time, and come out in order.
part of layout

spec fn Axis.can_have(self, mask: u64, pattern: u64) -> Bool {
  is_within(pattern, @span)
    and is_within(pattern, mask)
    and (not is_within(@span, mask) or @digits.has(pattern))
}

spec fn are_pairs(pairs: [u64], highs: [u64], lows: [u64]) -> Bool {
  (every high in highs {
    every low in lows { pairs.has(high | low) }
  })
    and every pair in pairs {
      any high in highs {
        any low in lows { pair == high | low }
      }
    }
}

// Pairs are ordered by their high pattern, and then by their low one.
spec fn keep_order(highs: [u64], lows: [u64]) -> Bool {
  every i, a in highs {
    every j, b in lows {
      every k, c in highs {
        every l, d in lows { (i > k or (i == k and j >= l)) or a | b < c | d }
      }
    }
  }
}

spec fn are_patterns(axes: [Axis], mask: u64, patterns: [u64]) -> Bool {
  are_increasing(patterns)
    and (every pattern in patterns {
      is_within(pattern, span_of(axes)) and is_pattern(axes, mask, pattern)
    })
    and every word: u64 {
      if every axis in axes { axis.names(word) } { patterns.has(word & span_of(axes) & mask) }
    }
}

proof fn patterns_grow(
  layout: Layout,
  at: Int,
  mask: u64,
  highs: [u64],
  lows: [u64],
  pairs: [u64],
) {
  spec axis = layout.axes[at]

  require 0 <= at < layout.axes.size, are_patterns(layout.axes[..at], mask, highs)
  require are_increasing(lows), every digits in axis.digits { lows.has(digits & mask) }
  require every low in lows { axis.can_have(mask, low) }
  require are_pairs(pairs, highs, lows), not keep_order(highs, lows) or are_increasing(pairs)

  claim are_patterns(layout.axes[..at + 1], mask, pairs)

  above = span_of(layout.axes[..at])
  span_is_above(layout.axes[..at], axis.span)
  prove span_of(layout.axes[..at + 1]) == above | axis.span
  prove every i, a in highs {
    every j, b in lows {
      every k, c in highs {
        every l, d in lows { (i > k or (i == k and j >= l)) or a | b < c | d }
      }
    }
  } by {
    pairs_order(a, b, c, d, above, axis.span)
  }

  prove every high in highs {
    every low in lows {
      is_within(high | low, above | axis.span)
        and is_pattern(layout.axes[..at + 1], mask, high | low)
    }
  } by {
    fields_join(high, low, above, axis.span)
    one_axis_changes(layout, at, high, low)
  }

  prove every word: u64 {
    if every each in layout.axes[..at + 1] { each.names(word) } {
      pairs.has(word & (above | axis.span) & mask)
    }
  } by {
    prove highs.has(word & above & mask), lows.has(word & axis.span & mask)
    prove word & (above | axis.span) & mask
      == (word & above & mask) | (word & axis.span & mask) by bits
  }
}
