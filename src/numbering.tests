import random
import ./samples { Shape, any_trees, chain, flat, layout_of, small_layout }

const many_items = 1 << 20

test "an exact numbering has a number for each key, and for no other word" {
  layout = small_layout()
  numbering = Numbering.of(layout, 0xff, many_items) else panic("eight bits can be numbered")

  // Seven places by six industries, with the places eight apart.
  expect numbering.is_exact and numbering.size == 6 * 8 + 6
  for word in 0..256 {
    expect (numbering.number(u64(word)) < numbering.size)
      == (layout.key_from_bits(u64(word), layout.checksum) is not none)
  }
}

test "a wide classification is cut in two, and a wider one isn't numbered" {
  layout = Layout([chain("a", 50)])
  expect Numbering.of(layout, (1 << 24) - 1, many_items)?.is_exact == false
  expect Numbering.of(layout, layout.finest().mask, many_items) is none
}

test "there's no numbering with more numbers than the limit" {
  // The first has too many patterns, and the second too many once its gaps are counted.
  layout = Layout([flat("a", 4096), flat("b", each(4096, 2048))])
  expect Numbering.of(layout, layout.finest().mask, many_items) is none
}

test "patterns are numbered in order" (seed: u32) {
  var rng = random.new(seed)
  layout = layout_of(any_trees(edit rng, each(Shape.all)))
  mask = layout.finest().mask & ((1 << rng.below(20)) - 1)
  numbering = Numbering.of(layout, mask, many_items) else panic("19 bits can be numbered")
  var last = -1
  for pattern in layout.patterns(mask) {
    expect last < numbering.number(pattern) < numbering.size
    last = numbering.number(pattern)
  }
}
