// Why the classifications' fields can be filled in and compared one at a time.
part of layout

proof fn span_is_above(axes: [Axis], low: u64) {
  claim is_above(span_of(axes), low) == every axis in axes { is_above(axis.span, low) }

  if axes.last() is some(last) {
    rest = span_of(axes[..axes.size - 1])
    span_is_above(axes[..axes.size - 1], low)
    prove is_above(rest | last.span, low)
      == (is_above(rest, low) and is_above(last.span, low)) by bits
  }
}

proof fn span_has_each(axes: [Axis], at: Int) {
  require 0 <= at < axes.size

  claim is_within(axes[at].span, span_of(axes))

  if at < axes.size - 1 { span_has_each(axes[..axes.size - 1], at) }
}

// A classification's fields are in the layout's bits, and apart from every other one's.
internal proof fn span_is_apart(layout: Layout, at: Int) {
  require 0 <= at < layout.axes.size

  claim is_within(layout.axes[at].span, layout.finest().mask)
  claim every other, axis in layout.axes {
    other == at or axis.span & layout.axes[at].span == 0
  } by {
    above_is_apart(axis.span, layout.axes[at].span)
    above_is_apart(layout.axes[at].span, axis.span)
  }

  span_has_each(layout.axes, at)
}

proof fn spans_agree(axes: [Axis], a: u64, b: u64) {
  require every axis in axes { a & axis.span == b & axis.span }

  claim a & span_of(axes) == b & span_of(axes)

  if axes.size > 0 { spans_agree(axes[..axes.size - 1], a, b) }
}

// Words are equal if they are in each classification.
internal proof fn words_agree(layout: Layout, a: u64, b: u64) {
  require is_within(a, layout.finest().mask), is_within(b, layout.finest().mask)
  require every axis in layout.axes { a & axis.span == b & axis.span }

  claim a == b

  spans_agree(layout.axes, a, b)
}

// Setting bits in one classification's fields leaves the others' alone.
internal proof fn one_axis_changes(layout: Layout, at: Int, word: u64, added: u64) {
  require 0 <= at < layout.axes.size, is_within(added, layout.axes[at].span)

  claim (word | added) & layout.axes[at].span == (word & layout.axes[at].span) | added
  claim is_within(word | added, layout.finest().mask) == is_within(word, layout.finest().mask)
  claim every other, axis in layout.axes {
    other == at or (word | added) & axis.span == word & axis.span
  }

  span_is_apart(layout, at)
}

proof fn packs_next(layout: Layout, codes: [Str], at: Int, word: u64, digits: u64) {
  require 0 <= at < codes.size, codes.size == layout.axes.size
  require packs(layout.axes[..at], codes[..at], word), layout.axes[at].has_digits(codes[at], digits)

  claim packs(layout.axes[..at + 1], codes[..at + 1], word | digits)

  axis = layout.axes[at]
  digits_fit(axis, axis.tree.positions[codes[at]], axis.depth_masks.size - 1)
  span_is_above(layout.axes[..at], axis.span)
  fields_join(word, digits, span_of(layout.axes[..at]), axis.span)
  one_axis_changes(layout, at, word, digits)
}

proof fn unnamed_is_dropped(levels: [(Str, Str)], tree: Classification) {
  require every pair in levels { pair.0 != tree.name }

  claim depth_in(levels, tree) == 0
}

proof fn keeps_next(layout: Layout, levels: [(Str, Str)], mask: u64, at: Int) {
  spec axis = layout.axes[at]
  spec earlier = levels[..levels.size - 1]

  require 0 <= at < layout.axes.size, levels.size > 0, levels[levels.size - 1].0 == axis.tree.name
  require layout.keeps(earlier, mask), every pair in earlier { pair.0 != axis.tree.name }

  claim layout.keeps(levels, mask | axis.depth_masks[depth_in(levels, axis.tree)])

  unnamed_is_dropped(earlier, axis.tree)
  masks_grow(axis, 0, depth_in(levels, axis.tree))
  one_axis_changes(layout, at, mask, axis.depth_masks[depth_in(levels, axis.tree)])
}

// Masking a word gives, in each classification, the digits of the ancestor of the node that it
// names.
internal proof fn masked_field(axis: Axis, word: u64, mask: u64, at: Int, depth: Int) {
  require 0 <= at < axis.tree.nodes.size, word & axis.span == axis.digits_at(at)
  require axis.depth_masks.get(depth) == mask & axis.span

  claim word & mask & axis.span == axis.digits_at(axis.tree.ancestor(at, depth))

  mask_gives_ancestor(axis, at, depth)
}

internal proof fn masked_key_is_named(layout: Layout, word: u64, grain: Grain) {
  require layout.names(word), layout.has_grain(grain)

  claim layout.names(word & grain.mask)

  prove every axis in layout.axes { axis.names(word & grain.mask) } by {
    if axis.digits.find(word & axis.span) is some(at)
        and axis.depth_masks.find(grain.mask & axis.span) is some(depth) {
      masked_field(axis, word, grain.mask, at, depth)
    }
  }
}
