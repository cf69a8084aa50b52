// Why each category has digits of its own, which start with those of its ancestors.
part of layout

spec fn has_its_digits(digits: [u64], nodes: [Node], edges: [BitCount], at: Int) -> Bool {
  if not 0 <= at < min(digits.size, nodes.size) { return false }
  node = nodes[at]
  if node.parent >= at or node.depth >= edges.size { return false }
  digit = at - nodes[node.parent].first_child + 1
  1 <= digit <= nodes[node.parent].child_count
    and edges[node.depth] < word_bits
    and digits[at] == digits[node.parent] | (u64(digit) <<% edges[node.depth])
}

// The mask of the levels down to this node's.
internal spec fn Axis.mask_of(self, at: Int) -> u64 {
  require 0 <= at < @tree.nodes.size

  @depth_masks[@tree.nodes[at].depth]
}

// The word starts with this node's digits.
spec fn Axis.leads_to(self, at: Int, word: u64) -> Bool {
  0 <= at < @tree.nodes.size and word & @mask_of(at) == @digits[at]
}

proof fn fields_meet(bottom: BitCount, middle: BitCount, top: BitCount) {
  require bottom <= middle <= top

  claim bits_between(bottom, top)
    == bits_between(middle, top) | bits_between(bottom, middle) by bits
  claim is_above(bits_between(middle, top), bits_between(bottom, middle)) by bits
}

internal proof fn masks_grow(axis: Axis, coarse: Int, fine: Int) {
  require 0 <= coarse <= fine < axis.depth_masks.size

  claim is_within(axis.depth_masks[coarse], axis.depth_masks[fine])
  claim is_within(axis.depth_masks[fine], axis.span), axis.depth_masks[0] == 0

  fields_meet(axis.edges[fine], axis.edges[coarse], axis.edges[0])
  fields_meet(axis.edges[axis.edges.size - 1], axis.edges[fine], axis.edges[0])
}

proof fn digit_fits(digit: u64, bottom: BitCount, top: BitCount) {
  require bottom <= top, bottom < word_bits, digit < 1 << (top - bottom)

  claim is_within(digit <<% bottom, bits_between(bottom, top)),
      (digit <<% bottom) >> bottom == digit by {
    cases bottom
  }

  prove digit <= bits_below(top - bottom)
}

// What a node's digits have beyond its parent's is its place among its siblings.
spec fn Axis.extends_parent(self, at: Int) -> Bool {
  require 0 < at < @tree.nodes.size

  node = @tree.nodes[at]
  @leads_to(node.parent, @digits[at])
    and @digits[at] != @digits[node.parent]
    and @edges[node.depth] < word_bits
    and (@digits[at] & ~@mask_of(node.parent)) >> @edges[node.depth]
      == at - @tree.nodes[node.parent].first_child + 1
}

proof fn digits_extend(axis: Axis, at: Int) {
  require 0 <= at < axis.tree.nodes.size
  decreases at

  claim is_within(axis.digits[at], axis.mask_of(at)), at == 0 or axis.extends_parent(at)

  if at > 0 {
    node = axis.tree.nodes[at]
    digits_extend(axis, node.parent)
    prove has_its_digits(axis.digits, axis.tree.nodes, axis.edges, at)
    digit = u64(at - axis.tree.nodes[node.parent].first_child + 1)
    digit_extends(
      axis.digits[node.parent],
      digit,
      axis.edges[node.depth],
      axis.edges[node.depth - 1],
      axis.edges[0],
    )
  }
}

proof fn digit_extends(parent: u64, digit: u64, bottom: BitCount, middle: BitCount, top: BitCount) {
  spec child = parent | (digit <<% bottom)

  require bottom <= middle <= top, bottom < word_bits, 0 < digit < 1 << (middle - bottom)
  require is_within(parent, bits_between(middle, top))

  claim is_within(child, bits_between(bottom, top)), child & bits_between(middle, top) == parent
  claim child != parent, (child & ~bits_between(middle, top)) >> bottom == digit

  digit_fits(digit, bottom, middle)
  fields_meet(bottom, middle, top)
  fields_join(parent, digit <<% bottom, bits_between(middle, top), bits_between(bottom, middle))
}

// A node's digits fit in the mask of its own level, and of any finer one.
internal proof fn digits_fit(axis: Axis, at: Int, depth: Int) {
  require 0 <= at < axis.tree.nodes.size, axis.tree.nodes[at].depth <= depth < axis.depth_masks.size

  claim is_within(axis.digits_at(at), axis.depth_masks[depth]),
    is_within(axis.digits_at(at), axis.span)

  digits_extend(axis, at)
  masks_grow(axis, axis.tree.nodes[at].depth, depth)
}

internal proof fn mask_gives_ancestor(axis: Axis, at: Int, depth: Int) {
  require 0 <= at < axis.tree.nodes.size, 0 <= depth < axis.depth_masks.size
  decreases at

  claim axis.digits_at(at) & axis.depth_masks[depth]
    == axis.digits_at(axis.tree.ancestor(at, depth))

  node = axis.tree.nodes[at]
  if node.depth <= depth {
    digits_fit(axis, at, depth)
  } else {
    digits_extend(axis, at)
    mask_gives_ancestor(axis, node.parent, depth)
    masks_grow(axis, depth, node.depth - 1)
    mask_twice(axis.digits[at], axis.mask_of(node.parent), axis.depth_masks[depth])
  }
}

internal proof fn digits_differ(axis: Axis, a: Int, b: Int) {
  require 0 <= a < axis.tree.nodes.size, 0 <= b < axis.tree.nodes.size
  decreases a

  claim (axis.digits_at(a) == axis.digits_at(b)) == (a == b)

  (x, y) = (axis.tree.nodes[a], axis.tree.nodes[b])
  digits_extend(axis, a)
  digits_extend(axis, b)
  if x.depth > y.depth { digits_fit(axis, b, x.depth - 1) }
  if y.depth > x.depth { digits_fit(axis, a, y.depth - 1) }
  if a > 0 and b > 0 { digits_differ(axis, x.parent, y.parent) }
}

// Digits that start with a node's, and have more, go on with those of one of its children.
internal proof fn descendant_has_child(axis: Axis, at: Int, end: Int) {
  spec depth = axis.tree.nodes[at].depth + 1
  spec child = axis.tree.ancestor(end, depth)

  require 0 <= at < axis.tree.nodes.size, 0 <= end < axis.tree.nodes.size
  require axis.digits_at(end) & axis.mask_of(at) == axis.digits_at(at), end != at

  claim depth <= axis.tree.nodes[end].depth < axis.depth_masks.size,
    child > 0,
    axis.tree.nodes[child].parent == at
  claim axis.digits_at(end) & axis.depth_masks[depth] == axis.digits_at(child)

  mask_gives_ancestor(axis, end, depth - 1)
  digits_differ(axis, at, axis.tree.ancestor(end, depth - 1))
}

proof fn next_digit_is_child(axis: Axis, at: Int, end: Int) {
  spec node = axis.tree.nodes[at]
  spec rest = axis.digits[end] & ~axis.mask_of(at)

  require 0 <= end < axis.tree.nodes.size, axis.leads_to(at, axis.digits[end]), rest != 0

  claim node.child_count > 0, axis.edges[node.depth + 1] < word_bits
  claim 1 <= rest >> axis.edges[node.depth + 1] <= node.child_count

  descendant_has_child(axis, at, end)
  digits_extend(axis, axis.tree.ancestor(end, node.depth + 1))
  digits_fit(axis, end, axis.tree.nodes[end].depth)
  next_field(
    axis.digits[end],
    axis.edges[axis.edges.size - 1],
    axis.edges[node.depth + 1],
    axis.edges[node.depth],
    axis.edges[0],
  )
}

// What's left of a word below `middle` is a digit from `bottom` up, and then the rest.
proof fn next_field(word: u64, end: BitCount, bottom: BitCount, middle: BitCount, top: BitCount) {
  spec rest = word & ~bits_between(middle, top)
  spec field = word & bits_between(bottom, top) & ~bits_between(middle, top)

  require end <= bottom <= middle <= top,
    bottom < word_bits,
    is_within(word, bits_between(end, top))

  claim rest >> bottom == field >> bottom, (rest >> bottom) <<% bottom == field
  claim rest & bits_below(bottom) == word & ~bits_between(bottom, top) by bits
  claim word & bits_between(bottom, top) == (word & bits_between(middle, top)) | field by bits

  prove field == rest & ~bits_below(bottom) by bits
  shift_drops_low_bits(rest, bottom)
}

proof fn shift_drops_low_bits(word: u64, edge: BitCount) {
  require edge < word_bits

  claim word >> edge == (word & ~bits_below(edge)) >> edge
  claim (word >> edge) <<% edge == word & ~bits_below(edge)
}

proof fn child_leads_on(axis: Axis, at: Int, word: u64) {
  spec node = axis.tree.nodes[at]
  spec edge = axis.edges[node.depth + 1]
  spec rest = word & ~axis.mask_of(at)
  spec child = node.first_child + Int(rest >> edge) - 1

  require axis.leads_to(at, word), is_within(word, axis.span), node.child_count > 0
  require edge < word_bits, 1 <= rest >> edge <= node.child_count

  claim axis.leads_to(child, word), rest & bits_below(edge) == word & ~axis.mask_of(child)

  prove axis.tree.nodes[child].parent == at,
    has_its_digits(axis.digits, axis.tree.nodes, axis.edges, child)
  next_field(word, axis.edges[axis.edges.size - 1], edge, axis.edges[node.depth], axis.edges[0])
}
