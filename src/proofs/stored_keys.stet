// Why layouts of the same trees give the same keys, whatever their levels are.
part of layout

// The names are the same, and so are each parent's children. The levels may differ.
internal spec fn are_same_trees(a: [Classification], b: [Classification]) -> Bool {
  a.size == b.size and every at, tree in a { tree.name == b[at].name and tree.nodes == b[at].nodes }
}

// The bits of the tree's first so many levels.
spec fn bits_down_to(tree: Classification, depth: Int) -> Int {
  require 0 <= depth <= tree.most_children.size

  tree.most_children[..depth].sum(count => digit_width(count))
}

// Its fields start just below bit `top`, and each is no wider than it has to be.
spec fn Axis.starts_at(self, top: Int) -> Bool {
  every depth, edge in @edges { edge == top - bits_down_to(@tree, depth) }
}

internal spec fn Layout.is_laid_out_from(self, trees: [Classification]) -> Bool {
  @axes.size == trees.size
    and @bits == trees.sum(tree => tree.bits_required())
    and every at, axis in @axes {
      identical(axis.tree, trees[at])
        and axis.starts_at(trees[at..].sum(tree => tree.bits_required()))
    }
}

// A level that only one of the trees has takes no bits.
proof fn widths_agree(a: Classification, b: Classification, depth: Int) {
  require a.nodes == b.nodes, 0 <= depth
  decreases depth

  claim bits_down_to(a, min(depth, a.levels.size)) == bits_down_to(b, min(depth, b.levels.size))

  if depth > 0 {
    widths_agree(a, b, depth - 1)
    prove (a.most_children.get(depth - 1) else 0) == (b.most_children.get(depth - 1) else 0)
  }
}

proof fn tops_agree(a: [Classification], b: [Classification]) {
  require are_same_trees(a, b)

  claim a.sum(tree => tree.bits_required()) == b.sum(tree => tree.bits_required())

  if a.size > 0 {
    last = a.size - 1
    tops_agree(a[..last], b[..last])
    widths_agree(a[last], b[last], max(a[last].levels.size, b[last].levels.size))
  }
}

proof fn digits_agree(a: Axis, b: Axis, top: Int, at: Int) {
  require a.tree.nodes == b.tree.nodes, a.starts_at(top), b.starts_at(top)
  require 0 <= at < a.tree.nodes.size
  decreases at

  claim a.digits_at(at) == b.digits_at(at)

  if at > 0 {
    digits_agree(a, b, top, a.tree.nodes[at].parent)
    widths_agree(a.tree, b.tree, a.tree.nodes[at].depth)
  }
}

proof fn fields_agree(a: Axis, b: Axis, top: Int, code: Str, word: u64) {
  require a.tree.nodes == b.tree.nodes, a.starts_at(top), b.starts_at(top)
  require a.has_digits(code, word & a.span)

  claim b.has_digits(code, word & b.span), b.names(word)

  widths_agree(a.tree, b.tree, max(a.tree.levels.size, b.tree.levels.size))
  prove a.edges[0] == b.edges[0], a.edges[a.edges.size - 1] == b.edges[b.edges.size - 1]
  digits_agree(a, b, top, a.tree.positions[code])
}

internal proof fn keys_agree(
  before: [Classification],
  after: [Classification],
  writer: Layout,
  reader: Layout,
  codes: [Str],
  word: u64,
) {
  require are_same_trees(before, after), packs(writer.axes, codes, word)
  require writer.is_laid_out_from(before), reader.is_laid_out_from(after)

  claim packs(reader.axes, codes, word), reader.names(word)

  tops_agree(before, after)
  prove every at, axis in reader.axes {
    axis.has_digits(codes[at], word & axis.span) and axis.names(word)
  } by {
    tops_agree(before[at..], after[at..])
    fields_agree(
      writer.axes[at],
      axis,
      before[at..].sum(tree => tree.bits_required()),
      codes[at],
      word,
    )
  }
}
