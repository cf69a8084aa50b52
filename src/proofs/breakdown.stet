// Why each of a parent's records is under just one of its children, or else in its unspecified
// share.
part of breakdown

internal spec fn Split.comes_from(self, source: Table) -> Bool {
  @parents.comes_from(source) and @children.comes_from(source)
}

proof fn finer_grain_is_whole(layout: Layout, at: Int, grain: Grain, finer: Grain, level: Int) {
  require 0 <= at < layout.axes.size,
    layout.has_grain(grain),
    layout.axes[at].adds_level(grain, finer, level)

  claim layout.has_grain(finer), is_within(finer.mask, grain.mask | layout.axes[at].span)

  axis = layout.axes[at]
  masks_grow(axis, level, level + 1)
  one_axis_changes(layout, at, grain.mask, axis.depth_masks[level + 1])
  prove finer.mask & axis.span == axis.depth_masks[level + 1]
}

spec fn child_word(axis: Axis, parent: Key, child: Int) -> u64 {
  (parent.word & ~axis.span) | axis.digits_at(child)
}

// The parent's own word, and then its children's.
spec fn family_of(axis: Axis, at: Int, parent: Key, count: Int) -> [u64] {
  require 0 <= at < axis.tree.nodes.size, count >= 0
  claim result.size == count + 1, result[0] == parent.word
  claim every i in 1..result.size {
    result[i] == child_word(axis, parent, axis.tree.nodes[at].first_child + i - 1)
  }

  [parent.word] + range_list(0, count)
    .map(child => child_word(axis, parent, axis.tree.nodes[at].first_child + child))
}

// The words are all different, and are just the keys in the table that fall under the first of
// them.
spec fn is_family(words: [u64], cells: [Cell], grain: Grain) -> Bool {
  words.size > 0
    and are_different(words)
    and (every word in words { word & grain.mask == words[0] })
    and every cell in cells {
      cell.key.word & grain.mask != words[0] or words.has(cell.key.word)
    }
}

spec fn are_different(words: [u64]) -> Bool {
  every j in 0..words.size {
    every i in 0..j { words[i] != words[j] }
  }
}

// A parent's key at the coarser grain names this node.
spec fn is_parent(axis: Axis, at: Int, parent: Key, coarse: Grain) -> Bool {
  0 <= at < axis.tree.nodes.size
    and parent.word & axis.span == axis.digits_at(at)
    and is_within(parent.word, coarse.mask)
}

proof fn child_is_under_parent(
  axis: Axis,
  at: Int,
  parent: Key,
  coarse: Grain,
  fine: Grain,
  level: Int,
  child: Int,
) {
  spec node = axis.tree.nodes[at]
  spec word = child_word(axis, parent, child)

  require is_parent(axis, at, parent, coarse),
    axis.adds_level(coarse, fine, level),
    not axis.divides(node, coarse)
  require node.first_child <= child < node.first_child + node.child_count

  claim word & coarse.mask == parent.word, word & axis.span == axis.digits_at(child)

  parent_is_shallow(axis, at, parent, coarse, fine, level)
  if node.depth < level { masks_grow(axis, node.depth + 1, level) }
  prove node.depth == level, axis.tree.ancestor(child, level) == at
  digits_fit(axis, child, level + 1)
  masked_field(axis, word, coarse.mask, child, level)
  prove word & coarse.mask & ~axis.span == parent.word & ~axis.span
  halves_agree(word & coarse.mask, parent.word, axis.span)
}

proof fn parent_is_shallow(
  axis: Axis,
  at: Int,
  parent: Key,
  coarse: Grain,
  fine: Grain,
  level: Int,
) {
  require is_parent(axis, at, parent, coarse), axis.adds_level(coarse, fine, level)

  claim axis.tree.nodes[at].depth <= level

  masked_field(axis, parent.word, coarse.mask, at, level)
  digits_differ(axis, at, axis.tree.ancestor(at, level))
}

// A finer key under the parent either names the same node, or one of its children at the new level.
proof fn key_is_in_family(
  axis: Axis,
  at: Int,
  parent: Key,
  coarse: Grain,
  fine: Grain,
  level: Int,
  word: u64,
  own: Int,
) {
  spec node = axis.tree.nodes[at]

  require is_parent(axis, at, parent, coarse), axis.adds_level(coarse, fine, level)
  require is_parent(axis, own, Key { word }, fine), word & coarse.mask == parent.word

  claim word == child_word(axis, parent, own), own != at or word == parent.word
  claim own == at
    or (node.first_child <= own < node.first_child + node.child_count
      and not axis.divides(node, coarse))

  masks_grow(axis, level, level + 1)
  prove word & ~axis.span == parent.word & ~axis.span
  masked_field(axis, word, coarse.mask, own, level)
  digits_differ(axis, at, axis.tree.ancestor(own, level))
  masked_field(axis, word, fine.mask, own, level + 1)
  digits_differ(axis, own, axis.tree.ancestor(own, level + 1))
  if own == at { halves_agree(word, parent.word, axis.span) }
  if own != at {
    prove axis.tree.nodes[own].depth == level + 1, axis.tree.nodes[own].parent == at
    digits_differ(axis, own, at)
    prove fine.mask != coarse.mask
  }
}

proof fn family_is_whole(split: Split, at: Int, parent: Key, count: Int) {
  spec axis = split.parents.layout.axes[split.axis]
  spec node = axis.tree.nodes[at]
  spec coarse = split.parents.grain
  spec words = family_of(axis, at, parent, count)

  require is_parent(axis, at, parent, coarse),
    count == if axis.divides(node, coarse) { 0 } else { node.child_count }

  claim is_family(words, split.children.cells, coarse)

  prove every cell in split.children.cells {
    axis.names(cell.key.word) and is_within(cell.key.word, split.children.grain.mask)
  }

  prove every level in 0..axis.depth_masks.size {
    if axis.adds_level(coarse, split.children.grain, level) {
      is_family(words, split.children.cells, coarse)
    }
  } by {
    level_has_family(
      axis, at, parent, coarse, split.children.grain, level, count, split.children.cells,
    )
  }
}

proof fn level_has_family(
  axis: Axis,
  at: Int,
  parent: Key,
  coarse: Grain,
  fine: Grain,
  level: Int,
  count: Int,
  cells: [Cell],
) {
  spec node = axis.tree.nodes[at]
  spec words = family_of(axis, at, parent, count)

  require is_parent(axis, at, parent, coarse),
    count == if axis.divides(node, coarse) { 0 } else { node.child_count }
  require axis.adds_level(coarse, fine, level)
  require every cell in cells {
    axis.names(cell.key.word) and is_within(cell.key.word, fine.mask)
  }

  claim is_family(words, cells, coarse)

  prove every i in 1..words.size {
    words[i] & coarse.mask == parent.word
      and words[i] & axis.span == axis.digits_at(node.first_child + i - 1)
  } by {
    child_is_under_parent(axis, at, parent, coarse, fine, level, node.first_child + i - 1)
  }

  prove every j in 0..words.size {
    every i in 0..j { words[i] != words[j] }
  } by {
    digits_differ(
      axis,
      if i == 0 { at } else { node.first_child + i - 1 },
      node.first_child + j - 1,
    )
  }

  prove every cell in cells {
    every own in 0..axis.tree.nodes.size {
      if cell.key.word & coarse.mask == parent.word
          and cell.key.word & axis.span == axis.digits_at(own) {
        words.has(cell.key.word)
      }
    }
  } by {
    key_is_in_family(axis, at, parent, coarse, fine, level, cell.key.word, own)
  }
}

proof fn figures_add_up(words: [u64], source: Table, coarse: Grain, is_amount: Bool) {
  spec mask = source.grain.mask
  spec parent = Figure { mask: coarse.mask, word: words[0], is_amount }

  require is_family(words, source.cells, coarse)

  claim words.sum(word => Figure { mask, word, is_amount }.over(source.cells))
    == parent.over(source.cells)

  sum_by_rows_or_columns(
    words,
    source.cells,
    (word, cell) => Figure { mask, word, is_amount }.share(cell),
    word => Figure { mask, word, is_amount }.over(source.cells),
    cell => parent.share(cell),
  )
}

proof fn children_are_figures(children: [Child], words: [u64], source: Table) {
  spec mask = source.grain.mask

  require words.size == children.size
  require every at, child in children { is_total_of(child.total, source.cells, mask, words[at]) }

  claim children.sum(child => child.total.records)
    == words.sum(word => Figure { mask, word }.over(source.cells))
  claim children.sum(child => child.total.amount)
    == words.sum(word => Figure { mask, word, is_amount: true }.over(source.cells))

  if words.size > 0 {
    children_are_figures(children[..words.size - 1], words[..words.size - 1], source)
  }
}

proof fn totals_add_up(
  parent: Total,
  own: Total,
  children: [Child],
  source: Table,
  coarse: Grain,
  words: [u64],
) {
  require is_family(words, source.cells, coarse), words.size == children.size + 1
  require is_total_of(parent, source.cells, coarse.mask, words[0]),
    is_total_of(own, source.cells, source.grain.mask, words[0])
  require every at, child in children {
    is_total_of(child.total, source.cells, source.grain.mask, words[at + 1])
  }

  claim own.records + children.sum(child => child.total.records) == parent.records
  claim own.amount + children.sum(child => child.total.amount) == parent.amount

  figures_add_up(words, source, coarse, false)
  figures_add_up(words, source, coarse, true)
  children_are_figures(children, words[1..], source)
}
