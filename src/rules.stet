// The rules in NOTES.md that compare several calls. Each is proved of the package's real functions.
import ./layout { Layout, depth_in, digits_differ, masked_field, packs, words_agree }

// Different codes never share a key.
pub proof fn codes_have_their_own_key(layout: Layout, a: [Str], b: [Str]) {
  claim if layout.key(a) returns first and layout.key(b) returns second {
    first != second or a == b
  }

  if layout.key(a) returns first and layout.key(b) returns second and first == second {
    same_word_has_same_codes(layout, a, b, first.word)
  }
}

pub proof fn key_gives_back_its_codes(layout: Layout, codes: [Str]) {
  claim if layout.key(codes) returns key { layout.codes(key) == codes }

  if layout.key(codes) returns key and layout.codes(key) returns found {
    same_word_has_same_codes(layout, codes, found, key.word)
  }
}

// Masking a key gives the key of its codes' ancestors, at the levels that the grain was made from.
pub proof fn mask_gives_ancestors(
  layout: Layout,
  codes: [Str],
  levels: [(Str, Str)],
  ancestors: [Str],
) {
  require codes.size == layout.axes.size, ancestors.size == layout.axes.size
  require every at, axis in layout.axes {
    axis.tree.positions.get(codes[at]) is some(node)
      and ancestors[at]
        == axis.tree.nodes[axis.tree.ancestor(node, depth_in(levels, axis.tree))].code
  }

  claim if layout.grain(levels) returns grain {
    layout.key(codes).coarsened(grain) == layout.key(ancestors)
  }

  if layout.grain(levels) returns grain
      and layout.key(codes) returns key
      and layout.key(ancestors) returns expected {
    prove every at, axis in layout.axes {
      key.word & grain.mask & axis.span == expected.word & axis.span
    } by {
      masked_field(
        axis,
        key.word,
        grain.mask,
        axis.tree.positions[codes[at]],
        depth_in(levels, axis.tree),
      )
    }

    words_agree(layout, key.word & grain.mask, expected.word)
  }
}

proof fn same_word_has_same_codes(layout: Layout, a: [Str], b: [Str], word: u64) {
  require packs(layout.axes, a, word), packs(layout.axes, b, word)

  claim a == b

  prove every at, axis in layout.axes { a[at] == b[at] } by {
    digits_differ(axis, axis.tree.positions[a[at]], axis.tree.positions[b[at]])
  }
}
