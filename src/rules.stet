// The rules in NOTES.md that compare several calls. Each is proved of the package's real functions.
import ./cells { Record }
import ./checksum { checksum_of }
import ./classification { Classification, has_its_children }
import ./figures { Figure, table_is_unique }
import ./keys { Grain, Key }
import ./layout {
  Layout, are_same_trees, depth_in, digits_differ, keys_agree, masked_field, packs, words_agree,
}
import ./tables { Label, Table }
import ./tally { Tally }

// A table is the same whichever finer table it came from, and however that one was made.
pub proof fn table_ignores_its_source(finest: Table, a: Table, b: Table, grain: Grain) {
  require a.comes_from(finest), b.comes_from(finest)

  claim if a.coarsened(grain) returns first { first.comes_from(finest) }
  claim if a.coarsened(grain) returns first and b.coarsened(grain) returns second {
    first.cells == second.cells
  }

  if a.coarsened(grain) returns first and b.coarsened(grain) returns second {
    table_is_unique(first.cells, second.cells, grain)
  }
}

// In every table, a cell's total is that of the records which were added with a key that falls in
// it.
pub proof fn record_is_counted_once(tally: Tally, built: Table, key: Key) {
  spec own =
    tally.added.filter(record => record.key.coarsened(built.grain) == key.coarsened(built.grain))

  claim if tally.finish() returns finest
      and built.comes_from(finest)
      and finest.layout.names(key.word) {
    built.total(key).records == own.size
      and built.total(key).amount == own.sum(record => record.amount)
  }

  figures_count_records(tally.added, built.grain, key)
}

proof fn figures_count_records(records: [Record], grain: Grain, key: Key) {
  spec own = records.filter(record => record.key.coarsened(grain) == key.coarsened(grain))
  spec count = Figure { mask: grain.mask, word: key.coarsened(grain).word }

  claim count.over(records) == own.size
  claim Figure { ..count, is_amount: true }.over(records) == own.sum(record => record.amount)

  if records.size > 0 {
    figures_count_records(records[..records.size - 1], grain, key)
  }
}

// A level's count, which decides the width of its field, is the most rows that give one parent at
// the level above.
pub proof fn field_fits_largest_family(name: Str, levels: [Str], rows: [(Str, Str)]) {
  claim if Classification(name, levels, rows) returns tree {
    tree.most_children.size == levels.size and every depth, most in tree.most_children {
      (every node in tree.nodes {
        node.depth != depth or rows.count(row => row.1 == node.code) <= most
      })
        and (most == 0 or any node in tree.nodes {
          node.depth == depth and rows.count(row => row.1 == node.code) == most
        })
    }
  }

  if Classification(name, levels, rows) returns tree {
    prove every node in tree.nodes {
      node.child_count == rows.count(row => row.1 == node.code)
    } by {
      prove has_its_children(tree.nodes, node, rows)
    }
  }
}

// Different codes never share a key.
pub proof fn codes_have_their_own_key(layout: Layout, a: [Str], b: [Str]) {
  claim if layout.key(a) returns first and layout.key(b) returns second {
    first != second or a == b
  }

  if layout.key(a) returns first and layout.key(b) returns second and first == second {
    same_word_has_same_codes(layout, a, b, first.word)
  }
}

pub proof fn key_gives_back_its_codes(layout: Layout, codes: [Str]) {
  claim if layout.key(codes) returns key { layout.codes(key) == codes }

  if layout.key(codes) returns key and layout.codes(key) returns found {
    same_word_has_same_codes(layout, codes, found, key.word)
  }
}

// A key that is stored with its layout's checksum is read back as the codes that it was made from,
// or is refused.
pub proof fn stored_key_keeps_its_codes(
  before: [Classification],
  after: [Classification],
  codes: [Str],
) {
  // This leaves out the accident that 64 bits allow.
  require are_same_trees(before, after) or checksum_of(before) != checksum_of(after)

  claim if Layout(before) returns writer
      and Layout(after) returns reader
      and writer.key(codes) returns key
      and reader.key_from_bits(key.bits(), writer.checksum) returns found {
    are_same_trees(before, after) and found == key and reader.codes(key) == codes
  }

  if Layout(before) returns writer
      and Layout(after) returns reader
      and writer.key(codes) returns key
      and are_same_trees(before, after) {
    keys_agree(before, after, writer, reader, codes, key.word)
    if reader.codes(key) returns found { same_word_has_same_codes(reader, codes, found, key.word) }
  }
}

// A layout that is made again from the same trees accepts every key that was stored.
pub proof fn same_trees_accept_stored_key(trees: [Classification], codes: [Str]) {
  claim if Layout(trees) returns writer
      and Layout(trees) returns reader
      and writer.key(codes) returns key {
    reader.key_from_bits(key.bits(), writer.checksum) == key
  }
}

// Masking a key gives the key of its codes' ancestors, at the levels that the grain was made from.
pub proof fn mask_gives_ancestors(
  layout: Layout,
  codes: [Str],
  levels: [(Str, Str)],
  ancestors: [Str],
) {
  require codes.size == layout.axes.size, ancestors.size == layout.axes.size
  require every at, axis in layout.axes {
    axis.tree.positions.get(codes[at]) is some(node)
      and ancestors[at]
        == axis.tree.nodes[axis.tree.ancestor(node, depth_in(levels, axis.tree))].code
  }

  claim if layout.grain(levels) returns grain {
    layout.key(codes).coarsened(grain) == layout.key(ancestors)
  }

  if layout.grain(levels) returns grain
      and layout.key(codes) returns key
      and layout.key(ancestors) returns expected {
    prove every at, axis in layout.axes {
      key.word & grain.mask & axis.span == expected.word & axis.span
    } by {
      masked_field(
        axis,
        key.word,
        grain.mask,
        axis.tree.positions[codes[at]],
        depth_in(levels, axis.tree),
      )
    }

    words_agree(layout, key.word & grain.mask, expected.word)
  }
}

proof fn same_word_has_same_codes(layout: Layout, a: [Str], b: [Str], word: u64) {
  require packs(layout.axes, a, word), packs(layout.axes, b, word)

  claim a == b

  prove every at, axis in layout.axes { a[at] == b[at] } by {
    digits_differ(axis, axis.tree.positions[a[at]], axis.tree.positions[b[at]])
  }
}

// Different labels never print alike, whatever their codes.
pub proof fn labels_print_apart(a: Label, b: Label) {
  require a != b

  claim a.text() != b.text()
}
