// Why adding each node's children in turn builds the tree that the rows describe.
part of classification

spec fn have_unique_codes(rows: [(Str, Str)]) -> Bool {
  every j in 0..rows.size {
    rows[j].0 != "" and every i in 0..j { rows[i].0 != rows[j].0 }
  }
}

spec fn have_own_codes(nodes: [Node]) -> Bool {
  every j in 0..nodes.size {
    every i in 0..j { nodes[i].code != nodes[j].code }
  }
}

spec fn has_row(rows: [(Str, Str)], code: Str, parent: Str) -> Bool {
  any row in rows { row.0 == code and row.1 == parent }
}

spec fn are_from_rows(nodes: [Node], rows: [(Str, Str)]) -> Bool {
  every at in 1..nodes.size {
    nodes[at].parent < at and has_row(rows, nodes[at].code, nodes[nodes[at].parent].code)
  }
}

// The nodes before `end` have been given their children, and the others have none yet.
spec fn is_built_up_to(nodes: [Node], end: Int, rows: [(Str, Str)]) -> Bool {
  every at, node in nodes {
    if at < end { has_its_children(nodes, node, rows) } else { node.child_count == 0 }
  }
}

spec fn adds_family(before: [Node], after: [Node], parent: Int, codes: [Text]) -> Bool {
  0 <= parent < before.size
    and after.size == before.size + codes.size
    and after[parent].first_child == before.size
    and after[parent].child_count == codes.size
    and (every at in 0..before.size {
      after[at].code == before[at].code
        and after[at].depth == before[at].depth
        and after[at].parent == before[at].parent
        and (at == parent or after[at] == before[at])
    })
    and every at in before.size..after.size {
      after[at].code == codes[at - before.size]
        and after[at].parent == parent
        and after[at].depth == before[parent].depth + 1
        and after[at].first_child == 0
        and after[at].child_count == 0
    }
}

proof fn children_are_rows(rows: [(Str, Str)], parent: Str) {
  spec codes = children_in(rows, parent)

  require have_unique_codes(rows)

  claim every code in codes { has_row(rows, code, parent) }
  claim every j in 0..codes.size {
    every i in 0..j { codes[i] != codes[j] }
  }

  if rows.size > 0 { children_are_rows(rows[..rows.size - 1], parent) }
}

proof fn family_keeps_tree(
  before: [Node],
  after: [Node],
  at: Int,
  codes: [Text],
  rows: [(Str, Str)],
) {
  require adds_family(before, after, at, codes), codes == children_in(rows, before[at].code)
  require is_tree(before), is_built_up_to(before, at, rows)

  claim is_tree(after)
  claim is_built_up_to(after, at + 1, rows)
}

// A code has only one row, and so only one parent, whose children are only added once.
proof fn family_has_new_codes(
  before: [Node],
  after: [Node],
  at: Int,
  codes: [Text],
  rows: [(Str, Str)],
) {
  require adds_family(before, after, at, codes), codes == children_in(rows, before[at].code)
  require is_tree(before), before[at].child_count == 0
  require have_unique_codes(rows), are_from_rows(before, rows), have_own_codes(before)

  claim are_from_rows(after, rows)
  claim have_own_codes(after)

  children_are_rows(rows, before[at].code)

  // None of the new children is in the tree already.
  prove every i in 0..before.size { not has_row(rows, before[i].code, before[at].code) }
}

proof fn nodes_are_few(nodes: [Node], rows: [(Str, Str)]) {
  require nodes.size > 0, are_from_rows(nodes, rows), have_own_codes(nodes)

  claim nodes.size <= rows.size + 1

  pigeonhole(nodes[1..], node => node.code.bytes, rows.map(row => row.0.bytes))
}
