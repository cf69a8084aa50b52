// One classification, such as place or industry: a tree of codes with a name for each level.

part proofs/classification

// A category, or the root, which stands for the whole classification and has the blank code.
internal data Node {
  code: Text,
  depth: Size,
  parent: Size = 0,
  first_child: Size = 0,
  child_count: Size = 0,
}

pub type Classification {
  pub readonly name: Text,
  // From the coarsest to the finest.
  pub readonly levels: List<Text>,
  // In breadth-first order, so the root is first and each node's children are side by side.
  internal readonly nodes: List<Node>,
  // Where each code is in `nodes`.
  internal readonly positions: Map<Text, Size>,
  // For each level, the most children that any one parent has there.
  internal readonly most_children: List<Size>,
}
  claim is_tree(@nodes), is_index(@positions, @nodes)
  claim @most_children.size == @levels.size, are_largest_families(@most_children, @nodes)

// Each node but the root is among its parent's children, a level below it, and is in no other
// family.
internal spec fn is_tree(nodes: [Node]) -> Bool {
  nodes.size > 0
    and nodes[0].depth == 0
    and nodes[0].code == ""
    and (every at in 1..nodes.size {
      nodes[at].parent < at and is_child(nodes[nodes[at].parent], nodes[at], at)
    })
    and every at, node in nodes {
      node.first_child + node.child_count <= nodes.size
        and every child in node.first_child..node.first_child + node.child_count {
          child > at and nodes[child].parent == at
        }
    }
}

spec fn is_child(parent: Node, node: Node, at: Int) -> Bool {
  parent.first_child <= at < parent.first_child + parent.child_count
    and node.depth == parent.depth + 1
}

spec fn is_index(positions: Map<Text, Size>, nodes: [Node]) -> Bool {
  (every at, node in nodes { positions.get(node.code) is some(found) and found == at })
    and every code, at in positions { at < nodes.size and nodes[at].code == code }
}

// No family is larger than its level's count, and one is as large.
spec fn are_largest_families(counts: [Size], nodes: [Node]) -> Bool {
  (every node in nodes {
    node.depth <= counts.size and node.child_count <= (counts.get(node.depth) else 0)
  })
    and every depth, count in counts {
      count == 0 or any node in nodes { node.depth == depth and node.child_count == count }
    }
}

// The node itself, if it's no deeper than that.
internal spec fn Classification.ancestor(self, at: Int, depth: Int) -> Int {
  require 0 <= at < @nodes.size
  decreases at
  claim 0 <= result <= at, depth < 0 or @nodes[result].depth == min(depth, @nodes[at].depth)

  if at == 0 or @nodes[at].depth <= depth { at } else { @ancestor(@nodes[at].parent, depth) }
}

// The codes of the rows that give this parent, in order.
internal spec fn children_in(rows: [(Str, Str)], parent: Str) -> [Str] {
  rows.filter(row => row.1 == parent).map(row => row.0)
}

// The node's children are those that the rows give it.
internal spec fn has_its_children(nodes: [Node], node: Node, rows: [(Str, Str)]) -> Bool {
  codes = children_in(rows, node.code)
  node.child_count == codes.size
    and node.first_child + node.child_count <= nodes.size
    and every child in 0..codes.size { nodes[node.first_child + child].code == codes[child] }
}

pub type TreeError =
  | repeated_level(Text)
  | blank_code
  | repeated_code(Text)
  | unknown_parent(Text)
  | too_deep(Text)
  | cycle(Text)

TreeError is Shown {
  fn text(self) -> Text {
    match self {
      :repeated_level(level) => "two levels are named {level}"
      :blank_code => "a category has a blank code, which is kept for records that aren't coded"
      :repeated_code(code) => "two categories have the code {code}"
      :unknown_parent(code) => "{code} is given as a parent, but isn't a category"
      :too_deep(code) => "{code} is below the last level"
      :cycle(code) => "the parents of {code} go round in a circle"
    }
  }
}

// Each row is a category's code and its parent's code, which is "" at the first level. A parent may
// come after its children, and a branch may end above the last level. Tables list siblings in the
// order of their rows.
pub fn Classification.new(name: Str, levels: [Str], rows: [(Str, Str)]) -> Classification
    fails TreeError {
  claim if succeeds { result.name == name and result.levels.size == levels.size }
  claim if succeeds {
    every at, level in levels { result.levels[at] == level }
  }

  // The tree has every row, and each category has just the children that the rows give it.
  claim if succeeds { are_from_rows(result.nodes, rows) }
  claim if succeeds {
    every row in rows { result.positions.has(row.0) }
  }

  claim if succeeds {
    every node in result.nodes { has_its_children(result.nodes, node, rows) }
  }

  var level_names = Set<Text>()
  for at, level in levels {
    invariant level_names.size == at,
      every done in 0..at { level_names.keys()[done] == levels[done] }

    if level_names.has(level) { fail :repeated_level(level) }
    level_names.add(level)
  }

  children = children_by_parent(rows)
  var nodes: List<Node> = [Node { code: "", depth: 0 }], positions = Map<Text, Size>()
  var most_children = List<Size>.filled(levels.size, 0)

  // Each row adds a node at most once, so this ends.
  for at in 0..rows.size + 1 {
    invariant at <= nodes.size, is_tree(nodes), are_from_rows(nodes, rows), have_own_codes(nodes)
    invariant is_index(positions, nodes[..at])
    invariant most_children.size == levels.size, are_largest_families(most_children, nodes)
    invariant is_built_up_to(nodes, at, rows)

    if at == nodes.size { break }
    positions[nodes[at].code] = at
    codes = children[nodes[at].code]
    if codes.is_empty() { continue }

    depth = nodes[at].depth
    if depth == levels.size { fail :too_deep(codes[0]) }
    most_children[depth] = max(most_children[depth], codes.size)
    spec before = nodes
    add_family(edit nodes, at, codes)
    proof family_keeps_tree(before, nodes, at, codes, rows)
    proof family_has_new_codes(before, nodes, at, codes, rows)
  }

  proof nodes_are_few(nodes, rows)

  // Every parent exists, so only a cycle can keep a row from being reached.
  for (code, _) in rows {
    if not positions.has(code) { fail :cycle(code) }
  }

  Classification { name, levels: level_names.keys(), nodes, positions, most_children }
}

fn add_family(edit nodes: List<Node>, parent: Size, codes: [Text]) {
  proved require parent < nodes.size, nodes[parent].depth < 1 << 56
  claim adds_family(old nodes, nodes, parent, codes)

  depth = nodes[parent].depth + 1
  nodes[parent].first_child = nodes.size
  nodes[parent].child_count = codes.size
  for code in codes { nodes.push(Node { code, depth, parent }) }
}

// Has an entry for the root and for every code, even one with no children.
fn children_by_parent(rows: [(Str, Str)]) -> Map<Text, List<Text>> fails TreeError {
  claim if succeeds {
    result.has("") and every row in rows { result.has(row.0) }
  }

  claim if succeeds { have_unique_codes(rows) }
  claim if succeeds {
    every parent, codes in result { codes == children_in(rows, parent) }
  }

  var children = Map<Text, List<Text>>()
  children[""] = []
  for at, (code, _) in rows {
    invariant have_unique_codes(rows[..at]), every row in rows[..at] { children.has(row.0) }
    invariant every _, codes in children { codes.is_empty() }

    if code.is_empty() { fail :blank_code }
    if children.has(code) { fail :repeated_code(code) }
    children[code] = []
  }

  for at, (code, parent) in rows {
    invariant every each, codes in children { codes == children_in(rows[..at], each) }

    edit siblings = children.get(parent) else fail :unknown_parent(parent)
    siblings.push(code)
  }

  children
}

// The bits that the classification takes in a key.
pub fn Classification.bits(self) -> Int {
  claim result == @bits_required()

  @most_children.sum(count => digit_width(count))
}

pub spec fn Classification.bits_required(self) -> Int {
  @most_children.sum(count => digit_width(count))
}

// The fewest bits that hold a digit from 1 up for each child, and 0 for "unspecified".
internal fn digit_width(child_count: Size) -> Size {
  claim result <= 57
  claim child_count < 1 << result
  claim result == 0 or child_count >= 1 << (result - 1)

  u64(child_count).bit_width()
}
