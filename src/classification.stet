// One classification, such as place or industry: a tree of codes with a name for each level.

// A category, or the root, which stands for the whole classification and has the blank code.
internal data Node { code: Text, depth: Size, first_child: Size = 0, child_count: Size = 0 }

pub type Classification {
  pub readonly name: Text,
  // From the coarsest to the finest.
  pub readonly levels: List<Text>,
  // In breadth-first order, so the root is first and each node's children are side by side.
  internal readonly nodes: List<Node>,
  // Where each code is in `nodes`.
  internal readonly positions: Map<Text, Size>,
  // For each level, the most children that any one parent has there.
  internal readonly most_children: List<Size>,
}

pub type TreeError =
  | repeated_level(Text)
  | blank_code
  | repeated_code(Text)
  | unknown_parent(Text)
  | too_deep(Text)
  | cycle(Text)

TreeError is Shown {
  fn text(self) -> Text {
    match self {
      :repeated_level(level) => "two levels are named {level}"
      :blank_code => "a category has a blank code, which is kept for records that aren't coded"
      :repeated_code(code) => "two categories have the code {code}"
      :unknown_parent(code) => "{code} is given as a parent, but isn't a category"
      :too_deep(code) => "{code} is below the last level"
      :cycle(code) => "the parents of {code} go round in a circle"
    }
  }
}

// Each row is a category's code and its parent's code, which is "" at the first level. A parent may
// come after its children, and a branch may end above the last level. Tables list siblings in the
// order of their rows.
pub fn Classification.new(name: Str, levels: [Str], rows: [(Str, Str)]) -> Classification
    fails TreeError {
  var level_names = Set<Text>()
  for level in levels {
    if level_names.has(level) { fail :repeated_level(level) }
    level_names.add(level)
  }

  children = children_by_parent(rows)
  var nodes: List<Node> = [Node { code: "", depth: 0 }], positions = Map<Text, Size>()
  var most_children = List<Size>.filled(levels.size, 0)

  // Each row adds a node at most once, so this ends.
  for at in 0..=rows.size {
    if at == nodes.size { break }
    positions[nodes[at].code] = at
    codes = children[nodes[at].code]
    if codes.is_empty() { continue }

    depth = nodes[at].depth
    if depth == levels.size { fail :too_deep(codes[0]) }
    most_children[depth] = max(most_children[depth], codes.size)
    nodes[at].first_child = nodes.size
    nodes[at].child_count = codes.size
    for code in codes { nodes.push(Node { code, depth: depth + 1 }) }
  }

  // Every parent exists, so only a cycle can keep a row from being reached.
  for (code, _) in rows {
    if not positions.has(code) { fail :cycle(code) }
  }

  Classification { name, levels: level_names.keys(), nodes, positions, most_children }
}

// Has an entry for the root and for every code, even one with no children.
fn children_by_parent(rows: [(Str, Str)]) -> Map<Text, List<Text>> fails TreeError {
  var children = Map<Text, List<Text>>()
  children[""] = []
  for (code, _) in rows {
    if code.is_empty() { fail :blank_code }
    if children.has(code) { fail :repeated_code(code) }
    children[code] = []
  }

  for (code, parent) in rows {
    edit siblings = children.get(parent) else fail :unknown_parent(parent)
    siblings.push(code)
  }

  children
}

// The bits that the classification takes in a key.
pub fn Classification.bits(self) -> Int {
  claim result == @bits_required()

  @most_children.sum(count => digit_width(count))
}

pub spec fn Classification.bits_required(self) -> Int {
  @most_children.sum(count => digit_width(count))
}

// The fewest bits that hold a digit from 1 up for each child, and 0 for "unspecified".
internal fn digit_width(child_count: Size) -> Size {
  claim result <= 57
  claim child_count < 1 << result
  claim result == 0 or child_count >= 1 << (result - 1)

  u64(child_count).bit_width()
}
