const levels: List<Str> = ["province", "district"]

fn place(rows: [(Str, Str)]) -> Classification { Classification("place", levels, rows) }

test "rows may come in any order, and siblings keep theirs" {
  tree = place([("S2", "S"), ("S", ""), ("N", ""), ("N1", "N"), ("S1", "S")])
  expect tree.nodes.map(node => node.code) == ["", "S", "N", "S2", "S1", "N1"]
  expect tree.nodes.map(node => node.depth) == [0, 1, 1, 2, 2, 2]
  expect tree.nodes[tree.positions["N"]].first_child == tree.positions["N1"]
}

test "a level is as wide as its largest family, with room for unspecified" {
  three = [("N", ""), ("N1", "N"), ("N2", "N"), ("N3", "N")]
  expect place(three).bits() == 1 + 2
  expect place(three[..] + [("N4", "N")]).bits() == 1 + 3
  expect place(three[..] + [("S", ""), ("S1", "S")]).bits() == 2 + 2
}

test "a level with no categories takes no bits" {
  expect place([("Capital", "")]).bits() == 1
  expect place([]).bits() == 0
}

test "rows that aren't a tree are refused" {
  expect place([("", "")]) fails :blank_code
  expect place([("N", ""), ("N", "")]) fails :repeated_code("N")
  expect place([("N1", "N")]) fails :unknown_parent("N")
  expect place([("N", ""), ("N1", "N"), ("N1a", "N1")]) fails :too_deep("N1a")
  expect place([("N", ""), ("A", "B"), ("B", "A")]) fails :cycle("A")
  expect place([("A", "A")]) fails :cycle("A")
  expect Classification("age", ["band", "band"], []) fails :repeated_level("band")
}

// Whether the code's parents lead to the root within so many levels.
fn reaches_root(rows: [(Str, Str)], code: Str, depth: Size) -> Bool {
  var at = code
  for _ in 0..depth {
    at = (rows.first_where(row => row.0 == at) else return false).1
    if at == "" { return true }
  }

  false
}

test "any three rows are accepted exactly if they're a tree that fits the levels" {
  codes: List<Str> = ["", "A", "B", "C"]
  depth = each(0..=3)
  for choice in 0..1 << 12 {
    rows = List.filled_by(
      3,
      at => (codes[(choice >> (4 * at)) & 3], codes[(choice >> (4 * at + 2)) & 3]),
    )
    is_valid = rows.all(((code, _)) => {
      code != "" and rows.count(row => row.0 == code) == 1 and reaches_root(rows, code, depth)
    })

    tree: Classification? = Classification("a", codes[1..depth + 1], rows) catch _ { none }
    expect (tree is not none) == is_valid
  }
}
