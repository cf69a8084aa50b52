const levels: List<Str> = ["province", "district"]

fn place(rows: [(Str, Str)]) -> Classification { Classification("place", levels, rows) }

test "rows may come in any order, and siblings keep theirs" {
  tree = place([("S2", "S"), ("S", ""), ("N", ""), ("N1", "N"), ("S1", "S")])
  expect tree.nodes.map(node => node.code) == ["", "S", "N", "S2", "S1", "N1"]
  expect tree.nodes.map(node => node.depth) == [0, 1, 1, 2, 2, 2]
  expect tree.nodes[tree.positions["N"]].first_child == tree.positions["N1"]
}

test "a level is as wide as its largest family, with room for unspecified" {
  three = [("N", ""), ("N1", "N"), ("N2", "N"), ("N3", "N")]
  expect place(three).bits() == 1 + 2
  expect place(three[..] + [("N4", "N")]).bits() == 1 + 3
  expect place(three[..] + [("S", ""), ("S1", "S")]).bits() == 2 + 2
}

test "a level with no categories takes no bits" {
  expect place([("Capital", "")]).bits() == 1
  expect place([]).bits() == 0
}

test "rows that aren't a tree are refused" {
  expect place([("", "")]) fails :blank_code
  expect place([("N", ""), ("N", "")]) fails :repeated_code("N")
  expect place([("N1", "N")]) fails :unknown_parent("N")
  expect place([("N", ""), ("N1", "N"), ("N1a", "N1")]) fails :too_deep("N1a")
  expect place([("N", ""), ("A", "B"), ("B", "A")]) fails :cycle("A")
  expect place([("A", "A")]) fails :cycle("A")
  expect Classification("age", ["band", "band"], []) fails :repeated_level("band")
}
