import random
import sim
import ./samples {
  Shape, any_codes, any_grains, any_table, any_trees, flat, grain_at, small_table, strs,
}

test "a coarser table takes in the records that were only coded that far" {
  finest = small_table([("N1", "Tea", 1), ("N2", "Rice", 2), ("N", "Shop", 4), ("", "Tea", 8)])
  layout = finest.layout
  provinces = finest.coarsened(layout.grain([("place", "province")]))
  expect provinces.cells == [
    Cell { key: layout.key(["", ""]), records: 1, amount: 8 },
    Cell { key: layout.key(["N", ""]), records: 3, amount: 7 },
  ]

  expect provinces.total(layout.key(["N2", "Books"])) == Total { records: 3, amount: 7 }
}

test "a table can't be made finer, or cut through a level" {
  finest = small_table([("N1", "Tea", 1)])
  provinces = finest.coarsened(finest.layout.grain([("place", "province")]))
  expect provinces.coarsened(finest.layout.grain([("industry", "sector")])) fails :too_fine
  expect finest.coarsened(Grain { mask: each(0x80, 0x30, 0x1ff) }) fails :foreign
}

test "a key from a wider layout doesn't get another cell's total" {
  finest = small_table([("N1", "Tea", 120)])
  wider = Layout([flat("age", 2), finest.layout.axes[0].tree, finest.layout.axes[1].tree])
  expect finest.total(wider.key(["2", "N1", "Tea"])) fails ForeignKey { .. }
}

test "a table is the same whichever finer table it came from" (seed: u32) {
  var rng = random.new(seed)
  shape = each(Shape.all)
  finest = any_table(edit rng, any_trees(edit rng, shape))
  tables = any_grains(edit rng, finest.layout, shape).map(grain => finest.coarsened(grain))
  for finer in tables {
    for coarser in tables {
      if finer.grain.covers(coarser.grain) {
        expect finer.coarsened(coarser.grain).cells == coarser.cells
      }
    }
  }
}

test "a label tells an unspecified share from a branch that ends early" {
  finest = small_table([("", "Tea", 1), ("N", "Farm", 1), ("N1", "", 1), ("Capital", "Tea", 1)])
  expect finest.cells.map(cell => "{finest.labels(cell.key)}") == [
    "[unspecified, Tea]",
    "[N unspecified, Farm unspecified]",
    "[N1, unspecified]",
    "[Capital, Tea]",
  ]

  provinces = finest.coarsened(finest.layout.grain([("place", "province")]))
  expect provinces.labels(finest.layout.key(["N1", "Tea"])) == [:category("N"), :all]
  expect provinces.labels(Key.blank()) == [:unspecified(""), :all]
  expect provinces.labels(Key { word: 0x100 }) fails ForeignKey { .. }
}

test "a code is only quoted if it could be taken for another label, and nothing is escaped" {
  expect "{Label.category("North unspecified")}" == `"North unspecified"`
  expect "{Label.unspecified("North")}" == "North unspecified"
  expect "{Label.unspecified("all")}" == "all unspecified"
  expect "{Label.category(`"all"`)}" == `""all""`
  for code in ["All", "allotments", "unspecified trades", "Northunspecified", `6"`] {
    expect "{Label.category(code)}" == code
  }
}

test "a label is the record's category at the table's level, or says how far it was coded" (
  seed: u32,
) {
  var rng = random.new(seed)
  trees = any_trees(edit rng, each(Shape.all))
  finest = any_table(edit rng, trees)
  depths = trees.map(tree => rng.below(tree.depth + 1))
  built = finest.coarsened(grain_at(finest.layout, depths))
  for _ in 0..20 {
    codes = any_codes(edit rng, trees)
    labels = built.labels(finest.layout.key(strs(codes)))
    expect labels.size == trees.size
    for at, tree in trees {
      code = tree.ancestor(codes[at], depths[at])
      if depths[at] == 0 or tree.parents.is_empty() {
        expect labels[at] == :all
      } else if code == tree.ancestor(code, depths[at] - 1) and tree.parents.values().has(code) {
        expect labels[at] == :unspecified(code)
      } else {
        expect labels[at] == :category(code)
      }
    }
  }
}

test "rolling up builds no string for a cell, as it takes less than a byte for each" {
  layout = Layout([flat("a", 9), flat("b", 2000)])
  words = layout.patterns(layout.finest().mask)
  finest = Table.finest(
    Frozen.of(layout),
    words.map(word => Cell { key: Key { word }, records: 1, amount: 1 }),
  )
  grain = layout.grain([("a", "1")])
  expect sim.bytes_allocated(() => { _ = finest.coarsened(grain) }) < words.size
  expect sim.bytes_allocated(() => { _ = rolled_up(finest.cells, grain) }) < words.size
}
