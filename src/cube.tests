import random
import sim
import ./classification { Classification }
import ./layout { Layout }
import ./samples {
  Shape, any_codes, any_grains, any_table, any_trees, chain, grain_at, layout_of, small_table, strs,
}
import ./tally { Tally }

test "a table comes from the finer one with the fewest cells, and not the fewest bits" {
  finest = small_table([("N1", "Tea", 1), ("N1", "Books", 2), ("N2", "Tea", 4), ("N1", "", 8)])
  layout = finest.layout
  districts = layout.grain([("place", "district")])
  sectors = layout.grain([("industry", "sector")])
  var cube = Cube(finest)
  expect cube.source_for(layout.grain([]))?.grain == layout.finest()

  expect cube.table(sectors).cells.size == 3 and cube.table(districts).cells.size == 2
  expect cube.source_for(layout.grain([]))?.grain == districts
  expect cube.source_for(layout.grain([("industry", "trade")]))?.grain == layout.finest()
}

test "several tables are built once each, the finest first, and returned as asked" {
  finest = small_table([("N1", "Tea", 1)])
  layout = finest.layout
  provinces = layout.grain([("place", "province")])
  districts = layout.grain([("place", "district")])
  asked = [layout.grain([]), provinces, districts, provinces]
  var cube = Cube(finest)
  expect cube.tables(asked).map(each => each.grain) == asked
  expect cube.computed.map(each => each.grain) == [layout.finest(), districts, provinces, asked[0]]
}

test "a cube has nothing finer than the table that it was made from" {
  finest = small_table([("N1", "Tea", 1)])
  var cube = Cube(finest.coarsened(finest.layout.grain([("place", "province")])))
  expect cube.table(finest.grain) fails :too_fine
}

test "a grain from a wider layout is refused as foreign, and not as the end of a tree" {
  var cube = Cube(small_table([("N1", "Tea", 1)]))
  wider = Layout([chain("place", 9)]).finest()
  expect cube.breakdown(wider, Key.blank(), "place") fails GrainError.foreign
  expect cube.table(wider) fails :foreign
  expect cube.tables([wider]) fails :foreign
}

test "tables that are asked for in any order agree with adding up by code" (seed: u32) {
  var rng = random.new(seed)
  trees = any_trees(edit rng, each(Shape.all))
  layout = layout_of(trees)
  records = List.filled_by(rng.below(60), _ => (any_codes(edit rng, trees), rng.between(-99, 99)))
  var tally = Tally(layout)
  for (codes, amount) in records { tally.add(layout.key(strs(codes)), amount) }

  var cube = Cube(tally.finish())
  for _ in 0..8 {
    depths = trees.map(tree => rng.below(tree.depth + 1))
    var expected = Map<List<Text>, Total>()
    for (codes, amount) in records {
      ancestors = List.filled_by(trees.size, at => trees[at].ancestor(codes[at], depths[at]))
      edit total = expected.get_or_insert(ancestors, Total {})
      total = Total { records: total.records + 1, amount: total.amount + amount }
    }

    built = cube.table(grain_at(layout, depths))
    expect built.cells.size == expected.size
    for codes, total in expected { expect built.total(layout.key(strs(codes))) == total }
  }
}

// Each child's amount, and then the unspecified share's and the parent's.
fn summary(split: Breakdown) -> Text {
  children = split.children.map(child => "{child.code} {child.total.amount} + ").join("")
  "{children}{split.unspecified.amount} = {split.parent.amount}"
}

test "a breakdown has every child, and the share that was coded no further" {
  finest = small_table([("N1", "Tea", 1), ("N", "Rice", 2), ("Capital", "Farm", 4), ("", "", 8)])
  layout = finest.layout
  var cube = Cube(finest)
  country = cube.breakdown(layout.grain([]), Key.blank(), "place")
  expect summary(country) == "N 3 + S 0 + Capital 4 + 8 = 15"

  north = cube.breakdown(country.grain, country.children[0].key, "place")
  expect summary(north) == "N1 1 + N2 0 + 2 = 3"
  expect summary(cube.breakdown(country.grain, country.children[2].key, "place"))
    == "Capital 4 + 0 = 4"
  expect summary(cube.breakdown(country.grain, Key.blank(), "place")) == "8 = 8"
  expect summary(cube.breakdown(north.grain, layout.key(["N", ""]), "industry"))
    == "Farm 2 + Shop 0 + 0 = 2"

  expect cube.breakdown(north.grain, Key.blank(), "place") fails GrainError.no_finer_level
  expect cube.breakdown(north.grain, Key.blank(), "age") fails LookupError.unknown_classification(
    "age"
  )
  expect cube.breakdown(north.grain, Key { word: 0x10 }, "industry") fails ForeignKey { .. }
  expect cube.breakdown(Grain { mask: 0x80 }, Key.blank(), "place") fails GrainError.foreign
}

test "a cube of provinces breaks the country down, but refuses a province as too fine" {
  rows = [("North", ""), ("A", "North"), ("B", "North"), ("Capital", "")]
  layout = Layout([Classification("place", ["province", "district"], rows)])
  var tally = Tally(layout)
  for (place, records) in [("A", 1), ("B", 5), ("Capital", 4)] {
    for _ in 0..records { tally.add(layout.key([place]), 10) }
  }

  provinces = layout.grain([("place", "province")])
  var cube = Cube(tally.finish().coarsened(provinces))
  expect summary(cube.breakdown(layout.grain([]), Key.blank(), "place"))
    == "North 60 + Capital 40 + 0 = 100"
  expect cube.breakdown(provinces, layout.key(["North"]), "place") fails GrainError.too_fine
}

test "at every level, the children and the unspecified share add up to their parent" (seed: u32) {
  var rng = random.new(seed)
  shape = each(Shape.all)
  trees = any_trees(edit rng, shape)
  finest = any_table(edit rng, trees)
  var cube = Cube(finest)
  for parents in cube.tables(any_grains(edit rng, finest.layout, shape)) {
    for tree in trees {
      for cell in parents.cells {
        split = cube.breakdown(parents.grain, cell.key, tree.name) catch GrainError.no_finer_level {
          span = finest.layout.code(tree.name, "").span
          expect parents.grain.mask & span == span
          break
        }

        var sum = split.unspecified
        for child in split.children { sum = sum.plus(child.total) }
        expect sum == cell.total() and split.parent == cell.total()
      }
    }
  }
}

test "a breakdown lists the tree's children in order, with the totals of their records" (
  seed: u32,
) {
  var rng = random.new(seed)
  trees = any_trees(edit rng, each(Shape.all))
  layout = layout_of(trees)
  records = List.filled_by(60, _ => (any_codes(edit rng, trees), rng.between(-99, 99)))
  var tally = Tally(layout)
  for (codes, amount) in records { tally.add(layout.key(strs(codes)), amount) }

  var cube = Cube(tally.finish())
  axis = rng.below(trees.size)
  tree = trees[axis]
  depth = rng.below(tree.depth + 1)
  grain = grain_at(layout, List.filled_by(trees.size, at => if at == axis { depth } else { 0 }))
  var totals = Map<Text, Total>()
  for (codes, amount) in records {
    edit total = totals.get_or_insert(tree.ancestor(codes[axis], depth + 1), Total {})
    total = Total { records: total.records + 1, amount: total.amount + amount }
  }

  for (codes, _) in records[..5] {
    split = cube.breakdown(
      grain,
      layout.key(strs(codes)),
      tree.name,
    ) catch GrainError.no_finer_level {
      break
    }

    parent = tree.ancestor(codes[axis], depth)
    children = tree.parents.keys().filter(code => tree.parents[code] == parent)
    is_unspecified = depth > 0 and parent == tree.ancestor(parent, depth - 1)
    listed: List<Text> = if children.is_empty() {
      [parent]
    } else if is_unspecified {
      []
    } else {
      children
    }

    expect split.children.map(child => (child.code, child.total))
      == listed.map(code => (code, totals.get(code) else Total {}))
    expect split.unspecified
      == if children.is_empty() { Total {} } else { totals.get(parent) else Total {} }
  }
}

test "a breakdown doesn't depend on those before it" (seed: u32) {
  var rng = random.new(seed)
  trees = any_trees(edit rng, each(Shape.all))
  finest = any_table(edit rng, trees)
  var cube = Cube(finest)
  for _ in 0..8 {
    grain = grain_at(finest.layout, trees.map(tree => rng.below(tree.depth + 1)))
    name = trees[rng.below(trees.size)].name
    for _ in 0..8 {
      key = finest.layout.key(strs(any_codes(edit rng, trees)))
      split = cube.breakdown(grain, key, name) catch GrainError.no_finer_level { break }
      var fresh = Cube(finest)
      expect split == fresh.breakdown(grain, key, name)
      expect split.parent == cube.table(grain).total(key)
      for child in split.children {
        expect child.total == cube.table(split.grain).total(child.key)
      }
    }
  }
}

// Two trees of ten categories with ten children each. Every name and code is padded to this size.
fn padded_layout(size: Size) -> Layout {
  codes = List.filled_by(110, at => "{at}".pad_start(size))
  rows = List.filled_by(110, at => (codes[at][..], if at < 10 { "" } else { codes[at % 10][..] }))
  names = ["a", "b"].map(name => name.pad_start(size))
  Layout(names.map(name => Classification(name, strs(names), rows)))
}

// The bytes that it takes to pack, tally and roll up a record for each pair of codes.
fn bytes_to_total(layout: Layout) -> Int {
  nodes = layout.axes[0].tree.nodes
  var tally: Tally? = Tally(layout)
  sim.bytes_allocated(() => {
    var own = tally.take() else panic("it's only taken once")
    for a in nodes {
      for b in nodes { own.add(layout.key([a.code[..], b.code]), 1) }
    }

    var cube = Cube(own.finish())
    _ = cube.tables(layout.grains())
  })
}

test "totalling copies no code or name, as it takes the same memory however long they are" {
  expect bytes_to_total(padded_layout(200)) == bytes_to_total(padded_layout(3))
}
